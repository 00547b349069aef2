// What the page tests share.
import json
import test_tabs { BrowserTab, css, open_blank_tab }

import ./drawing/curve { point }
import ./rules/borders { example, clear_range }
import ./rules/glossary { Term, term_of }
import ./rules/hard { hard_settings }
import ./rules/notebook { Notebook, Usage }
import ./rules/plants { Plant }
import ./rules/sprig { Dial, Feature, Sprig }

// The sprig on the sheet, read back from the measurements that a screen reader is given.
pub fn sprig_shown(tab: BrowserTab) -> Sprig {
  label = tab.attribute(css(".bench > .sheet"), "aria-label") else panic("the sheet has no label")
  numbers = label.split(';').list().map(part => first_number(part))
  Sprig {
    width: numbers[0],
    widest: numbers[1],
    depth: numbers[2],
    teeth: numbers[3],
    tip: numbers[4],
    leaves: numbers[5],
  }
}

pub fn plant_shown(tab: BrowserTab) -> Plant {
  sprig = sprig_shown(tab)
  Plant.all.first_where(plant => Feature.all.all(it => term_of(sprig, it) == plant.term_for(it)))
    else panic("the sprig is of no plant")
}

fn first_number(text: Str) -> Int {
  words = text.replace("%", " ").replace("°", " ")
  words.words().list().filter_map(word => word.to_int()).first() else panic("no number in {text}")
}

pub fn skip_round(tab: BrowserTab) {
  tab.click("I don't know")
  tab.click("Next sprig")
}

pub fn saved_notebook(tab: BrowserTab) -> Notebook {
  text = tab.stored(:local, "notebook") else return Notebook {}
  json.try_decode<Notebook>(text) else panic("the saved notebook can't be read")
}

// A right use of each of these words, so that it agrees so far.
pub fn right_uses(words: [Term]) -> List<Usage> {
  words.map(term => Usage { term, sprig: example(term) })
}

// Opens the page for someone who has already played.
pub fn open_with(usages: [Usage], rounds_done: Size = 6, ticked: [Plant] = []) -> BrowserTab {
  tab = open_blank_tab()
  tab.store(:local, "notebook", json.encode(Notebook { usages, rounds_done, ticked }))
  tab.visit("/")
  tab
}

// Opens the page on a phone's touch screen, with nothing saved.
pub fn open_on_a_phone() -> BrowserTab {
  tab = open_blank_tab()
  tab.add_touch_screen()
  tab.resize(390, 664)
  tab.visit("/")
  tab
}

// Whether the control that has the focus is in the window, and clear of what stays put over it.
pub fn can_see_the_focus(tab: BrowserTab, window_height: Int) -> Bool {
  focused = tab.bounding_box(css(":focus"))
  0.0 <= focused.y <= F64(window_height) - focused.height
    and tab.bounding_boxes(css(".sheet, .actions")).all(cover => not cover.overlaps(focused))
}

// How wide a tip looks, in degrees: the angle from it to the two points of the outline that lie a
// sixth of the close-up's width away. The path runs up the leaf's right side and down its left.
pub fn tip_span(outline_path: Str, close_up_width: F64) -> F64 {
  pairs = outline_path[1..outline_path.size - 1].words().list()
  left_side = pairs[pairs.size / 2..].map(pair => {
    [x, y] =
      pair.split(',').list().filter_map(it => it.to_float()) else panic("{pair} isn't a point")
    point(x, y)
  })

  (tip, reach) = (left_side[0], close_up_width / 6.0)
  next =
    left_side.find_where(it => it.distance_to(tip) >= reach) else panic("the leaf is too small")
  var within = left_side[next - 1], beyond = left_side[next]
  for _ in 0..20 {
    middle = within.toward(beyond, 0.5)
    if middle.distance_to(tip) < reach { within = middle } else { beyond = middle }
  }

  2.0 * (tip.x - beyond.x).atan2(beyond.y - tip.y).to_degrees()
}

// Every sprig of this plant whose dials are each hard, or as low or as high as they usually go.
pub fn awkward_sprigs(plant: Plant) -> List<Sprig> {
  var corners: List<Sprig> = [Sprig {}]
  for dial in [Dial.width, :widest, :depth, :teeth, :tip] {
    term = plant.term_for(dial.feature)
    range = clear_range(term, dial)
    usual = [range.low, range.high].map(end => (example(term).at(dial) + end) / 2)
    settings = usual + hard_settings(term, dial)
    corners = corners.flat_map(sprig => settings.map(setting => sprig.turned(dial, setting)))
  }

  corners
}
