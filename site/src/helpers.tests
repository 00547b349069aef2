// What the page tests share.
import json
import test_tabs { BrowserTab, css, open_blank_tab }

import ./rules/glossary { Term, term_of }
import ./rules/notebook { Notebook, Usage }
import ./rules/plants { Plant }
import ./rules/sprig { Feature, Sprig }

// The sprig on the sheet, read back from the measurements that a screen reader is given.
pub fn sprig_shown(tab: BrowserTab) -> Sprig {
  label = tab.attribute(css(".bench > .sheet"), "aria-label") else panic("the sheet has no label")
  numbers = label.split(';').list().map(part => first_number(part))
  Sprig {
    width: numbers[0],
    widest: numbers[1],
    depth: numbers[2],
    teeth: numbers[3],
    tip: numbers[4],
    leaves: numbers[5],
  }
}

pub fn plant_shown(tab: BrowserTab) -> Plant {
  sprig = sprig_shown(tab)
  Plant.all.first_where(plant => Feature.all.all(it => term_of(sprig, it) == plant.term_for(it)))
    else panic("the sprig is of no plant")
}

fn first_number(text: Str) -> Int {
  words = text.replace("%", " ").replace("°", " ")
  words.words().list().filter_map(word => word.to_int()).first() else panic("no number in {text}")
}

// Opens "Your meanings", and reads what it says under this word.
pub fn finding_shown(tab: BrowserTab, term: Term) -> Text {
  tab.click("Your meanings")
  [finding] = tab.texts(css("#word-{term.name} small")) else panic("{term.name} isn't listed once")
  finding
}

pub fn skip_round(tab: BrowserTab) {
  tab.click("I don't know")
  tab.click("Next sprig")
}

pub fn saved_notebook(tab: BrowserTab) -> Notebook {
  text = tab.stored(:local, "notebook") else return Notebook {}
  json.try_decode<Notebook>(text) else panic("the saved notebook can't be read")
}

// Opens the page for someone who has already played.
pub fn open_with(usages: [Usage], rounds_done: Size = 6, ticked: [Plant] = []) -> BrowserTab {
  tab = open_blank_tab()
  tab.store(:local, "notebook", json.encode(Notebook { usages, rounds_done, ticked }))
  tab.visit("/")
  tab
}

// Opens the page on a phone's touch screen, with nothing saved.
pub fn open_on_a_phone() -> BrowserTab {
  tab = open_blank_tab()
  tab.add_touch_screen()
  tab.resize(390, 664)
  tab.visit("/")
  tab
}

// Whether the control that has the focus is in the window, and clear of what stays put over it.
pub fn can_see_the_focus(tab: BrowserTab, window_height: Int) -> Bool {
  focused = tab.bounding_box(css(":focus"))
  0.0 <= focused.y <= F64(window_height) - focused.height
    and tab.bounding_boxes(css(".sheet, .actions")).all(cover => not cover.overlaps(focused))
}
