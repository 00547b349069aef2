import test_tabs { BrowserTab, css }

import ../helpers { finding_shown, open_on_a_phone, sprig_shown }
import ../rules/sprig { Dial }

with test_tabs

// Puts a finger on a slider's track, this share of the way along, and takes it through each of
// these offsets from there. It's left on the screen.
fn slide(tab: BrowserTab, slider: Str, share: F64, offsets: [(F64, F64)]) {
  track = tab.bounding_box(slider)
  (x, y) = (track.width * share, track.height / 2.0)
  tab.finger_down(slider, x, y)
  top = tab.bounding_box(slider).y
  for (right, down) in offsets {
    scrolled = top - tab.bounding_box(slider).y
    tab.finger_move(slider, x + right, y + down + scrolled)
  }
}

fn swipe_up_from_leaf_width(tab: BrowserTab) {
  slide(tab, "Leaf width", 0.7, [(0.0, -150.0)])
  tab.finger_up()
  expect tab.bounding_box(css(".masthead")).y < -100.0
}

test "a swipe that scrolls from a slider's track leaves her answer as it was" {
  tab = open_on_a_phone()
  tab.type("Leaf width", "24")
  tab.type("Widest point", "28")
  swipe_up_from_leaf_width(tab)
  expect sprig_shown(tab) == Sprig { width: 24, widest: 28 } and tab.value("Leaf width") == "24"

  tab.click("Check")
  expect tab.is_visible("That fits the description.")
  expect finding_shown(tab, :lanceolate) == "agrees so far"
}

test "a swipe that scrolls isn't an answer, and a sideways drag after it is" {
  tab = open_on_a_phone()
  swipe_up_from_leaf_width(tab)
  expect sprig_shown(tab).width == 44 and tab.is_disabled("Check")

  slide(tab, "Leaf width", 0.42, [(-30.0, 0.0)])
  part_way = sprig_shown(tab).width
  expect part_way < 44 and tab.is_enabled("Check")
  tab.finger_move("Leaf width", 0.0, 8.0)
  expect sprig_shown(tab).width == 4 and part_way > 4
  tab.finger_up()
  expect sprig_shown(tab).width == 4 and tab.value("Leaf width") == "4"
}

// Scrolls a slider to where a finger can reach it.
fn reach(tab: BrowserTab, dial: Dial) -> Text {
  slider = css("#dial-{dial.name}")
  tab.focus(slider)
  slider
}

fn settings(tab: BrowserTab) -> List<Text> {
  Dial.all.map(dial => tab.value(css("#dial-{dial.name}")))
}

// The browser takes each of these for a scroll. They go straight, after a wobble, and at a slant.
const swipes: List<List<(F64, F64)>> = [
  [(0.0, -60.0)],
  [(0.0, 60.0)],
  [(10.0, 0.0), (10.0, -60.0)],
  [(-39.0, -40.0)],
  [(0.0, -30.0), (70.0, -30.0)],
]

test "no swipe that scrolls moves any dial, even for a moment, in a round or on Explore" {
  set_time_limit(120s)
  tab = open_on_a_phone()
  tab.click(each("Practise", "Explore"))
  before = (tab.screen(), settings(tab))
  for dial in Dial.all {
    for swipe in swipes {
      slide(tab, reach(tab, dial), 0.65, swipe)
      expect (tab.screen(), settings(tab)) == before
      tab.finger_up()
      expect (tab.screen(), settings(tab)) == before
    }
  }
}

test "no dial is moved by a finger that joins a scroll or stops one, or by an interrupted touch" {
  tab = open_on_a_phone()
  before = (tab.screen(), settings(tab))
  tab.finger_down(css("#question"), 20.0, 10.0, finger: 2)
  tab.finger_move(css("#question"), 20.0, -30.0, finger: 2)
  slide(tab, "Leaf width", 0.7, [])
  tab.finger_up()
  tab.finger_up(finger: 2)
  expect (tab.screen(), settings(tab)) == before

  slide(tab, "Leaf width", 0.7, [])
  tab.scroll_by(css("#question"), 0.0, 10.0)
  tab.finger_up()
  expect (tab.screen(), settings(tab)) == before

  slide(tab, "Leaf width", 0.7, [])
  tab.cancel_touch()
  expect (tab.screen(), settings(tab)) == before
}

test "after a swipe, a tap, a sideways drag, the mouse and the keyboard still set every slider" {
  set_time_limit(120s)
  tab = open_on_a_phone()
  tab.click(each("Practise", "Explore"))
  for dial in Dial.all {
    slider = reach(tab, dial)
    slide(tab, slider, 0.5, swipes[0])
    tab.finger_up()
    tab.press_in(slider, "home")
    expect sprig_shown(tab).at(dial) == dial.range.low

    // This finger rolls a little as it taps.
    slide(tab, slider, 0.97, [(2.0, 4.0)])
    tab.finger_up()
    expect sprig_shown(tab).at(dial) == dial.range.high
    expect tab.value(slider) == "{dial.range.high}"

    slide(tab, slider, 0.97, [(-170.0, 20.0)])
    expect sprig_shown(tab).at(dial) == dial.range.low
    tab.finger_up()

    tab.point_at(slider, tab.bounding_box(slider).width - 2.0, 8.0)
    tab.pointer_down()
    expect sprig_shown(tab).at(dial) == dial.range.high
    tab.pointer_up()
  }
}
