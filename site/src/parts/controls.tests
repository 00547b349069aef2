import test_tabs { BrowserTab, css }

import ../helpers { open_on_a_phone, sprig_shown }

with test_tabs

// Puts a finger on a slider's track, this share of the way along, and takes it through each of
// these offsets from there. It's left on the screen.
fn slide(tab: BrowserTab, slider: Str, share: F64, offsets: [(F64, F64)]) {
  track = tab.bounding_box(slider)
  (x, y) = (track.width * share, track.height / 2.0)
  tab.finger_down(slider, x, y)
  for (right, down) in offsets {
    scrolled = track.y - tab.bounding_box(slider).y
    tab.finger_move(slider, x + right, y + down + scrolled)
  }
}

fn swipe_up_from_leaf_width(tab: BrowserTab) {
  slide(tab, "Leaf width", 0.7, [(0.0, -150.0)])
  tab.finger_up()
  expect tab.bounding_box(css(".masthead")).y < -100.0
}

test "a swipe that scrolls from a slider's track leaves her answer as it was" {
  tab = open_on_a_phone()
  tab.type("Leaf width", "24")
  tab.type("Widest point", "28")
  swipe_up_from_leaf_width(tab)
  expect sprig_shown(tab) == Sprig { width: 24, widest: 28 } and tab.value("Leaf width") == "24"

  tab.click("Check")
  expect tab.is_visible("That fits the description.")
  tab.click("Your meanings")
  expect tab.texts(css("#word-lanceolate small")) == ["agrees so far"]
}

test "that swipe isn't an answer, and a sideways drag after it is" {
  tab = open_on_a_phone()
  swipe_up_from_leaf_width(tab)
  expect sprig_shown(tab).width == 44 and tab.is_disabled("Check")

  slide(tab, "Leaf width", 0.42, [(-30.0, 0.0)])
  part_way = sprig_shown(tab).width
  expect part_way < 44 and tab.is_enabled("Check")
  tab.finger_move("Leaf width", 0.0, 8.0)
  expect sprig_shown(tab).width == 4 and part_way > 4
  tab.finger_up()
  expect sprig_shown(tab).width == 4 and tab.value("Leaf width") == "4"
}
