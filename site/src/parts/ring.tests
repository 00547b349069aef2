import test_tabs { BrowserTab, css, open_tab }

import ../helpers { sprig_shown }

with test_tabs

// Points at a place on the large leaf, given as percentages of its length from the blade's base.
fn point_on_leaf(tab: BrowserTab, across: F64, up: F64) {
  picture = tab.bounding_box(css(".one-leaf"))
  pixels = picture.width / 320.0
  tab.point_at(css(".one-leaf"), (160.0 + 3.0 * across) * pixels, (315.0 - 3.0 * up) * pixels)
}

test "dragging the ring shapes the leaf, until it's let go" {
  tab = open_tab("/")
  point_on_leaf(tab, 22.0, 50.0)
  tab.pointer_down()
  point_on_leaf(tab, 10.0, 30.0)
  tab.pointer_up()
  expect sprig_shown(tab) == Sprig { width: 20, widest: 30 }
  expect tab.value("Leaf width") == "20"

  point_on_leaf(tab, 12.0, 32.0)
  expect sprig_shown(tab) == Sprig { width: 20, widest: 30 }
}

test "a drag past the midrib and the tip stops at the ends of the dials" {
  tab = open_tab("/")
  point_on_leaf(tab, 22.0, 50.0)
  tab.pointer_down()
  point_on_leaf(tab, -40.0, 102.0)
  expect sprig_shown(tab) == Sprig { width: 4, widest: 80 }
}

test "the ring makes the shape hers if it's moved and put back, but not if it's only held" {
  tab = open_tab("/")
  point_on_leaf(tab, 22.0, 50.0)
  tab.pointer_down()
  point_on_leaf(tab, 22.1, 50.1)
  expect tab.is_disabled("Check")

  point_on_leaf(tab, 10.0, 30.0)
  point_on_leaf(tab, 22.0, 50.0)
  tab.pointer_up()
  expect sprig_shown(tab) == Sprig {} and tab.is_enabled("Check")
}

test "there's no ring once the sprig has been marked" {
  tab = open_tab("/")
  tab.type("Leaf width", "20")
  expect tab.count(css(".ring")) == 1
  tab.click("Check")
  expect tab.count(css(".ring")) == 0
}
