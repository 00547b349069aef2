import test_tabs { BrowserTab, css, open_tab }

import ../drawing/leaf
import ../helpers { open_with }
import ../rules/sprig { Sprig }

with test_tabs

fn open_key() -> BrowserTab {
  tab = open_tab("/")
  tab.click("Key")
  tab
}

test "the key has 19 numbered couplets, and names each plant at the end of one lead" {
  tab = open_key()
  expect tab.texts(css(".couplet-number")) == List.filled_by(19, at => "{at + 1}")
  expect tab.count(css(".lead")) == 38
  expect tab.texts(css(".lead .plant")).sorted()
    == Plant.all.map(it => Text(it.common_name)).sorted()
  expect tab.is_visible("A plant that isn't among these twenty may still key out as one of them.")
}

test "the key begins with arrangement and then edges, and Jarrah and Peppermint part at tips" {
  tab = open_key()
  expect tab.texts(css("#couplet-1 .wording")) == ["Leaves alternate", "Leaves opposite or whorled"]
  expect tab.texts(css("#couplet-1 .goes-to")) == ["go to 2", "go to 13"]
  expect tab.texts(css("#couplet-2 .wording"))
    == ["Edges entire", "Edges dentate, serrate or lobed"]
  expect tab.texts(css("#couplet-5 .wording")) == ["Tips acuminate", "Tips acute"]
  expect tab.texts(css("#couplet-5 .goes-to"))
    == ["Jarrah Eucalyptus marginata", "Peppermint Agonis flexuosa"]
}

test "a word opens its picture and ranges, and reading notes nothing" {
  tab = open_key()
  tab.click(css("#couplet-4 button", text: "lanceolate"))
  expect tab.texts(css("dialog small")) == ["13–33% as wide as long", "widest 20–40% of the way up"]
  expect tab.attribute(css("dialog .typical .blade"), "d")
    == leaf.outline_path(Sprig { width: 23, widest: 27 })
  tab.click("Close")

  tab.click(css("#couplet-2 button", text: "serrate"))
  expect tab.texts(css("dialog dfn")) == ["serrate"]
  expect tab.stored(:local, "notebook") is none
}

test "looking a word up by keyboard, far down a phone's screen, doesn't lose her place" {
  tab = open_key()
  tab.resize(340, 700)
  word = css("#couplet-16 button", text: "crenate")
  tab.focus(word)
  place = tab.bounding_box(word)
  tab.press("enter")
  expect tab.texts(css("dialog dfn")) == ["crenate"]
  opened = tab.bounding_box(css("dialog"))
  expect 0.0 <= opened.x <= 340.0 - opened.width and 0.0 <= opened.y <= 700.0 - opened.height

  tab.press("escape")
  expect tab.count(css("dialog")) == 0 and tab.is_focused(word) and tab.bounding_box(word) == place
}

test "a new visitor has no ticks" {
  tab = open_key()
  expect tab.texts(css(".tally")) == ["0 of 20 keyed out"] and tab.count(css(".tick")) == 0
}

test "the plants that she has keyed out are ticked, and each is counted once" {
  tab = open_with([], ticked: [:moort, :jarrah, :chittick, :moort])
  tab.click("Key")
  expect tab.texts(css(".tally")) == ["3 of 20 keyed out"]
  expect tab.texts(css(".ticked .plant")) == ["Jarrah", "Moort", "Chittick"]
  expect tab.count(css(".ticked .tick")) == 3 and tab.count(css(".tick")) == 3
}
