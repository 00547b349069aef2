import test_tabs { css, open_tab }

import ../drawing/leaf
import ../rules/sprig { Sprig }

with test_tabs

test "the glossary states each term's ranges, and no range that doesn't matter" {
  tab = open_tab("/")
  tab.click("Glossary")
  expect tab.count(css(".entries li")) == 20
  expect tab.texts(css("#entry-obovate small"))
    == ["34–100% as wide as long", "widest 60–80% of the way up"]
  expect tab.texts(css("#entry-lobed small")) == ["cut 25–60% of the way to the midrib"]
  expect tab.texts(css("#entry-truncate small")) == ["tip angle 165–195°"]
  expect tab.texts(css("#entry-opposite small")) == ["2 leaves at a node"]
}

test "a term is drawn between its extremes" {
  tab = open_tab("/")
  tab.click("Glossary")
  for i, (width, widest) in [(13, 20), (23, 27), (33, 40)] {
    expect tab.attribute(css("#entry-lanceolate .range > :nth-child({i + 1}) .blade"), "d")
      == leaf.outline_path(Sprig { width, widest })
  }

  expect tab.count(css("#entry-opposite .extreme")) == 0
}
