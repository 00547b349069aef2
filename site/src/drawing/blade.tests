// She names a shape partly by which end of the leaf is fuller, so these tests measure that.
import test_tabs { css }

import ../helpers { open_with, sprig_shown }
import ../rules/borders { example }
import ../rules/glossary { term_of }
import ../rules/notebook { Usage }
import ./leaf

// How much of its full width a leaf has three quarters of the way up, less how much it has a
// quarter of the way up. It's in percentage points, and leaves out the teeth.
fn lean(sprig: Sprig) -> F64 {
  edge = leaf.right_edge(sprig.turned(:depth, 0))
  [lower, upper] = [0.25, 0.75].map(height => {
    above = edge.find_where(it => it.y >= height) else panic("the leaf is too short")
    (from, to) = (edge[above - 1], edge[above])
    from.x + (to.x - from.x) * (height - from.y) / (to.y - from.y)
  }) else panic("a figure went missing")

  100.0 * (upper - lower) / (edge.map(it => it.x).max() else panic("no points"))
}

test "the narrow elliptic leaf between her linear and the glossary's doesn't lean" with test_tabs {
  tab = open_with([Usage { term: :linear, sprig: Sprig { width: 17, widest: 54 } }])
  tab.click("Your meanings")
  tab.click("Try one in between")
  sprig = sprig_shown(tab)
  expect sprig == Sprig { width: 17, widest: 54, tip: 154 } and term_of(sprig, :shape) == :elliptic
  expect tab.attribute(css(".one-leaf .blade"), "d") == leaf.outline_path(sprig)
  expect -12.0 <= lean(sprig) <= 12.0
}

test "nor does a hard Coastal rice flower, though the glossary's oblanceolate leaf does" {
  expect lean(example(:oblanceolate)).is_near(49.0, 0.5)
  expect -12.0 <= lean(Sprig { width: 24, widest: 54, tip: 151 }) <= 12.0
}
