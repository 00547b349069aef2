// She names a shape partly by which end of the leaf is fuller, so these tests measure that.
import random
import test_tabs { css }

import ../helpers { awkward_sprigs, open_with, sprig_shown }
import ../rules/between { Between }
import ../rules/borders { example, is_clear }
import ../rules/glossary { Term, term_of, terms_for }
import ../rules/notebook { Usage }
import ../rules/plants { Plant }
import ../rules/specimen { Specimen }
import ./leaf

// How much of its full width a leaf has three quarters of the way up, less how much it has a
// quarter of the way up. It's in percentage points, and leaves out the teeth.
fn lean(sprig: Sprig) -> F64 {
  edge = leaf.right_edge(sprig.turned(:depth, 0))
  [lower, upper] = [0.25, 0.75].map(height => {
    above = edge.find_where(it => it.y >= height) else panic("the leaf is too short")
    (from, to) = (edge[above - 1], edge[above])
    from.x + (to.x - from.x) * (height - from.y) / (to.y - from.y)
  }) else panic("a figure went missing")

  100.0 * (upper - lower) / (edge.map(it => it.x).max() else panic("no points"))
}

test "the narrow elliptic leaf between her linear and the glossary's doesn't lean" with test_tabs {
  tab = open_with([Usage { term: :linear, sprig: Sprig { width: 17, widest: 54 } }])
  tab.click("Your meanings")
  tab.click("Try one in between")
  sprig = sprig_shown(tab)
  expect sprig == Sprig { width: 17, widest: 54, tip: 154 } and term_of(sprig, :shape) == :elliptic
  expect tab.attribute(css(".one-leaf .blade"), "d") == leaf.outline_path(sprig)
  expect -12.0 <= lean(sprig) <= 12.0
}

test "nor does a hard Coastal rice flower, though the glossary's oblanceolate leaf does" {
  expect lean(example(:oblanceolate)).is_near(49.0, 0.5)
  expect -12.0 <= lean(Sprig { width: 24, widest: 54, tip: 151 }) <= 12.0
}

fn leans_like_its_word(sprig: Sprig) -> Bool {
  match term_of(sprig, :shape) {
    :elliptic => -12.0 <= lean(sprig) <= 12.0
    :oblanceolate => lean(sprig) >= 30.0
    :obovate => lean(sprig) > 12.0
    :lanceolate | :ovate => lean(sprig) < -12.0
    else => true
  }
}

test "every plant's leaf leans like its word" (seed: u32) {
  var rng = random.new(seed)
  for plant in Plant.all {
    expect leans_like_its_word(Specimen.pick(plant, edit rng).sprig)
    expect leans_like_its_word(Specimen.typical(plant).sprig)
  }
}

test "so does the most awkward leaf of each, hard or not" {
  set_time_limit(120s)
  plant = Plant.all[each(0..Plant.all.size)]
  expect awkward_sprigs(plant).filter(sprig => not leans_like_its_word(sprig)) == []
}

test "so does the leaf between two meanings of any word" (sprig: Sprig) {
  for term in Term.all.filter(it => not it.covers(sprig)) {
    expect leans_like_its_word(Between(Usage { term, sprig }).specimen.sprig)
  }
}

test "so does every shape that such a round could ask about" {
  set_time_limit(120s)
  widest = each(20..=80)
  shapes = List.filled_by(97, step => Sprig { width: 4 + step, widest })
  sprigs = shapes
    .filter(it => is_clear(it, :shape))
    .map(it => example(term_of(it, :shape)).grafted(:shape, it))
  expect sprigs.filter(sprig => not leans_like_its_word(sprig)) == []
}

test "and so does the elliptic leaf of every such round about a tip" {
  set_time_limit(120s)
  term = terms_for(:tip)[each(0..5)]
  uses = List.filled_by(291, step => Usage { term, sprig: Sprig { tip: 10 + step } })
  sprigs = uses.filter(it => not it.fits()).map(it => Between(it).specimen.sprig)
  expect sprigs.filter(sprig => not leans_like_its_word(sprig)) == []
}
