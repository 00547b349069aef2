// She names a shape partly by which end of the leaf is fuller, so these tests measure that.
import test_tabs { css }

import ../helpers { open_with, sprig_shown }
import ../rules/borders { example }
import ../rules/glossary { Term, term_of, terms_for }
import ../rules/notebook { Usage }
import ../rules/plants { Plant }
import ../rules/samples { awkward_sprigs, plant_sprigs, sprigs_between, sprigs_between_along }
import ./leaf

// How much of its full width a leaf has three quarters of the way up, less how much it has a
// quarter of the way up. It's in percentage points, and leaves out the teeth.
fn lean(sprig: Sprig) -> F64 {
  edge = leaf.right_edge(sprig.turned(:depth, 0))
  [lower, upper] = [0.25, 0.75].map(height => {
    above = edge.find_where(it => it.y >= height) else panic("the leaf is too short")
    (from, to) = (edge[above - 1], edge[above])
    from.x + (to.x - from.x) * (height - from.y) / (to.y - from.y)
  }) else panic("a figure went missing")

  100.0 * (upper - lower) / (edge.map(it => it.x).max() else panic("no points"))
}

test "the narrow elliptic leaf between her linear and the glossary's doesn't lean" with test_tabs {
  tab = open_with([Usage { term: :linear, sprig: Sprig { width: 17, widest: 54 } }])
  tab.click("Your meanings")
  tab.click("Try one in between")
  sprig = sprig_shown(tab)
  expect sprig == Sprig { width: 17, widest: 54, tip: 154 } and term_of(sprig, :shape) == :elliptic
  expect tab.attribute(css(".one-leaf .blade"), "d") == leaf.outline_path(sprig)
  expect -12.0 <= lean(sprig) <= 12.0
}

test "a hard Coastal rice flower doesn't lean, though the glossary's oblanceolate leaf does" {
  expect lean(example(:oblanceolate)).is_near(49.0, 0.5)
  expect -12.0 <= lean(Sprig { width: 24, widest: 54, tip: 151 }) <= 12.0
}

fn leans_like_its_word(sprig: Sprig) -> Bool {
  match term_of(sprig, :shape) {
    :elliptic => -12.0 <= lean(sprig) <= 12.0
    :oblanceolate => lean(sprig) >= 30.0
    :obovate => lean(sprig) > 12.0
    :lanceolate | :ovate => lean(sprig) < -12.0
    else => true
  }
}

fn leaning_wrongly(sprigs: [Sprig]) -> List<Sprig> {
  sprigs.filter(it => not leans_like_its_word(it))
}

test "every plant's leaf leans like its word" (seed: u32) {
  expect leaning_wrongly(plant_sprigs(seed)) == []
}

test "each plant's most awkward leaves lean like their word, hard or not" {
  set_time_limit(120s)
  expect leaning_wrongly(awkward_sprigs(Plant.all[each(0..Plant.all.size)])) == []
}

test "the leaf between two meanings of any word leans like its shape's word" (hers: Sprig) {
  expect leaning_wrongly(sprigs_between(Term.all.filter(it => not it.covers(hers)), hers)) == []
}

test "every shape that a round between could show leans like its word" {
  set_time_limit(120s)
  expect leaning_wrongly(sprigs_between_along(:width, Sprig { widest: each(20..=80) })) == []
}

test "the elliptic leaf of every round between about a tip leans like its word" {
  set_time_limit(120s)
  term = terms_for(:tip)[each(0..5)]
  misnamed = List.filled_by(291, step => Sprig { tip: 10 + step }).filter(it => not term.covers(it))
  expect leaning_wrongly(misnamed.flat_map(hers => sprigs_between([term], hers))) == []
}
