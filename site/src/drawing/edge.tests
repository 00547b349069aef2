// She names an edge by how it looks in the close-up, so these tests measure it there.
import ../rules/borders { clear_range }
import ../rules/glossary { Term, term_of, terms_for }
import ../rules/plants { Plant }
import ../rules/samples { awkward_sprigs, plant_sprigs, sprigs_between, sprigs_between_along }
import ../rules/shaping { Shaping }
import ../rules/specimen { Specimen }
import ../rules/sprig { Sprig }
import ./leaf
import ./lens
import ./ruler { CloseUp }

fn close_up_of(sprig: Sprig) -> CloseUp {
  (outline, smooth) = (leaf.outline_path(sprig), leaf.outline_path(sprig.turned(:depth, 0)))
  ruler.close_up(outline, smooth, lens.edge_centre(sprig), lens.edge_radius(sprig))
}

fn looks_like_its_word(sprig: Sprig) -> Bool { close_up_of(sprig).word() == term_of(sprig, :edge) }

fn looking_wrong(sprigs: [Sprig]) -> List<Sprig> {
  sprigs.filter(it => not looks_like_its_word(it))
}

test "every plant's edge looks like its word" (seed: u32) {
  expect looking_wrong(plant_sprigs(seed)) == []
}

test "each plant's most awkward edges look like their word, hard or not" {
  set_time_limit(120s)
  expect looking_wrong(awkward_sprigs(Plant.all[each(0..Plant.all.size)])) == []
}

test "the sprig between two meanings of an edge looks like its word" (hers: Sprig) {
  expect looking_wrong(sprigs_between(terms_for(:edge), hers)) == []
}

test "every edge that a round between could show looks like its word" {
  set_time_limit(120s)
  expect looking_wrong(sprigs_between_along(:teeth, Sprig { depth: each(0..=60) })) == []
}

test "the teeth that spoil a linear, entire leaf can be seen" {
  // This round starts crenate. She narrows the leaf, and goes by the close-up for its edge.
  round = Shaping(:myrtle, [:shape, :edge], 0)
  sprig = round.sprig.turned(:width, 5)
  expect round.description.marks(sprig).map(it => it.is_right) == [true, false]
  expect close_up_of(sprig).word() == Term.crenate
}

test "every kind of edge looks like its word, at every width" {
  set_time_limit(120s)
  term = terms_for(:edge)[each(0..5)]
  (depths, shapes) = (clear_range(term, :depth), clear_range(term, :teeth))
  (depth, teeth) = (each(depths.low, depths.high), each(shapes.low, shapes.high))
  expect List
      .filled_by(97, step => 4 + step)
      .filter(width => not looks_like_its_word(Sprig { width, depth, teeth }))
    == []
}

test "on a linear leaf with any tip, an edge that's clear of the borders looks like its word" (
  rough: Sprig,
) {
  sprig = Specimen.near(rough).sprig.turned(:width, each(4..=12))
  expect looks_like_its_word(sprig)
}

test "the cuts are as deep as their dial says, at every width" {
  set_time_limit(120s)
  (depth, teeth) = (each(4, 14, 24, 25, 44, 60), each(0, 50, 100))
  for width in 4..=100 {
    expect (close_up_of(Sprig { width, depth, teeth }).depth() / F64(depth)).is_near(1.0, 0.07)
  }
}

test "each kind of tooth keeps its shape, at every width" {
  set_time_limit(120s)
  term = each(Term.crenate, Term.dentate, Term.serrate)
  (depths, shapes) = (clear_range(term, :depth), clear_range(term, :teeth))
  (depth, teeth) = (each(depths.low, depths.high), each(shapes.low, shapes.high))
  for width in 4..=100 {
    expect close_up_of(Sprig { width, depth, teeth }).tooth_word() == term
  }
}

test "a smooth edge has no dip in it, on either side of the widest point" (sprig: Sprig) {
  edge = leaf.right_edge(sprig.turned(:depth, 0))
  widest = edge.map(it => it.x).max() else panic("no points")
  top = edge.find_where(it => it.x == widest) else panic("the widest point isn't on the edge")
  for at in 1..edge.size {
    rise = edge[at].x - edge[at - 1].x
    expect if at <= top { rise > -0.0001 } else { rise < 0.0001 }
  }
}
