// She names a tip by how it looks in the close-up, so these tests measure it there.
import random

import ../rules/borders { clear_range }
import ../rules/glossary { Term, stated, term_of, terms_for }
import ../rules/plants { Plant }
import ../rules/samples { awkward_sprigs, plant_sprigs, sprigs_between, sprigs_between_along }
import ../rules/specimen { Specimen }
import ./ruler { tip_span }

fn seen_angle(sprig: Sprig) -> F64 { tip_span(leaf.outline_path(sprig), 2.0 * tip_radius(sprig)) }

fn looks_like(term: Term, sprig: Sprig) -> Bool {
  range = stated(term, :tip)
  F64(range.low) <= seen_angle(sprig) <= F64(range.high)
}

test "an acute or obtuse tip looks like its word on any specimen" (rough: Sprig, seed: u32) {
  var rng = random.new(seed)
  term = each(Term.acute, Term.obtuse)
  tips = clear_range(term, :tip)
  expect looks_like(term, Specimen.near(rough.turned(:tip, rng.between(tips.low, tips.high))).sprig)
}

test "the sharpest and bluntest acute or obtuse tips look like their word on awkward leaves" {
  term = each(Term.acute, Term.obtuse)
  sprig = Sprig {
    tip: each(clear_range(term, :tip).low, clear_range(term, :tip).high),
    width: each(4, 8, 17, 29, 38, 44, 100),
    widest: each(20, 50, 80),
    depth: each(0, 18, 60),
    teeth: each(0, 100),
  }

  expect looks_like(term, sprig)
}

fn looking_wrong(sprigs: [Sprig]) -> List<Sprig> {
  sprigs.filter(it => not looks_like(term_of(it, :tip), it))
}

test "every plant's tip looks like its word, whichever of the five that is" (seed: u32) {
  expect looking_wrong(plant_sprigs(seed)) == []
}

test "each plant's most awkward tips look like its word, hard or not" {
  set_time_limit(120s)
  plant = Plant.all[each(0..Plant.all.size)]
  expect awkward_sprigs(plant).filter(sprig => not looks_like(plant.tip, sprig)) == []
}

test "the sprig between two meanings of a tip looks like its word" (hers: Sprig) {
  expect looking_wrong(sprigs_between(terms_for(:tip), hers)) == []
}

test "every tip that a round between could show looks like its word" {
  expect looking_wrong(sprigs_between_along(:tip, Sprig {})) == []
}
