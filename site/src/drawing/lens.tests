// She names a tip by how it looks in the close-up, so these tests measure it there.
import random

import ../helpers { awkward_sprigs, tip_span }
import ../rules/between { Between }
import ../rules/borders { clear_range, is_clear }
import ../rules/glossary { Term, stated, term_of, terms_for }
import ../rules/notebook { Usage }
import ../rules/plants { Plant }
import ../rules/specimen { Specimen }

fn seen_angle(sprig: Sprig) -> F64 { tip_span(leaf.outline_path(sprig), 2.0 * tip_radius(sprig)) }

fn looks_like(term: Term, sprig: Sprig) -> Bool {
  range = stated(term, :tip)
  F64(range.low) <= seen_angle(sprig) <= F64(range.high)
}

test "an acute or obtuse tip looks like its word on any specimen" (rough: Sprig, seed: u32) {
  var rng = random.new(seed)
  term = each(Term.acute, Term.obtuse)
  tips = clear_range(term, :tip)
  expect looks_like(term, Specimen.near(rough.turned(:tip, rng.between(tips.low, tips.high))).sprig)
}

test "the sharpest and bluntest of each look like their word on the most awkward leaves" {
  term = each(Term.acute, Term.obtuse)
  sprig = Sprig {
    tip: each(clear_range(term, :tip).low, clear_range(term, :tip).high),
    width: each(4, 8, 17, 29, 38, 44, 100),
    widest: each(20, 50, 80),
    depth: each(0, 18, 60),
    teeth: each(0, 100),
  }

  expect looks_like(term, sprig)
}

test "every plant's tip looks like its word, whichever of the five that is" (seed: u32) {
  var rng = random.new(seed)
  for plant in Plant.all {
    for sprig in [Specimen.pick(plant, edit rng).sprig, Specimen.typical(plant).sprig] {
      expect looks_like(term_of(sprig, :tip), sprig)
    }
  }
}

test "so does the tip of the most awkward specimen of each, hard or not" {
  set_time_limit(120s)
  plant = Plant.all[each(0..Plant.all.size)]
  expect awkward_sprigs(plant).filter(sprig => not looks_like(plant.tip, sprig)) == []
}

test "so does the tip of a sprig between two meanings" (hers: Sprig) {
  for term in terms_for(:tip) {
    sprig = Between(Usage { term, sprig: hers }).specimen.sprig
    expect looks_like(term_of(sprig, :tip), sprig)
  }
}

test "on the plain leaf of such a round, every tip that's clear of the borders looks like its word" {
  sprigs = List.filled_by(291, step => Sprig { tip: 10 + step }).filter(it => is_clear(it, :tip))
  expect sprigs.filter(sprig => not looks_like(term_of(sprig, :tip), sprig)).map(it => it.tip) == []
}
