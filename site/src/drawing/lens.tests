// She names a tip by how it looks in the close-up, so these tests measure it there.
import random

import ../helpers { tip_span }
import ../rules/borders { heartland }
import ../rules/glossary { Term, stated, term_of }
import ../rules/plants { Plant }
import ../rules/specimen { Specimen }

fn seen_angle(sprig: Sprig) -> F64 { tip_span(leaf.outline_path(sprig), 2.0 * tip_radius(sprig)) }

fn looks_like(term: Term, sprig: Sprig) -> Bool {
  range = stated(term, :tip)
  F64(range.low) <= seen_angle(sprig) <= F64(range.high)
}

test "an acute or obtuse tip looks like its word on any specimen" (rough: Sprig, seed: u32) {
  var rng = random.new(seed)
  term = each(Term.acute, Term.obtuse)
  tips = heartland(term, :tip)
  expect looks_like(term, Specimen.near(rough.turned(:tip, rng.between(tips.low, tips.high))).sprig)
}

test "the sharpest and bluntest of each look like their word on the most awkward leaves" {
  term = each(Term.acute, Term.obtuse)
  sprig = Sprig {
    tip: each(heartland(term, :tip).low, heartland(term, :tip).high),
    width: each(4, 8, 17, 29, 38, 44, 100),
    widest: each(20, 50, 80),
    depth: each(0, 18, 60),
    teeth: each(0, 100),
  }

  expect looks_like(term, sprig)
}

test "every plant's tip looks like its word, whichever of the five that is" (seed: u32) {
  var rng = random.new(seed)
  for plant in Plant.all {
    sprig = Specimen.pick(plant, edit rng).sprig
    expect looks_like(term_of(sprig, :tip), sprig)
  }
}
