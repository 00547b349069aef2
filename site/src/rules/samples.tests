// Uses for a test's notebook, and the sprigs that she can be asked to name or key out.
import random

import ./between { Between }
import ./borders { clear_range, example, is_clear }
import ./glossary { Term, term_of }
import ./hard { hard_settings }
import ./notebook { Usage }
import ./plants { Plant }
import ./specimen { Specimen }
import ./sprig { Dial, Sprig }

// A right use of each of these words, so that it agrees so far.
pub fn right_uses(words: [Term]) -> List<Usage> {
  words.map(term => Usage { term, sprig: example(term) })
}

// Two sprigs of each plant: one as a round would draw it, and its most typical.
pub fn plant_sprigs(seed: u32) -> List<Sprig> {
  var rng = random.new(seed), sprigs = List<Sprig>()
  for plant in Plant.all {
    sprigs.extend([Specimen.pick(plant, edit rng).sprig, Specimen.typical(plant).sprig])
  }

  sprigs
}

// Every sprig of this plant whose dials are each hard, or as low or as high as they usually go.
pub fn awkward_sprigs(plant: Plant) -> List<Sprig> {
  var corners: List<Sprig> = [Sprig {}]
  for dial in [Dial.width, :widest, :depth, :teeth, :tip] {
    term = plant.term_for(dial.feature)
    range = clear_range(term, dial)
    usual = [range.low, range.high].map(end => (example(term).at(dial) + end) / 2)
    settings = usual + hard_settings(term, dial)
    corners = corners.flat_map(sprig => settings.map(setting => sprig.turned(dial, setting)))
  }

  corners
}

// The sprig "between" that each of these terms would get, had she used it for this sprig.
pub fn sprigs_between(terms: [Term], hers: Sprig) -> List<Sprig> {
  terms.map(term => Between(Usage { term, sprig: hers }).specimen.sprig)
}

// Every sprig that a round "between" about this dial's feature could show, as the dial goes from
// end to end. The feature's other dial, if it has one, stays as it is on `start`.
pub fn sprigs_between_along(dial: Dial, start: Sprig) -> List<Sprig> {
  List
    .filled_by(dial.range.high - dial.range.low + 1, at => start.turned(dial, dial.range.low + at))
    .filter(it => is_clear(it, dial.feature))
    .map(it => example(term_of(it, dial.feature)).grafted(dial.feature, it))
}
