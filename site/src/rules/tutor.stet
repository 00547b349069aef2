// Chooses each round.
import random { Rng }

import ./glossary { Term }
import ./plants { Plant }
import ./shaping { Shaping }
import ./sprig { Feature }

pub fn next_round(rounds_done: Int, edit rng: Rng) -> Shaping {
  // Everyone begins with the same word, on a plain oval leaf.
  if rounds_done == 0 { return Shaping(:jarrah, [:shape], 2) }

  term = Term.all[rng.below(Term.all.size)]
  plants = Plant.all.filter(plant => plant.shows(term))
  features = features_with(term, word_count(rounds_done, edit rng), edit rng)
  Shaping(plants[rng.below(plants.size)], features, u8(rng.below(256)))
}

// Rounds have one word at first, and grow toward a whole description.
fn word_count(rounds_done: Int, edit rng: Rng) -> Size {
  if rounds_done < 4 { 1 } else if rounds_done < 12 { 2 } else { rng.between(2, 4) }
}

// The term's own feature and enough others to make up the count, in the glossary's order.
fn features_with(term: Term, count: Size, edit rng: Rng) -> List<Feature> {
  others = rng.sample(Feature.all.filter(feature => feature != term.feature), count - 1)
  Feature.all.filter(feature => feature == term.feature or others.has(feature))
}

test "descriptions grow longer with practice" (seed: u32) {
  var rng = random.new(seed)
  expect next_round(0, edit rng).description.terms() == [:lanceolate]
  expect next_round(3, edit rng).description.terms().size == 1
  expect next_round(4, edit rng).description.terms().size == 2
  expect 2 <= next_round(12, edit rng).description.terms().size <= 4
}
