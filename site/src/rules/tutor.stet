// Chooses each round.
import random { Rng }

import ./glossary { Term }
import ./naming { Naming }
import ./plants { Plant }
import ./round { Round }
import ./shaping { Shaping }
import ./specimen { Specimen }
import ./sprig { Feature }

pub fn next_round(rounds_done: Int, edit rng: Rng) -> Round {
  // Everyone begins with the same word, on a plain oval leaf.
  if rounds_done == 0 { return :shaping(Shaping(:jarrah, [:shape], 2)) }

  term = Term.all[rng.below(Term.all.size)]
  plants = Plant.all.filter(plant => plant.shows(term))
  features = features_with(term, word_count(rounds_done, edit rng), edit rng)
  plant = plants[rng.below(plants.size)]
  if rounds_done % 2 == 0 {
    :shaping(Shaping(plant, features, u8(rng.below(256))))
  } else {
    :naming(Naming(plant, Specimen.pick(plant, edit rng), features))
  }
}

// Rounds have one word at first, and grow toward a whole description.
fn word_count(rounds_done: Int, edit rng: Rng) -> Size {
  if rounds_done < 4 { 1 } else if rounds_done < 12 { 2 } else { rng.between(2, 4) }
}

// The term's own feature and enough others to make up the count, in the glossary's order.
fn features_with(term: Term, count: Size, edit rng: Rng) -> List<Feature> {
  others = rng.sample(Feature.all.filter(feature => feature != term.feature), count - 1)
  Feature.all.filter(feature => feature == term.feature or others.has(feature))
}
