// A shaping round: the page gives a description, and the learner shapes a sprig to fit it.
import ./borders { example }
import ./description { Description }
import ./glossary { Term }
import ./plants { Plant }
import ./sprig { Dial, Feature, Sprig }

pub type Shaping {
  pub readonly plant: Plant,
  pub readonly description: Description,
  pub readonly sprig: Sprig,
  // The features that she has moved a dial of, even if she has put it back.
  shaped: List<Feature> = [],
}
  // No word is got right by leaving the sprig as it was, so a word that she has right always
  // counts.
  claim every term: Term {
    if @description.says(term) and term.covers(@sprig) { @shaped.has(term.feature) }
  }

// `variation` chooses among the sprigs that the round could start from.
pub fn Shaping.new(plant: Plant, features: [Feature], variation: u8) -> Shaping {
  claim every term: Term {
    result.description.says(term) == (plant.shows(term) and features.has(term.feature))
  }

  // Nothing counts as hers until she moves it.
  claim every feature: Feature { not result.has_shaped(feature) }

  description = plant.description(features)
  sprig = Sprig.from_dials(dial => match description.term_for(dial.feature) {
    some(term) => example(rival(term, variation)).at(dial)
    none => Sprig {}.at(dial)
  })

  Shaping { plant, description, sprig }
}

// A round about one feature, which starts as the glossary's example of a term that's wrong for it.
pub fn Shaping.starting_as(wrong: Term, plant: Plant) -> Shaping {
  require not plant.shows(wrong)

  claim every term: Term {
    result.description.says(term) == (plant.shows(term) and term.feature == wrong.feature)
  }

  claim every feature: Feature { not result.has_shaped(feature) }

  sprig = Sprig {}.grafted(wrong.feature, example(wrong))
  Shaping { plant, description: plant.description([wrong.feature]), sprig }
}

// Another term for the same feature.
fn rival(term: Term, variation: u8) -> Term {
  claim result != term and result.feature == term.feature

  others = Term.all.filter(other => other.feature == term.feature and other != term)
  others[Int(variation) % others.size]
}

// What the sliders and the ring do.
pub fn Shaping.reshape(edit self, to: Sprig) {
  claim @sprig == to and @description == old @description and @plant == old @plant

  // A feature becomes hers when one of its dials moves, unless it's an edge that stays smooth.
  claim every feature: Feature {
    stays_smooth = feature == :edge and (old @sprig).depth == 0 and to.depth == 0
    has_moved = to.grafted(feature, old @sprig) != to
    @has_shaped(feature) == (old @has_shaped(feature) or (has_moved and not stays_smooth))
  }

  moved = Dial.all.filter(dial => to.at(dial) != @sprig.at(dial) and not to.is_idle(dial))
  @shaped = Feature.all.filter(it => @shaped.has(it) or moved.any(dial => dial.feature == it))
  @sprig = to
}

pub fn Shaping.has_shaped(self, feature: Feature) -> Bool { @shaped.has(feature) }

// There's nothing to check until she has shaped a described feature.
pub fn Shaping.is_ready(self) -> Bool {
  // That never stands in the way of a sprig that fits.
  claim every term: Term {
    if @description.says(term) and term.covers(@sprig) { result }
  }

  Feature.all.any(it => @description.term_for(it) is not none and @has_shaped(it))
}

// Any sprig can be her answer for every feature at once, even the one that the round began with.
pub proof fn any_sprig_can_be_given(round: Shaping, away: Sprig, answer: Sprig) {
  require every dial: Dial { away.at(dial) != answer.at(dial) }

  spec given = reshaped(reshaped(round, away), answer)
  claim given.sprig == answer and every feature: Feature { given.has_shaped(feature) }
  claim given.is_ready() == any term: Term { round.description.says(term) }
}

// `reshape` as a value, for a claim to use.
fn reshaped(take round: Shaping, to: Sprig) -> Shaping {
  round.reshape(to)
  round
}

test "a round is ready once a described feature has been changed" {
  var round = Shaping(:jarrah, [:shape], 0)
  round.reshape(round.sprig.turned(:tip, 20))
  expect not round.is_ready()
  round.reshape(round.sprig.turned(:widest, 21))
  expect round.is_ready()
}

test "the features that are left out start plain" {
  expect Shaping(:bull_banksia, [:tip], 0).sprig == Sprig { tip: 22 }
}
