// A naming round: the page draws a specimen, and the learner says what it is.
import random { Rng }

import ./between { Between }
import ./borders { is_clear }
import ./description { Description }
import ./glossary { Term, stated, term_of }
import ./hard { can_be_hard, is_hard_setting }
import ./meaning { finding }
import ./notebook { Notebook }
import ./plants { Plant }
import ./specimen { Specimen, is_usual_setting }
import ./sprig { Dial, Feature, Sprig }

pub type Subject = plant(Plant, Specimen) | between(Between)

pub type Naming {
  pub readonly subject: Subject,
  pub readonly features: List<Feature>,
  pub readonly answer: Description,
  // The words that were drawn hard. Her answer may change which would be, so the round keeps them.
  pub readonly hard_words: List<Term> = [],
}
  // The answer is all that's marked, so a feature that wasn't asked about never is.
  claim every term: Term {
    if @answer.says(term) { @features.has(term.feature) }
  }
  // A round "between" asks about the feature that's in doubt, so she can always get it right.
  claim if @subject is :between(between) { @features == [between.wrong_use.term.feature] }
  // Hard or not, a plant's sprig has all four of that plant's words.
  claim every feature: Feature {
    if @subject is :plant(plant, specimen) {
      term_of(specimen.sprig, feature) == plant.term_for(feature)
    }
  }
  // Only a plant's word that she's asked about is hard.
  claim every word in @hard_words {
    @features.has(word.feature) and @subject is :plant(plant, _) and plant.shows(word)
  }
  // Each dial of a hard word is at a hard setting, and every other dial is where it usually is.
  claim every dial: Dial {
    if @subject is :plant(plant, specimen) {
      (term, setting) = (plant.term_for(dial.feature), specimen.sprig.at(dial))
      if @hard_words.has(term) and stated(term, dial) != dial.range {
        is_hard_setting(term, dial, setting)
      } else {
        is_usual_setting(term, dial, setting)
      }
    }
  }

pub fn Naming.of_plant(
  plant: Plant,
  features: [Feature],
  notebook: Notebook,
  edit rng: Rng,
) -> Naming {
  claim result.features == features and result.answer == Description.empty()
  claim result.subject is :plant(drawn, _) and drawn == plant
  claim every term: Term {
    result.hard_words.has(term)
      == (plant.shows(term)
        and features.has(term.feature)
        and can_be_hard(term)
        and finding(notebook, term) == :agrees_so_far)
  }

  hard_words = features
    .map(feature => plant.term_for(feature))
    .filter(term => can_be_hard(term) and finding(notebook, term) == :agrees_so_far)
  specimen = Specimen.pick(plant, edit rng).hardened(hard_words, edit rng)
  Naming { subject: :plant(plant, specimen), features, answer: Description.empty(), hard_words }
}

pub fn Naming.of_between(between: Between) -> Naming {
  Naming {
    subject: :between(between),
    features: [between.wrong_use.term.feature],
    answer: Description.empty(),
  }
}

// The sprig that's drawn. Whatever the subject, it's never near a border.
pub fn Naming.sprig(self) -> Sprig {
  claim every feature: Feature { is_clear(result, feature) }
  claim if @subject is :between(between) { result == between.specimen.sprig }

  match @subject {
    :plant(_, specimen) => specimen.sprig
    :between(between) => between.specimen.sprig
  }
}

pub fn Naming.choose(edit self, term: Term) {
  // Her choice replaces her last one for that feature, and the question stays as it was.
  claim every feature: Feature {
    is_chosen = feature == term.feature and @features.has(feature)
    @answer.term_for(feature) == if is_chosen { term } else { old @answer.term_for(feature) }
  }

  claim @subject == old @subject and @features == old @features and @hard_words == old @hard_words

  if @features.has(term.feature) { @answer.say(term) }
}

pub fn Naming.is_ready(self) -> Bool { @features.all(it => @answer.term_for(it) is not none) }

test "a round is ready once each of its features has a name" {
  var rng = random.new(1)
  var round = Naming.of_plant(:jarrah, [:shape, :tip], Notebook {}, edit rng)
  round.choose(:ovate)
  round.choose(:serrate)
  expect not round.is_ready()
  round.choose(:acute)
  round.choose(:elliptic)
  expect round.is_ready() and round.answer.terms() == [:elliptic, :acute]
}
