// A naming round: the page draws a specimen, and the learner says what it is.
import ./borders { is_clear }
import ./description { Description }
import ./gap { Gap }
import ./glossary { Term }
import ./plants { Plant }
import ./specimen { Specimen }
import ./sprig { Feature, Sprig }

pub type Subject = plant(Plant, Specimen) | gap(Gap)

pub type Naming {
  pub readonly subject: Subject,
  pub readonly features: List<Feature>,
  pub readonly answer: Description,
}
  // The answer is all that's marked, so a feature that wasn't asked about never is.
  claim every term: Term {
    if @answer.says(term) { @features.has(term.feature) }
  }
  // A round about a gap asks about the feature that's in doubt, so it can always be settled.
  claim if @subject is :gap(gap) { @features == [gap.stray.term.feature] }

pub fn Naming.of_plant(plant: Plant, specimen: Specimen, features: [Feature]) -> Naming {
  claim result.features == features and result.answer == Description.empty()

  Naming { subject: :plant(plant, specimen), features, answer: Description.empty() }
}

pub fn Naming.of_gap(gap: Gap) -> Naming {
  Naming { subject: :gap(gap), features: [gap.stray.term.feature], answer: Description.empty() }
}

// The sprig that's drawn. Whatever the subject, it's never near a border.
pub fn Naming.sprig(self) -> Sprig {
  claim every feature: Feature { is_clear(result, feature) }
  claim if @subject is :gap(gap) { result == gap.specimen.sprig }

  match @subject {
    :plant(_, specimen) => specimen.sprig
    :gap(gap) => gap.specimen.sprig
  }
}

pub fn Naming.choose(edit self, term: Term) {
  // Her choice replaces her last one for that feature, and the question stays as it was.
  claim every feature: Feature {
    is_chosen = feature == term.feature and @features.has(feature)
    @answer.term_for(feature) == if is_chosen { term } else { old @answer.term_for(feature) }
  }

  claim @subject == old @subject and @features == old @features

  if @features.has(term.feature) { @answer.say(term) }
}

pub fn Naming.is_ready(self) -> Bool { @features.all(it => @answer.term_for(it) is not none) }

test "a round is ready once each of its features has a name" {
  var round = Naming.of_plant(:jarrah, Specimen.near(Sprig {}), [:shape, :tip])
  round.choose(:ovate)
  round.choose(:serrate)
  expect not round.is_ready()
  round.choose(:acute)
  round.choose(:elliptic)
  expect round.is_ready() and round.answer.terms() == [:elliptic, :acute]
}
