// A naming round: the page draws a specimen, and the learner says what it is.
import ./description { Description }
import ./glossary { Term }
import ./plants { Plant }
import ./specimen { Specimen }
import ./sprig { Feature, Sprig }

// The sprig is a Specimen, so no naming round can show one that's near a border.
pub type Naming {
  pub readonly plant: Plant,
  pub readonly specimen: Specimen,
  pub readonly features: List<Feature>,
  pub readonly answer: Description,
}
  // The answer is all that's marked, so a feature that wasn't asked about never is.
  claim every term: Term {
    if @answer.says(term) { @features.has(term.feature) }
  }

pub fn Naming.new(plant: Plant, specimen: Specimen, features: [Feature]) -> Naming {
  Naming { plant, specimen, features, answer: Description.empty() }
}

pub fn Naming.choose(edit self, term: Term) {
  if @features.has(term.feature) { @answer.say(term) }
}

pub fn Naming.is_ready(self) -> Bool { @features.all(it => @answer.term_for(it) is not none) }

test "a round is ready once each of its features has a name" {
  var round = Naming(:jarrah, Specimen.near(Sprig {}), [:shape, :tip])
  round.choose(:ovate)
  round.choose(:serrate)
  expect not round.is_ready()
  round.choose(:acute)
  round.choose(:elliptic)
  expect round.is_ready() and round.answer.terms() == [:elliptic, :acute]
}
