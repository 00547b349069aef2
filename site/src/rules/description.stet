// A description is a choice of terms, and this file says how a sprig is marked against one.
import ./borders { example }
import ./glossary { Term, stated }
import ./sprig { Dial, Feature, Sprig }

// There's one place for each feature, so a description can't contradict itself.
pub type Description {
  shape: Term? = none,
  edge: Term? = none,
  tip: Term? = none,
  arrangement: Term? = none,
}
  claim if @shape is some(term) { term.feature == :shape }
  claim if @edge is some(term) { term.feature == :edge }
  claim if @tip is some(term) { term.feature == :tip }
  claim if @arrangement is some(term) { term.feature == :arrangement }

pub fn Description.empty() -> Description { Description {} }

// If two terms are about the same feature, the later one is kept.
pub fn Description.of(terms: [Term]) -> Description {
  claim every term: Term {
    if result.says(term) { terms.has(term) }
  }

  claim every term in terms { result.term_for(term.feature) is not none }

  var description = Description {}
  for term in terms { description.say(term) }

  description
}

pub fn Description.say(edit self, term: Term) {
  claim every feature: Feature {
    @term_for(feature) == if feature == term.feature { term } else { old @term_for(feature) }
  }

  match term.feature {
    :shape => @shape = term
    :edge => @edge = term
    :tip => @tip = term
    :arrangement => @arrangement = term
  }
}

pub fn Description.term_for(self, feature: Feature) -> Term? {
  match feature {
    :shape => @shape
    :edge => @edge
    :tip => @tip
    :arrangement => @arrangement
  }
}

pub fn Description.says(self, term: Term) -> Bool { @term_for(term.feature) == term }

pub fn Description.terms(self) -> List<Term> {
  claim every term: Term { result.has(term) == @says(term) }
  claim result.all_distinct(term => term)

  Term.all.filter(term => @says(term))
}

pub data Mark { key term: Term, is_right: Bool }

// Each term in the description gets a mark, and nothing else does.
pub fn Description.marks(self, sprig: Sprig) -> List<Mark> {
  claim every mark in result {
    @says(mark.term) and mark.is_right == mark.term.covers(sprig)
  }

  claim every term: Term {
    if @says(term) { result.any(mark => mark.term == term) }
  }

  @terms().map(term => Mark { term, is_right: term.covers(sprig) })
}

// A sprig is accepted exactly when it's within the stated ranges of every term that's described.
pub fn Description.accepts(self, sprig: Sprig) -> Bool {
  claim result == every term: Term {
    every dial: Dial {
      if @says(term) { stated(term, dial).has(sprig.at(dial)) }
    }
  }

  @marks(sprig).all(mark => mark.is_right)
}

// The sprig with each feature that's wrong replaced by the glossary's example.
pub fn Description.corrected(self, sprig: Sprig) -> Sprig {
  claim @accepts(result)

  Sprig.from_dials(dial => match @term_for(dial.feature) {
    some(term) if not term.covers(sprig) => example(term).at(dial)
    else => sprig.at(dial)
  })
}

// Whatever is done to a feature that the description leaves out, no mark changes.
pub proof fn ignores_what_is_left_out(description: Description, sprig: Sprig, dial: Dial, to: Int) {
  require description.term_for(dial.feature) is none
  claim description.marks(sprig.turned(dial, to)) == description.marks(sprig)
}

// From any sprig, any description can be drawn by moving each control once, within its range.
pub proof fn can_be_drawn(description: Description, start: Sprig) {
  spec goal = description.corrected(start)
  claim every dial: Dial { dial.range.has(goal.at(dial)) }
  claim description.accepts(
    start
      .turned(:width, goal.width)
      .turned(:widest, goal.widest)
      .turned(:depth, goal.depth)
      .turned(:teeth, goal.teeth)
      .turned(:tip, goal.tip)
      .turned(:leaves, goal.leaves)
  )
}
