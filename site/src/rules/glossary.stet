// The glossary: twenty terms, and the range of sprigs that each one covers.
import json { Json }

import ./span { Span, span }
import ./sprig { Dial, Feature, Sprig }

pub table Term | feature: Feature | meaning: Str {
  linear       | :shape           | "long and very narrow, like a blade of grass"
  lanceolate   | :shape           | "lance-shaped: narrow, and widest below the middle"
  oblanceolate | :shape           | "a lance turned round: narrow, and widest above the middle"
  elliptic     | :shape           | "an oval, widest at the middle"
  ovate        | :shape           | "egg-shaped: broad, and widest below the middle"
  obovate      | :shape           | "an egg turned round: broad, and widest above the middle"
  orbicular    | :shape           | "round, or very nearly"
  entire       | :edge            | "smooth, with no teeth to speak of"
  crenate      | :edge            | "scalloped, with rounded teeth"
  dentate      | :edge            | "with sharp teeth that point outward"
  serrate      | :edge            | "with sharp teeth that point forward, like a saw's"
  lobed        | :edge            | "cut at least a quarter of the way to the midrib"
  acuminate    | :tip             | "drawn out into a long, fine point"
  acute        | :tip             | "pointed, and sharper than a right angle"
  obtuse       | :tip             | "blunt: a right angle or wider"
  truncate     | :tip             | "squared off, as if cut with scissors"
  emarginate   | :tip             | "notched at the end"
  alternate    | :arrangement     | "one leaf at each node, on alternate sides"
  opposite     | :arrangement     | "in pairs, facing each other across the stem"
  whorled      | :arrangement     | "in rings of three or more"
}

Term is Json

// The glossary's stated ranges. The page prints these, and marks by them.
pub table stated(term: Term, dial: Dial) -> Span {
  :linear                          | :width  => span(4, 12)
  :lanceolate or :oblanceolate     | :width  => span(13, 33)
  :elliptic                        | :width  => span(13, 79)
  :ovate or :obovate               | :width  => span(34, 100)
  :orbicular                       | :width  => span(80, 100)
  :lanceolate or :ovate            | :widest => span(20, 40)
  :elliptic or :orbicular          | :widest => span(41, 59)
  :oblanceolate or :obovate        | :widest => span(60, 80)
  :entire                          | :depth  => span(0, 3)
  :crenate or :dentate or :serrate | :depth  => span(4, 24)
  :lobed                           | :depth  => span(25, 60)
  :crenate                         | :teeth  => span(0, 33)
  :dentate                         | :teeth  => span(34, 66)
  :serrate                         | :teeth  => span(67, 100)
  :acuminate                       | :tip    => span(10, 44)
  :acute                           | :tip    => span(45, 89)
  :obtuse                          | :tip    => span(90, 164)
  :truncate                        | :tip    => span(165, 195)
  :emarginate                      | :tip    => span(196, 300)
  :alternate                       | :leaves => span(1, 1)
  :opposite                        | :leaves => span(2, 2)
  :whorled                         | :leaves => span(3, 5)
  _                                | _       => dial.range
}

// Every range is within reach of its control, and a term says nothing about other features.
claim every term: Term {
  every dial: Dial {
    dial.range.low <= stated(term, dial).low <= stated(term, dial).high <= dial.range.high
      and (dial.feature == term.feature or stated(term, dial) == dial.range)
  }
}

pub fn terms_for(feature: Feature) -> List<Term> {
  Term.all.filter(term => term.feature == feature)
}

// The dials that a term has something to say about.
pub fn Term.dials(self) -> List<Dial> { Dial.all.filter(dial => stated(self, dial) != dial.range) }

pub fn Term.covers(self, sprig: Sprig) -> Bool {
  claim result == every dial: Dial {
    stated(self, dial).low <= sprig.at(dial) <= stated(self, dial).high
  }

  Dial.all.all(dial => stated(self, dial).has(sprig.at(dial)))
}

// The glossary's word for one feature of a sprig. There's always exactly one, so a naming question
// never has two right answers, or none.
pub fn term_of(sprig: Sprig, feature: Feature) -> Term {
  claim never panics
  claim every term: Term {
    (term == result) == (term.feature == feature and term.covers(sprig))
  }

  Term.all.first_where(term => term.feature == feature and term.covers(sprig))
    else panic("the glossary has a gap")
}
