// How the page puts dials, descriptions, leads and findings into words.
import ./rules/description { Description }
import ./rules/glossary { Term }
import ./rules/key { Lead }
import ./rules/meaning { Finding }
import ./rules/span { Span, span }
import ./rules/sprig { Dial, Feature }

// A control's label and the words at its ends, none of which gives a glossary term away.
pub data ControlWords { label: Text, low: Text, high: Text }

pub fn control(dial: Dial) -> ControlWords {
  (label, low, high) = match dial {
    :width => ("Leaf width", "narrow", "broad")
    :widest => ("Widest point", "near stalk", "near tip")
    :depth => ("Edge cuts", "none", "deep")
    :teeth => ("Tooth shape", "rounded", "saw-like")
    :tip => ("Tip", "fine", "notched")
    :leaves => ("Leaves at a node", "one", "five")
  }

  ControlWords { label, low, high }
}

pub fn reading(dial: Dial, value: Int) -> Text { range(dial, span(value, value)) }

pub fn range(dial: Dial, values: Span) -> Text {
  number = if values.low == values.high { "{values.low}" } else { "{values.low}–{values.high}" }
  match dial {
    :width => "{number}% as wide as long"
    :widest => "widest {number}% of the way up"
    :depth => "cut {number}% of the way to the midrib"
    :teeth => "tooth shape {number} out of 100"
    :tip => "tip angle {number}°"
    :leaves => "{number} {if values.high == 1 { "leaf" } else { "leaves" }} at a node"
  }
}

pub table unit(dial: Dial) -> Str {
  :width or :widest or :depth => "%"
  :tip                        => "°"
  :teeth or :leaves           => ""
}

// A description as a key would print it.
pub fn sentence(description: Description) -> Text {
  var clauses = List<Text>()
  leaves = [Feature.arrangement, Feature.shape].filter_map(it => description.term_for(it))
  if not leaves.is_empty() {
    clauses.push("leaves " + leaves.map(term => Text(term.name)).join(", "))
  }

  if description.term_for(:edge) is some(term) { clauses.push("edges {term.name}") }
  if description.term_for(:tip) is some(term) { clauses.push("tips {term.name}") }
  joined = clauses.join("; ") + "."
  joined[..1].upper_ascii() + joined[1..]
}

// What a lead is about, which is its first word.
pub table subject(feature: Feature) -> Str {
  :shape or :arrangement => "Leaves"
  :edge                  => "Edges"
  :tip                   => "Tips"
}

// What comes before the word at this position, in a lead of `count` words.
pub fn joint(at: Int, count: Int) -> Str {
  if at == 0 { " " } else if at == count - 1 { " or " } else { ", " }
}

pub fn lead(printed: Lead) -> Text {
  words = printed.words()
  var text = Text(subject(printed.feature()))
  for at, word in words { text.add("{joint(at, words.size)}{word.name}") }

  text
}

pub fn finding_in_brief(found: Finding) -> Text {
  match found {
    :untried => "no evidence yet"
    :agrees_so_far => "agrees so far"
    :swapped(other) => "swapped with {other.name}"
    :stretched(other) => "stretched into {other.name}"
    :mistaken(other) => "used for {other.name}"
    :overlooked(other) => "you called it {other.name}"
  }
}

pub fn finding_in_full(term: Term, found: Finding) -> Text {
  word = "“{term.name}”"
  match found {
    :untried => "There's nothing to show yet what you mean by {word}."
    :agrees_so_far =>
      "Each sprig here that you've called {word} is one that the glossary would too."
    :swapped(other) => "You seem to have {word} and “{other.name}” the wrong way round: you've used each for the other."
    :stretched(other) =>
      "Your {word} reaches too far: it takes in sprigs that the glossary calls {other.name}."
    :mistaken(other) => "You've used {word} for what the glossary calls {other.name}."
    :overlooked(other) =>
      "Your {word} may be too narrow: you've called one of its sprigs {other.name}."
  }
}

expect sentence(Description.of([:acute])) == "Tips acute."

expect sentence(Description.of([:acute, :ovate, :serrate, :opposite]))
  == "Leaves opposite, ovate; edges serrate; tips acute."

expect lead(Lead { couplet: 1, side: :first }) == "Leaves alternate"
expect lead(Lead { couplet: 2, side: :second }) == "Edges dentate, serrate or lobed"

expect reading(:leaves, 1) == "1 leaf at a node"
expect range(:width, span(13, 33)) == "13–33% as wide as long"
