// The borders between terms, and the part of each term that's well away from them.
import ./glossary { Term, stated, term_of }
import ./span { Span, span }
import ./sprig { Dial, Feature, Sprig }

// The least that a specimen stays from a border. Leaves are counted, so they have no borderline
// cases.
pub table margin(dial: Dial) -> Int {
  :width  => 4
  :widest => 5
  :depth  => 3
  :teeth  => 10
  :tip    => 10
  :leaves => 0
}

// The claims about borders and near misses go by these margins, so the README's are written out.
claim margin(:width) == 4 and margin(:widest) == 5 and margin(:depth) == 3
claim margin(:teeth) == 10 and margin(:tip) == 10 and margin(:leaves) == 0

// The eye judges a size by proportion, so a border between large sizes needs more room.
fn clearance(dial: Dial, border: Int) -> Int {
  match dial {
    :width => max(margin(dial), border / 10)
    :depth => max(margin(dial), border / 4)
    else => margin(dial)
  }
}

// The part of a term's range that's clear of the borders. The end of a dial isn't a border, so it
// needs no margin.
pub fn clear_range(term: Term, dial: Dial) -> Span {
  claim stated(term, dial).low <= result.low <= result.high <= stated(term, dial).high

  range = stated(term, dial)
  span(
    if range.low == dial.range.low { range.low } else { range.low + clearance(dial, range.low) },
    if range.high == dial.range.high {
      range.high
    } else {
      range.high - clearance(dial, range.high)
    },
  )
}

// Whether a sprig is clear of the borders in this feature.
pub fn is_clear(sprig: Sprig, feature: Feature) -> Bool {
  term = term_of(sprig, feature)
  Dial.all.all(dial => clear_range(term, dial).has(sprig.at(dial)))
}

// A term's own dials are enough to settle that a sprig has that name, and is clear.
pub proof fn is_in_clear_range(term: Term, sprig: Sprig) {
  require every dial: Dial {
    dial.feature != term.feature or clear_range(term, dial).has(sprig.at(dial))
  }

  claim term_of(sprig, term.feature) == term and is_clear(sprig, term.feature)

  prove term.covers(sprig)
}

// The glossary's own picture of a term: the middle of its clear_range, on an otherwise plain sprig.
pub fn example(term: Term) -> Sprig {
  claim term.covers(result) and is_clear(result, term.feature)

  // These shapes look pinched unless their tips are blunt.
  plain = if term is :elliptic | :obovate | :orbicular { Sprig { tip: 154 } } else { Sprig {} }
  Sprig.from_dials(dial => {
    if stated(term, dial) == dial.range { plain.at(dial) } else { clear_range(term, dial).middle() }
  })
}

// The example with each of its term's dials at the bottom of its range, and then at the top.
pub fn extremes(term: Term) -> (Sprig, Sprig) {
  var least = example(term), most = example(term)
  for dial in term.dials() {
    least = least.turned(dial, stated(term, dial).low)
    most = most.turned(dial, stated(term, dial).high)
  }

  (least, most)
}

test "the margins are as wide as the README says" {
  expect Dial.all.map(dial => margin(dial)) == [4, 5, 3, 10, 10, 0]
}

test "borders between large sizes get more room" {
  expect clear_range(:elliptic, :width) == span(17, 72)
    and clear_range(:orbicular, :width) == span(88, 100)
  expect clear_range(:serrate, :depth) == span(7, 18)
    and clear_range(:lobed, :depth) == span(31, 60)
}

test "the glossary's example changes only what its term is about" {
  expect example(:lanceolate) == Sprig { width: 23, widest: 27 }
  expect example(:lobed) == Sprig { depth: 45 }
}
