// A word is drawn hard by moving its dials out toward its borders, where a stretched meaning of the
// next word would show.
import ./borders { example, clear_range }
import ./glossary { Term, stated }
import ./sprig { Dial }

// Where a dial can be when this word is drawn hard: one setting for each border that it has room to
// move toward.
pub fn hard_settings(term: Term, dial: Dial) -> List<Int> {
  claim every setting: Int { result.has(setting) == is_hard_setting(term, dial, setting) }

  if term.feature == :arrangement { return [] }
  (range, typical) = (stated(term, dial), example(term).at(dial))
  [range.low, range.high]
    .filter(end => dial.range.low < end < dial.range.high)
    .map(end => clear_range(term, dial).nearest(typical + (end - typical) * 2 / 3))
    .filter(setting => setting != typical)
}

// The README's rule for a hard setting.
pub spec fn is_hard_setting(term: Term, dial: Dial, setting: Int) -> Bool {
  (range, clear, typical) = (stated(term, dial), clear_range(term, dial), example(term).at(dial))
  has_word_below = any other: Term { stated(other, dial).high == range.low - 1 }
  has_word_above = any other: Term { stated(other, dial).low == range.high + 1 }
  term.feature != :arrangement
    and if setting < typical {
      has_word_below
        and goes_two_thirds(typical - setting, typical - range.low, typical - clear.low)
    } else {
      has_word_above
        and goes_two_thirds(setting - typical, range.high - typical, clear.high - typical)
    }
}

// Whether this is the longest move that's within both two thirds of the way and the room for it.
spec fn goes_two_thirds(moved: Int, way: Int, room: Int) -> Bool {
  0 < moved <= room and 3 * moved <= 2 * way and (moved == room or 3 * (moved + 1) > 2 * way)
}

pub fn can_be_hard(term: Term) -> Bool {
  // An entire edge is within the margin of a border as soon as it has any cut.
  claim result == (term.feature != :arrangement and term != :entire)

  Dial.all.any(dial => not hard_settings(term, dial).is_empty())
}
