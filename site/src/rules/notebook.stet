// The notebook is the evidence for what the learner thinks each term covers. It's all that's saved.
import json { Json }

import ./borders { margin }
import ./glossary { Term, stated, term_of }
import ./sprig { Dial, Sprig }

// Only her latest uses of a term are kept, so that an old mistake doesn't follow her for ever.
pub const usages_kept = 5

// The learner applied this term to this sprig, whether by shaping it or by naming it.
pub data Usage { term: Term, sprig: Sprig }
Usage is Json

pub fn Usage.fits(self) -> Bool { @term.covers(@sprig) }

// Whether it's outside its term by more than a slip of the hand or the eye. Any other wrong use is
// a near miss.
pub fn Usage.is_wide_miss(self) -> Bool {
  claim result != every dial: Dial {
    stated(@term, dial).low - margin(dial)
      <= @sprig.at(dial)
      <= stated(@term, dial).high + margin(dial)
  }

  Dial.all.any(dial => {
    setting = @sprig.at(dial)
    (stated(@term, dial).nearest(setting) - setting).abs() > margin(dial)
  })
}

// The word that the glossary would have used.
pub fn Usage.truth(self) -> Term { term_of(@sprig, @term.feature) }

pub data Notebook {
  // From the oldest to the newest.
  usages: List<Usage> = [],
  rounds_done: Size = 0,
}

Notebook is Json

pub fn Notebook.usages_of(self, term: Term) -> List<Usage> { @usages.filter(it => it.term == term) }

pub fn Notebook.record(edit self, usage: Usage) {
  if @usages_of(usage.term).size >= usages_kept {
    oldest = @usages.find_where(it => it.term == usage.term) else panic("a usage went missing")
    @usages.remove(oldest)
  }

  @usages.push(usage)
}

test "a term's sixth use replaces its first, and leaves other terms alone" {
  var notebook = Notebook {}
  notebook.record(Usage { term: :acute, sprig: Sprig { width: 9 } })
  for width in 10..16 {
    notebook.record(Usage { term: :ovate, sprig: Sprig { width } })
  }

  expect notebook.usages.map(it => it.sprig.width) == [9, 11, 12, 13, 14, 15]
}
