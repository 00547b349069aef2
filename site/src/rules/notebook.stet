// The notebook is the evidence for what the learner thinks each term covers, and the plants that
// she has keyed out. It's all that's saved.
import json { Json }

import ./borders { margin }
import ./glossary { Term, stated, term_of }
import ./plants { Plant }
import ./sprig { Dial, Sprig }

// Only her latest uses of a term are kept, so that an old mistake doesn't follow her for ever.
pub const usages_kept = 5

// The learner applied this term to this sprig, whether by shaping it or by naming it.
pub data Usage { term: Term, sprig: Sprig }
Usage is Json

pub fn Usage.fits(self) -> Bool { @term.covers(@sprig) }

pub fn Usage.misuses(self, term: Term) -> Bool { @term == term and not @fits() }

// Whether it's outside its term by more than a slip of the hand or the eye. Any other wrong use is
// a near miss.
pub fn Usage.is_plain_misuse(self) -> Bool {
  claim result != every dial: Dial {
    stated(@term, dial).low - margin(dial)
      <= @sprig.at(dial)
      <= stated(@term, dial).high + margin(dial)
  }

  Dial.all.any(dial => {
    setting = @sprig.at(dial)
    (stated(@term, dial).nearest(setting) - setting).abs() > margin(dial)
  })
}

// The word that the glossary would have used.
pub fn Usage.truth(self) -> Term {
  claim every term: Term {
    (term == result) == (term.feature == @term.feature and term.covers(@sprig))
  }

  term_of(@sprig, @term.feature)
}

pub data Notebook {
  // From the oldest to the newest.
  usages: List<Usage> = [],
  rounds_done: Size = 0,
  // The plants whose latest checked key round was right.
  ticked: List<Plant> = [],
}

Notebook is Json

pub fn Notebook.usages_of(self, term: Term) -> List<Usage> {
  claim every usage: Usage {
    result.has(usage) == (usage.term == term and @usages.has(usage))
  }

  @usages.filter(it => it.term == term)
}

pub fn Notebook.set_tick(edit self, plant: Plant, is_ticked: Bool) {
  claim every other: Plant {
    @ticked.has(other) == if other == plant { is_ticked } else { old @ticked.has(other) }
  }

  claim @usages == old @usages and @rounds_done == old @rounds_done

  @ticked.retain(other => other != plant)
  if is_ticked { @ticked.push(plant) }
}

pub fn Notebook.unticked(self) -> List<Plant> {
  claim every plant: Plant { result.has(plant) != @ticked.has(plant) }

  Plant.all.filter(plant => not @ticked.has(plant))
}

pub fn Notebook.record(edit self, usage: Usage) {
  claim never panics

  // The word keeps its latest five uses, in order, and every other word keeps all of its own.
  claim @usages_of(usage.term) == latest_five(old @usages_of(usage.term) + [usage])
  claim every other: Term {
    other == usage.term or @usages_of(other) == old @usages_of(other)
  }

  claim @rounds_done == old @rounds_done

  while @usages_of(usage.term).size >= usages_kept {
    invariant @usages_of(usage.term).size >= min(old @usages_of(usage.term).size, usages_kept - 1)

    @forget_oldest(usage.term)
  }

  @usages.push(usage)
}

fn Notebook.forget_oldest(edit self, term: Term) {
  require not @usages_of(term).is_empty()
  claim never panics
  claim @usages_of(term) == (old @usages_of(term))[1..]
  claim every other: Term { other == term or @usages_of(other) == old @usages_of(other) }
  claim @rounds_done == old @rounds_done

  oldest = @usages.find_where(it => it.term == term) else panic("a usage went missing")
  @usages.remove(oldest)
}

// Taking uses out of the whole notebook does to each word what it would do to that word's own.
pub proof fn filters_word_by_word(usages: [Usage], term: Term, is_kept: fn(Usage) -> Bool) {
  claim usages.filter(is_kept).filter(it => it.term == term)
    == usages.filter(it => it.term == term).filter(is_kept)

  if usages.size > 0 {
    filters_word_by_word(usages[..usages.size - 1], term, is_kept)
  }
}

// The README's limit is written out here, so that a slip in `usages_kept` is caught.
pub spec fn latest_five(usages: [Usage]) -> [Usage] { usages[max(usages.size - 5, 0)..] }

test "a term's sixth use replaces its first, and leaves other terms alone" {
  var notebook = Notebook {}
  notebook.record(Usage { term: :acute, sprig: Sprig { width: 9 } })
  for width in 10..16 {
    notebook.record(Usage { term: :ovate, sprig: Sprig { width } })
  }

  expect notebook.usages.map(it => it.sprig.width) == [9, 11, 12, 13, 14, 15]
}

test "a saved notebook with too many uses of a term is brought back to its latest five" {
  var notebook = Notebook {
    usages: List.filled_by(7, at => Usage { term: :ovate, sprig: Sprig { width: 10 + at } }),
  }

  notebook.record(Usage { term: :ovate, sprig: Sprig { width: 17 } })
  expect notebook.usages.map(it => it.sprig.width) == [13, 14, 15, 16, 17]
}

test "a plant has one tick however often it's keyed out, and loses only its own" {
  var notebook = Notebook {}
  for plant in [Plant.jarrah, :moort, :jarrah] { notebook.set_tick(plant, true) }
  expect notebook.ticked == [:moort, :jarrah]
  notebook.set_tick(:jarrah, false)
  expect notebook.ticked == [:moort] and notebook.unticked().size == 19
}
