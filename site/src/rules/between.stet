// Finds a sprig "between": one that lies between the learner's meaning of a term and the
// glossary's.
import ./borders { example, is_clear, is_in_clear_range }
import ./glossary { Term, stated, term_of }
import ./notebook { Notebook, Usage, filters_word_by_word }
import ./specimen { Specimen }
import ./sprig { Dial, Sprig }

// The way from her meaning to the glossary's is looked at in this many steps.
const last_step = 40

type Step = Int where 0 <= it <= last_step

fn is_between(value: Int, one_end: Int, other_end: Int) -> Bool {
  one_end <= value <= other_end or other_end <= value <= one_end
}

// A sprig "between", and the wrong use of hers that it was found from.
pub type Between { pub readonly wrong_use: Usage, pub readonly specimen: Specimen }
  // On each dial of the term's feature, the specimen is between hers and the glossary's example.
  claim every dial: Dial {
    dial.feature != @wrong_use.term.feature
      or is_between(
        @specimen.sprig.at(dial),
        @wrong_use.sprig.at(dial),
        example(@wrong_use.term).at(dial),
      )
  }
  // If hers is clear of the borders, the glossary has the same word for both.
  claim if is_clear(@wrong_use.sprig, @wrong_use.term.feature) {
    @wrong_use.truth().covers(@specimen.sprig)
  }

pub fn Between.new(wrong_use: Usage) -> Between {
  claim result.wrong_use == wrong_use
  claim if is_clear(wrong_use.sprig, wrong_use.term.feature) and not wrong_use.fits() {
    not wrong_use.term.covers(result.specimen.sprig)
  }

  feature = wrong_use.term.feature
  chosen = on_the_way(wrong_use, step_to_try(wrong_use))

  // The other features are plain, so that they don't distract.
  rough = example(term_of(chosen, feature)).grafted(feature, chosen)
  proof is_in_clear_range(term_of(chosen, feature), rough)
  Between { wrong_use, specimen: Specimen.near(rough) }
}

// This is halfway across the disputed ground, so each wrong answer brings the next sprig closer to
// the border. None comes nearer than the margin, so after a near miss there may be no disputed
// ground to use. Then it's the first clear step on the glossary's side.
fn step_to_try(wrong_use: Usage) -> Step {
  claim is_clear(on_the_way(wrong_use, result), wrong_use.term.feature)
  claim if is_clear(wrong_use.sprig, wrong_use.term.feature) and not wrong_use.fits() {
    not wrong_use.term.covers(on_the_way(wrong_use, result))
  }

  claim if is_clear(wrong_use.sprig, wrong_use.term.feature) {
    wrong_use.truth().covers(on_the_way(wrong_use, result))
  }

  feature = wrong_use.term.feature
  steps = List.filled_by(last_step, step => Step(step))
  clear = steps.filter(step => is_clear(on_the_way(wrong_use, step), feature))
  prove steps[0] == 0 and on_the_way(wrong_use, steps[0]) == wrong_use.sprig
  prove if is_clear(wrong_use.sprig, feature) { clear.first() == 0 }
  first = clear.first() else return last_step
  ground = term_of(on_the_way(wrong_use, first), feature)
  disputed =
    clear.filter(step => ground != wrong_use.term and ground.covers(on_the_way(wrong_use, step)))
  disputed.get(disputed.size / 2) else first
}

// The sprig that's this many steps from her wrong use toward the glossary's example.
fn on_the_way(wrong_use: Usage, step: Step) -> Sprig {
  claim every dial: Dial {
    is_between(result.at(dial), wrong_use.sprig.at(dial), example(wrong_use.term).at(dial))
  }

  claim if step == 0 { result == wrong_use.sprig }
  claim if step == last_step { result == example(wrong_use.term) }

  goal = example(wrong_use.term)
  Sprig.from_dials(dial => part_way(wrong_use.sprig.at(dial), goal.at(dial), step))
}

// This rounds toward `to`, so that the first step always moves.
fn part_way(from: Int, to: Int, step: Step) -> Int {
  claim is_between(result, from, to)

  to + (from - to) * (last_step - step) / last_step
}

// The sprig "between" to ask her about, if there's anything to learn by asking.
pub fn between_for(notebook: Notebook, term: Term) -> Between? {
  // She's asked again about a sprig that she has named rightly only if that would now clear her
  // wrong use. Otherwise the repeats would pile up as newer uses, and push it out.
  claim if result is some(between) {
    between.clears_spec(between.wrong_use) or every it in notebook.usages {
      not (it.sprig == between.specimen.sprig and it.term.feature == term.feature and it.fits())
    }
  }

  // Nothing else holds one back, so a wrong use that's clear of the borders always has one.
  claim result == match latest_between(notebook, term) {
    some(between)
      if between.clears_spec(between.wrong_use) or not between.was_named_rightly(notebook) =>
        some(between)
    else => none
  }

  claim every it in notebook.usages {
    if it.misuses(term) and is_clear(it.sprig, term.feature) { result is not none }
  }

  between = try latest_between(notebook, term)
  if between.clears(between.wrong_use) or not between.was_named_rightly(notebook) {
    between
  } else {
    none
  }
}

fn Between.was_named_rightly(self, notebook: Notebook) -> Bool {
  claim result == any it in notebook.usages {
    it.sprig == @specimen.sprig and it.term.feature == @wrong_use.term.feature and it.fits()
  }

  sprig = @specimen.sprig
  notebook.usages.has(Usage { term: term_of(sprig, @wrong_use.term.feature), sprig })
}

// Her latest wrong use of a term is the best guide to what she means by it now. One that's clear of
// the borders comes first, since there's sure to be disputed ground to ask about.
fn latest_between(notebook: Notebook, term: Term) -> Between? {
  claim (result is none) == every it in notebook.usages { it.term != term or it.fits() }

  // While she has misused the term well clear of a border, she's asked about a sprig that it
  // doesn't cover, since only that can show whether she still does.
  claim every it in notebook.usages {
    if it.term == term and not it.fits() and is_clear(it.sprig, term.feature) {
      result is some(between)
        and between.wrong_use.term == term
        and not term.covers(between.specimen.sprig)
        and is_clear(between.wrong_use.sprig, term.feature)
    }
  }

  // It comes from a wrong use of hers. It passes over a later one only to keep clear of the
  // borders.
  spec usages = notebook.usages
  claim if result is some(between) {
    between.wrong_use.misuses(term) and any at in 0..usages.size {
      usages[at] == between.wrong_use and every later in at + 1..usages.size {
        if usages[later].misuses(term) {
          is_clear(between.wrong_use.sprig, term.feature)
            and not is_clear(usages[later].sprig, term.feature)
        }
      }
    }
  }

  clear = notebook.usages.last_where(it => it.misuses(term) and is_clear(it.sprig, term.feature))
  Between(clear else try notebook.usages.last_where(it => it.misuses(term)))
}

// Once she names the specimen rightly, her meaning no longer reaches that far. So this takes out
// her wrong uses of the term that lie at or beyond it. Unless the specimen has the same name as her
// wrong use, she may have named it by her old meaning, so then only the near misses among them go.
pub fn Between.clear_uses(self, edit notebook: Notebook) {
  claim notebook.usages == old notebook.usages.filter(usage => not @clears_spec(usage))
  claim every term: Term {
    notebook.usages_of(term) == (old notebook).usages_of(term).filter(it => not @clears_spec(it))
  } by {
    filters_word_by_word(old notebook.usages, term, it => not @clears_spec(it))
  }

  claim notebook.rounds_done == old notebook.rounds_done

  // The wrong use that the round came from goes, unless it's a plain misuse that has to stay.
  claim not notebook.usages.has(@wrong_use)
      or @wrong_use.fits()
      or (@wrong_use.is_plain_misuse() and not @wrong_use.truth().covers(@specimen.sprig)) by {
    prove lies_at_or_beyond(@wrong_use, @specimen)
  }

  // Her right uses stay, and so does every use of another term.
  claim every usage in old notebook.usages {
    if usage.fits() or usage.term != @wrong_use.term { notebook.usages.has(usage) }
  }

  // A plain misuse stays unless the specimen has the word that she should have used. A sprig of the
  // term itself, or of a third word, can't show that she has stopped confusing the two.
  claim every usage in old notebook.usages {
    if usage.is_plain_misuse() and not usage.truth().covers(@specimen.sprig) {
      notebook.usages.has(usage)
    }
  }

  // A use stays if it's nearer to the term than the specimen is, on any dial.
  claim every usage in old notebook.usages {
    if any dial: Dial {
      distance_outside(usage.term, usage.sprig, dial)
        < distance_outside(usage.term, @specimen.sprig, dial)
    } {
      notebook.usages.has(usage)
    }
  }

  // So does a use on another word's ground, which is a different confusion.
  claim every usage in old notebook.usages {
    if not @wrong_use.truth().covers(usage.sprig) { notebook.usages.has(usage) }
  }

  notebook.usages.retain(usage => not @clears(usage))
}

fn Between.clears(self, usage: Usage) -> Bool {
  claim result == @clears_spec(usage)

  is_same_confusion = usage.misuses(@wrong_use.term) and usage.truth() == @wrong_use.truth()
  has_same_name = @wrong_use.truth().covers(@specimen.sprig)
  is_same_confusion
    and (has_same_name or not usage.is_plain_misuse())
    and lies_at_or_beyond(usage, @specimen)
}

// On a dial where the use is within the term's range, the specimen has to be too, or it could be
// told apart by something that the use doesn't share.
fn lies_at_or_beyond(usage: Usage, specimen: Specimen) -> Bool {
  Dial.all.all(dial => {
    (range, hers, shown) = (stated(usage.term, dial), usage.sprig.at(dial), specimen.sprig.at(dial))
    if range.has(hers) {
      range.has(shown)
    } else {
      is_between(shown, hers, example(usage.term).at(dial))
    }
  })
}

// The README's rule for which uses a right answer clears. `clears` is proved to follow it.
pub spec fn Between.clears_spec(self, usage: Usage) -> Bool {
  (term, shown) = (@wrong_use.term, @specimen.sprig)
  is_at_or_beyond = every dial: Dial {
    if usage.sprig.at(dial) > stated(term, dial).high {
      example(term).at(dial) <= shown.at(dial) <= usage.sprig.at(dial)
    } else if usage.sprig.at(dial) < stated(term, dial).low {
      usage.sprig.at(dial) <= shown.at(dial) <= example(term).at(dial)
    } else {
      stated(term, dial).has(shown.at(dial))
    }
  }

  usage.term == term
    and not term.covers(usage.sprig)
    and @wrong_use.truth().covers(usage.sprig)
    and is_at_or_beyond
    and (usage.truth().covers(shown) or not usage.is_plain_misuse())
}

// How far a sprig is outside a term's range on one dial, or 0 if it's within it.
spec fn distance_outside(term: Term, sprig: Sprig, dial: Dial) -> Int {
  max(0, max(stated(term, dial).low - sprig.at(dial), sprig.at(dial) - stated(term, dial).high))
}
