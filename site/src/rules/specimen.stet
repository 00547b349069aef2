// A naming question shows a specimen, which is a sprig that keeps clear of every border between
// terms.
import random { Rng }

import ./borders { example, clear_range, is_clear, is_in_clear_range, margin }
import ./glossary { Term, stated, term_of }
import ./hard { can_be_hard, hard_settings, is_hard_setting }
import ./plants { Plant }
import ./sprig { Dial, Feature, Sprig }

// Only this file can make a specimen, and each one that it makes has to keep the claim.
pub type Specimen { pub readonly sprig: Sprig }
  claim every feature: Feature { is_clear(@sprig, feature) }

// Moves a sprig away from any border that it's near, without changing what it's called.
pub fn Specimen.near(rough: Sprig) -> Specimen {
  claim every feature: Feature { term_of(result.sprig, feature) == term_of(rough, feature) }
  claim every dial: Dial {
    if is_clear(rough, dial.feature) { result.sprig.at(dial) == rough.at(dial) }
  }

  sprig = Sprig.from_dials(dial => {
    clear_range(term_of(rough, dial.feature), dial).nearest(rough.at(dial))
  })

  proof is_in_clear_range(term_of(rough, :shape), sprig)
  proof is_in_clear_range(term_of(rough, :edge), sprig)
  proof is_in_clear_range(term_of(rough, :tip), sprig)
  proof is_in_clear_range(term_of(rough, :arrangement), sprig)
  Specimen { sprig }
}

// Someone who misjudges a specimen by as much as a margin, on every dial at once, still has the
// right name for it.
pub proof fn forgives_a_misjudgment(specimen: Specimen, seen: Sprig, feature: Feature) {
  require every dial: Dial {
    (seen.at(dial) - specimen.sprig.at(dial)).abs() <= margin(dial)
  }

  claim term_of(seen, feature) == term_of(specimen.sprig, feature)
}

// The plant at its most typical, with the glossary's example of each of its words.
pub fn Specimen.typical(plant: Plant) -> Specimen {
  Specimen.near(Sprig.from_dials(dial => example(plant.term_for(dial.feature)).at(dial)))
}

// A sprig of this plant. It differs each time, so that there's no one picture to memorise, but it
// strays at most halfway from the glossary's example, so that it still looks like a real leaf.
pub fn Specimen.pick(plant: Plant, edit rng: Rng) -> Specimen {
  claim every feature: Feature { term_of(result.sprig, feature) == plant.term_for(feature) }
  claim every dial: Dial {
    is_usual_setting(plant.term_for(dial.feature), dial, result.sprig.at(dial))
  }

  var sprig = Sprig {}
  for at, dial in Dial.all {
    invariant every done in Dial.all[..at] {
      clear_range(plant.term_for(done.feature), done).has(sprig.at(done))
        and is_usual_setting(plant.term_for(done.feature), done, sprig.at(done))
    }

    term = plant.term_for(dial.feature)
    range = clear_range(term, dial)
    sprig = sprig.turned(dial, (example(term).at(dial) + rng.between(range.low, range.high)) / 2)
  }

  proof is_in_clear_range(plant.shape, sprig)
  proof is_in_clear_range(plant.edge, sprig)
  proof is_in_clear_range(plant.tip, sprig)
  proof is_in_clear_range(plant.arrangement, sprig)
  Specimen.near(sprig)
}

// Whether a setting is at most halfway from the glossary's example to either end of the clear
// range.
pub spec fn is_usual_setting(term: Term, dial: Dial, setting: Int) -> Bool {
  (clear, typical) = (clear_range(term, dial), example(term).at(dial))
  (typical + clear.low) / 2 <= setting <= (typical + clear.high) / 2
}

// She's never told that a word was hard when its sprig could have come up in any other round.
pub proof fn a_hard_setting_is_never_usual(term: Term, dial: Dial, setting: Int) {
  require is_hard_setting(term, dial, setting)
  claim not is_usual_setting(term, dial, setting)
}

// The same specimen, with those of its words that are listed drawn hard.
pub fn Specimen.hardened(self, words: [Term], edit rng: Rng) -> Specimen {
  require every word in words { can_be_hard(word) }

  claim every feature: Feature { term_of(result.sprig, feature) == term_of(@sprig, feature) }
  claim every dial: Dial {
    term = term_of(@sprig, dial.feature)
    if words.has(term) and stated(term, dial) != dial.range {
      is_hard_setting(term, dial, result.sprig.at(dial))
    } else {
      result.sprig.at(dial) == @sprig.at(dial)
    }
  }

  sprig = Sprig {
    width: @setting_for(:width, words, edit rng),
    widest: @setting_for(:widest, words, edit rng),
    depth: @setting_for(:depth, words, edit rng),
    teeth: @setting_for(:teeth, words, edit rng),
    tip: @setting_for(:tip, words, edit rng),
    leaves: @setting_for(:leaves, words, edit rng),
  }

  proof is_in_clear_range(term_of(@sprig, :shape), sprig)
  proof is_in_clear_range(term_of(@sprig, :edge), sprig)
  proof is_in_clear_range(term_of(@sprig, :tip), sprig)
  proof is_in_clear_range(term_of(@sprig, :arrangement), sprig)
  Specimen { sprig }
}

fn Specimen.setting_for(self, dial: Dial, hard_words: [Term], edit rng: Rng) -> Int {
  spec word = term_of(@sprig, dial.feature)
  claim clear_range(word, dial).has(result)
  claim if hard_words.has(word) and can_be_hard(word) and stated(word, dial) != dial.range {
    is_hard_setting(word, dial, result)
  } else {
    result == @sprig.at(dial)
  }

  term = term_of(@sprig, dial.feature)
  if not hard_words.has(term) { return @sprig.at(dial) }
  rng.choice(hard_settings(term, dial)) else @sprig.at(dial)
}
