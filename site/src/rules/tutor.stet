// Chooses each round.
import random { Rng }

import ./gap { gap_for }
import ./glossary { Term }
import ./keying { Keying }
import ./meaning { Finding, finding }
import ./naming { Naming }
import ./notebook { Notebook }
import ./plants { Plant }
import ./round { Round }
import ./shaping { Shaping }
import ./sprig { Feature }

// The rounds come in threes: one to shape, one to name, and one about a gap, if she has any.
// A key round takes the place of any of those but the last.
pub fn next_round(notebook: Notebook, edit rng: Rng) -> Round {
  // While there's a gap to ask about, every third round is about one, and no other round is.
  spec has_a_gap = any term: Term { gap_for(notebook, term) is not none }
  claim (result is :naming(round) and round.subject is :gap(_))
    == (notebook.rounds_done % 3 == 2 and has_a_gap)
  claim if result is :naming(round) and round.subject is :gap(gap) {
    notebook.usages.has(gap.stray)
      and not gap.stray.fits()
      and gap_for(notebook, gap.stray.term) == gap
  }

  // From round 10, every fifth round is a key round, unless it's about a gap. No other round is.
  spec number = notebook.rounds_done + 1
  claim (result is :keying(_))
    == (number >= 10 and number % 5 == 0 and not (number % 3 == 0 and has_a_gap))
  claim if result is :keying(round) and notebook.ticked.has(round.plant) {
    every plant: Plant { notebook.ticked.has(plant) }
  }

  // A plant's word is hard exactly if she's asked about it, it agrees so far and it has room to be.
  claim every term: Term {
    if result is :naming(round) {
      round.hard_words.has(term)
        == (round.subject is :plant(plant, _)
          and plant.shows(term)
          and round.features.has(term.feature)
          and finding(notebook, term) == :agrees_so_far
          and term.feature != :arrangement
          and term != :entire)
    }
  }

  // So she's never given a hard sprig for a word that she has misused, or has yet to use.
  claim every term: Term {
    if result is :naming(round) and round.hard_words.has(term) {
      (any it in notebook.usages { it.term == term })
        and (every it in notebook.usages { it.term != term or term.covers(it.sprig) })
    }
  }

  // Every round asks something, and waits for her to answer it.
  claim not result.is_ready()
  claim if result is :shaping(round) {
    any term: Term { round.description.says(term) }
  }

  // Everyone begins with the same word, on a plain oval leaf.
  if notebook.rounds_done == 0 { return :shaping(Shaping(:jarrah, [:shape], 2)) }

  turn = notebook.rounds_done % 3
  if turn == 2 {
    gaps = Term.all.filter_map(term => gap_for(notebook, term))
    prove gaps.is_empty() != has_a_gap
    if rng.choice(gaps) is some(gap) { return :naming(Naming.of_gap(gap)) }
  }

  if notebook.rounds_done >= 9 and notebook.rounds_done % 5 == 4 {
    return :keying(key_round(notebook, edit rng))
  }

  term = Term.all[
    rng.weighted(Term.all.map(it => need(finding(notebook, it))))
      else panic("no term has any weight")
  ]
  plant = rng.choice(Plant.all.filter(it => it.shows(term))) else panic("no plant shows this term")
  features = features_with(term, word_count(notebook.rounds_done, edit rng), edit rng)
  if turn == 0 or (turn == 2 and rng.chance(0.5)) {
    :shaping(Shaping(plant, features, u8(rng.below(256))))
  } else {
    :naming(Naming.of_plant(plant, features, notebook, edit rng))
  }
}

pub fn key_round(notebook: Notebook, edit rng: Rng) -> Keying {
  // It draws a ticked plant only once they all are, and starts at the top of the key.
  claim if notebook.ticked.has(result.plant) {
    every plant: Plant { notebook.ticked.has(plant) }
  }

  claim result.taken.is_empty()

  plant = rng.choice(notebook.unticked()) else Plant.all[rng.below(Plant.all.size)]
  Keying(plant, edit rng)
}

// How likely a term is to come up, compared with the others.
table need(found: Finding) -> F64 {
  :agrees_so_far => 1.0
  :untried       => 5.0
  else           => 10.0
}

// Rounds have one word at first, and grow toward a whole description.
fn word_count(rounds_done: Int, edit rng: Rng) -> Size {
  if rounds_done < 4 { 1 } else if rounds_done < 12 { 2 } else { rng.between(2, 4) }
}

// The term's own feature and enough others to make up the count, in the glossary's order.
fn features_with(term: Term, count: Size, edit rng: Rng) -> List<Feature> {
  others = rng.sample(Feature.all.filter(feature => feature != term.feature), count - 1)
  Feature.all.filter(feature => feature == term.feature or others.has(feature))
}
