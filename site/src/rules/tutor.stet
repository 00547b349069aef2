// Chooses each round.
import random { Rng }

import ./between { between_for }
import ./glossary { Term }
import ./keying { Keying }
import ./meaning { Finding, finding }
import ./naming { Naming }
import ./notebook { Notebook }
import ./plants { Plant }
import ./round { Round }
import ./shaping { Shaping }
import ./sprig { Feature }

// The rounds come in threes: one to shape, one to name, and one "between", if there is one to ask.
// A key round takes the place of any of those but the last.
pub fn next_round(notebook: Notebook, edit rng: Rng) -> Round {
  // While there's a sprig "between" to ask about, every third round has one, and no other does.
  spec has_a_between = any term: Term { between_for(notebook, term) is not none }
  claim (result is :naming(round) and round.subject is :between(_))
    == (notebook.rounds_done % 3 == 2 and has_a_between)
  claim if result is :naming(round) and round.subject is :between(between) {
    notebook.usages.has(between.wrong_use)
      and not between.wrong_use.fits()
      and between_for(notebook, between.wrong_use.term) == between
  }

  // From round 10, every fifth round is a key round, unless it's "between". No other round is.
  spec number = notebook.rounds_done + 1
  claim (result is :keying(_))
    == (number >= 10 and number % 5 == 0 and not (number % 3 == 0 and has_a_between))
  claim if result is :keying(round) and notebook.ticked.has(round.plant) {
    every plant: Plant { notebook.ticked.has(plant) }
  }

  // A plant's word is hard exactly if she's asked about it, it agrees so far and it has room to be.
  claim every term: Term {
    if result is :naming(round) {
      round.hard_words.has(term)
        == (round.subject is :plant(plant, _)
          and plant.shows(term)
          and round.features.has(term.feature)
          and finding(notebook, term) == :agrees_so_far
          and term.feature != :arrangement
          and term != :entire)
    }
  }

  // So she's never given a hard sprig for a word that she has misused, or has yet to use.
  claim every term: Term {
    if result is :naming(round) and round.hard_words.has(term) {
      (any it in notebook.usages { it.term == term })
        and (every it in notebook.usages { it.term != term or term.covers(it.sprig) })
    }
  }

  // Every round asks something, and waits for her to answer it.
  claim not result.is_ready()
  claim if result is :shaping(round) {
    any term: Term { round.description.says(term) }
  }

  // Everyone begins with the same word, Jarrah's lanceolate, on a plain oval leaf.
  if notebook.rounds_done == 0 { return :shaping(Shaping.starting_as(:elliptic, :jarrah)) }

  turn = notebook.rounds_done % 3
  if turn == 2 {
    betweens = Term.all.filter_map(term => between_for(notebook, term))
    prove betweens.is_empty() != has_a_between
    if rng.choice(betweens) is some(between) { return :naming(Naming.of_between(between)) }
  }

  if notebook.rounds_done >= 9 and notebook.rounds_done % 5 == 4 {
    return :keying(key_round(notebook, edit rng))
  }

  term = Term.all[
    rng.weighted(Term.all.map(it => need(finding(notebook, it))))
      else panic("no term has any weight")
  ]
  plant = rng.choice(Plant.all.filter(it => it.shows(term))) else panic("no plant shows this term")
  features = features_with(term, word_count(notebook.rounds_done, edit rng), edit rng)
  if turn == 0 or (turn == 2 and rng.chance(0.5)) {
    :shaping(Shaping(plant, features, u8(rng.below(256))))
  } else {
    :naming(Naming.of_plant(plant, features, notebook, edit rng))
  }
}

pub fn key_round(notebook: Notebook, edit rng: Rng) -> Keying {
  // It draws a ticked plant only once they all are, and starts at the top of the key.
  claim if notebook.ticked.has(result.plant) {
    every plant: Plant { notebook.ticked.has(plant) }
  }

  claim result.taken.is_empty()

  plant = rng.choice(notebook.unticked()) else Plant.all[rng.below(Plant.all.size)]
  Keying(plant, edit rng)
}

// How likely a term is to come up, compared with the others.
table need(found: Finding) -> F64 {
  :agrees_so_far => 1.0
  :untried       => 5.0
  else           => 10.0
}

// Rounds have one word at first, and grow toward a whole description.
fn word_count(rounds_done: Int, edit rng: Rng) -> Size {
  if rounds_done < 4 { 1 } else if rounds_done < 12 { 2 } else { rng.between(2, 4) }
}

// The term's own feature and enough others to make up the count, in the glossary's order.
fn features_with(term: Term, count: Size, edit rng: Rng) -> List<Feature> {
  others = rng.sample(Feature.all.filter(feature => feature != term.feature), count - 1)
  Feature.all.filter(feature => feature == term.feature or others.has(feature))
}
