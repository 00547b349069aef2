// Simulated learners, who play whole rounds. They differ in three ways, and each has a function
// here: what she calls a sprig, how she shapes one, and whether she guesses at a couplet.
import random { Rng }

import ./borders { example }
import ./glossary { Term, stated, term_of }
import ./key { leads_of }
import ./keying { Keying }
import ./notebook { Notebook }
import ./round { Round }
import ./shaping { Shaping }
import ./span { Span, span }
import ./sprig { Dial, Feature, Sprig }
import ./tutor { next_round }

// Each has every word right, apart from those that her case holds.
pub type Learner =
  | expert
  // Each of these takes the two terms to mean each other.
  | careful_swapper(Term, Term)
  | careless_swapper(Term, Term)
  // Her term takes in its own ranges, and everything from there out to this sprig.
  | stretcher(Term, Sprig)

fn Learner.name_for(self, sprig: Sprig, feature: Feature) -> Term {
  truth = term_of(sprig, feature)
  match self {
    :expert => truth
    :careful_swapper(one, other) | :careless_swapper(one, other) => swapping(one, other, truth)
    :stretcher(term, limit) => {
      is_hers = term.feature.dials().all(dial => stretch(term, limit, dial).has(sprig.at(dial)))
      if is_hers and feature == term.feature { term } else { truth }
    }
  }
}

// She shapes either the glossary's example of what she means, or anywhere in what she means, right
// up to its borders.
fn Learner.shape(self, edit round: Shaping, term: Term, edit rng: Rng) {
  match self {
    :expert => shape_example(edit round, term)
    :careful_swapper(one, other) => shape_example(edit round, swapping(one, other, term))
    :careless_swapper(one, other) => {
      meant = swapping(one, other, term)
      shape_anywhere(edit round, term.feature, edit rng, dial => stated(meant, dial))
    }
    :stretcher(stretched, limit) => {
      shape_example(edit round, term)
      if term == stretched {
        shape_anywhere(edit round, term.feature, edit rng, dial => stretch(term, limit, dial))
      }
    }
  }
}

// Whether she takes a lead when neither has her word. If not, she presses "I don't know".
table guesses_at_a_couplet(learner: Learner) -> Bool {
  :expert or :careful_swapper(_, _)           => false
  :careless_swapper(_, _) or :stretcher(_, _) => true
}

fn swapping(one: Term, other: Term, term: Term) -> Term {
  if term == one { other } else if term == other { one } else { term }
}

fn stretch(term: Term, limit: Sprig, dial: Dial) -> Span {
  span(min(stated(term, dial).low, limit.at(dial)), max(stated(term, dial).high, limit.at(dial)))
}

fn shape_example(edit round: Shaping, term: Term) {
  round.reshape(round.sprig.grafted(term.feature, example(term)))
}

fn shape_anywhere(edit round: Shaping, feature: Feature, edit rng: Rng, range: fn(Dial) -> Span) {
  for dial in feature.dials() {
    round.reshape(round.sprig.turned(dial, rng.between(range(dial).low, range(dial).high)))
  }
}

// Her guess is always the second lead. This returns false if she gives up instead.
fn Learner.key_out(self, edit round: Keying) -> Bool {
  while round.place() is :couplet(couplet) {
    leads = leads_of(couplet)
    name = @name_for(round.specimen.sprig, leads[0].feature())
    hers = leads.first_where(lead => lead.words().has(name))
    if hers is none and not guesses_at_a_couplet(self) { return false }
    round.follow(hers?.side else :second)
  }

  true
}

// Answers a round, writes it up and counts it, and returns it as she left it.
pub fn Learner.play(self, take round: Round, edit notebook: Notebook, edit rng: Rng) -> Round {
  var has_answered = true
  match edit round {
    :shaping(it) => for term in it.description.terms() { @shape(edit it, term, edit rng) }
    :naming(it) => for feature in Feature.all { it.choose(@name_for(it.sprig(), feature)) }
    :keying(it) => has_answered = @key_out(edit it)
  }

  if has_answered { round.write_up(edit notebook) }
  notebook.rounds_done += 1
  round
}

// Plays the round that the tutor deals.
pub fn Learner.play_next(self, edit notebook: Notebook, edit rng: Rng) -> Round {
  @play(next_round(notebook, edit rng), edit notebook, edit rng)
}
