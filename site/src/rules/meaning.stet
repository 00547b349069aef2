// Reads the notebook for what the learner takes each term to mean.
import ./glossary { Term }
import ./notebook { Notebook }
import ./span { Span, span }
import ./sprig { Dial }

// How her meaning of a term stands to the glossary's. Where there's trouble, the case holds the
// other term that's involved.
pub type Finding =
  | untried
  | sound
  // She uses each of the two terms for the other's sprigs.
  | swapped(Term)
  // She has the idea, but carries it over the border into the other term.
  | stretched(Term)
  // She has only used it for sprigs that it doesn't cover.
  | mistaken(Term)
  // She has used the other term for one of this term's sprigs.
  | overlooked(Term)

fn has_plainly_used(notebook: Notebook, said: Term, truth: Term) -> Bool {
  notebook.usages.any(it => it.term == said and it.truth() == truth and it.is_wide_miss())
}

pub fn finding(notebook: Notebook, term: Term) -> Finding {
  // She's never told that she has swapped or stretched a term, unless her own answers show it.
  claim if result is :swapped(other) {
    has_used(notebook, term, other) and has_used(notebook, other, term)
  }

  claim if result is :stretched(other) | :mistaken(other) { has_used(notebook, term, other) }
  claim if result is :overlooked(other) { has_used(notebook, other, term) }

  // Nor is she told that a term is sound while the notebook has a wrong use of it.
  claim if result is :sound | :untried {
    every it in notebook.usages { it.term != term or it.fits() }
  }

  partner = Term.all.first_where(other => {
    has_plainly_used(notebook, term, other) and has_plainly_used(notebook, other, term)
  })

  if partner is some(other) { return :swapped(other) }

  has_the_idea = notebook.usages.any(it => it.term == term and not it.is_wide_miss())
  if notebook.usages.last_where(it => it.term == term and not it.fits()) is some(stray) {
    return if has_the_idea { :stretched(stray.truth()) } else { :mistaken(stray.truth()) }
  }

  if Term.all.first_where(other => has_plainly_used(notebook, other, term)) is some(other) {
    return :overlooked(other)
  }

  if has_the_idea { :sound } else { :untried }
}

// She has used the term `said` for a sprig that it doesn't cover, and that `truth` does.
spec fn has_used(notebook: Notebook, said: Term, truth: Term) -> Bool {
  any it in notebook.usages {
    it.term == said and not said.covers(it.sprig) and truth.covers(it.sprig)
  }
}

// The term to look at first: a swap if there is one, and otherwise whatever comes nearest to that.
pub fn most_in_need(notebook: Notebook) -> Term {
  Term.all.min_by(term => rank(finding(notebook, term))) else panic("the glossary is empty")
}

table rank(found: Finding) -> Int {
  :swapped(_)    => 0
  :stretched(_)  => 1
  :mistaken(_)   => 2
  :overlooked(_) => 3
  :sound         => 4
  :untried       => 5
}

// The stretch of a dial over which she has used a term, or none if she hasn't used it.
pub fn extent(notebook: Notebook, term: Term, dial: Dial) -> Span? {
  settings = notebook.usages_of(term).map(it => it.sprig.at(dial))
  span(try settings.min(), try settings.max())
}
