// Reads the notebook for what the learner takes each term to mean.
import ./glossary { Term }
import ./notebook { Notebook }
import ./span { Span, span }
import ./sprig { Dial, Feature, Sprig }

// How her meaning of a term stands to the glossary's. Where there's trouble, the case holds the
// other term that's involved.
pub type Finding =
  // There's no evidence yet.
  | untried
  // Every use of it is right, and no other term is plainly misused for it.
  | agrees_so_far
  // She uses each of the two terms for the other's sprigs.
  | swapped(Term)
  // She has the idea, but carries it over the border into the other term.
  | stretched(Term)
  // She has only used it for sprigs that it doesn't cover.
  | mistaken(Term)
  // She has used the other term for one of this term's sprigs.
  | overlooked(Term)

// Whether she has plainly misused the term `said`, for a sprig that `truth` covers.
fn has_plain_misuse(notebook: Notebook, said: Term, truth: Term) -> Bool {
  claim result == has_plain_misuse_spec(notebook, said, truth)

  notebook.usages.any(it => it.term == said and it.truth() == truth and it.is_plain_misuse())
}

pub fn finding(notebook: Notebook, term: Term) -> Finding {
  // She's never told that she has swapped or stretched a term, unless her own answers show it.
  claim if result is :swapped(other) {
    has_wrong_use(notebook, term, other) and has_wrong_use(notebook, other, term)
  }

  claim if result is :stretched(other) | :mistaken(other) { has_wrong_use(notebook, term, other) }
  claim if result is :overlooked(other) { has_wrong_use(notebook, other, term) }

  // Nor is she told that a term agrees so far while the notebook has a wrong use of it.
  claim if result is :agrees_so_far | :untried {
    every it in notebook.usages { it.term != term or it.fits() }
  }

  // Every swap is reported as one, and it takes a plain misuse each way to make one.
  spec is_swapped = any other: Term { are_swapped(notebook, term, other) }
  claim (result is :swapped(_)) == is_swapped
  claim if result is :swapped(other) { are_swapped(notebook, term, other) }

  // Any other wrong use is a stretch if one of her uses was right or nearly so, and else a mistake.
  spec is_misused = any it in notebook.usages { it.term == term and not term.covers(it.sprig) }
  spec has_come_near = any it in notebook.usages { it.term == term and not it.is_plain_misuse() }
  claim (result is :stretched(_)) == (not is_swapped and is_misused and has_come_near)
  claim (result is :mistaken(_)) == (not is_swapped and is_misused and not has_come_near)

  // A term that she has never misused agrees so far once she has used it, unless she has plainly
  // misused another for one of its sprigs.
  spec is_overlooked = any other: Term { has_plain_misuse_spec(notebook, other, term) }
  claim (result is :overlooked(_)) == (not is_misused and is_overlooked)
  claim (result is :agrees_so_far) == (not is_misused and not is_overlooked and has_come_near)

  partner = Term.all.first_where(other => {
    has_plain_misuse(notebook, term, other) and has_plain_misuse(notebook, other, term)
  })

  if partner is some(other) { return :swapped(other) }

  has_right_or_near_use = notebook.usages.any(it => it.term == term and not it.is_plain_misuse())
  if notebook.usages.last_where(it => it.term == term and not it.fits()) is some(wrong_use) {
    return if has_right_or_near_use {
      :stretched(wrong_use.truth())
    } else {
      :mistaken(wrong_use.truth())
    }
  }

  if Term.all.first_where(other => has_plain_misuse(notebook, other, term)) is some(other) {
    return :overlooked(other)
  }

  if has_right_or_near_use { :agrees_so_far } else { :untried }
}

// She has used the term `said` for a sprig that it doesn't cover, and that `truth` does.
spec fn has_wrong_use(notebook: Notebook, said: Term, truth: Term) -> Bool {
  any it in notebook.usages {
    it.term == said and not said.covers(it.sprig) and is_named(it.sprig, truth, said.feature)
  }
}

// The rule that `has_plain_misuse` is proved to follow.
spec fn has_plain_misuse_spec(notebook: Notebook, said: Term, truth: Term) -> Bool {
  any it in notebook.usages {
    it.term == said and it.is_plain_misuse() and is_named(it.sprig, truth, said.feature)
  }
}

spec fn is_named(sprig: Sprig, term: Term, feature: Feature) -> Bool {
  term.feature == feature and term.covers(sprig)
}

spec fn are_swapped(notebook: Notebook, one: Term, other: Term) -> Bool {
  has_plain_misuse_spec(notebook, one, other) and has_plain_misuse_spec(notebook, other, one)
}

// Someone whose every answer was right is accused of nothing.
pub proof fn right_answers_are_never_faulted(notebook: Notebook, term: Term) {
  require every it in notebook.usages { it.term.covers(it.sprig) }
  claim finding(notebook, term) is :agrees_so_far | :untried
}

// A swap is never held against just one of its two words.
pub proof fn a_swap_has_two_sides(notebook: Notebook, term: Term, other: Term) {
  require finding(notebook, term) == :swapped(other)
  claim other != term and finding(notebook, other) is :swapped(_)
}

// The term to look at first: a swap if there is one, and otherwise whatever comes nearest to that.
pub fn most_in_need(notebook: Notebook) -> Term {
  Term.all.min_by(term => rank(finding(notebook, term))) else panic("the glossary is empty")
}

table rank(found: Finding) -> Int {
  :swapped(_)    => 0
  :stretched(_)  => 1
  :mistaken(_)   => 2
  :overlooked(_) => 3
  :agrees_so_far => 4
  :untried       => 5
}

// The stretch of a dial over which she has used a term, or none if she hasn't used it.
pub fn extent(notebook: Notebook, term: Term, dial: Dial) -> Span? {
  claim (result is none) == every it in notebook.usages { it.term != term }
  claim if result is some(ground) {
    (every it in notebook.usages { it.term != term or ground.has(it.sprig.at(dial)) })
      and (any it in notebook.usages { it.term == term and it.sprig.at(dial) == ground.low })
      and (any it in notebook.usages { it.term == term and it.sprig.at(dial) == ground.high })
  }

  settings = notebook.usages_of(term).map(it => it.sprig.at(dial))
  span(try settings.min(), try settings.max())
}
