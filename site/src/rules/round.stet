// The kinds of round, and what each one shows about the learner.
import ./between { Between }
import ./description { Description }
import ./glossary { Term, term_of }
import ./key { way_to }
import ./keying { Keying }
import ./naming { Naming }
import ./notebook { Notebook, Usage, latest_five }
import ./plants { Plant }
import ./shaping { Shaping }
import ./sprig { Sprig }

pub type Round = shaping(Shaping) | naming(Naming) | keying(Keying)

pub fn Round.is_ready(self) -> Bool {
  // A round can be checked once she has shaped a described feature, named all that are asked, or
  // reached a plant.
  claim result == match self {
    :shaping(_) => any term: Term { gave(self, term) }
    :naming(it) => every feature in it.features {
      any term: Term { term.feature == feature and gave(self, term) }
    }
    :keying(it) => it.taken.last() is some(lead) and lead.goes_to() is :plant(_)
  }

  // So a sprig that fits a described term is never turned away.
  claim every term: Term {
    if self is :shaping(it) and it.description.says(term) and term.covers(it.sprig) { result }
  }

  match self {
    :shaping(round) => round.is_ready()
    :naming(round) => round.is_ready()
    :keying(round) => round.is_ready()
  }
}

// The terms that are marked: the page's in a shaping round, and hers in the others.
spec fn marked(round: Round) -> Description {
  match round {
    :shaping(it) => it.description
    :naming(it) => it.answer
    :keying(it) => if it.misused_word() is some(word) {
      Description.of([word])
    } else {
      Description.empty()
    }
  }
}

// Whether she gave this word: by shaping its feature to fit it, by choosing it as a name, or by
// first going wrong at a lead that has no other.
spec fn gave(round: Round, term: Term) -> Bool {
  match round {
    :shaping(it) => it.description.says(term) and it.has_shaped(term.feature)
    :naming(it) => it.answer.says(term)
    :keying(it) => it.misused_word() == term
  }
}

// The sprig that's on the sheet when she answers.
spec fn drawn(round: Round) -> Sprig {
  match round {
    :shaping(it) => it.sprig
    :naming(it) => it.sprig()
    :keying(it) => it.specimen.sprig
  }
}

// The evidence in her answer. A feature that she never touched is marked, but it isn't evidence,
// since its shape was the page's choice.
fn Round.usages(self) -> List<Usage> {
  // A feature that the round leaves out never counts for or against her in the notebook.
  claim every usage in result { marked(self).says(usage.term) }

  // Each word that she gave is there once, with the sprig that was drawn.
  claim every term: Term { gave(self, term) == result.any(usage => usage.term == term) }
  claim every usage in result { usage.sprig == drawn(self) }
  claim result.all_distinct(usage => usage.term)

  match self {
    :shaping(round) => round.description.terms()
      .filter(term => round.has_shaped(term.feature))
      .map(term => Usage { term, sprig: round.sprig })
    :naming(round) => round.answer.terms().map(term => Usage { term, sprig: round.sprig() })
    :keying(round) => match round.misused_word() {
      some(term) => [Usage { term, sprig: round.specimen.sprig }]
      none => []
    }
  }
}

// A word's uses once the round's answer has been noted, and before any are cleared.
spec fn noted(round: Round, before: Notebook, term: Term) -> [Usage] {
  uses = before.usages_of(term)
  if gave(round, term) { latest_five(uses + [Usage { term, sprig: drawn(round) }]) } else { uses }
}

// The round's sprig "between", if it has one and she has named it rightly.
fn Round.rightly_named_between(self) -> Between? {
  claim result == rightly_named_between_spec(self)

  :naming(round) = self else return none
  :between(between) = round.subject else return none
  right_name = term_of(round.sprig(), between.wrong_use.term.feature)
  if round.answer.says(right_name) { between } else { none }
}

// The rule that `rightly_named_between` is proved to follow.
spec fn rightly_named_between_spec(round: Round) -> Between? {
  :naming(it) = round else return none
  :between(between) = it.subject else return none
  is_right = any name: Term {
    gave(round, name)
      and name.feature == between.wrong_use.term.feature
      and name.covers(between.specimen.sprig)
  }

  if is_right { between } else { none }
}

// Whether she was asked to name the sprig, and rightly gave it this word.
spec fn rightly_names(round: Round, term: Term) -> Bool {
  round is :naming(_) and gave(round, term) and term.covers(drawn(round))
}

// Notes her answer, ticks or unticks a key round's plant, and clears the mistakes that a right
// answer "between" makes up for.
pub fn Round.write_up(self, edit notebook: Notebook) {
  // Her answer is noted, and only a right answer in a round "between" clears anything.
  claim every term: Term {
    notebook.usages_of(term) == match rightly_named_between_spec(self) {
      some(between) =>
        noted(self, old notebook, term).filter(usage => not between.clears_spec(usage))
      none => noted(self, old notebook, term)
    }
  }

  claim notebook.rounds_done == old notebook.rounds_done

  // Only a key round changes a tick, and only that of the plant that it drew.
  claim every plant: Plant {
    notebook.ticked.has(plant) == match self {
      :keying(it) if it.plant == plant => it.place() == :plant(plant)
      else => (old notebook).ticked.has(plant)
    }
  }

  // A key round holds at most one word against her: the one at which she first left the right way.
  claim every term: Term {
    if self is :keying(it) and notebook.usages_of(term) != (old notebook).usages_of(term) {
      it.taken.first_where(lead => not way_to(it.plant).has(lead))?.words() == [term]
        and not term.covers(it.specimen.sprig)
        and not it.is_right()
    }
  }

  // No word that she gave goes missing, whatever is cleared.
  claim every term: Term {
    if gave(self, term) { notebook.usages.has(Usage { term, sprig: drawn(self) }) }
  } by {
    her_answer_is_kept(self, old notebook, term)
  }

  // A plain misuse goes only by five newer uses, or when she rightly names a sprig with the word
  // that she should have used.
  claim every term: Term {
    uses = (old notebook).usages_of(term)
    every at in 0..uses.size {
      if uses[at].is_plain_misuse() and not notebook.usages.has(uses[at]) {
        (gave(self, term) and uses.size - at >= 5) or rightly_names(self, uses[at].truth())
      }
    }
  } by {
    what_a_round_takes_out(self, old notebook, term)
  }

  @note_answer(edit notebook)
  if self is :keying(round) { notebook.set_tick(round.plant, round.is_right()) }
  if @rightly_named_between() is some(between) { between.clear_uses(edit notebook) }
}

fn Round.note_answer(self, edit notebook: Notebook) {
  claim every term: Term { notebook.usages_of(term) == noted(self, old notebook, term) }
  claim notebook.rounds_done == old notebook.rounds_done

  usages = @usages()
  for at, usage in usages {
    invariant every term: Term {
      notebook.usages_of(term)
        == if usages[..at].any(it => it.term == term) {
          noted(self, old notebook, term)
        } else {
          (old notebook).usages_of(term)
        }
    }

    notebook.record(usage)
  }
}

// A word that she gave is its newest use, and isn't among those that the round clears.
proof fn her_answer_is_kept(round: Round, before: Notebook, term: Term) {
  spec given = Usage { term, sprig: drawn(round) }
  claim if gave(round, term) { noted(round, before, term).has(given) }
  claim if gave(round, term) and rightly_named_between_spec(round) is some(between) {
    not between.clears_spec(given)
  }
}

// Noting drops only a use with five newer ones. A plain misuse that's then cleared has the name
// that she has just given.
proof fn what_a_round_takes_out(round: Round, before: Notebook, term: Term) {
  spec uses = before.usages_of(term)
  claim every at in 0..uses.size {
    (gave(round, term) and uses.size - at >= 5) or noted(round, before, term).has(uses[at])
  }

  claim every usage: Usage {
    if rightly_named_between_spec(round) is some(between) and between.clears_spec(usage) {
      not usage.is_plain_misuse() or rightly_names(round, usage.truth())
    }
  }
}

test "only a feature that's both described and shaped is evidence" {
  var round = Shaping(:jarrah, [:shape, :tip], 0)
  round.reshape(round.sprig.turned(:tip, 200).turned(:depth, 30))
  expect Round.shaping(round).usages() == [Usage { term: :acuminate, sprig: round.sprig }]
}

test "moving the tooth slider of a smooth edge isn't evidence" {
  var round = Shaping(:bitterbush, [:edge], 0)
  expect round.description.says(:serrate) and round.sprig.depth == 0
  round.reshape(round.sprig.turned(:teeth, 100))
  expect Round.shaping(round).usages() == [] and not round.is_ready()
}

test "a round between that she hasn't answered clears nothing" {
  wrong_use = Usage { term: :lanceolate, sprig: Sprig { width: 62, widest: 27 } }
  var notebook = Notebook { usages: [wrong_use] }
  Round.naming(Naming.of_between(Between(wrong_use))).write_up(edit notebook)
  expect notebook.usages == [wrong_use]
}
