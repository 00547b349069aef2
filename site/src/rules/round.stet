// The two kinds of round, and what each one shows about the learner.
import ./description { Description }
import ./naming { Naming }
import ./notebook { Notebook, Usage }
import ./shaping { Shaping }

pub type Round = shaping(Shaping) | naming(Naming)

pub fn Round.is_ready(self) -> Bool {
  match self {
    :shaping(round) => round.is_ready()
    :naming(round) => round.is_ready()
  }
}

// The terms that are marked: the page's in a shaping round, and hers in a naming round.
spec fn marked(round: Round) -> Description {
  match round {
    :shaping(it) => it.description
    :naming(it) => it.answer
  }
}

// The evidence in her answer. A feature that she never touched is marked, but it isn't evidence,
// since its shape was the page's choice.
fn Round.usages(self) -> List<Usage> {
  // A feature that the round leaves out never counts for or against her in the notebook.
  claim every usage in result { marked(self).says(usage.term) }

  match self {
    :shaping(round) => round.description.terms()
      .filter(term => round.has_shaped(term.feature))
      .map(term => Usage { term, sprig: round.sprig })
    :naming(round) => round.answer.terms().map(term => Usage { term, sprig: round.sprig() })
  }
}

pub fn Round.write_up(self, edit notebook: Notebook) {
  for usage in @usages() { notebook.record(usage) }

  if self is :naming(round) and round.subject is :gap(gap) and round.answer.accepts(round.sprig()) {
    gap.close(edit notebook)
  }
}

test "only a feature that's both described and shaped is evidence" {
  var round = Shaping(:jarrah, [:shape, :tip], 0)
  round.sprig = round.sprig.turned(:tip, 200).turned(:depth, 30)
  expect Round.shaping(round).usages() == [Usage { term: :acuminate, sprig: round.sprig }]
}
