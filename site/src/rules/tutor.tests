import ./borders { example }
import ./glossary { term_of, terms_for }
import ./learner { Learner }
import ./notebook { Usage }
import ./sprig { Sprig }

fn after(rounds_done: Size, seed: u32, usages: List<Usage> = []) -> Round {
  var rng = random.new(seed)
  next_round(Notebook { usages, rounds_done }, edit rng)
}

fn words_in(round: Round) -> Int {
  match round {
    :shaping(it) => it.description.terms().size
    :naming(it) => it.features.size
    :keying(_) => panic("a key round has no set number of words")
  }
}

test "rounds grow longer with practice" (seed: u32) {
  expect words_in(after(3, seed)) == 1
  expect words_in(after(4, seed)) == 2
  expect 2 <= words_in(after(12, seed)) <= 4
}

test "shaping rounds, naming rounds and rounds between take turns" (seed: u32) {
  usages: List<Usage> = [Usage { term: :linear, sprig: Sprig {} }]
  expect after(6, seed, usages: usages) is :shaping(_)
  expect after(7, seed, usages: usages) is :naming(plain) and plain.subject is :plant(_, _)
  expect after(8, seed, usages: usages) is :naming(probe) and probe.subject is :between(_)
}

// The numbers of the key rounds among the first thirty.
fn key_rounds(seed: u32, usages: List<Usage>) -> List<Int> {
  List
    .filled_by(30, at => at + 1)
    .filter(number => after(number - 1, seed, usages: usages) is :keying(_))
}

test "from round 10, every fifth is a key round, unless a round between is due" (seed: u32) {
  expect key_rounds(seed, []) == [10, 15, 20, 25, 30]

  usages: List<Usage> = [Usage { term: :linear, sprig: Sprig {} }]
  expect key_rounds(seed, usages) == [10, 20, 25]
  for number in [15, 30] {
    expect after(number - 1, seed, usages: usages) is :naming(it) and it.subject is :between(_)
  }
}

test "the one word that she hasn't tried comes up more than its share" {
  usages = Term.all.filter(term => term != :lobed).map(term => Usage { term, sprig: example(term) })
  asked = List
    .filled_by(200, seed => after(3, u32(seed), usages: usages))
    .count(round => round is :shaping(it) and it.description.says(:lobed))

  // An even share would be 10, and its weight of 5 in 24 makes that about 42.
  expect 28 <= asked <= 56
}

test "a key round draws any of the unticked plants, and any plant at all once there are none" {
  cases: List<List<Plant>> = [Plant.all, [:moort], [:jarrah, :karri_oak], []]
  for unticked in cases {
    notebook = Notebook { ticked: Plant.all.filter(plant => not unticked.has(plant)) }
    var rng = random.new(1), drawn = Set<Plant>()
    for _ in 0..300 { drawn.add(key_round(notebook, edit rng).plant) }

    expect drawn == if unticked.is_empty() { Set.of(Plant.all) } else { Set.of(unticked) }
  }
}

test "a learner's swap is found, no other is invented, and it clears once she has learnt" {
  var notebook = Notebook {}, rng = random.new(each(0..4))
  for _ in 0..120 {
    _ = Learner.careful_swapper(:ovate, :obovate).play_next(edit notebook, edit rng)
  }

  expect finding(notebook, :ovate) == :swapped(:obovate)
  expect Term.all.filter(term => finding(notebook, term) is not :agrees_so_far | :untried)
    == [:ovate, :obovate]

  for _ in 0..60 { _ = Learner.expert.play_next(edit notebook, edit rng) }
  expect Term.all.all(term => finding(notebook, term) == :agrees_so_far)
}

test "key rounds alone can show that she has ovate and obovate swapped" {
  var notebook = Notebook {}, rng = random.new(1)
  learner = Learner.careful_swapper(:ovate, :obovate)
  for plant in [Plant.marri, :templetonia] {
    _ = learner.play(:keying(Keying(plant, edit rng)), edit notebook, edit rng)
  }

  expect finding(notebook, :ovate) == :swapped(:obovate)
}

test "a guess between two leads that she doesn't mean is noted like any other wrong lead" {
  var notebook = Notebook {}, rng = random.new(1)
  round = Keying(:parrot_bush, edit rng)
  _ = Learner.careless_swapper(:ovate, :obovate).play(:keying(round), edit notebook, edit rng)
  expect notebook.usages == [Usage { term: :orbicular, sprig: round.specimen.sprig }]
}

test "a misuse that no sprig between can clear is asked about once, and goes as she practises" {
  var rounds_taken = List<Int>()
  for seed in 0..20 {
    var notebook = Notebook { rounds_done: 1 }, rng = random.new(seed)
    notebook.record(Usage { term: :lanceolate, sprig: Sprig { width: 23, widest: 62 } })
    for _ in 0..2 { _ = Learner.expert.play_next(edit notebook, edit rng) }
    expect finding(notebook, :lanceolate) is not :agrees_so_far
      and between_for(notebook, :lanceolate) is none

    var rounds = 0
    while finding(notebook, :lanceolate) != :agrees_so_far {
      expect rounds < 80
      _ = Learner.expert.play_next(edit notebook, edit rng)
      rounds += 1
    }

    rounds_taken.push(rounds)
  }

  // How soon the word comes up is chance. Over 1,000 seeds it takes 29 rounds, and at most 66.
  expect rounds_taken.count(rounds => rounds > 60) <= 1
  expect rounds_taken.sum() <= 35 * rounds_taken.size
}

test "someone who goes on swapping two words loses no plain misuse, but by five newer uses" (
  one: Term,
  seed: u32,
) {
  var notebook = Notebook {}, rng = random.new(seed)
  other = rng.choice(terms_for(one.feature).filter(it => it != one)) else panic("no other term")
  for _ in 0..60 {
    before = [one, other].map(term => notebook.usages_of(term))
    _ = Learner.careless_swapper(one, other).play_next(edit notebook, edit rng)
    for uses in before {
      for at, usage in uses {
        expect notebook.usages.has(usage) or not usage.is_plain_misuse() or uses.size - at == 5
      }
    }
  }
}

fn rightly_names_outside(round: Round, term: Term) -> Bool {
  round is :naming(it)
    and it.answer.says(term_of(it.sprig(), term.feature))
    and not term.covers(it.sprig())
}

test "a plain misuse goes only by a right answer outside the word, or by five newer uses" (
  term: Term,
  limit: Sprig,
  seed: u32,
) {
  var notebook = Notebook {}, rng = random.new(seed)
  for _ in 0..60 {
    before = notebook.usages_of(term)
    round = Learner.stretcher(term, limit).play_next(edit notebook, edit rng)
    has_used_it = match round {
      :shaping(it) => it.description.says(term)
      :naming(it) => it.answer.says(term)
      :keying(it) => it.misused_word() == term
    }

    for at, usage in before {
      if not usage.is_plain_misuse() { continue }
      newer = before.size - 1 - at + (if has_used_it { 1 } else { 0 })
      expect notebook.usages.has(usage) or rightly_names_outside(round, term) or newer == 5
    }
  }
}

test "someone who calls a leaf orbicular from 62% wide is nearly always told so within 100 rounds" {
  set_time_limit(120s)
  var untold = 0
  for seed in 0..100 {
    var notebook = Notebook {}, rng = random.new(seed)
    while notebook.rounds_done < 100 and finding(notebook, :orbicular) != :stretched(:elliptic) {
      _ = Learner.stretcher(:orbicular, Sprig { width: 62 }).play_next(edit notebook, edit rng)
    }

    if finding(notebook, :orbicular) != :stretched(:elliptic) { untold += 1 }
  }

  // This is 3 or 4 on average, and is over 20 if no sprig is drawn hard.
  expect untold <= 8
}
