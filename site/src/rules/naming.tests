import ./borders { example }
import ./notebook { Usage }
import ./round { Round }
import ./samples { right_uses }

// A notebook in which these words agree so far, and no other has any evidence.
fn knowing(words: [Term]) -> Notebook { Notebook { usages: right_uses(words) } }

fn deal(plant: Plant, features: [Feature], notebook: Notebook, seed: u32) -> Naming {
  var rng = random.new(seed)
  Naming.of_plant(plant, features, notebook, edit rng)
}

// The sprig that the same seed gives when nothing is hard.
fn usual(plant: Plant, seed: u32) -> Sprig {
  var rng = random.new(seed)
  Specimen.pick(plant, edit rng).sprig
}

test "Marri's ovate is drawn hard, and its arrangement isn't" (seed: u32) {
  round = deal(:marri, [:shape, :arrangement], knowing([:ovate, :alternate]), seed)
  expect round.sprig() == Sprig { ..usual(:marri, seed), width: 46, widest: 35 }
  expect round.hard_words == [:ovate]
}

test "once she has called a hard ovate lanceolate, neither word is drawn hard" (seed: u32) {
  var notebook = knowing([:ovate, :alternate, :lanceolate])
  var round = deal(:marri, [:shape, :arrangement], notebook, seed)
  round.choose(:lanceolate)
  round.choose(:alternate)
  Round.naming(round).write_up(edit notebook)
  expect notebook.usages_of(:lanceolate).map(it => it.sprig)
    == [example(:lanceolate), round.sprig()]
  expect finding(notebook, :lanceolate) == :stretched(:ovate)
  expect finding(notebook, :ovate) == :overlooked(:lanceolate)

  for plant in [Plant.marri, :peppermint] {
    next = deal(plant, [:shape], notebook, seed)
    expect next.hard_words == [] and next.sprig() == usual(plant, seed)
  }
}

test "Peppermint's hard lanceolate is widest at 35%, and comes up both narrow and broad" {
  sprigs = List.filled_by(
    100,
    seed => deal(:peppermint, [:shape], knowing([:lanceolate]), u32(seed)).sprig(),
  )
  expect Set.of(sprigs.map(it => (it.width, it.widest))) == Set.of([(17, 35), (29, 35)])
  expect 35 <= sprigs.count(it => it.width == 17) <= 65
}

test "Moort's obtuse is drawn hard, and its untried orbicular isn't" (seed: u32) {
  round = deal(:moort, [:shape, :tip], knowing([:obtuse]), seed)
  expect [103, 151].any(tip => round.sprig() == Sprig { ..usual(:moort, seed), tip })
  expect round.hard_words == [:obtuse]
}

test "lobed and emarginate are drawn hard only when they're asked about" (seed: u32) {
  notebook = knowing([:lobed, :emarginate])
  expect deal(:karri_oak, [:edge], notebook, seed).sprig()
    == Sprig { ..usual(:karri_oak, seed), depth: 32 }
  expect deal(:templetonia, [:tip], notebook, seed).sprig()
    == Sprig { ..usual(:templetonia, seed), tip: 215 }

  round = deal(:templetonia, [:shape, :arrangement], notebook, seed)
  expect round.sprig() == usual(:templetonia, seed) and round.hard_words == []
}

test "an entire edge has no room to move, so it isn't called hard" (seed: u32) {
  round = deal(:jarrah, [:edge], knowing(Term.all), seed)
  expect round.sprig() == usual(:jarrah, seed) and round.hard_words == []
}

test "a round between has no hard word" {
  wrong_use = Usage { term: :lanceolate, sprig: Sprig { width: 62, widest: 27 } }
  expect Naming.of_between(Between(wrong_use)).hard_words == []
}
