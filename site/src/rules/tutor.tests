fn words_in(round: Round) -> Int {
  match round {
    :shaping(it) => it.description.terms().size
    :naming(it) => it.features.size
  }
}

test "rounds grow longer with practice" (seed: u32) {
  var rng = random.new(seed)
  expect words_in(next_round(3, edit rng)) == 1
  expect words_in(next_round(4, edit rng)) == 2
  expect 2 <= words_in(next_round(12, edit rng)) <= 4
}

test "shaping and naming take turns" (seed: u32) {
  var rng = random.new(seed)
  expect next_round(6, edit rng) is :shaping(_) and next_round(7, edit rng) is :naming(_)
}
