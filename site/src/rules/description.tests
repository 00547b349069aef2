const narrow_and_sawn = Description.of([:serrate, :lanceolate])

test "the corners of the stated ranges are accepted, and one step past them isn't" {
  expect narrow_and_sawn.accepts(Sprig { width: 13, widest: 20, depth: 4, teeth: 67 })
  expect narrow_and_sawn.accepts(Sprig { width: 33, widest: 40, depth: 24, teeth: 100 })
  expect not narrow_and_sawn.accepts(Sprig { width: 34, widest: 40, depth: 24, teeth: 100 })
  expect not narrow_and_sawn.accepts(Sprig { width: 13, widest: 20, depth: 3, teeth: 67 })
}

test "only the described features are marked" {
  odd = Sprig { width: 20, widest: 30, depth: 0, tip: 250, leaves: 5 }
  expect narrow_and_sawn.marks(odd)
    == [Mark { term: :lanceolate, is_right: true }, Mark { term: :serrate, is_right: false }]
}

test "a second term for a feature replaces the first" {
  expect Description.of([:ovate, :acute, :linear]).terms() == [:linear, :acute]
}

test "a correction keeps whatever was right or left out" {
  expect narrow_and_sawn.corrected(Sprig { width: 30, widest: 38, tip: 200 })
    == Sprig { width: 30, widest: 38, depth: 12, teeth: 88, tip: 200 }
}
