import random

test "a sprig on a border is moved clear of it, on its own side" {
  borderline = Sprig { width: 33, widest: 40, depth: 3, teeth: 34, tip: 90, leaves: 3 }
  expect Specimen.near(borderline).sprig
    == Sprig { width: 29, widest: 35, depth: 0, teeth: 34, tip: 100, leaves: 3 }
}

test "the end of a dial isn't a border" {
  extreme = Sprig { width: 100, widest: 20, depth: 60, teeth: 0, tip: 300, leaves: 5 }
  expect Specimen.near(extreme).sprig == extreme
}

test "a plant's specimen has that plant's terms" (plant: Plant, seed: u32) {
  var rng = random.new(seed)
  sprig = Specimen.pick(plant, edit rng).sprig
  for feature in Feature.all { expect term_of(sprig, feature) == plant.term_for(feature) }
}

test "a plant's most typical specimen has that plant's terms" (plant: Plant) {
  sprig = Specimen.typical(plant).sprig
  for feature in Feature.all { expect term_of(sprig, feature) == plant.term_for(feature) }
}

test "a hard specimen has its plant's terms, whichever of them are hard" (
  plant: Plant,
  words: List<Term>,
  seed: u32,
) {
  var rng = random.new(seed)
  usual = Specimen.pick(plant, edit rng)
  sprig = usual.hardened(words.filter(word => can_be_hard(word)), edit rng).sprig
  for feature in Feature.all { expect term_of(sprig, feature) == plant.term_for(feature) }
}

test "a hard word moves only the dials for which it states a range" {
  var rng = random.new(1)
  usual = Specimen.near(Sprig { width: 6, widest: 31, depth: 50, teeth: 61, tip: 70, leaves: 3 })
  expect usual.hardened([:linear, :lobed], edit rng).sprig
    == Sprig { ..usual.sprig, width: 8, depth: 32 }
  expect usual.hardened([], edit rng) == usual
}

test "each dial of a hard word takes either of its borders, whichever the other dial takes" {
  var rng = random.new(1), seen = Set<(Int, Int)>()
  for _ in 0..100 {
    sprig = Specimen.typical(:myoporum).hardened([:elliptic], edit rng).sprig
    seen.add((sprig.width, sprig.widest))
  }

  expect seen == Set.of([(24, 46), (24, 54), (67, 46), (67, 54)])
}
