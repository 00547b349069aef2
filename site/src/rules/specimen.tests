import random

test "a sprig on a border is moved clear of it, on its own side" {
  borderline = Sprig { width: 33, widest: 40, depth: 3, teeth: 34, tip: 90, leaves: 3 }
  expect Specimen.near(borderline).sprig
    == Sprig { width: 29, widest: 35, depth: 0, teeth: 34, tip: 100, leaves: 3 }
}

test "the end of a dial isn't a border" {
  extreme = Sprig { width: 100, widest: 20, depth: 60, teeth: 0, tip: 300, leaves: 5 }
  expect Specimen.near(extreme).sprig == extreme
}

test "a plant's specimen has that plant's terms" (plant: Plant, seed: u32) {
  var rng = random.new(seed)
  sprig = Specimen.pick(plant, edit rng).sprig
  for feature in Feature.all { expect term_of(sprig, feature) == plant.term_for(feature) }
}

test "so does its most typical one" (plant: Plant) {
  sprig = Specimen.typical(plant).sprig
  for feature in Feature.all { expect term_of(sprig, feature) == plant.term_for(feature) }
}
