import ./key { leads_of }

fn after(plant: Plant, sides: [Side]) -> Keying {
  var rng = random.new(1)
  var round = Keying(plant, edit rng)
  for side in sides { round.follow(side) }

  round
}

test "the leads that fit the sprig end at its plant" (plant: Plant, seed: u32) {
  var rng = random.new(seed)
  var round = Keying(plant, edit rng)
  while round.place() is :couplet(couplet) {
    expect not round.is_ready()
    fitting = leads_of(couplet).filter(lead => lead.fits(round.specimen.sprig))
    expect fitting.size == 1
    round.follow(fitting[0].side)
  }

  expect round.is_right() and round.taken == way_to(plant) and round.first_wrong_lead() is none
}

test "going back undoes one lead, and stops at the start" {
  var round = after(:jarrah, [:first, :second])
  round.go_back()
  expect round == after(:jarrah, [:first])
  for _ in 0..2 { round.go_back() }
  expect round == after(:jarrah, [])
}

test "there's no lead to take from a plant" {
  round = after(:jarrah, [:second, :second, :second, :first])
  expect round.place() == :plant(:poison) and round.taken.size == 3
}

test "only the first of several wrong leads counts" {
  round = after(:rice_flower, [:first, :second, :second, :second])
  expect round.place() == :plant(:karri_oak) and not round.is_right()
  expect round.first_wrong_lead() == Lead { couplet: 1, side: :first }
  expect round.misused_word() == :alternate
}

test "a first wrong lead of several words blames none, even if a later one has just one" {
  round = after(:marri, [:first, :second, :second, :first])
  expect round.first_wrong_lead() == Lead { couplet: 2, side: :second }
  expect round.misused_word() is none
}

test "from every plant to every other, the first wrong lead is where their ways part" {
  for drawn in Plant.all {
    for reached in Plant.all {
      round = after(drawn, way_to(reached).map(it => it.side))
      expect round.is_ready() and round.is_right() == (drawn == reached)
      expect round.first_wrong_lead()
        == way_to(reached).first_where(it => not way_to(drawn).has(it))
    }
  }
}
