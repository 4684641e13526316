const sample = Layout(:full, "@o|.<\n#&.=~")

test "a picture gives the places of everything in it" {
  expect sample.start.chaser == Spot { x: 0, y: 0 }
  expect sample.start.stones == [Spot { x: 1, y: 0 }]
  expect sample.start.cheese == Cheese { spot: Spot { x: 4, y: 0 }, heading: :left, phase: :full }
  expect sample.watchers == [Spot { x: 1, y: 1 }]
  expect sample.cliff.tile(Spot { x: 2, y: 0 }) == :rope
  expect sample.start.is_sound(sample.cliff) and sample.start.outcome() == :chasing
}

fn phases_with_floor(x: Int) -> List<Phase> {
  Phase.all.filter(phase => sample.cliff.has_floor_under(Spot { x, y: 0 }, phase))
}

test "each kind of ledge is a floor for half of the phases" {
  expect phases_with_floor(1).size == 6
  expect phases_with_floor(2).is_empty()
  expect phases_with_floor(3) == [:waxing_gibbous, :full, :waning_gibbous]
  expect phases_with_floor(4) == [:new_moon, :waxing_crescent, :waning_crescent]
}
