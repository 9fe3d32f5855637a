import ./samples { sample_factory, sample_policy }

test "a grade drops in the first minute that takes it past its limit" {
  policy = sample_policy()
  expect minutes_to_drop(policy, 0, 2) == 51
  expect minutes_to_drop(policy, 100, 0.01) == 1
  expect minutes_to_drop(policy, 101, 2) == 100
  expect minutes_to_drop(policy, 100, 0) is none
  expect minutes_to_drop(policy, 301, 2) is none
}

fn queue(ship: Factory, stage: Stage) -> List<(Text, Int?)> {
  first_to_drop(ship, stage).map(each => (each.lot, each.minutes_to_drop))
}

test "fresh fish on a warm deck can drop before older fish in a cool bin" {
  var ship = sample_factory()
  ship.haul("older", "bin")
  ship.advance(20)
  ship.haul("newer", "deck")
  expect queue(ship, :waiting) == [("newer", 51), ("older", 81)]

  // Once the readings have run out, both rooms are forecast at the cautious rate.
  ship.advance(30)
  expect queue(ship, :waiting) == [("older", 24), ("newer", 27)]
}

test "ties keep their order, and fish with no grade left to lose comes last" {
  var ship = sample_factory()
  ship.haul("spoiled", "deck")
  ship.advance(200)
  ship.haul("H2", "deck")
  ship.haul("H1", "bin")
  expect queue(ship, :waiting) == [("H2", 34), ("H1", 34), ("spoiled", none)]
  expect standing(ship, "spoiled").grade is none
}

test "a lot's stage follows its room" {
  var ship = sample_factory()
  for room in ["hold", "freezer", "bin", "deck"] { ship.haul("in {room}", room) }
  ship.finish("in bin")
  expect queue(ship, :waiting) == [("in deck", 51)]
  expect queue(ship, :stored) == [("in freezer", 10_001), ("in hold", none)]
  expect queue(ship, :finished) == [("in bin", none)]
}
