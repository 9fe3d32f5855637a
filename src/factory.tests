import ./samples { sample_factory }

fn Factory.points(self, name: Str) -> policy.Points { @exposure_of(@lots[name]).points }

test "a haul pays for each room on its path, from the minute that it's hauled" {
  var ship = sample_factory()
  ship.advance(5)
  ship.haul("H1", "deck")
  ship.advance(15)
  ship.move("H1", "bin")
  ship.advance(20)
  ship.move("H1", "freezer")
  ship.advance(32)
  expect ship.exposure("H1") == Exposure { points: 31.1, measured_minutes: 25, missing_minutes: 2 }
}

test "refreezing doesn't restore a grade" {
  var ship = sample_factory()
  ship.haul("H1", "deck")
  ship.advance(50)
  ship.move("H1", "hold")
  ship.record_temperature("hold", -40)
  ship.advance(80)
  expect ship.points("H1") == 120
  expect ship.policy.grade(ship.points("H1"))?.name == "B"
}

test "a finished lot's clock stops, and its name stays taken" {
  var ship = sample_factory()
  ship.haul("H1", "deck")
  ship.advance(10)
  ship.finish("H1")
  ship.advance(99)
  expect ship.exposure("H1") == Exposure { points: 20, measured_minutes: 10 }
  expect ship.move("H1", "hold") fails :lot_is_finished("H1")
  expect ship.haul("H1", "deck") fails :name_is_taken("H1")
}

test "what can't have happened is refused" {
  var ship = sample_factory()
  ship.haul("H1", "deck")
  expect ship.advance(-1) fails :in_the_past
  expect ship.move("H2", "hold") fails :unknown_lot("H2")
  expect ship.move("H1", "galley") fails :unknown_room("galley")
  expect ship.record_temperature("galley", 20) fails :unknown_room("galley")
}
