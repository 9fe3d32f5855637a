import ./samples { all_of, part_of, sample_factory, sample_policy }

fn history_of(ship: Factory, name: Str) -> History { of(ship, name) else panic("no such lot") }

fn outline(ship: Factory, name: Str) -> List<Text> {
  history_of(ship, name).stays.map(stay => "{stay.from}..{stay.to} {stay.lot} {stay.room}")
}

test "a stay has its own exposure, and a path ends when its lot is finished" {
  var ship = sample_factory()
  ship.haul("H1", "deck")
  expect history_of(ship, "H1").stays.is_empty()
  ship.advance(10)
  ship.repack("B1", :batch, "bin", [all_of("H1")])
  ship.advance(35)
  expect outline(ship, "H1") == ["0..10 H1 deck"]
  expect history_of(ship, "B1").stays
    == history_of(ship, "H1").stays + [
      Stay {
        from: 10,
        to: 35,
        lot: "B1",
        room: "bin",
        warmest: 2,
        exposure: Exposure { points: 35, measured_minutes: 20, missing_minutes: 5 },
        total: 55,
      },
    ]
}

test "a stay isn't split by a visit of no minutes, a move to its room, or fish that's no worse" {
  var ship = sample_factory()
  ship.haul("H1", "bin")
  ship.haul("H2", "bin")
  ship.advance(5)
  ship.move("H1", "deck")
  ship.move("H1", "bin")
  ship.advance(10)
  ship.move("H1", "bin")
  ship.advance(15)
  ship.add("H1", [all_of("H2")])
  ship.advance(20)
  ship.move("H1", "hold")
  expect outline(ship, "H1") == ["0..20 H1 bin"]
}

test "worse fish replaces a lot's path, but not that of what was taken from it before" {
  var ship = sample_factory()
  ship.haul("H1", "bin")
  ship.advance(2)
  ship.haul("H2", "deck")
  ship.advance(10)
  ship.repack("K1", :block, "bin", [part_of("H1")])
  ship.add("H1", [part_of("H2")])
  ship.advance(20)
  expect outline(ship, "H1") == ["2..10 H2 deck", "10..20 H1 bin"]
  expect outline(ship, "K1") == ["0..10 H1 bin", "10..20 K1 bin"]
  expect outline(ship, "H2") == ["2..20 H2 deck"]
}

test "a haul keeps its own time when it takes a worse one's record" {
  var ship = sample_factory()
  ship.haul("H1", "hold")
  ship.advance(2)
  ship.haul("H2", "deck")
  ship.advance(10)
  ship.add("H1", [all_of("H2")])
  expect history_of(ship, "H1").made_from
    == [Origin { haul: "H1", hauled_at: 0 }, Origin { haul: "H2", hauled_at: 2 }]
  expect history_of(ship, "H2").went_into == [outlook.standing(ship, "H1")]
  expect of(ship, "h1") is none
}

fn losses_of(ship: Factory, name: Str) -> List<Text> {
  history_of(ship, name).losses.map(loss => "{loss.grade.name} {loss.at} {loss.lot} {loss.room}")
}

test "a grade is lost where its limit is passed, and not where it's reached" {
  var ship = sample_factory()
  ship.advance(25)
  ship.haul("H1", "deck")
  ship.advance(60)
  expect ship.exposure("H1")?.points == 100 and losses_of(ship, "H1").is_empty()
  ship.record_temperature("hold", -35)
  ship.repack("K1", :block, "hold", [part_of("H1")])
  ship.advance(61)
  ship.repack("K2", :block, "hold", [all_of("H1")])
  ship.advance(200)
  expect losses_of(ship, "K1") == ["A 91 K1 hold", "B 157 K1 hold"]
  expect losses_of(ship, "K2") == ["A 61 H1 deck", "B 156 K2 hold"]
}

test "one minute may cost several grades, and a stay may last ten thousand years" {
  var ship = Factory.new(Policy { ..sample_policy(), cautious_rate: 100_000 }, -1_036_120_320)
  ship.haul("H1", "deck")
  ship.advance(4_223_371_679)
  expect losses_of(ship, "H1") == ["A -1036120319 H1 deck", "B -1036120319 H1 deck"]
  expect history_of(ship, "H1").stays.map(stay => stay.total) == [525_949_199_900_000]
}

test "an inspection is a stay of its own, which splits the one around it" {
  var ship = sample_factory()
  ship.haul("H1", "deck")
  ship.advance(5)
  ship.inspect("H1", "A")
  ship.advance(10)
  ship.inspect("H1", "B")
  ship.advance(15)
  ship.inspect("H1", "A")
  ship.advance(100)
  expect outline(ship, "H1") == ["0..10 H1 deck", "10..10 H1 deck", "10..100 H1 deck"]
  expect losses_of(ship, "H1") == ["A 10 H1 deck", "B 84 H1 deck"]
  expect history_of(ship, "H1").stays[1] == Stay {
    from: 10,
    to: 10,
    lot: "H1",
    room: "deck",
    warmest: none,
    exposure: Exposure { points: 80.0001, inspection_points: 80.0001 },
    total: 100.0001,
    is_inspection: true,
  }
}

test "an inspection is on the path even if its lot or its room was charged no minute" {
  var ship = sample_factory()
  ship.haul("H1", "bin")
  ship.advance(5)
  ship.repack("K1", :block, "deck", [part_of("H1")])
  ship.inspect("K1", "B")
  expect outline(ship, "H1") == ["0..5 H1 bin"]
  ship.add("H1", [all_of("K1")])
  ship.advance(10)
  expect outline(ship, "K1") == ["0..5 H1 bin", "5..5 K1 deck"]
  expect outline(ship, "H1") == ["0..5 H1 bin", "5..5 K1 deck", "5..10 H1 bin"]
  expect losses_of(ship, "H1") == ["A 5 K1 deck"]
}

test "two inspections in a minute are two stays, and the highest limits don't overflow" {
  grades: List<Grade> = [
    Grade { name: "A", limit: 0 },
    Grade { name: "B", limit: 99_999_999_999_999.9999 },
    Grade { name: "C", limit: 100_000_000_000_000 },
  ]
  var ship =
    Factory.new(Policy { ..sample_policy(), cautious_rate: 100_000, grades }, -1_036_120_320)
  ship.haul("H1", "deck")
  ship.inspect("H1", "B")
  ship.inspect("H1", "C")
  expect outlook.standing(ship, "H1").grade?.name == "C"
  ship.advance(4_223_371_679)
  expect losses_of(ship, "H1")
    == ["A -1036120320 H1 deck", "B -1036120320 H1 deck", "C -1036120319 H1 deck"]
  expect history_of(ship, "H1").stays.map(stay => stay.total)
    == [0.0001, 100_000_000_000_000, 625_949_199_900_000]
}
