import ./samples { all_of, part_of, sample_factory }

fn outline(ship: Factory, name: Str) -> List<Text> {
  path(ship, name).map(stay => "{stay.from}..{stay.to} {stay.lot} {stay.room}")
}

test "a stay has its own exposure, and a path ends when its lot is finished" {
  var ship = sample_factory()
  ship.haul("H1", "deck")
  expect path(ship, "H1").is_empty()
  ship.advance(10)
  ship.repack("B1", :batch, "bin", [all_of("H1")])
  ship.advance(35)
  expect outline(ship, "H1") == ["0..10 H1 deck"]
  expect path(ship, "B1")
    == path(ship, "H1") + [
      Stay {
        from: 10,
        to: 35,
        lot: "B1",
        room: "bin",
        warmest: 2,
        exposure: Exposure { points: 35, measured_minutes: 20, missing_minutes: 5 },
        total: 55,
      },
    ]
}

test "a stay isn't split by a visit of no minutes, a move to its room, or fish that's no worse" {
  var ship = sample_factory()
  ship.haul("H1", "bin")
  ship.haul("H2", "bin")
  ship.advance(5)
  ship.move("H1", "deck")
  ship.move("H1", "bin")
  ship.advance(10)
  ship.move("H1", "bin")
  ship.advance(15)
  ship.add("H1", [all_of("H2")])
  ship.advance(20)
  ship.move("H1", "hold")
  expect outline(ship, "H1") == ["0..20 H1 bin"]
}

test "worse fish replaces a lot's path, but not that of what was taken from it before" {
  var ship = sample_factory()
  ship.haul("H1", "bin")
  ship.advance(2)
  ship.haul("H2", "deck")
  ship.advance(10)
  ship.repack("K1", :block, "bin", [part_of("H1")])
  ship.add("H1", [part_of("H2")])
  ship.advance(20)
  expect outline(ship, "H1") == ["2..10 H2 deck", "10..20 H1 bin"]
  expect outline(ship, "K1") == ["0..10 H1 bin", "10..20 K1 bin"]
  expect outline(ship, "H2") == ["2..20 H2 deck"]
}
