import ./samples { all_of, part_of, sample_factory }

test "a haul pays for each room on its path, from the minute that it's hauled" {
  var ship = sample_factory()
  ship.advance(5)
  ship.haul("H1", "deck")
  ship.advance(15)
  ship.move("H1", "bin")
  ship.advance(20)
  ship.move("H1", "freezer")
  ship.advance(32)
  expect ship.exposure("H1") == Exposure { points: 31.1, measured_minutes: 25, missing_minutes: 2 }
}

test "a live feed's sensor is believed again from the minute after it recovers" {
  var ship = sample_factory()
  ship.advance(5)
  ship.haul("H1", "freezer")
  ship.record_temperature("freezer", none)
  ship.advance(5)
  ship.record_temperature("freezer", -25)
  for minute in 6..=15 { ship.advance(minute) }
  expect ship.exposure("H1") == Exposure { points: 3.09, measured_minutes: 9, missing_minutes: 1 }
}

test "a live feed's broken sensor doesn't pass for a freezer" {
  var ship = sample_factory()
  ship.advance(5)
  ship.haul("H1", "deck")
  ship.record_temperature("deck", -127)
  ship.advance(125)
  expect ship.exposure("H1") == Exposure { points: 360, missing_minutes: 120 }
}

test "refreezing doesn't restore a grade" {
  var ship = sample_factory()
  ship.haul("H1", "deck")
  ship.advance(50)
  ship.move("H1", "hold")
  ship.record_temperature("hold", -40)
  ship.advance(80)
  expect ship.points("H1") == 120
  expect ship.policy.grade(ship.points("H1"))?.name == "B"
}

test "a finished lot's clock stops, and its name stays taken" {
  var ship = sample_factory()
  ship.haul("H1", "deck")
  ship.advance(10)
  ship.finish("H1")
  ship.advance(99)
  expect ship.exposure("H1") == Exposure { points: 20, measured_minutes: 10 }
  expect ship.move("H1", "hold") fails :lot_is_finished("H1")
  expect ship.haul("H1", "deck") fails :name_is_taken("H1")
}

test "what can't have happened is refused" {
  var ship = sample_factory()
  ship.haul("H1", "deck")
  expect ship.advance(-1) fails :in_the_past
  expect ship.move("H2", "hold") fails :unknown_lot("H2")
  expect ship.move("H1", "galley") fails :unknown_room("galley")
  expect ship.record_temperature("galley", 20) fails :unknown_room("galley")
}

// At minute 20, the older haul has spent 20 in the bin, and the newer one 30 on deck.
fn two_hauls() -> Factory {
  var ship = sample_factory()
  ship.haul("older", "bin")
  ship.advance(5)
  ship.haul("newer", "deck")
  ship.advance(20)
  ship
}

test "a batch takes the worst exposure, which needn't be the oldest haul's" {
  var ship = two_hauls()
  var ingredients = [all_of("older"), all_of("newer")]
  if each(false, true) { ingredients.reverse() }
  ship.repack("B1", :batch, "bin", ingredients)
  ship.advance(21)
  expect ship.exposure("B1") == Exposure { points: 31, measured_minutes: 16 }
  expect ship.lots["B1"].origin == Origin { haul: "newer", hauled_at: 5 }
  expect ship.lots["older"].place == :finished(20)
  expect ship.points("older") == 20
}

test "what's left of a haul keeps spending, apart from its block" {
  var ship = two_hauls()
  ship.repack("K1", :block, "hold", [part_of("newer")])
  ship.advance(30)
  expect ship.points("K1") == 30
  expect ship.points("newer") == 50
}

test "a pallet takes its worst block, and passes that on when it's unpacked" {
  var ship = two_hauls()
  ship.repack("K1", :block, "hold", [all_of("older")])
  ship.repack("K2", :block, "hold", [all_of("newer")])
  (first, second) = each(("K1", "K2"), ("K2", "K1"))
  ship.repack("P1", :pallet, "hold", [all_of(first)])
  ship.add("P1", [all_of(second)])
  ship.repack("K3", :block, "hold", [part_of("P1")])
  expect ship.points("P1") == 30 and ship.points("K3") == 30
  expect ship.lots["P1"].kind == :pallet
  expect ship.lots["K3"].origin.haul == "newer"
}

test "a tie goes to the first ingredient, or to the lot that's added to" {
  var ship = sample_factory()
  ship.haul("older", "bin")
  ship.advance(5)
  ship.haul("newer", "deck")
  ship.advance(10)
  expect ship.points("older") == ship.points("newer")

  (first, second) = each(("older", "newer"), ("newer", "older"))
  ship.repack("B1", :batch, "bin", [part_of(first), part_of(second)])
  ship.add(second, [all_of(first)])
  expect ship.lots["B1"].origin.haul == first
  expect ship.lots[second].origin.haul == second
  expect ship.lots[first].place == :finished(10)
}

test "a mix that can't have happened is refused, and uses nothing up" {
  var ship = two_hauls()
  older = all_of("older")
  expect ship.repack("B1", :batch, "bin", []) fails :no_ingredients
  expect ship.repack("B1", :batch, "bin", [older, all_of("H9")]) fails :unknown_lot("H9")
  expect ship.repack("B1", :batch, "bin", [older, part_of("older")]) fails :named_twice("older")
  expect ship.repack("newer", :batch, "bin", [older]) fails :name_is_taken("newer")
  expect ship.add("older", [older]) fails :named_twice("older")
  expect ship.lots == two_hauls().lots
}

test "an inspection sets the least exposure of a worse grade, and the clock runs on" {
  var ship = sample_factory()
  ship.haul("H1", "deck")
  ship.advance(35)
  ship.inspect("H1", "B")
  expect ship.points("H1") == 100.0001 and ship.overruled.is_empty()
  ship.advance(36)
  expect ship.exposure("H1") == Exposure {
    points: 103.0001,
    measured_minutes: 30,
    missing_minutes: 6,
    inspection_points: 25.0001,
  }
}

test "an inspection reaches later mixes, but not earlier ones" {
  var ship = two_hauls()
  ship.repack("K1", :block, "hold", [part_of("older")])
  ship.inspect("older", "B")
  ship.repack("K2", :block, "hold", [all_of("newer"), all_of("older")])
  expect ship.points("K1") == 20 and ship.points("newer") == 30
  expect ship.points("K2") == 100.0001 and ship.lots["K2"].origin.haul == "older"
}

test "an inspection that finds the lot's own grade changes nothing" {
  var ship = two_hauls()
  (minute, grade) = each((20, "A"), (50, "B"))
  ship.advance(minute)
  before = copy ship
  ship.inspect("newer", grade)
  expect ship == before
}

test "an inspection never gives back a grade, and one that tries is noted" {
  var ship = two_hauls()
  (minute, grade) = each((50, "A"), (200, "A"), (200, "B"))
  ship.advance(minute)
  before = copy ship
  ship.inspect("newer", grade)
  expect ship.lots == before.lots
  expect ship.overruled == [Inspection { lot: "newer", grade, at: minute }]
}

test "an inspection needs a lot that's aboard, and a grade that's known" {
  var ship = two_hauls()
  ship.finish("older")
  before = copy ship
  expect ship.inspect("H9", "B") fails :unknown_lot("H9")
  expect ship.inspect("older", "B") fails :lot_is_finished("older")
  expect ship.inspect("newer", "b") fails :unknown_grade("b")
  expect ship == before
}

test "a live feed may find fish to be below grade, whatever the last limit is" {
  var rules = samples.sample_policy()
  rules.grades = [policy.Grade { name: "A", limit: each(0, 300, 100_000_000_000_000) }]
  var ship = Factory.new(rules, 0)
  ship.haul("H1", "deck")
  ship.inspect("H1", "below grade")
  expect ship.points("H1") == rules.grades[0].limit + 0.0001

  ship.advance(5)
  before = copy ship
  ship.inspect("H1", "below grade")
  expect ship == before and ship.overruled.is_empty()
}
