import ./samples { all_of, part_of, sample_factory }

fn hauls_in(ship: Factory, name: Str) -> List<Text> { made_from(ship, name).map(each => each.haul) }

test "fish is followed through any number of mixes, and listed in the order made" {
  var ship = sample_factory()
  for haul in ["H3", "H1", "H2"] { ship.haul(haul, "deck") }
  ship.repack("P1", :pallet, "hold", [part_of("H2")])
  ship.repack("B1", :batch, "bin", [all_of("H1"), part_of("H3")])
  ship.repack("K1", :block, "freezer", [all_of("B1"), part_of("H3")])
  ship.add("P1", [all_of("K1")])
  expect hauls_in(ship, "P1") == ["H3", "H1", "H2"]
  expect hauls_in(ship, "K1") == ["H3", "H1"]
  expect went_into(ship, "H3") == ["P1", "B1", "K1"]
  expect went_into(ship, "P1").is_empty()
}

test "fish only travels forward, though it may come back" {
  var ship = sample_factory()
  ship.haul("H1", "bin")
  ship.haul("H2", "deck")
  ship.repack("K1", :block, "freezer", [part_of("H1")])
  ship.add("H1", [part_of("H2")])
  ship.repack("K2", :block, "freezer", [part_of("H1")])
  ship.add("H1", [all_of("K2")])
  expect hauls_in(ship, "K1") == ["H1"]
  expect hauls_in(ship, "H1") == ["H1", "H2"]
  expect hauls_in(ship, "H2") == ["H2"]
  expect went_into(ship, "H2") == ["H1", "K2"]
  expect went_into(ship, "H1") == ["K1", "K2"]
  expect went_into(ship, "K2") == ["H1"]
}

test "a refused mix moves no fish" {
  var ship = sample_factory()
  ship.haul("H1", "bin")
  ship.haul("H2", "deck")
  expect ship.add("H1", [part_of("H2"), part_of("H1")]) fails :named_twice("H1")
  expect ship.repack("H1", :batch, "bin", [part_of("H2")]) fails :name_is_taken("H1")
  expect went_into(ship, "H2").is_empty()
}
