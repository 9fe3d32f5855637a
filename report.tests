import ./samples { sample_factory }

expect [0, 59, 60, 1439, 1440, 1501].map(span)
  == ["0m", "59m", "1h00m", "23h59m", "1d00h00m", "1d01h01m"]

test "each stage has a table" {
  var ship = sample_factory()
  ship.haul("H1", "deck")
  ship.advance(120)
  ship.finish("H1")
  ship.haul("H2", "deck")
  ship.haul("H3", "hold")
  ship.record_temperature("hold", -20.5)
  ship.advance(125)
  expect render(ship, shows_finished: true) == """
    Grades at 1970-01-01T02:05:00Z

    Waiting to be frozen: 1 lot
    Lot  Kind  Room       °C  Grade  Spent  Limit  Drops in  Haul  Counted  Missing
    H2   haul  deck  missing  A         15    100       29m  H2         5m       5m

    In the freezers and the hold: 1 lot
    Lot  Kind  Room     °C  Grade  Spent  Limit  Drops in  Haul  Counted  Missing
    H3   haul  hold  -20.5  A       0.05    100  6d22h36m  H3         5m       0m

    Used up or finished: 1 lot
    Lot  Kind  Room  °C  Grade        Spent  Limit  Drops in  Haul  Counted  Missing
    H1   haul  -      -  below grade    330      -         -  H1      2h00m    1h30m

    """
  expect not render(ship).contains("H1")
}

test "a history's empty parts have only their titles, and no control character is printed" {
  var ship = sample_factory()
  ship.haul("H\u{1b}", "deck")
  past = history.of(ship, "H\u{1b}") else panic("it was hauled")
  expect render_history(past) == """
    History of H� at 1970-01-01T00:00:00Z
    Lot  Kind  Room  °C  Grade  Spent  Limit  Drops in  Haul  Counted  Missing
    H�   haul  deck   8  A          0    100       51m  H�         0m       0m

    Path of its worst fish: 0 stays

    Lost on that path: 0 grades

    Made from: 1 haul
    Haul  Hauled at
    H�    1970-01-01T00:00:00Z

    Went into: 0 lots

    """
}
