import ./samples { sample_policy }

// The total after `minutes`, for a room that got these readings in minute 0.
fn total_after(temperatures: [Celsius?], minutes: Minute) -> Exposure {
  policy = sample_policy()
  var meter = Meter {}
  for temperature in temperatures { meter.record(policy, Reading { taken_at: 0, temperature }) }
  meter.run(policy, 0, minutes)
  meter.total
}

test "a room with no temperature is charged at the cautious rate" {
  expect total_after([], 10) == Exposure { points: 30, missing_minutes: 10 }
  expect total_after([none], 10) == Exposure { points: 30, missing_minutes: 10 }
}

test "a reading lasts as long as the policy says" {
  expect total_after([4], 30) == Exposure { points: 30, measured_minutes: 30 }
  expect total_after([4], 31) == Exposure { points: 33, measured_minutes: 30, missing_minutes: 1 }
}

test "the costlier of two readings in a minute stands, in either order" {
  expect total_after([4, 10], 5).points == 10
  expect total_after([10, 4], 5).points == 10
}

test "a room stays missing if its minute's last reading is empty" {
  expect total_after([4, none], 5) == Exposure { points: 15, missing_minutes: 5 }
  expect total_after([25, none], 5) == Exposure { points: 15, missing_minutes: 5 }
  expect total_after([none, 4, none], 5) == Exposure { points: 15, missing_minutes: 5 }
}

test "a sensor that recovers is believed from the next minute, until its readings run out" {
  expect total_after([none, 4], 0) == Exposure {}
  expect total_after([none, 4], 1) == Exposure { points: 3, missing_minutes: 1 }
  expect total_after([none, 4], 5)
    == Exposure { points: 7, measured_minutes: 4, missing_minutes: 1 }
  expect total_after([none, 4], 31)
    == Exposure { points: 35, measured_minutes: 29, missing_minutes: 2 }
  expect total_after([10, none, 4], 5).points == 11
  expect total_after([none, 25], 5)
    == Exposure { points: 15, measured_minutes: 4, missing_minutes: 1 }
}

test "ten thousand years at the highest rate don't overflow" {
  var meter = Meter {}
  meter.run(Policy { ..sample_policy(), cautious_rate: 100_000 }, -1_036_120_320, 4_223_371_679)
  expect meter.total.points == 525_949_199_900_000
}
