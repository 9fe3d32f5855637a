import ./samples { sample_policy }

// The total after `minutes`, for a room that got these readings in minute 0.
fn total_after(temperatures: [Celsius?], minutes: Minute) -> Exposure {
  policy = sample_policy()
  var meter = Meter {}
  for temperature in temperatures { meter.record(policy, Reading { taken_at: 0, temperature }) }
  meter.run(policy, 0, minutes)
  meter.total
}

test "a room with no temperature is charged at the cautious rate" {
  expect total_after([], 10) == Exposure { points: 30, missing_minutes: 10 }
  expect total_after([none], 10) == Exposure { points: 30, missing_minutes: 10 }
}

test "a reading lasts as long as the policy says" {
  expect total_after([4], 30) == Exposure { points: 30, measured_minutes: 30 }
  expect total_after([4], 31) == Exposure { points: 33, measured_minutes: 30, missing_minutes: 1 }
}

test "the costlier of two readings in a minute stands, in either order" {
  expect total_after([4, 10], 5).points == 10
  expect total_after([10, 4], 5).points == 10
}

test "a room stays missing if its minute's last reading is empty" {
  expect total_after([4, none], 5) == Exposure { points: 15, missing_minutes: 5 }
  expect total_after([25, none], 5) == Exposure { points: 15, missing_minutes: 5 }
  expect total_after([none, 4, none], 5) == Exposure { points: 15, missing_minutes: 5 }
}

test "a sensor that recovers is believed from the next minute, until its readings run out" {
  expect total_after([none, 4], 0) == Exposure {}
  expect total_after([none, 4], 1) == Exposure { points: 3, missing_minutes: 1 }
  expect total_after([none, 4], 5)
    == Exposure { points: 7, measured_minutes: 4, missing_minutes: 1 }
  expect total_after([none, 4], 31)
    == Exposure { points: 35, measured_minutes: 29, missing_minutes: 2 }
  expect total_after([10, none, 4], 5).points == 11
  expect total_after([none, 25], 5)
    == Exposure { points: 15, measured_minutes: 4, missing_minutes: 1 }
}

test "ten thousand years at the highest rate don't overflow" {
  var meter = Meter {}
  meter.run(Policy { ..sample_policy(), cautious_rate: 100_000 }, -1_036_120_320, 4_223_371_679)
  expect meter.total.points == 525_949_199_900_000
}

// It's free until minute 10, missing for that minute, and then costs 2 a minute until the reading
// runs out at 40. It's run a minute at a time, until 50.
fn recovered_meter() -> Meter {
  policy = sample_policy()
  var meter = Meter {}
  meter.record(policy, Reading { taken_at: 0, temperature: -35 })
  meter.run(policy, 0, 10)
  meter.record(policy, Reading { taken_at: 10, temperature: 12 })
  meter.record(policy, Reading { taken_at: 10, temperature: none })
  meter.record(policy, Reading { taken_at: 10, temperature: 8 })
  for minute in 10..50 { meter.run(policy, minute, minute + 1) }
  meter
}

test "a meter keeps one spell for each run of a temperature" {
  expect recovered_meter().spells == [
    Spell { from: 0, to: 10, temperature: -35 },
    Spell { from: 10, to: 11 },
    Spell { from: 11, to: 40, temperature: 8 },
    Spell { from: 40, to: 50 },
  ]
}

test "the warmest temperature is one that a minute was charged by" {
  meter = recovered_meter()
  expect meter.warmest(0, 11) == -35
  expect meter.warmest(0, 12) == 8
  expect meter.warmest(39, 50) == 8
  expect meter.warmest(10, 11) is none
  expect meter.warmest(40, 50) is none
  expect meter.warmest(20, 20) is none
}

test "an allowance is overspent at the end of the minute that passes it" {
  (meter, policy) = (recovered_meter(), sample_policy())
  expect meter.overspent_at(policy, 0, 50, allowance: 0) == 11
  expect meter.overspent_at(policy, 0, 50, allowance: 3) == 12
  expect meter.overspent_at(policy, 35, 50, allowance: 9.9999) == 40
  expect meter.overspent_at(policy, 35, 50, allowance: 10) == 41
  expect meter.overspent_at(policy, 35, 40, allowance: 10) is none
}
