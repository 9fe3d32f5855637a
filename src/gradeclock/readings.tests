// Tests of what the command makes of a temperature: a sensor that fails, and either minus.
import server/scenarios
import ./scenes {
  deck_haul, handling_header, log_of, refusal, row_of, rows_of, run, temperature_header, with_demo,
  without_padding, write_handling, write_temperatures,
}

// A handling log in which H1 is hauled into the hold at 06:00.
const hold_haul: Text = log_of(handling_header, ["06:00:00,haul,H1,hold,,"])

test "a sensor that recovers within its minute costs only that minute" with scenarios {
  with_demo(() => {
    write_handling(hold_haul)
    write_temperatures(log_of(temperature_header, ["06:00:10,hold,", "06:00:40,hold,-26"]))
    ran = run(at: "07:30:00")
    expect row_of(ran, "H1") == "H1 haul hold -26 Superior 3.089 240 164d12h32m H1 1h30m 1m"
    expect without_padding(ran.stdout).ends_with("\n{row_of(ran, "H1")}\n")
    expect row_of(run(at: "06:00:50"), "H1") == "H1 haul hold missing Superior 0 240 1h21m H1 0m 0m"
    expect row_of(run(at: "08:10:00"), "H1")
      == "H1 haul hold missing Superior 33.119 240 1h09m H1 2h10m 11m"
  })
}

test "a minute's last reading says if the sensor is back, and its costliest stands" with scenarios {
  recovered = "H1 haul hold -26 Superior 3.089 240 164d12h32m H1 1h30m 1m"
  warmer = "H1 haul hold -20 Superior 3.89 240 16d09h32m H1 1h30m 1m"
  failed = "H1 haul hold missing Standard 270 480 1h11m H1 1h30m 1h30m"
  cases: List<(List<Text>, Str)> = [
    (["06:00:10,hold,-26", "06:00:40,hold,"], failed),
    (["06:00:05,hold,-20", "06:00:20,hold,", "06:00:50,hold,-26"], warmer),
    // Last goes by time, and then by the order given.
    (["06:00:40,hold,-26", "06:00:10,hold,"], recovered),
    (["06:00:00,hold,", "06:00:00,hold,-26"], recovered),
    (["06:00:00,hold,-26", "06:00:00,hold,"], failed),
  ]
  with_demo(() => {
    write_handling(hold_haul)
    for (readings, expected) in cases {
      write_temperatures(log_of(temperature_header, readings))
      expect row_of(run(at: "07:30:00"), "H1") == expected
    }
  })
}

const unmeasured_haul = "H1 haul deck missing Standard 360 480 41m H1 2h00m 2h00m"

test "a broken sensor doesn't pass for a freezer" with scenarios {
  with_demo(() => {
    write_handling(deck_haul)
    write_temperatures(log_of(temperature_header, [
      "09:30:00,deck,{each("-127", "-100.0001", "-273.15")}",
    ]))
    expect row_of(run(), "H1") == unmeasured_haul
    ran = run("--history H1")
    expect rows_of(ran, :path) == ["09:30:00Z H1 deck missing 2h00m 2h00m 360 360"]
    expect rows_of(ran, :lost) == ["Superior 10:51:00Z H1 deck"]
  })
}

test "a broken sensor may recover within its minute, or break in it" with scenarios {
  with_demo(() => {
    write_handling(deck_haul)
    write_temperatures(log_of(temperature_header, ["09:30:10,deck,-127", "09:30:40,deck,1"]))
    expect row_of(run(), "H1") == "H1 haul deck missing Superior 122 240 40m H1 2h00m 1m"
    write_temperatures(log_of(temperature_header, ["09:30:10,deck,1", "09:30:40,deck,-127"]))
    expect row_of(run(), "H1") == unmeasured_haul
  })
}

test "-100 degrees is believed, and a reading below absolute zero is refused" with scenarios {
  with_demo(() => {
    write_handling(deck_haul)
    write_temperatures(log_of(temperature_header, ["09:30:00,deck,-100"]))
    expect row_of(run(), "H1") == "H1 haul deck missing Superior 0.12 240 1h20m H1 2h00m 0m"
    write_temperatures(log_of(temperature_header, ["09:30:00,deck,-273.16"]))
    expect run() == refusal("temperatures.csv: celsius: can't be below absolute zero, on line 2")
  })
}

test "a temperature may begin with a typographic minus" with scenarios {
  log = each(
    log_of("time;room;celsius", ["06:00:00;hold;−26,5"]),
    log_of(temperature_header, ["06:00:00,hold,−26.5"]),
  )
  with_demo(() => {
    write_handling(hold_haul)
    write_temperatures(log)
    expect row_of(run(at: "07:30:00"), "H1")
      == "H1 haul hold -26.5 Superior 0.09 240 166d14h31m H1 1h30m 0m"
  })
}

test "a typographic minus doesn't make a bad temperature good" with scenarios {
  not_a_number = "must be a number with at most 4 decimal places"
  (cell, problem) = each(
    ("−300", "can't be below absolute zero"),
    ("−−26", not_a_number),
    ("−-26", not_a_number),
    ("−", not_a_number),
  )
  with_demo(() => {
    write_handling(hold_haul)
    write_temperatures(log_of(temperature_header, ["05:00:00,hold,-26", "06:00:00,hold,{cell}"]))
    expect run(at: "07:30:00") == refusal("temperatures.csv: celsius: {problem}, on line 3")
  })
}
