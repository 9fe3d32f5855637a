// These tests run the real main on a simulated machine.
import gradeclock/policy { Points }
import server/scenarios { CommandResult, run_command, write_file }
import ./scenes {
  demo_handling, demo_policy, demo_temperatures, files, handling_header, log_of, refusal, row_of,
  rows_of, run, temperature_header, with_demo, without_padding, write_handling, write_policy,
  write_temperatures,
}
import ./trips { Trip, any_trip }

// The figures were worked out by hand.
test "the demo's report" with scenarios {
  expected = """
    Grades at 2027-01-05T11:30:00Z

    Waiting to be frozen: 3 lots
    Lot  Kind   Room       °C  Grade       Spent  Limit  Drops in  Haul  Counted  Missing
    H3   haul   deck  missing  Superior       90    240       51m  H3        30m      30m
    B1   batch  bin       1.5  Standard      360    480     2h01m  H1      5h30m       0m
    H2   haul   deck  missing  Production    510    900     2h11m  H2      3h30m    1h30m

    In the freezers and the hold: 1 lot
    Lot  Kind    Room   °C  Grade       Spent  Limit  Drops in  Haul  Counted  Missing
    P1   pallet  hold  -24  Superior  210.285    240  2d01h32m  H1      5h30m       0m

    """
  with_demo(() => {
    expect run() == CommandResult { stdout: expected }
    expect run_command("{files} --at 2027-01-05T12:30:00+01:00") == run()
    expect run("--all").stdout.starts_with("{expected}\nUsed up or finished: 3 lots\n")
  })
}

test "without --at, the report runs up to now, and says what it left out" with scenarios {
  with_demo(() => {
    write_temperatures("{temperature_header}\n9999-01-01T00:00:00Z,deck,1\n")
    write_handling("{handling_header}\n{Clock.now() - 10m},haul,H1,deck,,\n")
    ran = run_command(files)
    expect ran.exit_code == 0 and ran.stdout.contains("H1        10m      10m")
    expect ran.stderr.starts_with("gradeclock: left out 1 row dated after ")
  })
}

test "a mistake names its file and line, and no report is printed" with scenarios {
  with_demo(() => {
    write_handling(demo_handling.replace("add,P1,,K2", "add,P1,,K1"))
    expect run() == refusal("handling.csv: line 10: K1 was already used up or finished")
    write_temperatures(demo_temperatures.replace("deck,5", "dekk,5"))
    expect run() == refusal("temperatures.csv: line 2: the policy has no room called dekk")
    write_handling(demo_handling.replace("move,H1,bin", "move,H1,"))
    expect run() == refusal("handling.csv: line 3: this action needs a room")
    write_policy(demo_policy.replace("Standard", "Superior"))
    expect run() == refusal("policy.json: two grades have the same name")
    expect run_command("a b c") == refusal("a: no such file or folder")
    expect run_command("{files} --at noon").exit_code == 2
  })
}

test "a row that could hide exposure is refused" with scenarios {
  (cells, message) = each(
    ("haul,H1,deck,,", "line 11: the name H1 has been used before"),
    ("move,H9,hold,,", "line 11: there's no lot called H9 at that time"),
    ("block,K3,freezer,,", "line 11: a mix needs at least one ingredient"),
    ("block,K3,freezer,H3,H3", "line 11: H3 is named twice"),
    (
      "block,K3,freezer,,H3,H2",
      "a row has a different number of cells than the header, on line 11",
    ),
  )
  with_demo(() => {
    write_handling(log_of(demo_handling, ["11:20:00,{cells}"]))
    expect run() == refusal("handling.csv: {message}")
  })
}

test "4,5 degrees in a comma-separated log isn't read as 4" with scenarios {
  with_demo(() => {
    write_temperatures(demo_temperatures.replace("deck,5", "deck,4,5"))
    expect run() == refusal(
      "temperatures.csv: a row has a different number of cells than the header, on line 2"
    )
  })
}

test "ditto marks in a column of notes don't hide a move to the deck" with scenarios {
  handling = log_of("{handling_header},note", [
    "07:00:00,haul,H1,deck,,,cod",
    `07:10:00,block,K1,freezer,H1,,"`,
    `08:00:00,move,K1,deck,,,"`,
  ])
  with_demo(() => {
    write_handling(handling)
    expect run() == refusal("handling.csv: line 3: {open_quote}")
  })
}

fn report_from(texts: [Text]) -> Text {
  entries = logs.read_handling(texts[1]) + logs.read_temperatures(texts[2])
  until = Timestamp.parse("9999-12-31T23:59:59Z")
  report.render(journal.replay(Policy.parse(texts[0]), entries, until), shows_finished: true)
}

test "a damaged file never causes a panic" (which: u8, position: u16, new_byte: u8?) {
  var texts: List<Text> = [demo_policy, demo_handling, demo_temperatures]
  edit text = texts[which % 3]
  var bytes = copy text.bytes
  index = Int(position) % bytes.size
  if new_byte is some(byte) { bytes[index] = byte } else { bytes.truncate(index) }
  text = bytes.utf8_lossy()
  _ = report_from(texts) catch _ { return }
}

fn with_trip(trip: Trip, scene: fn()) {
  with_demo(() => {
    write_policy(trip.policy)
    write_handling(trip.handling)
    write_temperatures(trip.temperatures)
    scene()
  })
}

test "any policy and trip give the model's reports" (seed: u32, is_inspected: Bool) with scenarios {
  trip = any_trip(seed, rows: 50, is_inspected)
  with_trip(trip, () => {
    for checkpoint in trip.checkpoints {
      ran = run_command("{files} --all --at {checkpoint.time}")
      rows = checkpoint.rows_left_out.with_noun("row", "rows")
      note = "gradeclock: left out {rows} dated after {trips.timestamp(checkpoint.ms)}\n"
      expect ran.stderr == (if checkpoint.rows_left_out > 0 { note } else { "" }) + checkpoint.notes
      expect without_padding(ran.stdout) == checkpoint.report
      expect ran.exit_code == 0
    }
  })
}

test "any policy and trip give the model's histories" (seed: u32, is_inspected: Bool)
    with scenarios {
  trip = any_trip(seed, rows: 50, is_inspected)
  with_trip(trip, () => {
    for checkpoint in trip.checkpoints {
      for inquiry in checkpoint.inquiries {
        ran = run_command("{files} --at {checkpoint.time} {inquiry.options}")
        expect without_padding(ran.stdout) == inquiry.history
        expect ran.exit_code == 0
      }
    }
  })
}

data Printed { grades_lost: Int, spent: Points }

// A generated policy's grades are G0, G1 and so on, and any other is "below grade".
fn lots_in(printed: Str) -> Map<Text, Printed> {
  var lots = Map<Text, Printed>()
  for line in printed.replace("below grade", "G99").lines() {
    [lot, _, _, _, grade, spent, _, _, _, _, _] = line.words().list() else continue
    lots[lot] = Printed {
      grades_lost: grade.trim_prefix("G").to_int() else panic("that isn't a grade"),
      spent: Points.read(spent) else panic("that isn't a number"),
    }
  }

  lots
}

// This doesn't ask the model, so it would notice a rule that the model and the code both get wrong.
test "on the same files, a later report is never better" (seed: u32, is_inspected: Bool)
    with scenarios {
  trip = any_trip(seed, rows: 50, is_inspected)
  times = trip.checkpoints.flat_map(each => [each.ms, each.ms + 1, each.ms + 60_000]).sorted()
  with_trip(trip, () => {
    var earlier = Map<Text, Printed>()
    for ms in times {
      ran = run_command("{files} --all --at {trips.timestamp(ms)}")
      expect ran.exit_code == 0
      later = lots_in(ran.stdout)
      for lot, was in earlier {
        expect later[lot].spent >= was.spent and later[lot].grades_lost >= was.grades_lost
      }

      earlier = later
    }

    expect not earlier.is_empty()
  })
}

// A handling log in which H1 is hauled into the hold at 06:00.
const hold_haul: Text = log_of(handling_header, ["06:00:00,haul,H1,hold,,"])

test "a sensor that recovers within its minute costs only that minute" with scenarios {
  with_demo(() => {
    write_handling(hold_haul)
    write_temperatures(log_of(temperature_header, ["06:00:10,hold,", "06:00:40,hold,-26"]))
    ran = run(at: "07:30:00")
    expect row_of(ran, "H1") == "H1 haul hold -26 Superior 3.089 240 164d12h32m H1 1h30m 1m"
    expect without_padding(ran.stdout).ends_with("\n{row_of(ran, "H1")}\n")
    expect row_of(run(at: "06:00:50"), "H1") == "H1 haul hold missing Superior 0 240 1h21m H1 0m 0m"
    expect row_of(run(at: "08:10:00"), "H1")
      == "H1 haul hold missing Superior 33.119 240 1h09m H1 2h10m 11m"
  })
}

test "a minute's last reading says if the sensor is back, and its costliest stands" with scenarios {
  recovered = "H1 haul hold -26 Superior 3.089 240 164d12h32m H1 1h30m 1m"
  warmer = "H1 haul hold -20 Superior 3.89 240 16d09h32m H1 1h30m 1m"
  failed = "H1 haul hold missing Standard 270 480 1h11m H1 1h30m 1h30m"
  cases: List<(List<Text>, Str)> = [
    (["06:00:10,hold,-26", "06:00:40,hold,"], failed),
    (["06:00:05,hold,-20", "06:00:20,hold,", "06:00:50,hold,-26"], warmer),
    // Last goes by time, and then by the order given.
    (["06:00:40,hold,-26", "06:00:10,hold,"], recovered),
    (["06:00:00,hold,", "06:00:00,hold,-26"], recovered),
    (["06:00:00,hold,-26", "06:00:00,hold,"], failed),
  ]
  with_demo(() => {
    write_handling(hold_haul)
    for (readings, expected) in cases {
      write_temperatures(log_of(temperature_header, readings))
      expect row_of(run(at: "07:30:00"), "H1") == expected
    }
  })
}

test "a temperature may begin with a typographic minus" with scenarios {
  log = each(
    log_of("time;room;celsius", ["06:00:00;hold;−26,5"]),
    log_of(temperature_header, ["06:00:00,hold,−26.5"]),
  )
  with_demo(() => {
    write_handling(hold_haul)
    write_temperatures(log)
    expect row_of(run(at: "07:30:00"), "H1")
      == "H1 haul hold -26.5 Superior 0.09 240 166d14h31m H1 1h30m 0m"
  })
}

test "a typographic minus doesn't make a bad temperature good" with scenarios {
  not_a_number = "must be a number with at most 4 decimal places"
  (cell, problem) = each(
    ("−300", "can't be below absolute zero"),
    ("−−26", not_a_number),
    ("−-26", not_a_number),
    ("−", not_a_number),
  )
  with_demo(() => {
    write_handling(hold_haul)
    write_temperatures(log_of(temperature_header, ["05:00:00,hold,-26", "06:00:00,hold,{cell}"]))
    expect run(at: "07:30:00") == refusal("temperatures.csv: celsius: {problem}, on line 3")
  })
}

// Windows-1252's characters from 0x80 to 0x9f, as Windows reads them. Its others are Latin-1's.
const windows_extras = "€\u{81}‚ƒ„…†‡ˆ‰Š‹Œ\u{8d}Ž\u{8f}\u{90}‘’“”•–—˜™š›œ\u{9d}žŸ"

type Encoding = utf8 | windows_1252

fn saved_as(encoding: Encoding, text: Str) -> List<u8> {
  if encoding == :utf8 { return copy text.bytes }
  extras = windows_extras.char_list()
  text.char_list().map(char => u8(extras.find(char).map(i => 0x80 + i) else Int(char)))
}

test "either log may be in Windows-1252" with scenarios {
  handling = log_of(handling_header.replace(",", ";"), ["06:00:00;haul;Blå1;kjølerom;;"])
  temperatures = log_of("time;room;celsius;note", ["06:00:00;kjølerom;-26,5;dør åpen"])
  expected = """
    Grades at 2027-01-05T07:30:00Z

    Waiting to be frozen: 0 lots

    In the freezers and the hold: 1 lot
    Lot   Kind  Room         °C  Grade     Spent  Limit    Drops in  Haul  Counted  Missing
    Blå1  haul  kjølerom  -26.5  Superior   0.09    240  166d14h31m  Blå1    1h30m       0m

    """
  with_demo(() => {
    write_policy(demo_policy.replace(`"name": "hold"`, `"name": "kjølerom"`))
    write_handling(saved_as(each(Encoding.all), handling.replace("\n", "\r\n")))
    write_temperatures(saved_as(each(Encoding.all), temperatures.replace("\n", "\r\n")))
    expect run(at: "07:30:00") == CommandResult { stdout: expected }
  })
}

test "a mistake in a Windows-1252 log names its line and its lot" with scenarios {
  handling = log_of(handling_header, [
    "06:00:00,haul,Blå1,deck,,",
    "06:10:00,move,Blå2,hold,,",
  ])
  with_demo(() => {
    write_handling(saved_as(:windows_1252, handling))
    expect run() == refusal("handling.csv: line 3: there's no lot called Blå2 at that time")
  })
}

test "every character of Windows-1252 is read as it is in UTF-8" with scenarios {
  // The bytes of the first name would be å in UTF-8, but the whole file decides.
  characters = windows_extras.char_list() + List.filled_by(0x60, i => Char(u8(0xa0 + i)))
  names = ["Ã¥"] + characters.map(char => "H{char}")
  handling = log_of(handling_header, names.map(name => "06:00:00,haul,{name},deck,,"))
  with_demo(() => {
    write_handling(handling)
    expected = run()
    expect expected.stdout.contains("Waiting to be frozen: 129 lots")
    write_handling(saved_as(:windows_1252, handling))
    expect run() == expected
  })
}

test "a log in UTF-16, or a policy in Windows-1252, is refused" with scenarios {
  with_demo(() => {
    mark: List<u8> = [0xff, 0xfe]
    write_handling(mark + demo_handling.bytes.flat_map(byte => [byte, 0]))
    ran = run()
    expect ran.exit_code == 1 and ran.stderr.starts_with("gradeclock: handling.csv: ")
    write_policy(saved_as(:windows_1252, demo_policy.replace("Standard", "Første")))
    expect run() == refusal("policy.json: it isn't UTF-8 text")
  })
}

// A handling log in which H1 is hauled on deck at 09:30.
const deck_haul: Text = log_of(handling_header, ["09:30:00,haul,H1,deck,,"])

const unmeasured_haul = "H1 haul deck missing Standard 360 480 41m H1 2h00m 2h00m"

test "a broken sensor doesn't pass for a freezer" with scenarios {
  with_demo(() => {
    write_handling(deck_haul)
    write_temperatures(log_of(temperature_header, [
      "09:30:00,deck,{each("-127", "-100.0001", "-273.15")}",
    ]))
    expect row_of(run(), "H1") == unmeasured_haul
    ran = run("--history H1")
    expect rows_of(ran, :path) == ["09:30:00Z H1 deck missing 2h00m 2h00m 360 360"]
    expect rows_of(ran, :lost) == ["Superior 10:51:00Z H1 deck"]
  })
}

test "-100 degrees is believed, and a reading below absolute zero is refused" with scenarios {
  with_demo(() => {
    write_handling(deck_haul)
    write_temperatures(log_of(temperature_header, ["09:30:00,deck,-100"]))
    expect row_of(run(), "H1") == "H1 haul deck missing Superior 0.12 240 1h20m H1 2h00m 0m"
    write_temperatures(log_of(temperature_header, ["09:30:00,deck,-273.16"]))
    expect run() == refusal("temperatures.csv: celsius: can't be below absolute zero, on line 2")
  })
}

test "a broken sensor may recover within its minute, or break in it" with scenarios {
  with_demo(() => {
    write_handling(deck_haul)
    write_temperatures(log_of(temperature_header, ["09:30:10,deck,-127", "09:30:40,deck,1"]))
    expect row_of(run(), "H1") == "H1 haul deck missing Superior 122 240 40m H1 2h00m 1m"
    write_temperatures(log_of(temperature_header, ["09:30:10,deck,1", "09:30:40,deck,-127"]))
    expect row_of(run(), "H1") == unmeasured_haul
  })
}

// Two hauls, with a blank cell for one more column.
const two_hauls: List<Text> = ["08:00:00,haul,H2,deck,,,", "11:00:00,haul,H3,deck,,,"]

test "an ingredient under an empty heading is refused, even in a later row" with scenarios {
  with_demo(() => {
    header = "{handling_header},{each("", " ")}"
    write_handling(log_of(header, two_hauls + ["11:25:00,batch,B1,bin,,H3,H2"]))
    expect run(at: each("11:30:00", "11:10:00"))
      == refusal("handling.csv: line 4: a cell has text, but its column has no heading")
  })
}

test "a blank cell needs no heading, and a column of another name is ignored" with scenarios {
  with_demo(() => {
    write_handling(log_of("{handling_header},", two_hauls + ["11:25:00,batch,B1,bin,,H3 H2,"]))
    expect row_of(run(), "B1").starts_with("B1 batch bin 1.5 Production 500 ")
    write_handling(
      log_of("{handling_header},part_of2", two_hauls + ["11:25:00,batch,B1,bin,,H3,H2"])
    )
    expect row_of(run(), "B1").starts_with("B1 batch bin 1.5 Superior 80 ")
  })
}

test "4,5 degrees isn't read as 4 if the header ends with a comma" with scenarios {
  with_demo(() => {
    write_temperatures(log_of("{temperature_header},", ["09:30:00,deck,4,5"]))
    expect run()
      == refusal("temperatures.csv: line 2: a cell has text, but its column has no heading")
  })
}

const open_quote = "a quote isn't closed on its own line"

test "ditto marks don't hide an inspection that's mistyped, even a later one" with scenarios {
  last_row = each(`11:02,inspect,H2,,,,Production,"`, `11:02:00;inspect;H2;;;;Production;"`)
  handling = log_of("{handling_header},found_grade,note", [
    "10:50:00,haul,H1,deck,,,,cod",
    `11:00:00,haul,H2,deck,,,,"`,
    last_row,
  ])
  with_demo(() => {
    write_handling(handling)
    expect run(at: each("11:30:00", "10:55:00")) == refusal("handling.csv: line 3: {open_quote}")
  })
}

test "ditto marks don't hide a reading that's mistyped" with scenarios {
  temperatures = log_of("{temperature_header},note", [`09:00:00,deck,1,"`, `09:30,deck,15,"`])
  with_demo(() => {
    write_temperatures(temperatures)
    expect run() == refusal("temperatures.csv: line 2: {open_quote}")
  })
}

test "a note may be quoted, but only within one line" with scenarios {
  line_end = each("\n", "\r\n")
  (header, ditto_move) = ("{handling_header},note", `11:02:00,move,H2,bin,,,""""`)
  one_line = log_of(header, [`11:00:00,haul,H2,deck,,,"cod, 5"" mesh"`, ditto_move])
  two_lines = log_of(header, ["11:00:00,haul,H2,deck,,,\"cod\nsaithe\"", ditto_move])
  with_demo(() => {
    write_handling(one_line.replace("\n", line_end))
    expect row_of(run(), "H2").starts_with("H2 haul bin 1.5 Superior 34 ")
    write_handling(two_lines.replace("\n", line_end))
    expect run() == refusal("handling.csv: line 2: {open_quote}")
  })
}

fn cut_warning(file: Str, line: Int) -> Text {
  "gradeclock: {file}: line {line}: there's no line ending, so the log may be cut short\n"
}

test "a log with no last line ending gets a warning, and its row still applies" with scenarios {
  line_end = each("\n", "\r\n")
  options = each("", "--history H1")
  handling = "{handling_header}{line_end}2027-01-05T09:30:00Z,haul,H1,deck,,"
  temperatures = "{temperature_header}{line_end}2027-01-05T09:30:00Z,deck,1"
  with_demo(() => {
    write_policy(demo_policy.trim())
    write_handling(handling + line_end)
    write_temperatures(temperatures + line_end)
    whole = run(options)
    expect whole.exit_code == 0 and whole.stderr == ""

    write_temperatures(temperatures)
    warning = cut_warning("temperatures.csv", 2)
    expect run(options) == CommandResult { ..whole, stderr: warning }
    expect row_of(run(), "H1").starts_with("H1 haul deck missing Superior 120 ")

    write_handling(handling)
    expect run(options)
      == CommandResult { ..whole, stderr: cut_warning("handling.csv", 2) + warning }
  })
}

test "a log that's cut within any line gets one warning, even if it's refused" with scenarios {
  (file, log) = each(("handling.csv", demo_handling), ("temperatures.csv", demo_temperatures))

  // It has a blank line, and may be cut within a character or a line ending.
  text = "\n{log}".replace("\n", each("\n", "\r\n")).replace(",-", ",−")
  with_demo(() => {
    var line = 1
    for size in 0..=text.size {
      write_file(file, text.bytes[..size])
      said = run().stderr
      if size > 0 and text[size - 1] == '\n' {
        expect not said.contains("cut short")
        line += 1
      } else {
        expect said.starts_with(cut_warning(file, line)) and said.count("cut short") == 1
      }
    }
  })
}
