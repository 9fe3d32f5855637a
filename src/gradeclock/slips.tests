// Tests of the slips in a log that could hide exposure: stray cells, stray quotes, and a file
// that's cut short.
import server/scenarios { CommandResult, write_file }
import ./scenes {
  deck_haul, demo_handling, demo_policy, demo_temperatures, handling_header, log_of, refusal,
  row_of, run, temperature_header, with_column, with_demo, write_handling, write_policy,
  write_temperatures,
}

test "4,5 degrees in a comma-separated log isn't read as 4" with scenarios {
  with_demo(() => {
    write_temperatures(demo_temperatures.replace("deck,5", "deck,4,5"))
    expect run() == refusal(
      "temperatures.csv: a row has a different number of cells than the header, on line 2"
    )
  })
}

test "4,5 degrees isn't read as 4 if the header ends with a comma" with scenarios {
  with_demo(() => {
    write_temperatures(log_of("{temperature_header},", ["09:30:00,deck,4,5"]))
    expect run()
      == refusal("temperatures.csv: line 2: a cell has text, but its column has no heading")
  })
}

// Two hauls, with a blank cell for one more column.
const two_hauls: List<Text> = ["08:00:00,haul,H2,deck,,,", "11:00:00,haul,H3,deck,,,"]

test "an ingredient under an empty heading is refused, even in a later row" with scenarios {
  with_demo(() => {
    header = "{handling_header},{each("", " ")}"
    write_handling(log_of(header, two_hauls + ["11:25:00,batch,B1,bin,,H3,H2"]))
    expect run(at: each("11:30:00", "11:10:00"))
      == refusal("handling.csv: line 4: a cell has text, but its column has no heading")
  })
}

test "a blank cell needs no heading, and a column of another name is ignored" with scenarios {
  with_demo(() => {
    write_handling(log_of("{handling_header},", two_hauls + ["11:25:00,batch,B1,bin,,H3 H2,"]))
    expect row_of(run(), "B1").starts_with("B1 batch bin 1.5 Production 500 ")
    write_handling(
      log_of("{handling_header},part_of2", two_hauls + ["11:25:00,batch,B1,bin,,H3,H2"])
    )
    expect row_of(run(), "B1").starts_with("B1 batch bin 1.5 Superior 80 ")
  })
}

test "columns may be in any order, and each log ignores the other's" with scenarios {
  reversed = demo_handling.lines().map(line => line.split(',').list().reversed().join(","))
  with_demo(() => {
    expected = run()
    write_handling(with_column(reversed.join("\n"), "celsius", "−x").replace(",", "|"))
    expect run() == expected
    write_handling(demo_handling)
    write_temperatures(with_column(demo_temperatures, "found_grade", "Production"))
    expect run() == expected
  })
}

test "a heading of one space can't be given twice" with scenarios {
  with_demo(() => {
    write_handling(deck_haul)
    write_temperatures(log_of("{temperature_header}, , ", ["09:30:00,deck,1,,"]))
    expect run() == refusal("temperatures.csv: two columns have the same name, on line 1")
  })
}

const open_quote = "a quote isn't closed on its own line"

test "ditto marks in a column of notes don't hide a move to the deck" with scenarios {
  handling = log_of("{handling_header},note", [
    "07:00:00,haul,H1,deck,,,cod",
    `07:10:00,block,K1,freezer,H1,,"`,
    `08:00:00,move,K1,deck,,,"`,
  ])
  with_demo(() => {
    write_handling(handling)
    expect run() == refusal("handling.csv: line 3: {open_quote}")
  })
}

test "ditto marks don't hide an inspection that's mistyped, even a later one" with scenarios {
  last_row = each(`11:02,inspect,H2,,,,Production,"`, `11:02:00;inspect;H2;;;;Production;"`)
  handling = log_of("{handling_header},found_grade,note", [
    "10:50:00,haul,H1,deck,,,,cod",
    `11:00:00,haul,H2,deck,,,,"`,
    last_row,
  ])
  with_demo(() => {
    write_handling(handling)
    expect run(at: each("11:30:00", "10:55:00")) == refusal("handling.csv: line 3: {open_quote}")
  })
}

test "ditto marks don't hide a reading that's mistyped" with scenarios {
  temperatures = log_of("{temperature_header},note", [`09:00:00,deck,1,"`, `09:30,deck,15,"`])
  with_demo(() => {
    write_temperatures(temperatures)
    expect run() == refusal("temperatures.csv: line 2: {open_quote}")
  })
}

test "a note may be quoted, but only within one line" with scenarios {
  line_end = each("\n", "\r\n")
  (header, ditto_move) = ("{handling_header},note", `11:02:00,move,H2,bin,,,""""`)
  one_line = log_of(header, [`11:00:00,haul,H2,deck,,,"cod, 5"" mesh"`, ditto_move])
  two_lines = log_of(header, ["11:00:00,haul,H2,deck,,,\"cod\nsaithe\"", ditto_move])
  with_demo(() => {
    write_handling(one_line.replace("\n", line_end))
    expect row_of(run(), "H2").starts_with("H2 haul bin 1.5 Superior 34 ")
    write_handling(two_lines.replace("\n", line_end))
    expect run() == refusal("handling.csv: line 2: {open_quote}")
  })
}

test "a lone CR is refused, except within quotes" with scenarios {
  with_demo(() => {
    write_handling(deck_haul)
    write_temperatures(log_of("{temperature_header},note", ["09:30:00,deck,1,a\rb"]))
    expect run() == refusal(
      "temperatures.csv: a CR isn't followed by an LF, on line 2 (a line has to end in LF or CRLF)"
    )
    write_temperatures(log_of("{temperature_header},note", ["09:30:00,deck,1,\"a\rb\""]))
    expect row_of(run(), "H1").starts_with("H1 haul deck missing Superior 120 ")
  })
}

fn cut_warning(file: Str, line: Int) -> Text {
  "gradeclock: {file}: line {line}: there's no line ending, so the log may be cut short\n"
}

test "a log with no last line ending gets a warning, and its row still applies" with scenarios {
  line_end = each("\n", "\r\n")
  options = each("", "--history H1")
  handling = deck_haul.trim().replace("\n", line_end)
  temperatures = log_of(temperature_header, ["09:30:00,deck,1"]).trim().replace("\n", line_end)
  with_demo(() => {
    write_policy(demo_policy.trim())
    write_handling(handling + line_end)
    write_temperatures(temperatures + line_end)
    whole = run(options)
    expect whole.exit_code == 0 and whole.stderr == ""

    write_temperatures(temperatures)
    warning = cut_warning("temperatures.csv", 2)
    expect run(options) == CommandResult { ..whole, stderr: warning }
    expect row_of(run(), "H1").starts_with("H1 haul deck missing Superior 120 ")

    write_handling(handling)
    expect run(options)
      == CommandResult { ..whole, stderr: cut_warning("handling.csv", 2) + warning }
  })
}

test "a log that's cut within any line gets one warning, even if it's refused" with scenarios {
  (file, log) = each(("handling.csv", demo_handling), ("temperatures.csv", demo_temperatures))

  // It has a blank line, and may be cut within a character or a line ending.
  text = "\n{log}".replace("\n", each("\n", "\r\n")).replace(",-", ",−")
  with_demo(() => {
    var line = 1
    for size in 0..=text.size {
      write_file(file, text.bytes[..size])
      said = run().stderr
      if size > 0 and text[size - 1] == '\n' {
        expect not said.contains("cut short")
        line += 1
      } else {
        expect said.starts_with(cut_warning(file, line)) and said.count("cut short") == 1
      }
    }
  })
}
