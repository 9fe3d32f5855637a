// Tests of the command's own steps: its options, its report, its notes and which file it blames.
// Each other subject has a file beside this one, and scenes.tests has the helpers that they share.
import server/scenarios { CommandResult, run_command }
import ./scenes {
  demo_handling, demo_policy, demo_temperatures, files, graded_demo, handling_header, log_of,
  refusal, run, temperature_header, with_demo, write_handling, write_policy, write_temperatures,
}

// The figures were worked out by hand.
test "the demo's report" with scenarios {
  expected = """
    Grades at 2027-01-05T11:30:00Z

    Waiting to be frozen: 3 lots
    Lot  Kind   Room       °C  Grade       Spent  Limit  Drops in  Haul  Counted  Missing
    H3   haul   deck  missing  Superior       90    240       51m  H3        30m      30m
    B1   batch  bin       1.5  Standard      360    480     2h01m  H1      5h30m       0m
    H2   haul   deck  missing  Production    510    900     2h11m  H2      3h30m    1h30m

    In the freezers and the hold: 1 lot
    Lot  Kind    Room   °C  Grade       Spent  Limit  Drops in  Haul  Counted  Missing
    P1   pallet  hold  -24  Superior  210.285    240  2d01h32m  H1      5h30m       0m

    """
  with_demo(() => {
    expect run() == CommandResult { stdout: expected }
    expect run_command("{files} --at 2027-01-05T12:30:00+01:00") == run()
    expect run("--all").stdout.starts_with("{expected}\nUsed up or finished: 3 lots\n")
  })
}

test "without --at, the report runs up to now, and says what it left out" with scenarios {
  with_demo(() => {
    write_temperatures("{temperature_header}\n9999-01-01T00:00:00Z,deck,1\n")
    write_handling("{handling_header}\n{Clock.now() - 10m},haul,H1,deck,,\n")
    ran = run_command(files)
    expect ran.exit_code == 0 and ran.stdout.contains("H1        10m      10m")
    expect ran.stderr.starts_with("gradeclock: left out 1 row dated after ")
  })
}

test "the three kinds of note come in order, and don't stop the report" with scenarios {
  handling = log_of(graded_demo, ["11:20:00,inspect,B1,,,,Superior", "11:45:00,move,H3,bin,,,"])
  stderr = """
    gradeclock: handling.csv: line 12: there's no line ending, so the log may be cut short
    gradeclock: left out 1 row dated after 2027-01-05T11:30:00Z
    gradeclock: B1 was found to be Superior at 2027-01-05T11:20:00Z, but a lost grade never comes back

    """
  with_demo(() => {
    before = run()
    write_handling(handling.trim())
    expect run() == CommandResult { stdout: before.stdout, stderr }
  })
}

test "a mistake names its file and line, and no report is printed" with scenarios {
  with_demo(() => {
    write_handling(demo_handling.replace("add,P1,,K2", "add,P1,,K1"))
    expect run() == refusal("handling.csv: line 10: K1 was already used up or finished")
    write_temperatures(demo_temperatures.replace("deck,5", "dekk,5"))
    expect run() == refusal("temperatures.csv: line 2: the policy has no room called dekk")
    write_handling(demo_handling.replace("move,H1,bin", "move,H1,"))
    expect run() == refusal("handling.csv: line 3: this action needs a room")
    write_policy(demo_policy.replace("Standard", "Superior"))
    expect run() == refusal("policy.json: two grades have the same name")
    expect run_command("a b c") == refusal("a: no such file or folder")
    expect run_command("{files} --at noon").exit_code == 2
  })
}

test "if neither log is well formed, the temperature log's mistake is named" with scenarios {
  with_demo(() => {
    write_handling(demo_handling.replace("move,H1,bin", "move,H1,"))
    write_temperatures(demo_temperatures.replace("deck,5", "deck,x"))
    expect run() == refusal(
      "temperatures.csv: celsius: must be a number with at most 4 decimal places, on line 2"
    )
  })
}

test "a missing file is named before any mistake, but after an earlier log's warning"
    with scenarios {
  stderr = """
    gradeclock: handling.csv: line 10: there's no line ending, so the log may be cut short
    gradeclock: lost.csv: no such file or folder

    """
  with_demo(() => {
    write_policy("nonsense")
    write_handling(demo_handling.trim())
    expect run_command("policy.json handling.csv lost.csv")
      == CommandResult { exit_code: 1, stderr }
  })
}

test "a row that could hide exposure is refused" with scenarios {
  (cells, message) = each(
    ("haul,H1,deck,,", "line 11: the name H1 has been used before"),
    ("move,H9,hold,,", "line 11: there's no lot called H9 at that time"),
    ("block,K3,freezer,,", "line 11: a mix needs at least one ingredient"),
    ("block,K3,freezer,H3,H3", "line 11: H3 is named twice"),
    (
      "block,K3,freezer,,H3,H2",
      "a row has a different number of cells than the header, on line 11",
    ),
  )
  with_demo(() => {
    write_handling(log_of(demo_handling, ["11:20:00,{cells}"]))
    expect run() == refusal("handling.csv: {message}")
  })
}

fn report_from(texts: [Text]) -> Text {
  entries = logs.read_handling(texts[1]) + logs.read_temperatures(texts[2])
  until = Timestamp.parse("9999-12-31T23:59:59Z")
  report.render(journal.replay(Policy.parse(texts[0]), entries, until), shows_finished: true)
}

test "a damaged file never causes a panic" (which: u8, position: u16, new_byte: u8?) {
  var texts: List<Text> = [demo_policy, demo_handling, demo_temperatures]
  edit text = texts[which % 3]
  var bytes = copy text.bytes
  index = Int(position) % bytes.size
  if new_byte is some(byte) { bytes[index] = byte } else { bytes.truncate(index) }
  text = bytes.utf8_lossy()
  _ = report_from(texts) catch _ { return }
}
