// Tests of inspections, through the command.
import server/scenarios { CommandResult }
import ./scenes {
  demo_policy, graded_demo, log_of, refusal, row_of, rows_of, run, with_demo, without_padding,
  write_handling, write_policy,
}

test "a haul that's found to be bruised takes that grade" with scenarios {
  expected = """
    History of H3 at 2027-01-05T11:30:00Z
    Lot  Kind  Room       °C  Grade        Spent  Limit  Drops in  Haul  Counted  Missing
    H3   haul  deck  missing  Standard  300.0001    480     1h00m  H3        30m      30m

    Path of its worst fish: 3 stays
    From                  Lot  Room    Warmest  Counted  Missing    Points     Total
    2027-01-05T11:00:00Z  H3   deck    missing      10m      10m        30        30
    2027-01-05T11:10:00Z  H3   deck  inspected       0m       0m  210.0001  240.0001
    2027-01-05T11:10:00Z  H3   deck    missing      20m      20m        60  300.0001

    Lost on that path: 1 grade
    Grade     Lost at               Lot  Room
    Superior  2027-01-05T11:10:00Z  H3   deck

    Made from: 1 haul
    Haul  Hauled at
    H3    2027-01-05T11:00:00Z

    Went into: 0 lots

    """
  with_demo(() => {
    before = without_padding(run().stdout)
    write_handling(log_of(graded_demo, ["11:10:00,inspect,H3,,,,Standard"]))
    expect run("--history H3") == CommandResult { stdout: expected }
    expect without_padding(run().stdout)
      == before.replace("Superior 90 240 51m", "Standard 300.0001 480 1h00m")
    expect row_of(run(at: "11:09:59"), "H3")
      == "H3 haul deck missing Superior 27 240 1h12m H3 9m 9m"
  })
}

test "an inspection may cost two grades as the fish is hauled" with scenarios {
  with_demo(() => {
    write_handling(log_of(graded_demo, ["11:00:00,inspect,H3,,,,Production"]))
    expect row_of(run(), "H3") == "H3 haul deck missing Production 570.0001 900 1h50m H3 30m 30m"
    ran = run("--history H3")
    expect rows_of(ran, :path) == [
      "11:00:00Z H3 deck inspected 0m 0m 480.0001 480.0001",
      "11:00:00Z H3 deck missing 30m 30m 90 570.0001",
    ]
    expect rows_of(ran, :lost) == ["Superior 11:00:00Z H3 deck", "Standard 11:00:00Z H3 deck"]
  })
}

test "an inspection of a lot that's right on its limit costs the least there is" with scenarios {
  with_demo(() => {
    write_handling(log_of(graded_demo, ["10:00:00,inspect,H2,,,,Standard"]))
    expect row_of(run(), "H2")
      == "H2 haul deck missing Production 510.0001 900 2h10m H2 3h30m 1h30m"
    ran = run("--history H2")
    expect rows_of(ran, :path)[1] == "10:00:00Z H2 deck inspected 0m 0m 0.0001 240.0001"
    expect rows_of(ran, :lost) == ["Superior 10:00:00Z H2 deck", "Standard 11:20:00Z H2 deck"]
  })
}

test "finding the grade that a lot has changes nothing" with scenarios {
  with_demo(() => {
    before = (run(), run("--history B1"))
    write_handling(log_of(graded_demo, ["11:20:00,inspect,B1,,,,Standard"]))
    expect (run(), run("--history B1")) == before
  })
}

test "finding a grade that a lot has lost changes nothing, and the command says so" with scenarios {
  stderr = "gradeclock: B1 was found to be Superior at 2027-01-05T11:20:00Z, "
    + "but a lost grade never comes back\n"
  options = each("--all", "--history B1")
  with_demo(() => {
    before = run(options)
    write_handling(log_of(graded_demo, ["11:20:30,inspect,B1,,,,Superior"]))
    expect run(options) == CommandResult { stdout: before.stdout, stderr }
  })
}

test "a pallet takes on what its block was found to be" with scenarios {
  with_demo(() => {
    write_handling(log_of(graded_demo, ["10:00:00,inspect,K1,,,,Standard"]))
    expect row_of(run(), "P1") == "P1 pallet hold -24 Standard 240.6301 480 16d14h57m H1 5h30m 0m"
    ran = run("--history P1")
    expect rows_of(ran, :path) == [
      "06:00:00Z H1 deck 5 30m 0m 60 60",
      "06:30:00Z H1 bin 2 30m 0m 30 90",
      "07:00:00Z K1 freezer -34 3h00m 0m 0.18 90.18",
      "10:00:00Z K1 freezer inspected 0m 0m 149.8201 240.0001",
      "10:00:00Z K1 freezer -35 30m 0m 0.03 240.0301",
      "10:30:00Z P1 hold -24 1h00m 0m 0.6 240.6301",
    ]
    expect rows_of(ran, :lost) == ["Superior 10:00:00Z K1 freezer"]
  })
}

test "an inspection reaches a block of the same time only from a row above it" with scenarios {
  inspection = "07:00:00,inspect,H1,,,,Standard"
  (header, some(demo_rows)) = graded_demo.cut('\n') else panic("the demo has rows")
  (handling, block) = each(
    (log_of(graded_demo, [inspection]), "Superior 90.03 "),
    (log_of(header, [inspection]) + demo_rows, "Standard 240.0301 "),
  )
  with_demo(() => {
    write_handling(handling)
    expect row_of(run(at: "07:30:00"), "H1").starts_with("H1 haul bin 2 Standard 270.0001 ")
    expect row_of(run(at: "07:30:00"), "K1").starts_with("K1 block freezer -34 {block}")
  })
}

test "a haul that's found to be spoiled loses every grade" with scenarios {
  with_demo(() => {
    write_handling(log_of(graded_demo, ["11:10:00,inspect,H3,,,,below grade"]))
    last_waiting = "H3 haul deck missing below grade 960.0001 - - H3 30m 30m\n\nIn the freezers"
    expect without_padding(run().stdout).contains(last_waiting)
    ran = run("--history H3")
    expect rows_of(ran, :path) == [
      "11:00:00Z H3 deck missing 10m 10m 30 30",
      "11:10:00Z H3 deck inspected 0m 0m 870.0001 900.0001",
      "11:10:00Z H3 deck missing 20m 20m 60 960.0001",
    ]
    expect rows_of(ran, :lost)
      == ["Superior", "Standard", "Production"].map(grade => "{grade} 11:10:00Z H3 deck")
  })
}

test "spoiled fish that's discarded within the minute keeps what was found" with scenarios {
  with_demo(() => {
    write_handling(log_of(graded_demo, [
      "11:10:00,inspect,H3,,,,below grade",
      "11:10:30,finish,H3,,,,",
    ]))
    expect run().exit_code == 0 and not run().stdout.contains("H3")
    expect row_of(run("--all"), "H3") == "H3 haul - - below grade 900.0001 - - H3 10m 10m"
    ran = run("--history H3")
    expect rows_of(ran, :path) == [
      "11:00:00Z H3 deck missing 10m 10m 30 30",
      "11:10:00Z H3 deck inspected 0m 0m 870.0001 900.0001",
    ]
    expect rows_of(ran, :lost)
      == ["Superior", "Standard", "Production"].map(grade => "{grade} 11:10:00Z H3 deck")
  })
}

test "spoiled fish stays as it is, whatever is found next" with scenarios {
  note = "gradeclock: H3 was found to be Production at 2027-01-05T11:20:00Z, "
    + "but a lost grade never comes back\n"
  (grade, stderr) = each(("below grade", ""), ("Production", note[..]))
  spoiled = log_of(graded_demo, ["11:10:00,inspect,H3,,,,below grade"])
  options = each("--all", "--history H3")
  with_demo(() => {
    write_handling(spoiled)
    before = run(options)
    write_handling(log_of(spoiled, ["11:20:00,inspect,H3,,,,{grade}"]))
    expect run(options) == CommandResult { stdout: before.stdout, stderr }
  })
}

test "a spoiled block spoils its pallet, but not the batch that it came from" with scenarios {
  with_demo(() => {
    write_handling(log_of(graded_demo, ["11:10:00,inspect,K2,,,,below grade"]))
    expect row_of(run(), "P1") == "P1 pallet hold -24 below grade 900.1551 - - H1 5h30m 0m"
    expect row_of(run(), "B1") == "B1 batch bin 1.5 Standard 360 480 2h01m H1 5h30m 0m"
  })
}

test "a policy's own grade called below grade is the one that's found" with scenarios {
  with_demo(() => {
    write_policy(demo_policy.replace("Standard", "below grade"))
    write_handling(log_of(graded_demo, ["11:10:00,inspect,H3,,,,below grade"]))
    expect row_of(run(), "H3") == "H3 haul deck missing below grade 300.0001 480 1h00m H3 30m 30m"
  })
}

test "an inspection that can't have been made is refused" with scenarios {
  (cells, message) = each(
    ("inspect,H3,,,,standard", "the policy has no grade called standard"),
    ("inspect,H3,,,,Below grade", "the policy has no grade called Below grade"),
    ("inspect,H3,,,,", "this action needs a found_grade"),
    ("inspect,H3,deck,,,Standard", "this action takes no room"),
    ("inspect,K1,,,,Standard", "K1 was already used up or finished"),
    ("inspect,H9,,,,Standard", "there's no lot called H9 at that time"),
    ("move,H3,bin,,,Standard", "this action takes no found_grade"),
  )
  with_demo(() => {
    write_handling(log_of(graded_demo, ["11:20:00,{cells}"]))
    expect run() == refusal("handling.csv: line 11: {message}")
  })
}

test "an inspection after the report's time needs a grade, but it isn't looked up" with scenarios {
  with_demo(() => {
    before = run()
    write_handling(log_of(graded_demo, ["11:30:01,inspect,H3,,,,standard"]))
    stderr = "gradeclock: left out 1 row dated after 2027-01-05T11:30:00Z\n"
    expect run() == CommandResult { stdout: before.stdout, stderr }
    write_handling(log_of(graded_demo, ["11:30:01,inspect,H3,,,,"]))
    expect run() == refusal("handling.csv: line 11: this action needs a found_grade")
  })
}
