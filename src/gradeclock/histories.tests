// Tests of what the command prints for --history.
import server/scenarios { CommandResult }
import ./scenes {
  Part, demo_handling, handling_header, log_of, refusal, row_of, rows_of, run, temperature_header,
  with_demo, write_handling, write_temperatures,
}

fn names_in(ran: CommandResult, part: Part) -> List<Text> {
  rows_of(ran, part).map(row => row.cut(' ').0)
}

test "a pallet's history follows its worst block" with scenarios {
  expected = """
    History of P1 at 2027-01-05T11:30:00Z
    Lot  Kind    Room   °C  Grade       Spent  Limit  Drops in  Haul  Counted  Missing
    P1   pallet  hold  -24  Superior  210.285    240  2d01h32m  H1      5h30m       0m

    Path of its worst fish: 5 stays
    From                  Lot  Room     Warmest  Counted  Missing  Points    Total
    2027-01-05T06:00:00Z  H1   deck           5      30m       0m      60       60
    2027-01-05T06:30:00Z  H1   bin            2    2h00m       0m     120      180
    2027-01-05T08:30:00Z  B1   bin            2      30m       0m      30      210
    2027-01-05T09:00:00Z  K2   freezer      -35    2h15m       0m   0.135  210.135
    2027-01-05T11:15:00Z  P1   hold         -24      15m       0m    0.15  210.285

    Lost on that path: 0 grades

    Made from: 2 hauls
    Haul  Hauled at
    H1    2027-01-05T06:00:00Z
    H2    2027-01-05T08:00:00Z

    Went into: 0 lots

    """
  with_demo(() => {
    expect run("--history P1") == CommandResult { stdout: expected }
  })
}

test "a haul's history has the grades that it lost, and the lots that it went into" with scenarios {
  expected = """
    History of H2 at 2027-01-05T11:30:00Z
    Lot  Kind  Room       °C  Grade       Spent  Limit  Drops in  Haul  Counted  Missing
    H2   haul  deck  missing  Production    510    900     2h11m  H2      3h30m    1h30m

    Path of its worst fish: 1 stay
    From                  Lot  Room  Warmest  Counted  Missing  Points  Total
    2027-01-05T08:00:00Z  H2   deck      6.5    3h30m    1h30m     510    510

    Lost on that path: 2 grades
    Grade     Lost at               Lot  Room
    Superior  2027-01-05T10:01:00Z  H2   deck
    Standard  2027-01-05T11:21:00Z  H2   deck

    Made from: 1 haul
    Haul  Hauled at
    H2    2027-01-05T08:00:00Z

    Went into: 2 lots
    Lot  Kind    Room   °C  Grade       Spent  Limit  Drops in  Haul  Counted  Missing
    B1   batch   bin   1.5  Standard      360    480     2h01m  H1      5h30m       0m
    P1   pallet  hold  -24  Superior  210.285    240  2d01h32m  H1      5h30m       0m

    """
  with_demo(() => {
    expect run("--history H2") == CommandResult { stdout: expected }
    with_all = run("--history H2 --all")
    expect with_all.stdout.contains("Went into: 3 lots\n")
    expect names_in(with_all, :went_into) == ["B1", "K2", "P1"]
  })
}

test "a history is for the report's time, and a lot that's used up has one" with scenarios {
  stays: List<Text> = [
    "06:00:00Z H1 deck 5 30m 0m 60 60",
    "06:30:00Z H1 bin 2 30m 0m 30 90",
    "07:00:00Z K1 freezer -34 3h30m 0m 0.21 90.21",
    "10:30:00Z P1 hold -24 30m 0m 0.3 90.51",
  ]
  with_demo(() => {
    pallet = run("--history P1", at: "11:00:00")
    expect rows_of(pallet, :path) == stays and names_in(pallet, :made_from) == ["H1"]
    block = run("--history K1")
    expect rows_of(block, :path) == stays[..3] and names_in(block, :went_into) == ["P1"]
  })
}

test "a history needs a lot that exists at that time, and files with no mistake" with scenarios {
  with_demo(() => {
    note = "gradeclock: left out 3 rows dated after 2027-01-05T10:59:59Z\n"
    expect run("--history H3", at: "10:59:59") == CommandResult {
      exit_code: 1,
      stderr: "{note}gradeclock: there's no lot called H3 at that time\n",
    }

    expect run("--history p1") == refusal("there's no lot called p1 at that time")
    expect run("--history").exit_code == 2
    expect run("--history=").exit_code == 2
    expect run("--history --all").exit_code == 2
    write_handling(demo_handling.replace("add,P1,,K2", "add,P1,,K1"))
    expect run("--history H3")
      == refusal("handling.csv: line 10: K1 was already used up or finished")
  })
}

test "a pallet that's brought out on deck is waiting again, and loses a grade there"
    with scenarios {
  with_demo(() => {
    write_handling(log_of(demo_handling, ["11:20:00,move,P1,deck,,"]))
    ran = run()
    lines = ran.stdout.lines()
    expect lines[2] == "Waiting to be frozen: 4 lots"
    expect lines[4..8].map(line => line.cut(' ').0) == ["H3", "P1", "B1", "H2"]
    expect row_of(ran, "P1") == "P1 pallet deck missing Standard 240.185 480 1h20m H1 5h30m 10m"
    past = run("--history P1")
    expect rows_of(past, :path).size == 6
    expect rows_of(past, :lost) == ["Superior 11:30:00Z P1 deck"]
  })
}

test "a grade is lost in the room that its last minute was charged to" with scenarios {
  with_demo(() => {
    write_handling(log_of(handling_header, [
      "06:00:00,haul,H1,deck,,", "08:01:00,move,H1,freezer,,",
    ]))
    write_temperatures(log_of(temperature_header, [
      "06:00:00,deck,5", "07:00:00,deck,7", "08:00:00,deck,6", "08:01:00,deck,11",
      "08:00:00,freezer,-30",
    ]))
    on_the_limit = run("--history H1", at: "08:00:00")
    expect rows_of(on_the_limit, :path) == ["06:00:00Z H1 deck 7 2h00m 0m 240 240"]
    expect rows_of(on_the_limit, :lost).is_empty()
    later = run("--history H1", at: "09:00:00")
    expect rows_of(later, :path)
      == ["06:00:00Z H1 deck 7 2h01m 0m 242 242", "08:01:00Z H1 freezer -30 59m 0m 0.059 242.059"]
    expect rows_of(later, :lost) == ["Superior 08:01:00Z H1 deck"]
  })
}

test "a visit within one minute doesn't split a stay" with scenarios {
  with_demo(() => {
    write_handling(log_of(handling_header, [
      "06:00:00,haul,H1,bin,,", "06:10:05,move,H1,deck,,", "06:10:50,move,H1,bin,,",
      "06:20:00,move,H1,bin,,",
    ]))
    write_temperatures(log_of(temperature_header, [
      "06:00:00,bin,2", "06:30:10,bin,", "06:30:40,bin,3",
    ]))
    expect rows_of(run("--history H1", at: "07:00:00"), :path)
      == ["06:00:00Z H1 bin 3 1h00m 1m 62 62"]
    at_once = run("--history H1", at: "06:00:30")
    expect rows_of(at_once, :path).is_empty() and rows_of(at_once, :made_from) == ["H1 06:00:00Z"]
  })
}

test "a block has only what its bin held when it was taken, and may go back in" with scenarios {
  with_demo(() => {
    write_handling(log_of(handling_header, [
      "06:00:00,haul,H1,bin,,",
      "06:30:00,haul,H2,deck,,",
      "07:00:00,block,K1,freezer,,H1",
      "07:00:00,add,H1,,,H2",
      "07:00:00,block,K2,freezer,,H1",
      "07:10:00,add,H1,,H2,",
      "07:20:00,add,H1,,K2,",
    ]))
    write_temperatures(log_of(temperature_header, [
      "06:00:00,bin,2", "06:00:00,deck,5", "06:00:00,freezer,-30",
    ]))
    expect names_in(run("--history K1", at: "07:05:00"), :made_from) == ["H1"]
    expect names_in(run("--history K2", at: "07:05:00"), :made_from) == ["H1", "H2"]
    expect names_in(run("--history H2", at: "07:05:00"), :went_into) == ["H1", "K2"]
    expect rows_of(run("--history H1", at: "07:05:00"), :path)
      == ["06:00:00Z H1 bin 2 1h05m 0m 65 65"]

    bin = run("--history H1", at: "07:30:00")
    expect rows_of(bin, :path)
      == ["06:30:00Z H2 deck 5 40m 0m 80 80", "07:10:00Z H1 bin 2 20m 0m 20 100"]
    expect rows_of(bin, :made_from) == ["H1 06:00:00Z", "H2 06:30:00Z"]
    expect names_in(bin, :went_into) == ["K1"]
    expect names_in(run("--history H1 --all", at: "07:30:00"), :went_into) == ["K1", "K2"]
  })
}
