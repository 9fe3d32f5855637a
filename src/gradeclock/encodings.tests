// Tests of the encodings that the command reads.
import server/scenarios { CommandResult }
import ./scenes {
  demo_handling, demo_policy, graded_demo, handling_header, log_of, refusal, row_of, run, with_demo,
  write_handling, write_policy, write_temperatures,
}

// Windows-1252's characters from 0x80 to 0x9f, as Windows reads them. Its others are Latin-1's.
// The tests keep their own table, so that they'd notice a slip in the decoder's.
const windows_extras = "€\u{81}‚ƒ„…†‡ˆ‰Š‹Œ\u{8d}Ž\u{8f}\u{90}‘’“”•–—˜™š›œ\u{9d}žŸ"

type Encoding = utf8 | windows_1252

fn saved_as(encoding: Encoding, text: Str) -> List<u8> {
  if encoding == :utf8 { return copy text.bytes }
  extras = windows_extras.char_list()
  text.char_list().map(char => u8(extras.find(char).map(i => 0x80 + i) else Int(char)))
}

test "either log may be in Windows-1252" with scenarios {
  handling = log_of(handling_header.replace(",", ";"), ["06:00:00;haul;Blå1;kjølerom;;"])
  temperatures = log_of("time;room;celsius;note", ["06:00:00;kjølerom;-26,5;dør åpen"])
  expected = """
    Grades at 2027-01-05T07:30:00Z

    Waiting to be frozen: 0 lots

    In the freezers and the hold: 1 lot
    Lot   Kind  Room         °C  Grade     Spent  Limit    Drops in  Haul  Counted  Missing
    Blå1  haul  kjølerom  -26.5  Superior   0.09    240  166d14h31m  Blå1    1h30m       0m

    """
  with_demo(() => {
    write_policy(demo_policy.replace(`"name": "hold"`, `"name": "kjølerom"`))
    write_handling(saved_as(each(Encoding.all), handling.replace("\n", "\r\n")))
    write_temperatures(saved_as(each(Encoding.all), temperatures.replace("\n", "\r\n")))
    expect run(at: "07:30:00") == CommandResult { stdout: expected }
  })
}

test "every character of Windows-1252 is read as it is in UTF-8" with scenarios {
  // The bytes of the first name would be å in UTF-8, but the whole file decides.
  characters = windows_extras.char_list() + List.filled_by(0x60, i => Char(u8(0xa0 + i)))
  names = ["Ã¥"] + characters.map(char => "H{char}")
  handling = log_of(handling_header, names.map(name => "06:00:00,haul,{name},deck,,"))
  with_demo(() => {
    write_handling(handling)
    expected = run()
    expect expected.stdout.contains("Waiting to be frozen: 129 lots")
    write_handling(saved_as(:windows_1252, handling))
    expect run() == expected
  })
}

test "a grade in a Windows-1252 log is found in the policy" with scenarios {
  handling = log_of(graded_demo, ["11:10:00,inspect,H3,,,,Første"])
  with_demo(() => {
    write_policy(demo_policy.replace("Standard", "Første"))
    write_handling(saved_as(:windows_1252, handling.replace(",", ";").replace("\n", "\r\n")))
    expect row_of(run(), "H3") == "H3 haul deck missing Første 300.0001 480 1h00m H3 30m 30m"
  })
}

test "a Windows-1252 log that's also valid UTF-8 is read as UTF-8" with scenarios {
  with_demo(() => {
    write_handling(saved_as(:windows_1252, log_of(handling_header, ["11:00:00,haul,Ã¥1,deck,,"])))
    expect row_of(run(), "å1") == "å1 haul deck missing Superior 90 240 51m å1 30m 30m"
  })
}

test "a mistake in a Windows-1252 log names its line and its lot" with scenarios {
  handling = log_of(handling_header, [
    "06:00:00,haul,Blå1,deck,,",
    "06:10:00,move,Blå2,hold,,",
  ])
  with_demo(() => {
    write_handling(saved_as(:windows_1252, handling))
    expect run() == refusal("handling.csv: line 3: there's no lot called Blå2 at that time")
  })
}

test "a log in UTF-16, or a policy in Windows-1252, is refused" with scenarios {
  with_demo(() => {
    mark: List<u8> = [0xff, 0xfe]
    write_handling(mark + demo_handling.bytes.flat_map(byte => [byte, 0]))
    ran = run()
    expect ran.exit_code == 1 and ran.stderr.starts_with("gradeclock: handling.csv: ")
    write_policy(saved_as(:windows_1252, demo_policy.replace("Standard", "Første")))
    expect run() == refusal("policy.json: it isn't UTF-8 text")
  })
}
