// What the command's tests share. A scene runs the real main on a simulated machine that starts
// with the demo's files. It writes a log with `log_of`, runs the command with `run`, and reads what
// was printed with `row_of` or `rows_of`. A time of day is on 2027-01-05, in UTC.
import server/scenarios { CommandResult, run_command, write_file }
import ./main

pub const demo_policy: Str = embed "../../demo/policy.json"
pub const demo_handling: Str = embed "../../demo/handling.csv"
pub const demo_temperatures: Str = embed "../../demo/temperatures.csv"

// The demo's handling log, ready for inspections. The first row that's added is on line 11.
pub const graded_demo: Text = with_column(demo_handling, "found_grade")

// A handling log in which H1 is hauled on deck at 09:30.
pub const deck_haul: Text = log_of(handling_header, ["09:30:00,haul,H1,deck,,"])

pub const handling_header = "time,action,lot,room,all_of,part_of"
pub const temperature_header = "time,room,celsius"
pub const files = "policy.json handling.csv temperatures.csv"

const day = "2027-01-05"
const time_of_day = ascii_set("0123456789:")

pub fn with_demo(scene: fn()) {
  scenarios.run(
    main.main,
    autostart: false,
    files: [
      ("policy.json", demo_policy),
      ("handling.csv", demo_handling),
      ("temperatures.csv", demo_temperatures),
    ],
    scene,
  )
}

// Puts rows such as "06:00:00,deck,5" below `top`, which is a header or a whole log.
pub fn log_of(top: Str, rows: [Text]) -> Text {
  var log = "{top.trim_suffix("\n")}\n"
  for row in rows {
    end = row.skip(0, time_of_day)
    log += "{day}T{row[..end]}Z{row[end..]}\n"
  }

  log
}

// The log with one more column, which has the same cell on every row.
pub fn with_column(log: Str, heading: Str, cell: Str = "") -> Text {
  lines = log.lines()
  "{lines[0]},{heading}\n" + lines[1..].map(line => "{line},{cell}\n").join("")
}

pub fn write_policy(contents: [u8]) { write_file("policy.json", contents) }
pub fn write_handling(contents: [u8]) { write_file("handling.csv", contents) }
pub fn write_temperatures(contents: [u8]) { write_file("temperatures.csv", contents) }

pub fn run(options: Str = "", at: Str = "11:30:00") -> CommandResult {
  run_command("{files} --at {day}T{at}Z {options}")
}

pub fn refusal(message: Str) -> CommandResult {
  CommandResult { exit_code: 1, stderr: "gradeclock: {message}\n" }
}

pub fn without_padding(text: Str) -> Text {
  text.split('\n').map(line => line.words().list().join(" ")).join("\n")
}

// A lot's row of a report.
pub fn row_of(ran: CommandResult, lot: Str) -> Text {
  rows = ran.stdout.lines().filter(line => line.starts_with("{lot} "))
  [row] = rows else panic("it isn't listed just once")
  without_padding(row)
}

// The parts of a history, in order.
pub type Part = heading | path | lost | made_from | went_into

// The rows of a part of a history, without its title, its columns' headings or its dates.
pub fn rows_of(ran: CommandResult, part: Part) -> List<Text> {
  text = without_padding(ran.stdout.split_text("\n\n").list()[Int(part)])
  lines = text.lines()
  lines[min(2, lines.size)..].map(line => line.replace("{day}T", ""))
}
