// The command, which reads the foreman's three files and prints the report, or a lot's history.
import cli
import gradeclock { Refusal }
import io
import system
import time { Timestamp }
import gradeclock/history
import gradeclock/journal
import gradeclock/logs
import gradeclock/policy { Name, Policy }
import gradeclock/report

// Shows each lot's present grade, and which waiting fish will drop a grade first.
data Options {
  policy: cli.File,        // the rates, grades and rooms, in JSON
  handling: cli.File,      // the log of hauls, moves, repacking and inspections, in CSV
  temperatures: cli.File,  // the log of room temperatures, in CSV
  at: Timestamp?,          // report as of this time and not now, as in 2027-01-05T12:30:00+01:00
  all: Bool,               // also list the lots that are used up or finished
  history: Name?,          // show this lot's history in place of the report
}

Options is cli.Cli {
  policy as "POLICY",
  handling as "HANDLING",
  temperatures as "TEMPERATURES",
  at as "--at TIME",
  history as "--history LOT"
}

data BadInput { message: Text }

fn bad_input(file: cli.File, problem: Str) -> BadInput { BadInput { message: "{file}: {problem}" } }

fn read_policy(file: cli.File) -> Text {
  io.read_text(file.path()) catch e { fail BadInput { message: "{e.unquoted()}" } }
}

// Windows-1252 is Latin-1, apart from the bytes 0x80 to 0x9f. As on Windows, the five that it
// leaves undefined are control characters, so that names that differ in a file never become the
// same.
const from_0x80: List<Char> =
  "€\u{81}‚ƒ„…†‡ˆ‰Š‹Œ\u{8d}Ž\u{8f}\u{90}‘’“”•–—˜™š›œ\u{9d}žŸ".char_list()

fn from_windows_1252(bytes: [u8]) -> Text {
  var text = ""
  for byte in bytes {
    text.push_char(if byte is 0x80..=0x9f { from_0x80[byte - 0x80] } else { Char(byte) })
  }

  text
}

// A row that's been cut short can pass for a whole one, as when a reading of 15 is cut to 1.
fn warn_if_unended(file: cli.File, log: [u8]) {
  if log.ends_with("\n") { return }
  line = log.split('\n').count()
  warning = "{file}: line {line}: there's no line ending, so the log may be cut short"
  io.print_error("gradeclock: {system.unquoted_line(warning)}")
}

// A log that isn't all valid UTF-8 is taken to be Windows-1252, which a spreadsheet on Windows
// saves.
fn read_log(file: cli.File) -> Text {
  bytes = io.read(file.path()) catch e { fail BadInput { message: "{e.unquoted()}" } }
  warn_if_unended(file, bytes)
  if bytes.utf8() is some(text) { text } else { from_windows_1252(bytes) }
}

fn make_report(options: Options) -> Text {
  (policy_text, handling_text, temperature_text) =
    (read_policy(options.policy), read_log(options.handling), read_log(options.temperatures))
  policy = Policy.parse(policy_text) catch e { fail bad_input(options.policy, "{e}") }
  var entries = logs.read_temperatures(temperature_text) catch e {
    fail bad_input(options.temperatures, "{e}")
  }

  entries += logs.read_handling(handling_text) catch e { fail bad_input(options.handling, "{e}") }

  // Without this note, a mistyped year would hide a haul or a move.
  until = options.at else Timestamp.of(Clock.now())
  later = entries.count(entry => entry.time > until)
  if later > 0 {
    io.print_error("gradeclock: left out {later.with_noun("row", "rows")} dated after {until}")
  }

  ship = journal.replay(policy, entries, until) catch refused {
    file = if refused.entry.event is :reading(_, _) {
      options.temperatures
    } else {
      options.handling
    }

    fail bad_input(file, "line {refused.entry.line}: {refused.reason}")
  }

  for inspection in ship.overruled {
    io.print_error("gradeclock: {system.unquoted_line(report.overruled_note(inspection))}")
  }

  lot = options.history else return report.render(ship, shows_finished: options.all)
  past = history.of(ship, lot) else fail BadInput { message: "{Refusal.unknown_lot(lot)}" }
  report.render_history(past, shows_finished: options.all)
}

fn main() -> u8 {
  options = cli.read<Options>("gradeclock") catch e { return cli.report(e) }
  text = make_report(options) catch e {
    return io.report(1, "gradeclock: {system.unquoted_line(e.message)}")
  }

  io.with_stdout(add => add(text)) catch e {
    return io.report(3, "gradeclock: the report is incomplete: {e}")
  }

  0
}
