// The command, which reads the foreman's three files and prints the report, or a lot's history.
import cli
import gradeclock { Factory, Refusal }
import io
import system
import time { Timestamp }
import gradeclock/history
import gradeclock/journal { Entry }
import gradeclock/logs
import gradeclock/policy { Name, Policy }
import gradeclock/report
import ./encodings

// Shows each lot's present grade, and which waiting fish will drop a grade first.
data Options {
  policy: cli.File,        // the rates, grades and rooms, in JSON
  handling: cli.File,      // the log of hauls, moves, repacking and inspections, in CSV
  temperatures: cli.File,  // the log of room temperatures, in CSV
  at: Timestamp?,          // report as of this time and not now, as in 2027-01-05T12:30:00+01:00
  all: Bool,               // also list the lots that are used up or finished
  history: Name?,          // show this lot's history in place of the report
}

Options is cli.Cli {
  policy as "POLICY",
  handling as "HANDLING",
  temperatures as "TEMPERATURES",
  at as "--at TIME",
  history as "--history LOT"
}

data BadInput { message: Text }

fn bad_input(file: cli.File, problem: Str) -> BadInput { BadInput { message: "{file}: {problem}" } }

// A note goes to standard error, and doesn't stop the command or change its exit code.
fn print_note(note: Str) { io.print_error("gradeclock: {system.unquoted_line(note)}") }

// A row that's been cut short can pass for a whole one, as when a reading of 15 is cut to 1.
fn note_if_unended(file: cli.File, log: Str) {
  if log.ends_with("\n") { return }
  line = log.split('\n').count()
  print_note("{file}: line {line}: there's no line ending, so the log may be cut short")
}

// Without this note, a mistyped year would hide a haul or a move.
fn note_later_rows(entries: [Entry], until: Timestamp) {
  later = entries.count(entry => entry.time > until)
  if later > 0 {
    print_note("left out {later.with_noun("row", "rows")} dated after {until}")
  }
}

fn read_policy(file: cli.File) -> Text {
  io.read_text(file.path()) catch e { fail BadInput { message: "{e.unquoted()}" } }
}

fn read_log(file: cli.File) -> Text {
  bytes = io.read(file.path()) catch e { fail BadInput { message: "{e.unquoted()}" } }
  encodings.decode_log(bytes)
}

data Texts { policy: Text, handling: Text, temperatures: Text }

// A log that may be cut short gets its note as soon as it's read, even if the next file is missing.
fn read_files_noting_cuts(options: Options) -> Texts {
  policy = read_policy(options.policy)
  handling = read_log(options.handling)
  note_if_unended(options.handling, handling)
  temperatures = read_log(options.temperatures)
  note_if_unended(options.temperatures, temperatures)
  Texts { policy, handling, temperatures }
}

// The texts are taken apart, so that each one's memory is freed as soon as it's been parsed.
fn parse_files(options: Options, take texts: Texts) -> (Policy, List<Entry>) {
  Texts { policy: policy_text, handling, temperatures } = take texts
  policy = Policy.parse(policy_text) catch e { fail bad_input(options.policy, "{e}") }
  var entries = logs.read_temperatures(temperatures) catch e {
    fail bad_input(options.temperatures, "{e}")
  }

  entries += logs.read_handling(handling) catch e { fail bad_input(options.handling, "{e}") }
  (policy, entries)
}

// Names the log and the line of a row that a replay refused.
fn blame(options: Options, refused: journal.Refused) -> BadInput {
  is_reading = refused.entry.event is :reading(_, _)
  file = if is_reading { options.temperatures } else { options.handling }
  bad_input(file, "line {refused.entry.line}: {refused.reason}")
}

// The factory at the report's time. Any notes are printed on the way.
fn replay_files(options: Options) -> Factory {
  texts = read_files_noting_cuts(options)
  (policy, entries) = parse_files(options, texts)
  until = options.at else Timestamp.of(Clock.now())
  note_later_rows(entries, until)
  ship = journal.replay(policy, entries, until) catch refused { fail blame(options, refused) }
  for inspection in ship.overruled { print_note(report.overruled_note(inspection)) }
  ship
}

fn report_or_history(options: Options) -> Text {
  ship = replay_files(options)
  lot = options.history else return report.render(ship, shows_finished: options.all)
  past = history.of(ship, lot) else fail BadInput { message: "{Refusal.unknown_lot(lot)}" }
  report.render_history(past, shows_finished: options.all)
}

fn main() -> u8 {
  options = cli.read<Options>("gradeclock") catch e { return cli.report(e) }
  text = report_or_history(options) catch e {
    return io.report(1, "gradeclock: {system.unquoted_line(e.message)}")
  }

  io.with_stdout(add => add(text)) catch e {
    return io.report(3, "gradeclock: the report is incomplete: {e}")
  }

  0
}
