const noon = "2027-01-05T12:00:00+01:00"

// `cells` is a good row, without its time.
table LogKind  | header: Str                           | cells: Str {
  handling     | "time,action,lot,room,all_of,part_of" | "haul,H1,deck,,"
  temperatures | "time,room,celsius"                   | "deck,−5"
}

// A log's entries, or the words that refuse it.
type Outcome = read(List<Entry>) | refused(Text)

fn LogKind.outcome(self, text: Str) -> Outcome {
  entries = match self {
    :handling => read_handling(text)
    :temperatures => read_temperatures(text)
  } catch e {
    return :refused("{e}")
  }

  :read(entries)
}

// Reads a handling log of one row, which has these cells after its time.
fn event_in(cells: Str, header: Str = LogKind.handling.header) -> Event {
  read_handling("{header}\n{noon},{cells}\n")[0].event
}

// A log as a spreadsheet saves it, with quotes wherever a cell needs them.
fn written(lines: [List<Text>], separator: csv.Separator) -> Text {
  var text = ""
  for cells in lines { csv.add_exact_row(edit text, cells, separator) }
  text
}

// Actions and their cells

test "each action is read" {
  whole = Ingredient { lot: "H1", is_used_up: true }
  parts: List<Ingredient> = ["H2", "H3"].map(lot => Ingredient { lot, is_used_up: false })
  expect event_in("haul,H1,deck,,") == :haul("H1", "deck")
  expect event_in(" move , Trål-1 , aft hold ,,") == :move("Trål-1", "aft hold")
  expect event_in("batch,B1,bin,H1,H2  H3")
    == :repack("B1", :batch, "bin", [whole, parts[0], parts[1]])
  expect event_in("block,K1,freezer,,H2 H3") == :repack("K1", :block, "freezer", parts)
  expect event_in("pallet,P1,hold,H1,") == :repack("P1", :pallet, "hold", [whole])
  expect event_in("add,P1,,H1,") == :add("P1", [whole])
  expect event_in("finish,P1,,,") == :finish("P1")
}

test "a row that doesn't fit its action is refused" {
  expect event_in("haul,H1,,,") fails BadRow { line: 2, problem: :needs_room }
  expect event_in("add,P1,hold,K1,") fails BadRow { line: 2, problem: :takes_no_room }
  expect event_in("move,P1,hold,,K1") fails BadRow { line: 2, problem: :takes_no_ingredients }
  expect event_in("haul,H 1,deck,,") fails csv.RecordError(e) and "{e}".contains("must be one word")
  expect event_in("haul,,deck,,") fails csv.RecordError(e) and "{e}".contains("must be one word")
  expect event_in("fry,H1,deck,,") fails csv.RecordError(e) and "{e}".contains("action")
}

test "an inspection has a grade and nothing else, and no other action has one" {
  header = "{LogKind.handling.header},found_grade"
  expect event_in("inspect,H1,,,, Klasse 2 ", header) == :inspect("H1", "Klasse 2")
  expect event_in("haul,H1,deck,,, ", header) == :haul("H1", "deck")
  expect event_in("inspect,H1,,,") fails BadRow { line: 2, problem: :needs_grade }
  (cells, problem) = each(
    ("inspect,H1,,,, ", Problem.needs_grade),
    ("inspect,H1,deck,,,B", Problem.takes_no_room),
    ("inspect,H1,,H2,,B", Problem.takes_no_ingredients),
    ("inspect,H1,,,H2,B", Problem.takes_no_ingredients),
    ("haul,H1,deck,,,B", Problem.takes_no_grade),
    ("block,K1,hold,H1,,B", Problem.takes_no_grade),
    ("add,K1,,H1,,B", Problem.takes_no_grade),
    ("finish,H1,,,,B", Problem.takes_no_grade),
  )
  expect event_in(cells, header) fails BadRow(row) and row == BadRow { line: 2, problem }
}

// Headers and spare columns

test "a misspelled column is refused" {
  expect read_temperatures("time,room,celcius\n{noon},hold,-20") fails csv.RecordError {
    column: "celsius",
    ..,
  }
}

test "a log may have no rows, but it needs its header" {
  expect read_handling("{LogKind.handling.header}\n").is_empty()
  expect read_temperatures("{noon},hold,-20") fails csv.RecordError { .. }
  expect read_temperatures("room,celsius\n") fails csv.RecordError { column: "time", .. }
}

table Filling    | text: Str | is_blank: Bool {
  empty          | ""        | true
  space          | " "       | true
  no_break_space | "\u{a0}"  | true
  name           | "H2"      | false
  digit          | " 5"      | false
}

// A column that a log has no use for. It has a heading, and then a cell for each of three rows.
data Spare { position: u8, fillings: [Filling; 4] }

test "spare columns change nothing, unless text has no heading" (
  kind: LogKind,
  spares: List<Spare>,
) {
  separator = each(separators)
  header: List<Text> = kind.header.split(',').map(cell => cell)
  row: List<Text> = "{noon},{kind.cells}".split(',').map(cell => cell)
  var lines: List<List<Text>> = [header, row, List.filled(row.size, ""), row]
  plain = kind.outcome(written(lines, separator))
  expect plain is :read(entries) and entries.size == 2

  var stray_lines = List<Int>()
  for count, spare in spares {
    position = Int(spare.position) % (lines[0].size + 1)
    for i, filling in spare.fillings {
      // Only an empty heading may be given twice, so each column's text is longer than the last's.
      lines[i].insert(position, filling.text.repeat(count + 1))
      if spare.fillings[0].is_blank and not filling.is_blank { stray_lines.push(i + 1) }
    }

    // Line 3 has nothing of its own, so a note there makes a row with no time.
    has_lone_note = spares[..=count].any(each => not each.fillings[2].is_blank)
    expected: Outcome = match stray_lines.min() {
      some(line) if line <= 3 or not has_lone_note =>
        :refused("line {line}: a cell has text, but its column has no heading")
      _ if has_lone_note =>
        :refused("time: must be a date and time, such as 2026-01-02T03:04:05Z, on line 3")
      else => plain
    }

    expect kind.outcome(written(lines, separator)) == expected
  }
}

// Notes and quotes

// A temperature log with a line for each note. The first note is in the header.
fn log_with_notes(notes: [Str], column: Size, separator: Str, line_end: Str) -> Text {
  var text = ""
  for i, note in notes {
    var cells: List<Text> = if i == 0 { ["time", "room", "celsius"] } else { [noon, "deck", "5"] }
    cells.insert(column, note)
    text += cells.join(separator) + line_end
  }

  text
}

fn any_note() -> Str { each("cod", `"`, `"big`, `12"`) }

test "whatever is typed in another column, a log that's accepted has all of its rows" {
  notes = [any_note(), any_note(), any_note(), any_note()]
  text = log_with_notes(notes, column: each(0..=3), separator: each(",", ";"), line_end: "\n")
  entries = read_temperatures(text) catch _ {
    expect text.has('"')
    return
  }

  expect entries.map(entry => entry.line) == [2, 3, 4]
}

test "a note that a spreadsheet has quoted is accepted" {
  note: Str = each(`""""`, "\"cod, ling; tusk and, so; on\"", "\"iced at {noon}\"", "\"a,{noon}\"")
  text = log_with_notes([note, note, note], each(0..=3), each(",", ";"), each("\n", "\r\n"))
  expect read_temperatures(text).size == 2
}

test "a note or a heading of several lines is refused where it opens" {
  var notes: List<Str> = ["note", "cod", "cod"]
  line = each(1..=3)
  note: Text = each("\"cod, ling; tusk\nand, so; on\"", "\"iced at\r\n{noon}\"", "\"\n\n\"")
  notes[line - 1] = note
  text = log_with_notes(notes, each(0..=3), each(",", ";"), each("\n", "\r\n"))
  expect read_temperatures(text) fails BadRow(row) and row == BadRow { line, problem: :open_quote }
}

test "a line may be of any length" {
  text = log_with_notes(["note", "\"{"cod ".repeat(300_000)}\""], 3, ",", "\n")
  expect read_temperatures(text).size == 1
}

test "commas in a note don't make a Norwegian log unreadable" {
  note = "\"sol, stille, luke 1, åpen, luke 2, lukket\""
  entries = read_temperatures("time;room;celsius;note\r\n{noon};deck;5,5;{note}\r\n")
  expect entries.size == 1 and entries[0].event == :reading("deck", 5.5)
}

test "a note's punctuation never changes how its log is split" {
  marks = [",", ";", "\t", "|"]
  mark = each(marks)
  heading: Text = each("note", "\"note{mark} time\"")
  note = "\"{"a{mark} b ".repeat(each(0..=3))}c{mark} d\""
  text =
    log_with_notes([heading, note, note], each(0..=3), separator: each(marks), line_end: "\r\n")
  entries = read_temperatures(text)
  expect entries.size == 2 and entries.all(entry => entry.event == :reading("deck", 5))
}

table Scrap | text: Str {
  nothing   | ""
  word      | "cod"
  ditto     | `"`
  quoted    | `"cod, 5"" mesh"`
  opened    | `"cod""`
  inches    | `5"`
  reopened  | `","`
}

type Slip = faultless | no_seconds | wrong_separator | short | no_cells

// A line that has a note at each end.
data Typed { before: Scrap, slip: Slip, after: Scrap }

fn Typed.text(self, kind: LogKind) -> Text {
  cells: Text = match @slip {
    :faultless => ",{noon},{kind.cells},"
    :no_seconds => ",2027-01-05T11:00Z,{kind.cells},"
    :wrong_separator => ",{noon},{kind.cells},".replace(",", ";")
    :short => ",{kind.cells},"
    :no_cells => ""
  }

  "{@before.text}{cells}{@after.text}"
}

test "each line is read as it would be alone" (kind: LogKind, typed: Typed, later: List<Typed>) {
  line_end = each("\n", "\r\n")
  first = Typed { before: :nothing, slip: :faultless, after: each(Scrap.all) }
  header = "before,{kind.header},after{line_end}"
  var text = copy header, expected = Outcome.read([])
  for i, line in [first, typed] + later {
    alone = kind.outcome("{header}{line_end.repeat(i)}{line.text(kind)}{line_end}")
    if expected is :read(earlier) {
      expected = if alone is :read(entries) { :read(earlier + entries) } else { alone }
    }

    text += "{line.text(kind)}{line_end}"
    expect kind.outcome(text) == expected
  }
}

// Times and temperatures

test "temperatures are read from a Norwegian spreadsheet" {
  entries =
    read_temperatures("\u{feff}time;room;celsius\r\n{noon};hold;-24,5\r\n;;\r\n{noon};deck;\r\n")
  expect entries.map(entry => entry.line) == [2, 4]
  expect entries[0].event == :reading("hold", -24.5)
  expect entries[1].event == :reading("deck", none)
  expect entries[0].time == Timestamp.parse("2027-01-05T11:00:00Z")
}

test "a time with no offset, or an impossible temperature, is refused" {
  header = "{LogKind.temperatures.header}\n"
  expect read_temperatures("{header}2027-10-31T02:30:00,hold,-20") fails csv.RecordError {
    column: "time",
    ..,
  }

  expect read_temperatures("{header}{noon},hold,-999") fails csv.RecordError {
    column: "celsius",
    ..,
  }
}

// A temperature log with this celsius on two rows. The room's name and the note have a minus of
// their own, and the note has quotes.
fn log_with_celsius(cell: Str, column: Size, separator: csv.Separator) -> Text {
  var header: List<Text> = ["time", "room", "note"]
  var row: List<Text> = [noon, "−1", "−2 \"is\""]
  header.insert(column, " celsius ")
  row.insert(column, cell)
  written([header, row, row], separator)
}

table Piece | text: Str {
  digits    | "26"
  zero      | "0"
  point     | "."
  comma     | ","
  exponent  | "e"
  hyphen    | "-"
  minus     | "−"
  space     | " "
  quote     | "\""
  line_end  | "\n"
}

test "a leading minus means just what a hyphen does" (pieces: List<Piece>, column: u8, choice: u8) {
  (position, separator) = (column % 4, separators[choice % 4])
  for length in 0..=pieces.size {
    rest = pieces[..length].map(piece => piece.text).join("")
    for indent in ["", " ", "\t "] {
      minus = log_with_celsius("{indent}−{rest}", position, separator)
      hyphen = log_with_celsius("{indent}-{rest}", position, separator)
      expect LogKind.temperatures.outcome(minus) == LogKind.temperatures.outcome(hyphen)
    }
  }
}

test "a minus anywhere else is left alone" {
  leading = log_with_celsius("−26", each(0..=3), each(separators))
  expect LogKind.temperatures.outcome(leading) is :read(entries)
    and entries.map(entry => entry.event) == [:reading("−1", -26), :reading("−1", -26)]
  misplaced = log_with_celsius(each("26−", "1e−1", "−1e−1", "-−26"), 0, ',')
  expect LogKind.temperatures.outcome(misplaced) is :refused(_)
  expect event_in("haul,−H1,−deck,,") == :haul("−H1", "−deck")
}
