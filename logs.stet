// Reads the foreman's two CSV logs: one of handling, and one of temperatures.
pub module

import csv
import time { Timestamp }
import ./gradeclock { Ingredient }
import ./journal { Entry, Event }
import ./policy { Celsius, Name }

pub data BadRow { line: Size, problem: Problem }

pub table Problem      | message: Str {
  needs_room           | "this action needs a room"
  takes_no_room        | "this action takes no room"
  takes_no_ingredients | "this action takes nothing in all_of or part_of"
  needs_grade          | "this action needs a found_grade"
  takes_no_grade       | "this action takes no found_grade"
  open_quote           | "a quote isn't closed on its own line"
  no_heading           | "a cell has text, but its column has no heading"
}

pub BadRow is Shown {
  fn text(self) -> Text { "line {@line}: {@problem.message}" }
}

// The cells that each action uses, apart from its time and its lot.
table Action | has_room: Bool | has_ingredients: Bool | has_grade: Bool {
  haul       | true           | false                 | false
  move       | true           | false                 | false
  batch      | true           | true                  | false
  block      | true           | true                  | false
  pallet     | true           | true                  | false
  add        | false          | true                  | false
  finish     | false          | false                 | false
  inspect    | false          | false                 | true
}

// Spaces separate the names in a list of ingredients.
type LotName = Text where it.words().count() == 1, "must be one word"

// Both logs have this column, beside their own.
data Timed { time: Timestamp }

data HandlingRow {
  action: Action,
  lot: LotName,
  room: Text,
  all_of: Text,
  part_of: Text,
  found_grade: Text = "",
}

data TemperatureRow { room: Name, celsius: Celsius? }

Timed is csv.Csv
HandlingRow is csv.Csv
TemperatureRow is csv.Csv

fn HandlingRow.ingredients(self) -> List<Ingredient> {
  @all_of.words().map(lot => Ingredient { lot, is_used_up: true })
    + @part_of.words().map(lot => Ingredient { lot, is_used_up: false })
}

// A cell that the action has no use for is refused, since it may stand for a move, a mix or an
// inspection that would otherwise go uncharged.
fn HandlingRow.event(self) -> Event {
  ingredients = @ingredients()
  if @action.has_room and @room.is_empty() { fail Problem.needs_room }
  if not @action.has_room and not @room.is_empty() { fail Problem.takes_no_room }
  if not @action.has_ingredients and not ingredients.is_empty() {
    fail Problem.takes_no_ingredients
  }

  if @action.has_grade and @found_grade.is_empty() { fail Problem.needs_grade }
  if not @action.has_grade and not @found_grade.is_empty() { fail Problem.takes_no_grade }

  match @action {
    :haul => :haul(@lot, @room)
    :move => :move(@lot, @room)
    :batch => :repack(@lot, :batch, @room, ingredients)
    :block => :repack(@lot, :block, @room, ingredients)
    :pallet => :repack(@lot, :pallet, @room, ingredients)
    :add => :add(@lot, ingredients)
    :finish => :finish(@lot)
    :inspect => :inspect(@lot, @found_grade)
  }
}

const separators: List<csv.Separator> = [',', ';', '\t', '|']

// Whether this finds the columns that both logs have.
fn splits_header(text: Str, separator: csv.Separator) -> Bool {
  reader = csv.named_reader(text, separator) catch _ { return false }
  ["time", "room"].all(column => reader.names.any(name => name.trim() == column))
}

// The header decides, since the rows may hold any text. If no separator fits it, the log will be
// refused, and the guess only serves to say why.
fn separator_of(text: Str) -> csv.Separator {
  separators.first_where(each => splits_header(text, each)) else csv.guess_separator(text)
}

// The text as far as the first line that ends between quotes, or all of it if none does. A reader
// has to refuse that line, since it can't find the closing quote. Given more, it would take two
// stray quotes, such as ditto marks, to make one cell of the rows between them.
fn through_open_quote(text: Str) -> Str {
  var start = 0, is_quoted = false
  for piece in text.split('"') {
    if is_quoted and piece.find('\n') is some(end) { return text[..start + end] }
    start += piece.size + 1
    is_quoted = not is_quoted
  }

  text
}

// A quote that the reader found to be unclosed may be closed further down the log.
fn refuse(error: csv.ParseError) -> never {
  if error.kind == :unclosed_quote { fail BadRow { line: error.line, problem: :open_quote } }
  fail error
}

// Norwegian number formats write a minus as U+2212. Returns the cell with a hyphen instead, or none
// if it doesn't begin with one.
fn with_hyphen(cell: Str) -> Text? {
  (indent, rest) = cell.cut_text("\u{2212}")
  number = try rest
  if indent.is_blank() { "{indent}-{number}" } else { none }
}

// Decodes the reader's row as if one cell held `new_cell`. A reader's cells can't be changed, so
// the row is written out and read again.
fn decode_changed<Row: csv.Csv + Owned>(
  reader: csv.Reader,
  column: Size,
  new_cell: Str,
  options: csv.RecordOptions,
) -> Row {
  var cells = copy reader.row, text = ""
  cells[column] = new_cell
  csv.add_exact_row(edit text, reader.names, ',')
  csv.add_exact_row(edit text, cells, ',')
  var changed = csv.named_reader(text, ',')
  _ = changed.next()
  changed.decode<Row>(options) catch e { fail csv.RecordError { ..e, line: reader.line } }
}

fn read_entries<Row: csv.Csv + Owned>(
  text: Str,
  event_of: fn(Row) -> Event fails Problem,
) -> List<Entry> {
  // A Norwegian spreadsheet separates its cells with semicolons, and writes a decimal comma.
  separator = separator_of(text)
  decimal_mark: csv.DecimalMark = if separator == ';' { :comma } else { :point }
  options = csv.RecordOptions { allow_missing: ["found_grade"], trim_cells: true, decimal_mark }

  var reader = csv.named_reader(through_open_quote(text), separator) catch e { refuse(e) }
  var entries = List<Entry>()
  celsius_column = reader.names.find_where(name => name.trim() == "celsius")
  unheaded_columns =
    List.filled_by(reader.names.size, i => i).filter(i => reader.names[i].is_blank())
  while (reader.next() catch e { refuse(e) }) {
    if reader.row.all(cell => cell.is_blank()) { continue }
    line = reader.line

    // Such text may be an ingredient that was typed one cell too far, or the rest of a number.
    if unheaded_columns.any(column => not reader.row[column].is_blank()) {
      fail BadRow { line, problem: :no_heading }
    }

    time = reader.decode<Timed>(options).time
    row = if celsius_column is some(column) and with_hyphen(reader.row[column]) is some(cell) {
      decode_changed<Row>(reader, column, cell, options)
    } else {
      reader.decode<Row>(options)
    }

    event = event_of(row) catch Problem(problem) { fail BadRow { line, problem } }

    entries.push(Entry { line, time, event })
  }

  // This checks the header, so that a lone row with no header isn't taken for an empty log.
  if entries.is_empty() {
    _ = csv.decode<Timed>(text, separator, options)
    _ = csv.decode<Row>(text, separator, options)
  }

  entries
}

pub fn read_handling(text: Str) -> List<Entry> fails BadRow | csv.ParseError | csv.RecordError {
  read_entries<HandlingRow>(text, row => row.event())
}

pub fn read_temperatures(text: Str) -> List<Entry> fails BadRow | csv.ParseError | csv.RecordError {
  read_entries<TemperatureRow>(text, row => Event.reading(row.room, row.celsius))
}
