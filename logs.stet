// Reads the foreman's two CSV logs: one of handling, and one of temperatures.
pub module

part sheet

import csv
import time { Timestamp }
import ./gradeclock { Ingredient }
import ./journal { Entry, Event }
import ./policy { Celsius, Name }

pub data BadRow { line: Size, problem: Problem }

pub table Problem      | message: Str {
  needs_room           | "this action needs a room"
  takes_no_room        | "this action takes no room"
  takes_no_ingredients | "this action takes nothing in all_of or part_of"
  needs_grade          | "this action needs a found_grade"
  takes_no_grade       | "this action takes no found_grade"
  open_quote           | "a quote isn't closed on its own line"
  no_heading           | "a cell has text, but its column has no heading"
}

pub BadRow is Shown {
  fn text(self) -> Text { "line {@line}: {@problem.message}" }
}

// The cells that each action uses, apart from its time and its lot.
table Action | has_room: Bool | has_ingredients: Bool | has_grade: Bool {
  haul       | true           | false                 | false
  move       | true           | false                 | false
  batch      | true           | true                  | false
  block      | true           | true                  | false
  pallet     | true           | true                  | false
  add        | false          | true                  | false
  finish     | false          | false                 | false
  inspect    | false          | false                 | true
}

// Spaces separate the names in a list of ingredients.
type LotName = Text where it.words().count() == 1, "must be one word"

// Both logs have this column, beside their own.
data Timed { time: Timestamp }

data HandlingRow {
  action: Action,
  lot: LotName,
  room: Text,
  all_of: Text,
  part_of: Text,
  found_grade: Text = "",
}

data TemperatureRow { room: Name, celsius: Celsius? }

Timed is csv.Csv
HandlingRow is csv.Csv
TemperatureRow is csv.Csv

fn HandlingRow.ingredients(self) -> List<Ingredient> {
  @all_of.words().map(lot => Ingredient { lot, is_used_up: true })
    + @part_of.words().map(lot => Ingredient { lot, is_used_up: false })
}

// A cell that the action has no use for is refused, since it may stand for a move, a mix or an
// inspection that would otherwise go uncharged.
fn HandlingRow.event(self) -> Event {
  ingredients = @ingredients()
  if @action.has_room and @room.is_empty() { fail Problem.needs_room }
  if not @action.has_room and not @room.is_empty() { fail Problem.takes_no_room }
  if not @action.has_ingredients and not ingredients.is_empty() {
    fail Problem.takes_no_ingredients
  }

  if @action.has_grade and @found_grade.is_empty() { fail Problem.needs_grade }
  if not @action.has_grade and not @found_grade.is_empty() { fail Problem.takes_no_grade }

  match @action {
    :haul => :haul(@lot, @room)
    :move => :move(@lot, @room)
    :batch => :repack(@lot, :batch, @room, ingredients)
    :block => :repack(@lot, :block, @room, ingredients)
    :pallet => :repack(@lot, :pallet, @room, ingredients)
    :add => :add(@lot, ingredients)
    :finish => :finish(@lot)
    :inspect => :inspect(@lot, @found_grade)
  }
}

// Norwegian number formats write a minus as U+2212. Returns the cell with a hyphen instead, or none
// if it doesn't begin with one.
fn with_hyphen(cell: Str) -> Text? {
  (indent, rest) = cell.cut_text("\u{2212}")
  number = try rest
  if indent.is_blank() { "{indent}-{number}" } else { none }
}

fn handling_event(sheet: Sheet) -> Event {
  row = sheet.decode<HandlingRow>()
  row.event() catch problem { fail BadRow { line: sheet.line(), problem } }
}

fn temperature_event(sheet: Sheet, celsius_column: Size?) -> Event {
  row = if celsius_column is some(column) and with_hyphen(sheet.cell(column)) is some(cell) {
    sheet.decode_changed<TemperatureRow>(column, cell)
  } else {
    sheet.decode<TemperatureRow>()
  }

  :reading(row.room, row.celsius)
}

// `Row` has the columns that `event_of` needs.
fn read_entries<Row: csv.Csv + Owned>(
  take sheet: Sheet,
  event_of: fn(Sheet) -> Event fails BadRow | csv.ParseError | csv.RecordError,
) -> List<Entry> {
  var entries = List<Entry>()
  while sheet.next() {
    time = sheet.decode<Timed>().time
    entries.push(Entry { line: sheet.line(), time, event: event_of(sheet) })
  }

  // Without this, a lone row with no header would be taken for an empty log.
  if entries.is_empty() {
    sheet.check_header<Timed>()
    sheet.check_header<Row>()
  }

  entries
}

pub fn read_handling(text: Str) -> List<Entry> fails BadRow | csv.ParseError | csv.RecordError {
  sheet = Sheet.open(text, optional_columns: ["found_grade"])
  read_entries<HandlingRow>(sheet, handling_event)
}

pub fn read_temperatures(text: Str) -> List<Entry> fails BadRow | csv.ParseError | csv.RecordError {
  sheet = Sheet.open(text)
  celsius_column = sheet.find_column("celsius")
  read_entries<TemperatureRow>(sheet, each => temperature_event(each, celsius_column))
}
