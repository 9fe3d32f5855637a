// What the two logs have in common: their separators, quotes, blank rows and blank headings.
part of logs

// A log that's being read, a row at a time.
type Sheet {
  text: Str,
  separator: csv.Separator,
  options: csv.RecordOptions,
  unheaded_columns: List<Int>,
  reader: csv.Reader,
}

// Reads the header. Call `next` for the first row.
fn Sheet.open(text: Str, optional_columns: [Str] = []) -> Sheet {
  // A Norwegian spreadsheet separates its cells with semicolons, and writes a decimal comma.
  separator = separator_of(text)
  decimal_mark: csv.DecimalMark = if separator == ';' { :comma } else { :point }
  options = csv.RecordOptions { allow_missing: optional_columns, trim_cells: true, decimal_mark }

  reader = csv.named_reader(through_open_quote(text), separator) catch e { refuse(e) }
  unheaded_columns =
    List.filled_by(reader.names.size, i => i).filter(i => reader.names[i].is_blank())
  Sheet { text, separator, options, unheaded_columns, reader }
}

// Goes to the next row that isn't blank, or returns false if there's none.
fn Sheet.next(edit self) -> Bool {
  while (@reader.next() catch e { refuse(e) }) {
    if @reader.row.all(cell => cell.is_blank()) { continue }

    // Such text may be an ingredient that was typed one cell too far, or the rest of a number.
    if @unheaded_columns.any(column => not @cell(column).is_blank()) {
      fail BadRow { line: @line(), problem: :no_heading }
    }

    return true
  }

  false
}

fn Sheet.find_column(self, heading: Str) -> Size? {
  @reader.names.find_where(name => name.trim() == heading)
}

fn Sheet.line(self) -> Size { @reader.line }
fn Sheet.cell(self, column: Size) -> Str { @reader.row[column] }
fn Sheet.decode<Row: csv.Csv + Owned>(self) -> Row { @reader.decode<Row>(@options) }

// Decodes the row as if one cell held `new_cell`. A reader's cells can't be changed, so the row is
// written out and read again.
fn Sheet.decode_changed<Row: csv.Csv + Owned>(self, column: Size, new_cell: Str) -> Row {
  var cells = copy @reader.row, text = ""
  cells[column] = new_cell
  csv.add_exact_row(edit text, @reader.names, ',')
  csv.add_exact_row(edit text, cells, ',')
  var changed = csv.named_reader(text, ',')
  _ = changed.next()
  changed.decode<Row>(@options) catch e { fail csv.RecordError { ..e, line: @line() } }
}

// Fails if a log with no rows lacks one of Row's columns. A reader only notices that as it decodes
// a row, so the text is read again.
fn Sheet.check_header<Row: csv.Csv + Owned>(self) {
  _ = csv.decode<Row>(@text, @separator, @options)
}

const separators: List<csv.Separator> = [',', ';', '\t', '|']

// Whether this finds the columns that both logs have.
fn splits_header(text: Str, separator: csv.Separator) -> Bool {
  reader = csv.named_reader(text, separator) catch _ { return false }
  ["time", "room"].all(column => reader.names.any(name => name.trim() == column))
}

// The header decides, since the rows may hold any text. If no separator fits it, the log will be
// refused, and the guess only serves to say why.
fn separator_of(text: Str) -> csv.Separator {
  separators.first_where(each => splits_header(text, each)) else csv.guess_separator(text)
}

// The text as far as the first line that ends between quotes, or all of it if none does. A reader
// has to refuse that line, since it can't find the closing quote. Given more, it would take two
// stray quotes, such as ditto marks, to make one cell of the rows between them.
fn through_open_quote(text: Str) -> Str {
  var start = 0, is_quoted = false
  for piece in text.split('"') {
    if is_quoted and piece.find('\n') is some(end) { return text[..start + end] }
    start += piece.size + 1
    is_quoted = not is_quoted
  }

  text
}

// A quote that the reader found to be unclosed may be closed further down the log.
fn refuse(error: csv.ParseError) -> never {
  if error.kind == :unclosed_quote { fail BadRow { line: error.line, problem: :open_quote } }
  fail error
}
