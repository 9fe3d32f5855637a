// Lays out the factory's standings, or a lot's history, as tables for the foreman, and words the
// note on an overruled inspection.
pub module

import time
import unicode
import ./gradeclock { Factory, Inspection, Origin }
import ./history { History, Loss, Stay }
import ./meter { Exposure, Minute }
import ./outlook { Stage, Standing }
import ./policy { Celsius, below_grade }

data Column { heading: Text, align: unicode.Align }

fn left(heading: Str) -> Column { Column { heading, align: :left } }
fn right(heading: Str) -> Column { Column { heading, align: :right } }

fn lay_out(columns: [Column], take rows: List<List<Text>>) -> Text {
  rows.insert(0, columns.map(column => column.heading))
  unicode.format_table(rows, columns.map(column => column.align))
}

// A title with a count of `noun`s, and then a table if there are any.
fn section(caption: Str, noun: Str, columns: [Column], take rows: List<List<Text>>) -> Text {
  text = "\n{caption}: {rows.size.with_noun(noun, "{noun}s")}\n"
  if rows.is_empty() { text } else { text + lay_out(columns, rows) }
}

fn span(minutes: Int) -> Text {
  hours = minutes / 60
  if hours == 0 { return "{minutes}m" }
  rest = "{(minutes % 60).zero_pad(2)}m"
  if hours < 24 { "{hours}h{rest}" } else { "{hours / 24}d{(hours % 24).zero_pad(2)}h{rest}" }
}

fn time_cell(minute: Minute) -> Text { "{time.Timestamp.of(Moment.from_seconds(minute * 60))}" }

// Points and degrees aren't rounded, so the figure that's shown always agrees with the grade.
fn figure_cell<Figure: Shown>(figure: Figure) -> Text { "{figure}".without_trailing_zeros() }

fn temperature_cell(temperature: Celsius?) -> Text {
  celsius = temperature else return "missing"
  figure_cell(celsius)
}

fn counted_cell(exposure: Exposure) -> Text {
  span(exposure.measured_minutes + exposure.missing_minutes)
}

fn missing_cell(exposure: Exposure) -> Text { span(exposure.missing_minutes) }

const lot_columns: List<Column> = [
  left("Lot"),
  left("Kind"),
  left("Room"),
  right("°C"),
  left("Grade"),
  right("Spent"),
  right("Limit"),
  right("Drops in"),
  left("Haul"),
  right("Counted"),
  right("Missing"),
]

fn lot_row(standing: Standing) -> List<Text> {
  [
    standing.lot,
    standing.kind.name,
    standing.room?.name else "-",
    if standing.room is none { "-" } else { temperature_cell(standing.temperature) },
    standing.grade?.name else below_grade,
    figure_cell(standing.exposure.points),
    if standing.grade is some(grade) { figure_cell(grade.limit) } else { "-" },
    if standing.minutes_to_drop is some(minutes) { span(minutes) } else { "-" },
    standing.origin.haul,
    counted_cell(standing.exposure),
    missing_cell(standing.exposure),
  ]
}

fn lots_section(caption: Str, standings: [Standing]) -> Text {
  section(caption, "lot", lot_columns, standings.map(lot_row))
}

table title(stage: Stage) -> Str {
  :waiting  => "Waiting to be frozen"
  :stored   => "In the freezers and the hold"
  :finished => "Used up or finished"
}

pub fn render(ship: Factory, shows_finished: Bool = false) -> Text {
  claim never panics

  var text = "Grades at {time_cell(ship.now)}\n"
  for stage in Stage.all {
    if stage == :finished and not shows_finished { continue }
    text += lots_section(title(stage), outlook.first_to_drop(ship, stage))
  }

  text
}

const stay_columns: List<Column> = [
  left("From"),
  left("Lot"),
  left("Room"),
  right("Warmest"),
  right("Counted"),
  right("Missing"),
  right("Points"),
  right("Total"),
]

fn stay_row(stay: Stay) -> List<Text> {
  [
    time_cell(stay.from),
    stay.lot,
    stay.room,
    if stay.is_inspection { "inspected" } else { temperature_cell(stay.warmest) },
    counted_cell(stay.exposure),
    missing_cell(stay.exposure),
    figure_cell(stay.exposure.points),
    figure_cell(stay.total),
  ]
}

const loss_columns: List<Column> = [left("Grade"), left("Lost at"), left("Lot"), left("Room")]

fn loss_row(loss: Loss) -> List<Text> { [loss.grade.name, time_cell(loss.at), loss.lot, loss.room] }

const haul_columns: List<Column> = [left("Haul"), left("Hauled at")]

fn haul_row(origin: Origin) -> List<Text> { [origin.haul, time_cell(origin.hauled_at)] }

// `shows_finished` is about the lots that it went into. The lot itself is always shown.
pub fn render_history(past: History, shows_finished: Bool = false) -> Text {
  // The heading is laid out as a table too, which keeps control characters in the name from being
  // printed.
  unicode.format_table([["History of {past.standing.lot} at {time_cell(past.at)}"]], [])
    + lay_out(lot_columns, [lot_row(past.standing)])
    + section("Path of its worst fish", "stay", stay_columns, past.stays.map(stay_row))
    + section("Lost on that path", "grade", loss_columns, past.losses.map(loss_row))
    + section("Made from", "haul", haul_columns, past.made_from.map(haul_row))
    + lots_section(
      "Went into",
      past.went_into.filter(lot => shows_finished or lot.room is not none),
    )
}

// Says why one of a factory's `overruled` inspections changed nothing. Unlike a table, it keeps any
// control characters in the names.
pub fn overruled_note(found: Inspection) -> Text {
  at = time_cell(found.at)
  "{found.lot} was found to be {found.grade} at {at}, but a lost grade never comes back"
}
