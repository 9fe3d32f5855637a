// Lays out the factory's standings, or a lot's history, as tables for the foreman.
pub module

import time
import unicode
import ./gradeclock { Factory, Origin }
import ./history { History, Loss, Stay }
import ./meter { Minute }
import ./outlook { Stage, Standing }
import ./policy { Celsius, below_grade }

const headings: List<Text> = [
  "Lot", "Kind", "Room", "°C", "Grade", "Spent", "Limit", "Drops in", "Haul", "Counted", "Missing",
]

const alignments: List<unicode.Align> = [
  :left,
  :left,
  :left,
  :right,
  :left,
  :right,
  :right,
  :right,
  :left,
  :right,
  :right,
]

table title(stage: Stage) -> Str {
  :waiting  => "Waiting to be frozen"
  :stored   => "In the freezers and the hold"
  :finished => "Used up or finished"
}

fn span(minutes: Int) -> Text {
  hours = minutes / 60
  if hours == 0 { return "{minutes}m" }
  rest = "{(minutes % 60).zero_pad(2)}m"
  if hours < 24 { "{hours}h{rest}" } else { "{hours / 24}d{(hours % 24).zero_pad(2)}h{rest}" }
}

fn time_cell(minute: Minute) -> Text { "{time.Timestamp.of(Moment.from_seconds(minute * 60))}" }

fn temperature_cell(temperature: Celsius?) -> Text {
  celsius = temperature else return "missing"
  celsius.text().without_trailing_zeros()
}

// Points aren't rounded, so the figure that's shown always agrees with the grade.
fn row(standing: Standing) -> List<Text> {
  exposure = standing.exposure
  [
    standing.lot,
    standing.kind.name,
    standing.room?.name else "-",
    if standing.room is none { "-" } else { temperature_cell(standing.temperature) },
    standing.grade?.name else below_grade,
    exposure.points.text().without_trailing_zeros(),
    if standing.grade is some(grade) { grade.limit.text().without_trailing_zeros() } else { "-" },
    if standing.minutes_to_drop is some(minutes) { span(minutes) } else { "-" },
    standing.origin.haul,
    span(exposure.measured_minutes + exposure.missing_minutes),
    span(exposure.missing_minutes),
  ]
}

// A title with a count of `noun`s, and then a table if there are any.
fn section(
  caption: Str,
  noun: Str,
  columns: List<Text>,
  take rows: List<List<Text>>,
  aligned: [unicode.Align] = [],
) -> Text {
  text = "\n{caption}: {rows.size.with_noun(noun, "{noun}s")}\n"
  if rows.is_empty() { return text }
  rows.insert(0, columns)
  text + unicode.format_table(rows, aligned)
}

fn lots_section(caption: Str, standings: [Standing]) -> Text {
  section(caption, "lot", headings, standings.map(row), alignments)
}

pub fn render(ship: Factory, shows_finished: Bool = false) -> Text {
  claim never panics

  var text = "Grades at {time_cell(ship.now)}\n"
  for stage in Stage.all {
    if stage == :finished and not shows_finished { continue }
    text += lots_section(title(stage), outlook.first_to_drop(ship, stage))
  }

  text
}

fn stay_row(stay: Stay) -> List<Text> {
  exposure = stay.exposure
  [
    time_cell(stay.from),
    stay.lot,
    stay.room,
    if stay.is_inspection { "inspected" } else { temperature_cell(stay.warmest) },
    span(exposure.measured_minutes + exposure.missing_minutes),
    span(exposure.missing_minutes),
    exposure.points.text().without_trailing_zeros(),
    stay.total.text().without_trailing_zeros(),
  ]
}

fn path_section(stays: [Stay]) -> Text {
  section(
    "Path of its worst fish",
    "stay",
    ["From", "Lot", "Room", "Warmest", "Counted", "Missing", "Points", "Total"],
    stays.map(stay_row),
    [:left, :left, :left, :right, :right, :right, :right, :right],
  )
}

fn losses_section(losses: [Loss]) -> Text {
  rows: List<List<Text>> =
    losses.map(loss => [loss.grade.name, time_cell(loss.at), loss.lot, loss.room])
  section("Lost on that path", "grade", ["Grade", "Lost at", "Lot", "Room"], rows)
}

fn hauls_section(hauls: [Origin]) -> Text {
  rows: List<List<Text>> = hauls.map(each => [each.haul, time_cell(each.hauled_at)])
  section("Made from", "haul", ["Haul", "Hauled at"], rows)
}

// `shows_finished` is about the lots that it went into. The lot itself is always shown.
pub fn render_history(past: History, shows_finished: Bool = false) -> Text {
  // The heading is laid out as a table too, which keeps control characters in the name from being
  // printed.
  unicode.format_table([["History of {past.standing.lot} at {time_cell(past.at)}"]], [])
    + unicode.format_table([headings, row(past.standing)], alignments)
    + path_section(past.stays)
    + losses_section(past.losses)
    + hauls_section(past.made_from)
    + lots_section(
      "Went into",
      past.went_into.filter(lot => shows_finished or lot.room is not none),
    )
}
