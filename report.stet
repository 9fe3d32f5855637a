// Lays out the factory's standings as tables for the foreman.
pub module

import time
import unicode
import ./gradeclock { Factory }
import ./outlook { Stage, Standing }

const headings: List<Text> = [
  "Lot", "Kind", "Room", "°C", "Grade", "Spent", "Limit", "Drops in", "Haul", "Counted", "Missing",
]

const alignments: List<unicode.Align> = [
  :left,
  :left,
  :left,
  :right,
  :left,
  :right,
  :right,
  :right,
  :left,
  :right,
  :right,
]

table title(stage: Stage) -> Str {
  :waiting  => "Waiting to be frozen"
  :stored   => "In the freezers and the hold"
  :finished => "Used up or finished"
}

fn span(minutes: Int) -> Text {
  hours = minutes / 60
  if hours == 0 { return "{minutes}m" }
  rest = "{(minutes % 60).zero_pad(2)}m"
  if hours < 24 { "{hours}h{rest}" } else { "{hours / 24}d{(hours % 24).zero_pad(2)}h{rest}" }
}

fn temperature_cell(standing: Standing) -> Text {
  if standing.room is none { return "-" }
  celsius = standing.temperature else return "missing"
  celsius.text().without_trailing_zeros()
}

// Points aren't rounded, so the figure that's shown always agrees with the grade.
fn row(standing: Standing) -> List<Text> {
  exposure = standing.exposure
  [
    standing.lot,
    standing.kind.name,
    standing.room?.name else "-",
    temperature_cell(standing),
    standing.grade?.name else "below grade",
    exposure.points.text().without_trailing_zeros(),
    if standing.grade is some(grade) { grade.limit.text().without_trailing_zeros() } else { "-" },
    if standing.minutes_to_drop is some(minutes) { span(minutes) } else { "-" },
    standing.origin.haul,
    span(exposure.measured_minutes + exposure.missing_minutes),
    span(exposure.missing_minutes),
  ]
}

pub fn render(ship: Factory, shows_finished: Bool = false) -> Text {
  claim never panics

  var text = "Grades at {time.Timestamp.of(Moment.from_seconds(ship.now * 60))}\n"
  for stage in Stage.all {
    if stage == :finished and not shows_finished { continue }
    standings = outlook.first_to_drop(ship, stage)
    text += "\n{title(stage)}: {standings.size.with_noun("lot", "lots")}\n"
    if standings.is_empty() { continue }

    var rows: List<List<Text>> = [headings]
    for standing in standings { rows.push(row(standing)) }
    text += unicode.format_table(rows, alignments)
  }

  text
}
