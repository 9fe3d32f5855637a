// Makes up a policy and a trip, writes the foreman's files for them, and works out what the report
// and the histories should say by charging each lot a minute at a time. It uses none of the
// library. Points and degrees are in ten-thousandths, and times are in milliseconds since 1970.
import random { Rng }
import time { Timestamp }

const one = 10_000
const minute_ms = 60_000

fn pick<T: Copy>(edit rng: Rng, choices: [T]) -> T { choices[rng.below(choices.size)] }

fn figure(units: Int) -> Text {
  var digits = "{units.abs() / one}.{(units.abs() % one).zero_pad(4)}"
  while digits.ends_with("0") { _ = digits.pop() }
  "{if units < 0 { "-" } else { "" }}{digits.trim_suffix(".")}"
}

fn duration(minutes: Int) -> Text {
  (days, hours, rest) = (minutes / 1440, minutes % 1440 / 60, minutes % 60)
  if days > 0 { return "{days}d{hours.zero_pad(2)}h{rest.zero_pad(2)}m" }
  if hours > 0 { "{hours}h{rest.zero_pad(2)}m" } else { "{rest}m" }
}

pub fn timestamp(ms: Int) -> Timestamp { Timestamp.of(Moment.from_ms(ms)) }

fn in_any_zone(edit rng: Rng, ms: Int) -> Text {
  timestamp(ms).format_with_offset(pick(edit rng, [0, 60, 120, -210, 765]))
}

data Band { up_to: Int, rate: Int }

// Grades and rooms are named after their positions, as in G0 and R0.
data Rules { bands: List<Band>, cautious: Int, lifetime: Int, limits: List<Int>, zones: List<Text> }

// Most figures are round, so that lots often tie, and often land right on a limit.
fn any_rules(edit rng: Rng) -> Rules {
  var bands = List<Band>(), up_to = -40 * one
  for _ in 0..=rng.below(4) {
    up_to += pick(edit rng, [1, 15 * one, 25 * one])
    bands.push(Band { up_to, rate: pick(edit rng, [0, 1, 3_333, one, one, 2 * one]) })
  }

  var limits = List<Int>(), limit = pick(edit rng, [0, 4 * one, 30 * one])
  for _ in 0..=rng.below(4) {
    limits.push(limit)
    limit += pick(edit rng, [1, 20 * one, 150 * one])
  }

  var zones = List<Text>()
  for _ in 0..=rng.below(4) {
    zones.push(pick(edit rng, ["deck", "deck", "freezer", "hold"]))
  }

  highest = bands.map(band => band.rate).max() else panic("there's a band")
  cautious = highest + pick(edit rng, [0, 1, one])
  Rules {
    bands,
    cautious,
    lifetime: pick(edit rng, [1, 2, 10, 45, Int.max_value()]),
    limits,
    zones,
  }
}

fn Rules.json(self) -> Text {
  bands =
    @bands.map(band => "\{\"up_to_celsius\": {figure(band.up_to)}, \"rate\": {figure(band.rate)}}")
  grades =
    List.filled_by(@limits.size, i => "\{\"name\": \"G{i}\", \"limit\": {figure(@limits[i])}}")
  rooms = List.filled_by(@zones.size, i => "\{\"name\": \"R{i}\", \"zone\": \"{@zones[i]}\"}")
  """
    \{
      "bands": [{bands.join(", ")}],
      "cautious_rate": {figure(@cautious)},
      "reading_lasts_minutes": {@lifetime},
      "grades": [{grades.join(", ")}],
      "rooms": [{rooms.join(", ")}]
    }
    """
}

fn Rules.rate(self, temperature: Int?) -> Int {
  degrees = temperature else return @cautious
  @bands.filter(band => degrees <= band.up_to).min_by(band => band.up_to)?.rate else @cautious
}

data Sample { minute: Int, room: Int, degrees: Int? }

// One minute of a bill, or an inspection, which made a `change`. `total` is what had been spent at
// its end.
data Charge { minute: Int, lot: Text, room: Int, degrees: Int?, total: Int, change: Int? = none }

data Bill {
  haul: Text,
  spent: Int = 0,
  counted: Int = 0,
  missing: Int = 0,
  charges: List<Charge> = [],
}

// `received` names every lot whose fish has come into this one.
data Fish {
  name: Text,
  kind: Text,
  room: Int?,
  bill: Bill,
  hauled_at: Int? = none,
  received: Set<Text> = Set(),
}

// `notes` is what the command should say about the inspections that found a better grade.
data Boat {
  rules: Rules,
  minute: Int,
  samples: List<Sample> = [],
  fish: List<Fish> = [],
  notes: Text = "",
}

fn Boat.temperature(self, room: Int) -> Int? {
  newest = try @samples.last_where(each => each.room == room)
  if @minute - newest.minute >= @rules.lifetime { return none }
  var rivals = @samples.filter(each => each.room == room and each.minute == newest.minute)
  if newest.degrees is none { return none }
  if @minute == newest.minute and rivals.any(each => each.degrees is none) { return none }
  rivals.retain(each => each.degrees is not none)
  rivals.sort_by(each => @rules.rate(each.degrees))
  rivals[rivals.size - 1].degrees
}

fn Boat.wait_until(edit self, ms: Int) {
  while (@minute + 1) * minute_ms <= ms {
    temperatures = List.filled_by(@rules.zones.size, room => @temperature(room))
    for edit fish in @fish {
      room = fish.room else continue
      temperature = temperatures[room]
      fish.bill.spent += @rules.rate(temperature)
      fish.bill.counted += 1
      if temperature is none { fish.bill.missing += 1 }
      total = fish.bill.spent
      fish.bill.charges.push(Charge {
        minute: @minute,
        lot: fish.name,
        room,
        degrees: temperature,
        total,
      })
    }

    @minute += 1
  }
}

// Takes a reading at or near a band's edge, or one that's far too cold, and returns its cells.
fn Boat.read_any_room(edit self, edit rng: Rng) -> Text {
  room = rng.below(@rules.zones.size)
  edge = if rng.chance(0.15) {
    pick(edit rng, [-100, -100, -127, -272]) * one
  } else {
    pick(edit rng, @rules.bands).up_to
  }

  degrees = edge + pick(edit rng, [-one, -1, 0, 1])
  is_empty = rng.chance(0.15)
  has_failed = is_empty or degrees < -100 * one
  @samples.push(Sample { minute: @minute, room, degrees: if has_failed { none } else { degrees } })
  if is_empty { "R{room}," } else { "R{room},{figure(degrees)}" }
}

// Returns the cells all_of and part_of. The first `whole` of the sources are used up.
fn Boat.pour(edit self, sources: [Int], whole: Int, into: Int) -> Text {
  for i, source in sources {
    if @fish[source].bill.spent > @fish[into].bill.spent { @fish[into].bill = @fish[source].bill }
    if i < whole { @fish[source].room = none }
    @fish[into].received.extend(@fish[source].received.keys() + [@fish[source].name])
  }

  names: List<Text> = sources.map(source => @fish[source].name)
  "{names[..whole].join(" ")},{names[whole..].join(" ")}"
}

// Does something that's possible now, and returns its cells.
fn Boat.handle_any_lot(edit self, edit rng: Rng) -> Text {
  var aboard = List.filled_by(@fish.size, i => i).filter(i => @fish[i].room is not none)
  rng.shuffle(edit aboard)
  sources = aboard.first_items(1 + rng.below(3))
  whole = rng.below(sources.size + 1)
  room = rng.below(@rules.zones.size)
  name = "{pick(edit rng, ["A", "Z", "Å"])}{@fish.size}"
  action = pick(edit rng, [
    "haul", "haul", "move", "move", "batch", "block", "pallet", "add", "add", "finish",
  ])
  match action {
    "move" if aboard.size > 0 => {
      @fish[aboard[0]].room = room
      "move,{@fish[aboard[0]].name},R{room},,"
    }
    "finish" if aboard.size > 0 => {
      @fish[aboard[0]].room = none
      "finish,{@fish[aboard[0]].name},,,"
    }
    "batch" | "block" | "pallet" if aboard.size > 0 => {
      @fish.push(Fish { name, kind: action, room, bill: @fish[sources[0]].bill })
      "{action},{name},R{room},{@pour(sources, whole, into: @fish.size - 1)}"
    }
    "add" if aboard.size > sources.size => {
      into = aboard[sources.size]
      ingredients = @pour(sources, whole, into)
      "add,{@fish[into].name},,{ingredients}"
    }
    else => {
      @fish.push(Fish { name, kind: "haul", room, bill: Bill { haul: name }, hauled_at: @minute })
      "haul,{name},R{room},,"
    }
  }
}

// Finds a lot that's aboard to be of any grade, and returns the cells, or none if there's no lot.
fn Boat.inspect_any_lot(edit self, edit rng: Rng) -> Text? {
  aboard = List.filled_by(@fish.size, i => i).filter(i => @fish[i].room is not none)
  edit fish = @fish[try rng.choice(aboard)]
  found = rng.below(@rules.limits.size + 1)
  grade: Text = if found < @rules.limits.size { "G{found}" } else { "below grade" }
  least = if found == 0 { 0 } else { @rules.limits[found - 1] + 1 }
  if @rules.limits.get(found) is some(limit) and fish.bill.spent > limit {
    @notes += "gradeclock: {fish.name} was found to be {grade} at {clock(@minute)}, "
    @notes += "but a lost grade never comes back\n"
  } else if fish.bill.spent < least {
    (room, change) = (try fish.room, least - fish.bill.spent)
    charge = Charge { minute: @minute, lot: fish.name, room, degrees: none, total: least, change }
    fish.bill.charges.push(charge)
    fish.bill.spent = least
  }

  "inspect,{fish.name},,,,{grade}"
}

data Line { title: Text, drops_in: Int?, text: Text }

const titles: List<Text> = [
  "Waiting to be frozen",
  "In the freezers and the hold",
  "Used up or finished",
]

const lot_headings = "Lot Kind Room °C Grade Spent Limit Drops in Haul Counted Missing\n"

fn Boat.line(self, fish: Fish) -> Line {
  var title = 2, place = "- -", rate = 0
  if fish.room is some(room) {
    title = if @rules.zones[room] == "deck" { 0 } else { 1 }
    place = "R{room} {@temperature(room).map(figure) else "missing"}"
    rate = @rules.rate(@temperature(room))
  }

  Bill { haul, spent, counted, missing, charges: _ } = fish.bill
  var verdict = "below grade {figure(spent)} -", drops_in: Int? = none
  grade = @rules.limits.count(limit => limit < spent)
  if @rules.limits.get(grade) is some(limit) {
    verdict = "G{grade} {figure(spent)} {figure(limit)}"
    if rate > 0 { drops_in = (limit + 1 - spent).ceil_div(rate) }
  }

  times = "{drops_in.map(duration) else "-"} {haul} {duration(counted)} {duration(missing)}"
  Line {
    title: titles[title],
    drops_in,
    text: "{fish.name} {fish.kind} {place} {verdict} {times}\n",
  }
}

fn Boat.report(self) -> Text {
  lines = @fish.map(fish => @line(fish)).sorted_by(line => line.drops_in else Int.max_value())
  var text = "Grades at {timestamp(@minute * minute_ms)}\n"
  for title in titles {
    listed = lines.filter(line => line.title == title)
    text += "\n{title}: {listed.size.with_noun("lot", "lots")}\n"
    if listed.size > 0 { text += lot_headings }

    for line in listed { text += line.text }
  }

  text
}

fn clock(minute: Int) -> Timestamp { timestamp(minute * minute_ms) }

fn Boat.stay_line(self, charges: [Charge]) -> Text {
  (first, last) = (charges[0], charges[charges.size - 1])
  place = "{clock(first.minute)} {first.lot} R{first.room}"
  if first.change is some(change) {
    return "{place} inspected 0m 0m {figure(change)} {figure(first.total)}\n"
  }

  warmest = charges.filter_map(each => each.degrees).max().map(figure) else "missing"
  times = "{duration(charges.size)} {duration(charges.count(each => each.degrees is none))}"
  points = "{figure(charges.sum(each => @rules.rate(each.degrees)))} {figure(last.total)}"
  "{place} {warmest} {times} {points}\n"
}

fn history_part(title: Str, noun: Str, headings: Str, lines: [Text]) -> Text {
  count = "{lines.size} {noun}{if lines.size == 1 { "" } else { "s" }}"
  "\n{title}: {count}\n{if lines.is_empty() { "" } else { headings }}{lines.join("")}"
}

fn Boat.history(self, fish: Fish, shows_finished: Bool) -> Text {
  var stays = List<Text>(), losses = List<Text>(), hauls = List<Text>(), lots = List<Text>()
  for run in fish.bill.charges.chunks_by(each => (each.lot[..], each.room, each.change is none)) {
    if run[0].change is none {
      stays.push(@stay_line(run))
    } else {
      for inspection in run { stays.push(@stay_line([inspection])) }
    }
  }

  for grade, limit in @rules.limits {
    over = fish.bill.charges.first_where(each => each.total > limit) else continue
    minute = if over.change is none { over.minute + 1 } else { over.minute }
    losses.push("G{grade} {clock(minute)} {over.lot} R{over.room}\n")
  }

  for other in @fish {
    is_same = other.name == fish.name
    if other.hauled_at is some(minute) and (is_same or fish.received.has(other.name)) {
      hauls.push("{other.name} {clock(minute)}\n")
    }

    is_shown = shows_finished or other.room is not none
    if is_shown and not is_same and other.received.has(fish.name) { lots.push(@line(other).text) }
  }

  "History of {fish.name} at {clock(@minute)}\n{lot_headings}{@line(fish).text}"
    + history_part(
      "Path of its worst fish",
      "stay",
      "From Lot Room Warmest Counted Missing Points Total\n",
      stays,
    )
    + history_part("Lost on that path", "grade", "Grade Lost at Lot Room\n", losses)
    + history_part("Made from", "haul", "Haul Hauled at\n", hauls)
    + history_part("Went into", "lot", lot_headings, lots)
}

// Options that ask for a history, and what they should print.
pub data Inquiry { options: Text, history: Text }

// Asks for each lot's history, and for every other one with --all.
fn Boat.inquiries(self) -> List<Inquiry> {
  List.filled_by(@fish.size, i => {
    (fish, shows_finished) = (@fish[i], (@fish.size + i) % 2 == 0)
    Inquiry {
      options: "--history {fish.name}{if shows_finished { " --all" } else { "" }}",
      history: @history(fish, shows_finished),
    }
  })
}

data Row { ms: Int, cells: Text }

// The row goes anywhere below those with the same time, since they apply from the top.
fn shuffle_in(edit rng: Rng, edit rows: List<Row>, take row: Row) {
  first = (rows.find_last_where(each => each.ms == row.ms) else -1) + 1
  rows.insert(first + rng.below(rows.size - first + 1), row)
}

fn write_log(edit rng: Rng, header: Str, rows: [Row]) -> Text {
  var text = "{header}\n"
  for row in rows { text += "{in_any_zone(edit rng, row.ms)},{row.cells}\n" }
  if rng.chance(0.5) { return text }

  // A Norwegian spreadsheet has decimal commas and may have U+2212, though not in a time.
  minus = pick(edit rng, ["-", "−"])
  text.lines()
    .map(line => {
      (time, cells) = line.cut(',')
      "{time};{(cells else "").replace(",", ";").replace(".", ",").replace("-", minus)}\r\n"
    })
    .join("")
}

// Rows often share a time, a second or a minute, or fall on either side of a minute's end.
fn any_pause(edit rng: Rng, now: Int) -> Int {
  left = minute_ms - now.floor_mod(minute_ms)
  pauses = [0, 1, 1000 * rng.below(60), left - 1, left, 1000 * rng.below(1200)]
  pick(edit rng, pauses)
}

// `report` is what `--all --at TIME` should print, with one space between its cells.
pub data Checkpoint {
  ms: Int,
  time: Text,
  rows_left_out: Int,
  notes: Text,
  report: Text,
  inquiries: List<Inquiry>,
}

// The checkpoints are in time order, and the last one is after every row.
pub data Trip { policy: Text, handling: Text, temperatures: Text, checkpoints: List<Checkpoint> }

// Only a trip that `is_inspected` has a found_grade column.
pub fn any_trip(seed: Int, rows: Int, is_inspected: Bool) -> Trip {
  var rng = random.new(seed)

  // It starts just before 1970, or just before Norway's clocks go back.
  start = pick(edit rng, ["1969-12-31T23:30:00Z", "2027-10-31T00:30:00Z"])
  var now = Timestamp.parse(start).moment().ms()
  var boat = Boat { rules: any_rules(edit rng), minute: now / minute_ms }
  var handling = List<Row>(), readings = List<Row>(), checkpoints = List<Checkpoint>()
  (grade_column, no_grade) = if is_inspected { (",found_grade", ",") } else { ("", "") }
  for rows_left_out in reverse 0..rows {
    if is_inspected and rng.chance(0.2) and boat.inspect_any_lot(edit rng) is some(cells) {
      shuffle_in(edit rng, edit handling, Row { ms: now, cells })
    } else if rng.chance(0.5) {
      row = Row { ms: now, cells: boat.read_any_room(edit rng) }
      shuffle_in(edit rng, edit readings, row)
    } else {
      row = Row { ms: now, cells: boat.handle_any_lot(edit rng) + no_grade }
      shuffle_in(edit rng, edit handling, row)
    }

    pause = any_pause(edit rng, now)
    if rows_left_out == 0 or (pause > 0 and rng.chance(0.1)) {
      ms = now + pick(edit rng, [0, pause / 2, max(pause - 1, 0)])
      boat.wait_until(ms)
      checkpoints.push(Checkpoint {
        ms,
        time: in_any_zone(edit rng, ms),
        rows_left_out,
        notes: boat.notes,
        report: boat.report(),
        inquiries: boat.inquiries(),
      })
    }

    now += pause
    boat.wait_until(now)
  }

  Trip {
    policy: boat.rules.json(),
    handling: write_log(edit rng, "time,action,lot,room,all_of,part_of{grade_column}", handling),
    temperatures: write_log(edit rng, "time,room,celsius", readings),
    checkpoints,
  }
}
