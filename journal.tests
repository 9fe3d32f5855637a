import ./outlook
import ./samples { sample_policy }

fn second(n: Int) -> Timestamp { Timestamp.of(Moment.from_seconds(n)) }

fn entry_at(minute: Int, take event: Event) -> Entry {
  Entry { line: 1, time: second(minute * 60), event }
}

test "entries are sorted by time, and later ones are left out" {
  entries: List<Entry> = [
    entry_at(99_999_999, :finish("H1")),
    entry_at(10, :move("H1", "hold")),
    entry_at(10, :reading("hold", -35)),
    entry_at(0, :haul("H1", "deck")),
  ]
  ship = replay(sample_policy(), entries, second(20 * 60))
  expect ship.exposure("H1")?.points == 30
  expect ship.lots["H1"].place is :aboard(_)
  expect replay(sample_policy(), entries, second(0)).lots.size == 1
  expect replay(sample_policy(), entries, second(-1)).lots.is_empty()
}

test "entries with the same time apply in the order they're given" {
  haul = entry_at(0, :haul("H1", "deck"))
  move = entry_at(0, :move("H1", "bin"))
  expect replay(sample_policy(), [haul, move], second(0)).lots.size == 1
  expect replay(sample_policy(), [move, haul], second(0)) fails Refused {
    reason: :unknown_lot("H1"),
    ..,
  }
}

test "every time that can be written has a minute" {
  expect minute_of(second(59)) == 0 and minute_of(second(-1)) == -1
  expect minute_of(Timestamp.parse("0000-01-01T00:00:00Z")) == -1_036_120_320
  expect minute_of(Timestamp.parse("9999-12-31T23:59:59Z")) == 4_223_371_679
}

// A slow model of the sample policy, which charges every lot one minute at a time, in
// ten-thousandths.
table Weather | celsius: Celsius? | cost: Int {
  arctic      | -30               | 0
  frozen      | -18               | 100
  chilled     | 0                 | 10_000
  mild        | 10                | 20_000
  hot         | 25                | 30_000
  unknown     | none              | 30_000
  broken      | -127              | 30_000
}

// `least` is the lowest cost that gives the grade.
table Finding | grade: Str    | least: Int {
  sound       | "A"           | 0
  bruised     | "B"           | 1_000_001
  spoiled     | "below grade" | 3_000_001
}

type Spot = deck | bin | freezer | hold
type Pause = Int where 0 <= it <= 45

// A u8 picks one of the lots that are aboard.
type Step =
  | read(Spot, Weather)
  | haul(Spot)
  | move(u8, Spot)
  | finish(u8)
  | repack(Spot, u8, Bool, u8, Bool)
  | add(u8, u8, Bool)
  | inspect(u8, Finding)

data Bill { cost: Int = 0, measured: Int = 0, missing: Int = 0 }
data Fish { name: Text, spot: Spot?, bill: Bill = Bill {} }

data Model { now: Int = 0, readings: List<(Int, Spot, Weather)> = [], fish: List<Fish> = [] }

fn Model.weather(self, spot: Spot) -> Weather {
  for age in 0..30 {
    found = @readings.filter(each => each.0 == @now - age and each.1 == spot).map(each => each.2)
    if found.last() == :unknown or (age == 0 and found.has(:unknown)) { return :unknown }
    measured = found.filter(each => each != :unknown)
    if measured.max_by(each => each.cost) is some(worst) { return worst }
  }

  :unknown
}

fn Model.tick(edit self) {
  weathers = Spot.all.map(spot => @weather(spot))
  for edit fish in @fish {
    weather = weathers[Int(fish.spot else continue)]
    fish.bill.cost += weather.cost
    if weather == :unknown { fish.bill.missing += 1 } else { fish.bill.measured += 1 }
  }

  @now += 1
}

fn Model.pick(self, choice: u8) -> Int? {
  var aboard = List<Int>()
  for i, fish in @fish {
    if fish.spot is not none { aboard.push(i) }
  }

  if aboard.is_empty() { none } else { aboard[Int(choice) % aboard.size] }
}

fn Model.pour(edit self, from: Int, into: Int, is_used_up: Bool) -> Ingredient {
  if @fish[from].bill.cost > @fish[into].bill.cost { @fish[into].bill = @fish[from].bill }
  if is_used_up { @fish[from].spot = none }
  Ingredient { lot: @fish[from].name, is_used_up }
}

// Returns the event to log, or none if the step can't be taken.
fn Model.perform(edit self, step: Step) -> Event? {
  new = @fish.size
  name = "L{new}"
  match step {
    :read(spot, weather) => {
      @readings.push((@now, spot, if weather == :broken { :unknown } else { weather }))
      Event.reading(spot.name, weather.celsius)
    }
    :haul(spot) => {
      @fish.push(Fish { name, spot })
      Event.haul(name, spot.name)
    }
    :move(choice, spot) => {
      lot = try @pick(choice)
      @fish[lot].spot = spot
      Event.move(@fish[lot].name, spot.name)
    }
    :finish(choice) => {
      lot = try @pick(choice)
      @fish[lot].spot = none
      Event.finish(@fish[lot].name)
    }
    :repack(spot, first_choice, uses_first, second_choice, uses_second) => {
      (first, other) = (try @pick(first_choice), try @pick(second_choice))
      @fish.push(Fish { name, spot, bill: @fish[first].bill })
      var ingredients: List<Ingredient> = [@pour(first, new, uses_first)]
      if other != first { ingredients.push(@pour(other, new, uses_second)) }
      Event.repack(name, :batch, spot.name, ingredients)
    }
    :add(into_choice, from_choice, is_used_up) => {
      (into, from) = (try @pick(into_choice), try @pick(from_choice))
      if into == from { return none }
      ingredient = @pour(from, into, is_used_up)
      Event.add(@fish[into].name, [ingredient])
    }
    :inspect(choice, finding) => {
      edit fish = @fish[try @pick(choice)]
      fish.bill.cost = max(fish.bill.cost, finding.least)
      Event.inspect(fish.name, finding.grade)
    }
  }
}

fn model_grade(cost: Int) -> Str? {
  if cost <= 1_000_000 { "A" } else if cost <= 3_000_000 { "B" } else { none }
}

fn Model.expect_matches(self, ship: Factory, fish: Fish) {
  stage: outlook.Stage = match fish.spot {
    some(:deck | :bin) => :waiting
    some(:freezer | :hold) => :stored
    none => :finished
  }

  listed = outlook.first_to_drop(ship, stage).filter(each => each.lot == fish.name)
  expect listed.size == 1
  shown = listed[0]
  Bill { cost, measured, missing } = fish.bill
  expect shown.exposure.points.units == cost
  expect shown.exposure.measured_minutes == measured and shown.exposure.missing_minutes == missing
  expect shown.grade?.name == model_grade(cost)

  rate = if fish.spot is some(spot) { @weather(spot).cost } else { 0 }
  if shown.minutes_to_drop is some(minutes) {
    expect model_grade(cost + rate * (minutes - 1)) == model_grade(cost)
    expect model_grade(cost + rate * minutes) != model_grade(cost)
  } else {
    expect model_grade(cost + rate * 1_000_000) == model_grade(cost)
  }
}

test "a trip agrees with a model that counts each minute" (steps: List<(Step, Pause)>) {
  var model = Model {}, entries = List<Entry>()
  opening: List<(Step, Pause)> = [(:haul(:deck), 3), (:haul(:bin), 0)]
  for (step, pause) in opening + steps {
    if model.perform(step) is some(event) { entries.push(entry_at(model.now, event)) }
    for _ in 0..pause { model.tick() }
  }

  ship = replay(sample_policy(), entries, second(model.now * 60))
  expect ship.lots.size == model.fish.size
  for fish in model.fish { model.expect_matches(ship, fish) }
}
