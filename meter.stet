// A room's meter adds up what a fish would have spent if it had always been in that room. A lot
// pays the difference between the totals when it came and when it left, so the passing of time
// costs the same however many lots are aboard.
pub module

import ./policy { Celsius, Points, Policy, Rate }

const first_minute = -1_036_120_320
const last_minute = 4_223_371_679

// Minutes since the start of 1970 in UTC, for the years 0 to 9999.
pub type Minute = Int where first_minute <= it <= last_minute

// Each minute is in one of the two counts, depending on whether its temperature was known.
pub data Exposure {
  points: Points = 0,
  measured_minutes: Int = 0,
  missing_minutes: Int = 0,
  inspection_points: Points = 0,  // This is the part of `points` that inspections added.
}

pub spec fn Exposure.counted(self) -> Int { @measured_minutes + @missing_minutes }

// Since `earlier`, each missing minute was paid for at the cautious rate, and none cost more. No
// inspection added anything.
pub spec fn Exposure.is_fair_since(self, earlier: Exposure, policy: Policy) -> Bool {
  measured = @measured_minutes - earlier.measured_minutes
  missing = @missing_minutes - earlier.missing_minutes
  rate = policy.cautious_rate.units
  measured >= 0
    and missing >= 0
    and @inspection_points == earlier.inspection_points
    and rate * missing <= @points.units - earlier.points.units <= rate * missing + rate * measured
}

// The same holds of the whole exposure, apart from what inspections added. That's never more than
// it takes to pass the highest limit there can be.
pub spec fn Exposure.is_fair(self, policy: Policy) -> Bool {
  inspected = Exposure { points: @inspection_points, inspection_points: @inspection_points }
  0 <= @inspection_points <= 100_000_000_000_000.0001 and @is_fair_since(inspected, policy)
}

// It differs from `earlier` only if more minutes have been counted.
pub spec fn Exposure.goes_on_from(self, earlier: Exposure) -> Bool {
  self == earlier
    or (@counted() > earlier.counted() and @inspection_points == earlier.inspection_points)
}

// It's above `earlier`, and an inspection made all of the difference.
pub spec fn Exposure.is_marked_up_from(self, earlier: Exposure) -> Bool {
  added = @points.units - earlier.points.units
  added > 0
    and added == @inspection_points.units - earlier.inspection_points.units
    and @measured_minutes == earlier.measured_minutes
    and @missing_minutes == earlier.missing_minutes
}

internal fn Exposure.plus(self, other: Exposure) -> Exposure {
  Exposure {
    points: @points + other.points,
    measured_minutes: @measured_minutes + other.measured_minutes,
    missing_minutes: @missing_minutes + other.missing_minutes,
    inspection_points: @inspection_points + other.inspection_points,
  }
}

internal fn Exposure.minus(self, other: Exposure) -> Exposure {
  Exposure {
    points: @points - other.points,
    measured_minutes: @measured_minutes - other.measured_minutes,
    missing_minutes: @missing_minutes - other.missing_minutes,
    inspection_points: @inspection_points - other.inspection_points,
  }
}

// The temperature is none if the sensor was read and gave nothing.
pub data Reading { taken_at: Minute, temperature: Celsius? }

// Some sensors give -127 when they fail, so a reading below -100 °C counts as an empty one.
pub fn plausible(temperature: Celsius?) -> Celsius? {
  claim if temperature is some(celsius) and celsius >= -100 {
    result == temperature
  } else {
    result is none
  }

  celsius = try temperature
  if celsius < -100 { none } else { celsius }
}

// A sensor is `failed` if a minute's last reading was empty, and `recovered` if only an earlier one
// was.
pub type Sensor = working | failed | recovered

// What a room's readings in one minute come to. `costliest` is none if they were all empty.
pub data Summary { taken_at: Minute, sensor: Sensor = :working, costliest: Celsius? = none }

// The minutes of `from..to`, which were all charged by one temperature, or were all missing.
pub data Spell { from: Minute, to: Minute, temperature: Celsius? = none }

// `spells` covers the minutes that the meter has run for, in order.
pub data Meter { total: Exposure = Exposure {}, latest: Summary? = none, spells: List<Spell> = [] }

pub spec fn Meter.is_possible_at(self, now: Minute, policy: Policy) -> Bool {
  @total.is_fair_since(Exposure {}, policy)
    and @total.counted() <= now - first_minute
    and if @latest is some(latest) { latest.taken_at <= now }
}

// The temperature that a minute is charged by, if no further reading comes.
pub spec fn Meter.temperature_in(self, policy: Policy, minute: Int) -> Celsius? {
  latest = @latest else return none
  if latest.sensor == :failed { return none }
  if latest.sensor == :recovered and minute <= latest.taken_at { return none }
  if minute < latest.taken_at + policy.reading_lasts_minutes { latest.costliest } else { none }
}

// The cost of `from..to`, added up a minute at a time, in the smallest units of Points.
pub spec fn Meter.cost(self, policy: Policy, from: Int, to: Int) -> Int {
  range_list(from, to).sum(minute => policy.rate_at(@temperature_in(policy, minute)).units)
}

pub spec fn Meter.missing(self, policy: Policy, from: Int, to: Int) -> Int {
  range_list(from, to).count(minute => @temperature_in(policy, minute) is none)
}

internal fn Meter.temperature(self, policy: Policy, now: Minute) -> Celsius? {
  claim result == @temperature_in(policy, now)

  latest = try @latest
  age = now - latest.taken_at
  is_sensor_up = latest.sensor == :working or (latest.sensor == :recovered and age > 0)
  if is_sensor_up and age < policy.reading_lasts_minutes { latest.costliest } else { none }
}

// The reading is summed up with those of the same minute, and earlier minutes no longer count.
pub spec fn Meter.has_recorded(self, policy: Policy, reading: Reading, before: Meter) -> Bool {
  latest = @latest else return false
  earlier = if before.latest is some(same) and same.taken_at == reading.taken_at {
    same
  } else {
    Summary { taken_at: reading.taken_at }
  }

  temperature = plausible(reading.temperature)
  is_outdone = earlier.costliest is not none
    and policy.rate_at(earlier.costliest) > policy.rate_at(temperature)
  latest.taken_at == reading.taken_at
    and (latest.sensor == :failed) == (temperature is none)
    and (latest.sensor == :working) == (temperature is not none and earlier.sensor == :working)
    and latest.costliest
      == if temperature is none or is_outdone { earlier.costliest } else { temperature }
}

// Of two temperatures in one minute, the costlier is kept, or the later if they cost the same. An
// empty reading between them doesn't change that.
internal fn Meter.record(edit self, policy: Policy, reading: Reading) {
  claim @total == old @total
  claim @has_recorded(policy, reading, before: old self)

  var summary = Summary { taken_at: reading.taken_at }
  if @latest is some(earlier) and earlier.taken_at == reading.taken_at { summary = earlier }
  if plausible(reading.temperature) is some(celsius) {
    if summary.sensor == :failed { summary.sensor = :recovered }
    if summary.costliest is none or policy.rate_at(celsius) >= policy.rate_at(summary.costliest) {
      summary.costliest = celsius
    }
  } else {
    summary.sensor = :failed
  }

  @latest = summary
}

// Charges the minutes of `from..to`.
internal fn Meter.run(edit self, policy: Policy, from: Minute, to: Minute) {
  require from <= to
  claim @total.points.units == old @total.points.units + (old self).cost(policy, from, to)
  claim @total.missing_minutes == old @total.missing_minutes + (old self).missing(policy, from, to)
  claim @total.counted() == (old @total).counted() + to - from
  claim @latest == old @latest

  // Time never refunds anything.
  claim @total.points >= old @total.points
  claim @total.is_fair_since(old @total, policy)

  // The measured minutes are one stretch, which begins at `start`.
  var start: Int = from, measured = 0, rate: Rate = 0
  if @latest is some(latest) and latest.sensor != :failed and latest.costliest is some(celsius) {
    if latest.sensor == :recovered { start = (latest.taken_at + 1).clamp(from, to) }
    measured = (policy.reading_lasts_minutes - (start - latest.taken_at)).clamp(0, to - start)
    rate = policy.rate_at(celsius)
  }

  missing = to - from - measured
  proof sum_of_stretches(self, policy, from, to, start, measured, rate)
  @total = @total.plus(Exposure {
    points: rate * measured + policy.cautious_rate * missing,
    measured_minutes: measured,
    missing_minutes: missing,
  })

  add_spell(edit @spells, Spell { from, to: start })
  add_spell(edit @spells, Spell {
    from: start,
    to: start + measured,
    temperature: @latest?.costliest,
  })

  add_spell(edit @spells, Spell { from: start + measured, to })
}

// A spell that goes on is lengthened, so a room's list grows only when its temperature changes.
fn add_spell(edit spells: List<Spell>, spell: Spell) {
  if spell.from == spell.to { return }
  if spells.last() is some(last) and last.temperature == spell.temperature {
    spells[spells.size - 1].to = spell.to
  } else {
    spells.push(spell)
  }
}

// The spells that the minutes of `from..to` were charged in, cut to fit.
fn Meter.spells_in(self, from: Minute, to: Minute) -> List<Spell> {
  later = @spells[@spells.partition_point(spell => spell.to <= from)..]
  later[..later.partition_point(spell => max(spell.from, from) < to)].map(spell => Spell {
    ..spell,
    from: max(spell.from, from),
    to: min(spell.to, to),
  })
}

// The highest temperature that a minute of `from..to` was charged by, or none if none had one.
internal fn Meter.warmest(self, from: Minute, to: Minute) -> Celsius? {
  @spells_in(from, to).filter_map(spell => spell.temperature).max()
}

// The first whole minute at which the time since `from` had cost more than `allowance`, or none if
// it still hadn't at `to`.
internal fn Meter.overspent_at(
  self,
  policy: Policy,
  from: Minute,
  to: Minute,
  allowance: Points,
) -> Minute? {
  require allowance >= 0

  var left = allowance
  for spell in @spells_in(from, to) {
    rate = policy.rate_at(spell.temperature)
    cost = rate * (spell.to - spell.from)
    if cost > left { return spell.from + left.units / rate.units + 1 }
    left -= cost
  }

  none
}

// Adding up minute by minute gives the same as multiplying, for a measured stretch that has missing
// ones on either side.
proof fn sum_of_stretches(
  meter: Meter,
  policy: Policy,
  from: Int,
  to: Int,
  start: Int,
  measured: Int,
  rate: Rate,
) {
  require from <= start <= start + measured <= to
  require every minute in from..start { meter.temperature_in(policy, minute) is none }
  require every minute in start..start + measured {
    meter.temperature_in(policy, minute) is not none
      and policy.rate_at(meter.temperature_in(policy, minute)) == rate
  }

  require every minute in start + measured..to { meter.temperature_in(policy, minute) is none }
  decreases to - from
  claim meter.cost(policy, from, to)
    == rate.units * measured + policy.cautious_rate.units * (to - from - measured)
  claim meter.missing(policy, from, to) == to - from - measured

  if from < to {
    earlier_start = min(start, to - 1)
    sum_of_stretches(
      meter,
      policy,
      from,
      to - 1,
      earlier_start,
      min(measured, to - 1 - earlier_start),
      rate,
    )
  }
}
