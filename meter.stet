// A room's meter adds up what a fish would have spent if it had always been in that room. A lot
// pays the difference between the totals when it came and when it left, so the passing of time
// costs the same however many lots are aboard.
pub module

import ./policy { Celsius, Points, Policy, Rate }

const first_minute = -1_036_120_320
const last_minute = 4_223_371_679

// Minutes since the start of 1970 in UTC, for the years 0 to 9999.
pub type Minute = Int where first_minute <= it <= last_minute

// Each minute is in one of the two counts, depending on whether its temperature was known.
pub data Exposure { points: Points = 0, measured_minutes: Int = 0, missing_minutes: Int = 0 }

pub spec fn Exposure.counted(self) -> Int { @measured_minutes + @missing_minutes }

// Since `earlier`, each missing minute was paid for at the cautious rate, and none cost more.
pub spec fn Exposure.is_fair_since(self, earlier: Exposure, policy: Policy) -> Bool {
  measured = @measured_minutes - earlier.measured_minutes
  missing = @missing_minutes - earlier.missing_minutes
  rate = policy.cautious_rate.units
  measured >= 0
    and missing >= 0
    and rate * missing <= @points.units - earlier.points.units <= rate * missing + rate * measured
}

pub spec fn Exposure.is_fair(self, policy: Policy) -> Bool { @is_fair_since(Exposure {}, policy) }

internal fn Exposure.plus(self, other: Exposure) -> Exposure {
  Exposure {
    points: @points + other.points,
    measured_minutes: @measured_minutes + other.measured_minutes,
    missing_minutes: @missing_minutes + other.missing_minutes,
  }
}

internal fn Exposure.minus(self, other: Exposure) -> Exposure {
  Exposure {
    points: @points - other.points,
    measured_minutes: @measured_minutes - other.measured_minutes,
    missing_minutes: @missing_minutes - other.missing_minutes,
  }
}

// The temperature is none if the sensor was read and gave nothing.
pub data Reading { taken_at: Minute, temperature: Celsius? }

pub data Meter { total: Exposure = Exposure {}, latest: Reading? = none }

pub spec fn Meter.is_possible_at(self, now: Minute, policy: Policy) -> Bool {
  @total.is_fair(policy)
    and @total.counted() <= now - first_minute
    and if @latest is some(reading) { reading.taken_at <= now }
}

// The temperature that a minute is charged by, if no further reading comes.
pub spec fn Meter.temperature_in(self, policy: Policy, minute: Int) -> Celsius? {
  reading = @latest else return none
  if minute < reading.taken_at + policy.reading_lasts_minutes { reading.temperature } else { none }
}

// The cost of `from..to`, added up a minute at a time, in the smallest units of Points.
pub spec fn Meter.cost(self, policy: Policy, from: Int, to: Int) -> Int {
  range_list(from, to).sum(minute => policy.rate_at(@temperature_in(policy, minute)).units)
}

pub spec fn Meter.missing(self, policy: Policy, from: Int, to: Int) -> Int {
  range_list(from, to).count(minute => @temperature_in(policy, minute) is none)
}

internal fn Meter.temperature(self, policy: Policy, now: Minute) -> Celsius? {
  claim result == @temperature_in(policy, now)

  reading = try @latest
  if now - reading.taken_at < policy.reading_lasts_minutes { reading.temperature } else { none }
}

// The reading now stands, unless one from the same minute already did and costs at least as much.
// If either of the two is missing, so is the minute's temperature.
pub spec fn Meter.has_recorded(self, policy: Policy, reading: Reading, before: Meter) -> Bool {
  latest = @latest else return false
  earlier = before.latest else return latest == reading
  if earlier.taken_at != reading.taken_at { return latest == reading }
  (latest == reading or latest == earlier)
    and policy.rate_at(latest.temperature) >= policy.rate_at(reading.temperature)
    and policy.rate_at(latest.temperature) >= policy.rate_at(earlier.temperature)
    and (latest.temperature is none) == (reading.temperature is none or earlier.temperature is none)
}

// Of two readings in one minute, the costlier one stands, and a missing one wins a tie.
internal fn Meter.record(edit self, policy: Policy, reading: Reading) {
  claim @total == old @total
  claim @has_recorded(policy, reading, before: old self)

  if @latest is some(earlier) and earlier.taken_at == reading.taken_at {
    if earlier.temperature is none { return }
    if policy.rate_at(earlier.temperature) > policy.rate_at(reading.temperature) { return }
  }

  @latest = reading
}

// Charges the minutes of `from..to`.
internal fn Meter.run(edit self, policy: Policy, from: Minute, to: Minute) {
  require from <= to
  claim @total.points.units == old @total.points.units + (old self).cost(policy, from, to)
  claim @total.missing_minutes == old @total.missing_minutes + (old self).missing(policy, from, to)
  claim @total.counted() == (old @total).counted() + to - from
  claim @latest == old @latest

  // Time never refunds anything.
  claim @total.points >= old @total.points
  claim @total.is_fair_since(old @total, policy)

  var measured = 0, rate: Rate = 0
  if @latest is some(reading) and reading.temperature is some(celsius) {
    measured = (policy.reading_lasts_minutes - (from - reading.taken_at)).clamp(0, to - from)
    rate = policy.rate_at(celsius)
  }

  missing = to - from - measured
  proof sum_of_two_stretches(self, policy, from, to, measured, rate)
  @total = @total.plus(Exposure {
    points: rate * measured + policy.cautious_rate * missing,
    measured_minutes: measured,
    missing_minutes: missing,
  })
}

// Adding up minute by minute gives the same as multiplying, for a measured stretch that's followed
// by a missing one.
proof fn sum_of_two_stretches(
  meter: Meter,
  policy: Policy,
  from: Int,
  to: Int,
  measured: Int,
  rate: Rate,
) {
  require 0 <= measured <= to - from
  require every minute in from..from + measured {
    meter.temperature_in(policy, minute) is not none
      and policy.rate_at(meter.temperature_in(policy, minute)) == rate
  }

  require every minute in from + measured..to { meter.temperature_in(policy, minute) is none }
  decreases to - from
  claim meter.cost(policy, from, to)
    == rate.units * measured + policy.cautious_rate.units * (to - from - measured)
  claim meter.missing(policy, from, to) == to - from - measured

  if from < to {
    sum_of_two_stretches(meter, policy, from, to - 1, min(measured, to - 1 - from), rate)
  }
}
