// The foreman's policy: what a minute costs at each temperature, and what each grade may spend.
pub module

import json { Json }

// Exposure, in a unit of the foreman's choice.
pub type Points = Decimal(4)

// Points per minute. At the highest rate, the sum for the years 0 to 9999 still fits in Points.
pub type Rate = Points where 0 <= it <= 100_000

// At the lowest rate above zero, the minutes that it takes to pass a limit still fit in an Int.
pub type Limit = Points where 0 <= it <= 100_000_000_000_000

pub type Degrees = Decimal(4)
pub type Celsius = Degrees where it >= -273.15, "can't be below absolute zero"
pub type Name = Text where not it.is_blank(), "can't be blank"
pub type Lifetime = Int where it >= 1

// Covers the temperatures above the band before it, up to and including its own.
pub data Band { up_to_celsius: Celsius, rate: Rate }

// Fish keeps a grade until its exposure is above the limit.
pub data Grade { name: Name, limit: Limit }

// What fish is called once it's past the last grade's limit.
pub const below_grade = "below grade"

// The deck is anywhere that fish waits, including the bins and the factory floor.
pub type Zone = deck | freezer | hold

pub data Room { name: Name, zone: Zone }

pub data Policy {
  bands: List<Band>,
  cautious_rate: Rate,
  reading_lasts_minutes: Lifetime,
  grades: List<Grade>,
  rooms: List<Room>,
}
  where bands.size > 0 and grades.size > 0 and rooms.size > 0, "needs a band, a grade and a room",
    every i in 1..bands.size { bands[i - 1].up_to_celsius < bands[i].up_to_celsius },
    "the bands must go from coldest to warmest",
    every band in bands { band.rate <= cautious_rate },
    "the cautious rate can't be below a band's rate",
    every i in 1..grades.size { grades[i - 1].limit < grades[i].limit },
    "the grades must go from the lowest limit to the highest",
    are_distinct(grades.map(grade => grade.name)), "two grades have the same name",
    are_distinct(rooms.map(room => room.name)), "two rooms have the same name"

pub Policy is Json

fn are_distinct(names: [Text]) -> Bool {
  claim result == every j in 0..names.size {
    every i in 0..j { names[i] != names[j] }
  }

  Set.of(names).size == names.size
}

// Unknown fields are refused, so that a misspelled one isn't silently ignored.
pub fn Policy.parse(text: Str) -> Policy fails json.Error { json.decode_strict<Policy>(text) }

// A temperature that's missing, or warmer than every band, is charged at the cautious rate.
pub fn Policy.rate_at(self, temperature: Celsius?) -> Rate {
  claim if temperature is none { result == @cautious_rate }
  claim if temperature is some(celsius) {
    every i in 0..@bands.size {
      if celsius <= @bands[i].up_to_celsius and (i == 0 or @bands[i - 1].up_to_celsius < celsius) {
        result == @bands[i].rate
      }
    }
  }

  claim if temperature is some(celsius) and @bands.all(band => band.up_to_celsius < celsius) {
    result == @cautious_rate
  }

  // No temperature costs more than a dead sensor does.
  claim result <= @cautious_rate

  celsius = temperature else return @cautious_rate
  band = @bands.first_where(band => celsius <= band.up_to_celsius) else return @cautious_rate
  band.rate
}

// How many grades this much exposure has cost, which is also the position of the present grade.
pub fn Policy.grades_lost(self, spent: Points) -> Size {
  claim result <= @grades.size
  claim every i in 0..@grades.size { (i < result) == (spent > @grades[i].limit) }

  @grades.find_where(grade => spent <= grade.limit) else @grades.size
}

// Returns none for fish that's past the last grade's limit.
pub fn Policy.grade(self, spent: Points) -> Grade? {
  // Fish is never sold as a grade whose limit it has passed, or as a worse one than it has earned.
  claim if result is some(given) { @grades.has(given) and spent <= given.limit }
  claim every grade in @grades {
    if spent <= grade.limit { result is some(given) and given.limit <= grade.limit }
  }

  @grades.get(@grades_lost(spent))
}

pub proof fn more_exposure_never_restores_a_grade(policy: Policy, before: Points, after: Points) {
  require before <= after

  claim policy.grades_lost(before) <= policy.grades_lost(after)
}
