// Inspections, which can cost a lot a grade that time and temperature alone would have left it.
part of gradeclock

// An inspection at the minute `at`, which found `lot` to be of `grade`.
pub data Inspection { lot: Text, grade: Text, at: Minute }

pub spec fn Factory.has_grade(self, name: Str) -> Bool {
  @policy.grades.any(grade => grade.name == name)
}

fn Factory.find_grade(self, name: Str) -> Size {
  @policy.grades.find_where(grade => grade.name == name) else fail Refusal.unknown_grade(name)
}

// Gives a lot the grade that it was found to have, with the least exposure that gives that grade. A
// lost grade never comes back, so finding a better one is only noted in `overruled`.
pub fn Factory.inspect(edit self, name: Str, grade: Str) fails Refusal {
  (lot, stay) = @find_aboard(name)
  before = @exposure_of(lot)
  (found, present) = (@find_grade(grade), @policy.grades_lost(before.points))
  if found < present { @overruled.push(Inspection { lot: name, grade, at: @now }) }
  if found <= present { return }

  added = @policy.grades[found - 1].limit + 0.0001 - before.points
  carried = before.plus(Exposure { points: added, inspection_points: added })
  step = Arrival { lot: name, room: stay.room, at: @now, carried: before, previous: lot.arrival }
  @arrivals.push(Arrival { ..step, is_inspection: true })
  @arrivals.push(Arrival { ..step, carried, previous: @arrivals.size - 1 })
  @lots[name] = Lot { ..lot, carried, place: @entering(stay.room), arrival: @arrivals.size - 1 }
}
