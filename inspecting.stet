// Inspections, which can cost a lot a grade that time and temperature alone would have left it.
part of gradeclock

// An inspection at the minute `at`, which found `lot` to be of `grade`.
pub data Inspection { lot: Text, grade: Text, at: Minute }

pub spec fn Factory.has_grade(self, name: Str) -> Bool {
  @policy.grades.any(grade => grade.name == name)
}

// An inspection can find whatever a report can call a lot.
pub spec fn Factory.can_find(self, grade: Str) -> Bool {
  @has_grade(grade) or grade == "below grade"
}

// How many grades are better than this one.
fn Factory.find_grade(self, name: Str) -> Size {
  if @policy.grades.find_where(grade => grade.name == name) is some(position) { return position }
  if name != below_grade { fail Refusal.unknown_grade(name) }
  @policy.grades.size
}

// The lot keeps its room, its haul and its minutes. If it had a better grade than `grade`, it's now
// just over the limit of the grade before that. Otherwise it's as it was, and if it had lost that
// grade, the inspection has been noted. Unless it's one of the policy's, "below grade" comes after
// them all, and can't be lost.
pub spec fn Factory.has_inspected(self, name: Str, grade: Str, before: Factory) -> Bool {
  lot = @lots.get(name) else return false
  earlier = before.lots.get(name) else return false
  (grades, had) = (@policy.grades, before.spent(name))
  lot.origin == earlier.origin
    and @missing(name) == before.missing(name)
    and lot.place is :aboard(visit)
    and earlier.place is :aboard(earlier_visit)
    and visit.room == earlier_visit.room
    and lot.carried.inspection_points.units - earlier.carried.inspection_points.units
      == @spent(name) - had
    and any i in 0..=grades.size {
      (if i < grades.size { grades[i].name == grade } else { not @has_grade(grade) })
        and (if i > 0 and had <= grades[i - 1].limit.units {
          @spent(name) == grades[i - 1].limit.units + 1
        } else {
          lot == earlier and @arrivals == before.arrivals
        })
        and if i < grades.size and had > grades[i].limit.units {
          @overruled == before.overruled + [Inspection { lot: name, grade, at: @now }]
        } else {
          @overruled == before.overruled
        }
    }
}

// Gives a lot the grade that it was found to have, with the least exposure that gives that grade. A
// lost grade never comes back, so finding a better one is only noted in `overruled`.
pub fn Factory.inspect(edit self, name: Str, grade: Str) fails Refusal {
  claim succeeds == ((old self).is_aboard(name) and @can_find(grade))
  claim if fails {
    identical(self, old self)
  } else {
    @has_inspected(name, grade, before: old self)
  }

  // The next two claims follow from `has_inspected`, and are kept to say plainly what it's for.
  // The fish can't then be sold as better than it was found, and the inspection doesn't cost it the
  // grade that was found. Factory itself claims that no exposure goes down.
  claim if succeeds and @has_grade(grade) {
    any found in @policy.grades {
      found.name == grade
        and (@spent(name) <= found.limit.units) == ((old self).spent(name) <= found.limit.units)
        and every better in @policy.grades {
          if better.limit < found.limit { @spent(name) > better.limit.units }
        }
    }
  }

  // Fish that's found to be below grade can't be sold as any grade.
  claim if succeeds and not @has_grade(grade) {
    every each in @policy.grades { @spent(name) > each.limit.units }
  }

  // No other lot changes, even one that was made from this one, and nor does its path.
  claim @changes_only(name, before: old self)
  claim (old @arrivals).is_prefix_of(@arrivals)
  claim @keeps_hauls_and_mixes(before: old self)

  (lot, visit) = @find_aboard(name)
  before = @exposure_of(lot)
  (found, present) = (@find_grade(grade), @policy.grades_lost(before.points))
  if found < present { @overruled.push(Inspection { lot: name, grade, at: @now }) }
  if found <= present { return }

  added = @policy.grades[found - 1].limit + 0.0001 - before.points
  after = before.plus(Exposure { points: added, inspection_points: added })

  // The inspection is a step of its own, and then the fish arrives again in the same room.
  here = Arrival { lot: name, room: visit.room, at: @now, carried: before, previous: lot.arrival }
  inspection = add_step(edit @arrivals, Arrival { ..here, is_inspection: true })
  again = Arrival { ..here, carried: after, previous: inspection }
  @lots[name] = arrive(edit @arrivals, @meters, again, lot.kind, lot.origin)
}
