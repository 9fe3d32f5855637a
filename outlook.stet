// Each lot's present grade, and when it will lose it.
pub module

import ./gradeclock { Factory, Kind, Origin }
import ./meter { Exposure }
import ./policy { Celsius, Grade, Points, Policy, Rate, Room }

pub data Standing {
  lot: Text,
  kind: Kind,
  origin: Origin,
  exposure: Exposure,
  grade: Grade?,       // This is none past the last grade's limit.
  room: Room? = none,  // This is none for a finished lot.
  temperature: Celsius? = none,
  minutes_to_drop: Int? = none,
}

// The minutes until a grade is lost at a steady rate, or none if that never happens.
pub fn minutes_to_drop(policy: Policy, spent: Points, rate: Rate) -> Int? {
  claim (result is none) == (rate == 0 or policy.grade(spent) is none)

  // The grade is gone after that many minutes, and not a minute sooner.
  claim if result is some(minutes) and policy.grade(spent) is some(grade) {
    spent.units + rate.units * (minutes - 1)
      <= grade.limit.units
      < spent.units + rate.units * minutes
  }

  grade = try policy.grade(spent)
  if rate == 0 { return none }
  (grade.limit - spent).units / rate.units + 1
}

// The forecast assumes that the lot stays in its room, and that the room's rate stays as it is.
pub fn standing(ship: Factory, name: Str) -> Standing {
  require ship.lots.has(name)
  claim result.lot == name and is_accurate(ship, result)

  lot = ship.lots[name]
  exposure = ship.exposure(name) else panic("every lot has an exposure")
  grade = ship.policy.grade(exposure.points)
  var found = Standing { lot: name, kind: lot.kind, origin: lot.origin, exposure, grade }
  if lot.place is :aboard(visit) {
    found.room = ship.policy.rooms[visit.room]
    found.temperature = ship.meters[visit.room].temperature(ship.policy, ship.now)
    rate = ship.policy.rate_at(found.temperature)
    found.minutes_to_drop = minutes_to_drop(ship.policy, exposure.points, rate)
  }

  found
}

pub spec fn is_accurate(ship: Factory, shown: Standing) -> Bool {
  lot = ship.lots.get(shown.lot) else return false
  spent = shown.exposure.points
  end = if lot.place is :finished(at) { at } else { ship.now }
  spent.units == ship.spent(shown.lot)
    and shown.kind == lot.kind
    and shown.origin == lot.origin
    and shown.exposure.counted() == end - lot.origin.hauled_at
    and shown.exposure.missing_minutes == ship.missing(shown.lot)
    and shown.grade == ship.policy.grade(spent)
    and match lot.place {
      :finished(_) =>
        shown.room is none and shown.temperature is none and shown.minutes_to_drop is none
      :aboard(visit) => shown.room == ship.policy.rooms[visit.room]
        and shown.temperature == ship.meters[visit.room].temperature_in(ship.policy, ship.now)
        and shown.minutes_to_drop
          == minutes_to_drop(ship.policy, spent, ship.policy.rate_at(shown.temperature))
    }
}

// Every lot is at one of these stages.
pub type Stage = waiting | stored | finished

pub fn stage_of(ship: Factory, name: Str) -> Stage {
  require ship.lots.has(name)
  claim (result == :finished) == not ship.is_aboard(name)

  // Only a freezer or the hold takes fish that's aboard off the waiting list.
  claim (result == :stored) == any room in ship.policy.rooms {
    ship.is_in(name, room.name) and room.zone is :freezer | :hold
  }

  :aboard(visit) = ship.lots[name].place else return :finished
  match ship.policy.rooms[visit.room].zone {
    :deck => :waiting
    :freezer | :hold => :stored
  }
}

// The lots at a stage, with the first to drop a grade at the front. Lots that won't drop come last,
// and ties stay in the order that the lots were made.
pub fn first_to_drop(ship: Factory, stage: Stage) -> List<Standing> {
  claim never panics
  claim every shown in result {
    is_accurate(ship, shown) and stage_of(ship, shown.lot) == stage
  }

  // No lot is left off the list, or listed behind one that can wait longer.
  claim every name, _ in ship.lots {
    if stage_of(ship, name) == stage {
      any shown in result { shown.lot == name }
    }
  }

  claim every j in 0..result.size {
    every i in 0..j {
      if result[j].minutes_to_drop is some(later) {
        result[i].minutes_to_drop is some(sooner) and sooner <= later
      }
    }
  }

  // No lot is listed twice, and a tie is in the order of the factory's lots.
  claim every j in 0..result.size {
    every i in 0..j { result[i].lot != result[j].lot }
  }

  claim every j in 0..result.size {
    every i in 0..j {
      if result[i].minutes_to_drop == result[j].minutes_to_drop {
        appears_before(ship.lots.keys(), result[i].lot, result[j].lot)
      }
    }
  }

  var standings = List<Standing>()
  for name, _ in ship.lots {
    // No name is listed before its turn, so none is listed twice.
    invariant every shown in standings { not _rest.has(shown.lot) }
    invariant standings.all_distinct(shown => shown.lot)

    if stage_of(ship, name) == stage { standings.push(standing(ship, name)) }
  }

  standings.sort_by(each => (each.minutes_to_drop is none, each.minutes_to_drop else 0))
  standings
}
