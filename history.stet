// How a lot came by its grade, where its fish came from, and where it went.
pub module

import ./gradeclock { Arrival, Factory, Origin }
import ./meter { Exposure, Minute }
import ./outlook { Standing }
import ./policy { Celsius, Grade, Points, Policy }
import ./tracing { reaches }

// The minutes of `from..to`, which were all charged to one lot in one room. An inspection that
// changed the exposure is a stay too, and has no minutes.
pub data Stay {
  from: Minute,
  to: Minute,
  lot: Text,
  room: Text,
  warmest: Celsius?,   // This is none if no minute had a temperature.
  exposure: Exposure,  // This is the stay's own.
  total: Points,       // This is the whole path's, at the stay's end.
  is_inspection: Bool = false,
}

// `at` is the first whole minute at which the path's total was above the grade's limit. The lot and
// the room are those of the minute that took it over. If an inspection did, all three are its own.
pub data Loss { grade: Grade, at: Minute, lot: Text, room: Text }

pub data History {
  at: Minute,
  standing: Standing,
  stays: List<Stay>,
  losses: List<Loss>,
  made_from: List<Origin>,
  went_into: List<Standing>,  // This includes the lots that are used up or finished.
}

// The stays run from `from` to `to` with no gap or overlap. Each has counted its own minutes, and
// has added its own points to the total. An inspection has points and no minutes, and any other
// stay has at least one minute.
pub spec fn are_unbroken(stays: [Stay], from: Int, to: Int) -> Bool {
  (if stays.last() is some(last) { last.to == to } else { from == to })
    and every i in 0..stays.size {
      stay = stays[i]
      (if stay.is_inspection {
        stay.exposure.is_marked_up_from(Exposure {})
      } else {
        stay.from < stay.to and stay.exposure.inspection_points == 0
      })
        and stay.exposure.counted() == stay.to - stay.from
        and if i == 0 {
          stay.from == from and stay.total == stay.exposure.points
        } else {
          stay.from == stays[i - 1].to
            and stay.total.units == stays[i - 1].total.units + stay.exposure.points.units
        }
    }
}

pub spec fn add_up_to(stays: [Stay], exposure: Exposure) -> Bool {
  stays.sum(stay => stay.exposure.points.units) == exposure.points.units
    and stays.sum(stay => stay.exposure.measured_minutes) == exposure.measured_minutes
    and stays.sum(stay => stay.exposure.missing_minutes) == exposure.missing_minutes
    and stays.sum(stay => stay.exposure.inspection_points.units) == exposure.inspection_points.units
    and (stays.last()?.total else 0) == exposure.points
}

// The losses are of just the grades whose limits `spent` is above, best first.
pub spec fn are_all_lost(losses: [Loss], policy: Policy, spent: Points) -> Bool {
  losses.size <= policy.grades.size and every i in 0..policy.grades.size {
    if spent > policy.grades[i].limit {
      i < losses.size and losses[i].grade == policy.grades[i]
    } else {
      i >= losses.size
    }
  }
}

spec fn is_stay_until(start: Arrival, at: Int, exposure: Exposure) -> Bool {
  (start.is_inspection or start.at < at) and start.leads_to(at, exposure)
}

spec fn is_followed_by(start: Arrival, next: Arrival) -> Bool {
  is_stay_until(start, next.at, next.carried)
    and (start.lot != next.lot
      or start.room != next.room
      or start.is_inspection
      or next.is_inspection)
}

fn are_one_stay(a: Arrival, b: Arrival) -> Bool {
  a.lot == b.lot and a.room == b.room and not a.is_inspection and not b.is_inspection
}

// The arrivals that begin a lot's stays, in order. Its path runs on to `end`.
fn stay_starts(ship: Factory, name: Str, end: Minute) -> List<Arrival> {
  proved require ship.exposure(name) is some(whole)
    and end == ship.lots[name].origin.hauled_at + whole.counted()
  spec exposure = ship.exposure(name) else Exposure {}
  claim (result.first()?.carried else exposure) == Exposure {}
  claim (result.first()?.at else end) == ship.lots[name].origin.hauled_at
  claim every i in 1..result.size { is_followed_by(result[i - 1], result[i]) }
  claim if result.last() is some(last) { is_stay_until(last, end, exposure) }

  var starts = List<Arrival>(), next: Size? = ship.lots[name].arrival
  while next is some(position) {
    spec at = starts.last()?.at else end
    spec carried = starts.last()?.carried else exposure

    invariant at == ship.lots[name].origin.hauled_at + carried.counted()
    invariant if next is some(earlier) {
      earlier < ship.arrivals.size and ship.arrivals[earlier].leads_to(at, carried)
    } else {
      carried == Exposure {}
    }

    invariant every i in 1..starts.size { is_followed_by(starts[i], starts[i - 1]) }
    invariant if starts.first() is some(last) { is_stay_until(last, end, exposure) }

    arrival = ship.arrivals[position]
    next = arrival.previous

    // A visit that was charged no minute isn't a stay, and doesn't split one.
    if not arrival.is_inspection and arrival.at == (starts.last()?.at else end) { continue }
    if starts.last() is some(later) and are_one_stay(arrival, later) { _ = starts.pop() }
    starts.push(arrival)
  }

  starts.reverse()
  starts
}

// The stays of a lot's worst fish, from its haul until now, or until the lot was finished, and the
// grades that it lost in them.
fn path(ship: Factory, name: Str) -> (List<Stay>, List<Loss>) {
  claim ship.exposure(name) is some(whole)
    and are_unbroken(
      result.0,
      ship.lots[name].origin.hauled_at,
      ship.lots[name].origin.hauled_at + whole.counted(),
    )
    and add_up_to(result.0, whole)
    and are_all_lost(result.1, ship.policy, whole.points)

  lot = ship.lots[name]
  end = if lot.place is :finished(at) { at } else { ship.now }
  exposure = ship.exposure(name) else panic("every lot has an exposure")
  starts = stay_starts(ship, name, end)

  var stays = List<Stay>(), losses = List<Loss>()
  for i, start in starts {
    spec so_far = starts.get(i)?.carried else exposure

    invariant are_unbroken(stays, lot.origin.hauled_at, starts.get(i)?.at else end)
    invariant add_up_to(stays, so_far)
    invariant are_all_lost(losses, ship.policy, so_far.points)

    (to, spent) = if starts.get(i + 1) is some(next) {
      (next.at, next.carried)
    } else {
      (end, exposure)
    }

    room = ship.policy.rooms[start.room].name
    room_meter = ship.meters[start.room]
    stays.push(Stay {
      from: start.at,
      to,
      lot: start.lot,
      room,
      warmest: room_meter.warmest(start.at, to),
      exposure: spent.minus(start.carried),
      total: spent.points,
      is_inspection: start.is_inspection,
    })

    for grade in ship.policy.grades[losses.size..ship.policy.grades_lost(spent.points)] {
      allowance = grade.limit - start.carried.points
      at = if start.is_inspection {
        start.at
      } else {
        room_meter.overspent_at(ship.policy, start.at, to, allowance)
          else panic("a room's spells cost what its meter charged")
      }

      losses.push(Loss { grade, at, lot: start.lot, room })
    }
  }

  (stays, losses)
}

// A lot's history up to the present minute, or none if there's no such lot.
pub fn of(ship: Factory, name: Str) -> History? {
  claim (result is not none) == ship.lots.has(name)

  // A history agrees exactly with the report.
  claim if result is some(past) {
    past.at == ship.now and past.standing == outlook.standing(ship, name)
  }

  claim if result is some(past) {
    end = if ship.lots[name].place is :finished(at) { at } else { ship.now }
    are_unbroken(past.stays, past.standing.origin.hauled_at, end)
      and add_up_to(past.stays, past.standing.exposure)
      and are_all_lost(past.losses, ship.policy, past.standing.exposure.points)
  }

  // A trace leaves out no lot that the fish reached, and names none that it didn't.
  claim if result is some(past) {
    past.made_from == ship.hauls.filter(each => reaches(ship.mixes, each.haul, name))
  }

  claim if result is some(past) {
    past.went_into.map(shown => shown.lot)
        == ship.lots.keys().filter(each => reaches(ship.mixes, name, each) and each != name)
      and every shown in past.went_into { outlook.is_accurate(ship, shown) }
  }

  if not ship.lots.has(name) { return none }
  (stays, losses) = path(ship, name)
  History {
    at: ship.now,
    standing: outlook.standing(ship, name),
    stays,
    losses,
    made_from: tracing.made_from(ship, name),
    went_into: tracing.went_into(ship, name).map(lot => outlook.standing(ship, lot)),
  }
}

// Another lot is made from a haul exactly when that haul went into it.
pub proof fn the_two_traces_agree(ship: Factory, haul: Text, lot: Text) {
  require ship.lots.get(haul)?.kind == :haul and lot != haul
  claim if of(ship, haul) returns some(of_haul) and of(ship, lot) returns some(of_lot) {
    of_lot.made_from.any(each => each.haul == haul)
      == of_haul.went_into.any(shown => shown.lot == lot)
  }
}
