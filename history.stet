// How a lot came by its grade, where its fish came from, and where it went.
pub module

import ./gradeclock { Arrival, Factory, Origin }
import ./meter { Exposure, Minute }
import ./outlook { Standing }
import ./policy { Celsius, Grade, Points }
import ./tracing { reaches }

// The minutes of `from..to`, which were all charged to one lot in one room.
pub data Stay {
  from: Minute,
  to: Minute,
  lot: Text,
  room: Text,
  warmest: Celsius?,   // This is none if every minute was missing.
  exposure: Exposure,  // This is the stay's own.
  total: Points,       // This is the whole path's, at the stay's end.
}

// `at` is the first whole minute at which the path's total was above the grade's limit. The lot and
// the room are those of the minute that took it over.
pub data Loss { grade: Grade, at: Minute, lot: Text, room: Text }

pub data History {
  at: Minute,
  standing: Standing,
  stays: List<Stay>,
  losses: List<Loss>,
  made_from: List<Origin>,
  went_into: List<Standing>,  // This includes the lots that are used up or finished.
}

// The arrivals that begin the stays of a path, in order. The path's last step is at position
// `last`, and it runs on to `end`.
fn stay_starts(arrivals: [Arrival], last: Size, end: Minute) -> List<Arrival> {
  var starts = List<Arrival>(), next: Size? = last
  while next is some(position) {
    arrival = arrivals[position]
    next = arrival.previous

    // A visit that was charged no minute isn't a stay, and doesn't split one.
    if arrival.at == (starts.last()?.at else end) { continue }
    if starts.last() is some(later) and later.lot == arrival.lot and later.room == arrival.room {
      _ = starts.pop()
    }

    starts.push(arrival)
  }

  starts.reverse()
  starts
}

// The stays of a lot's worst fish, from its haul until now, or until the lot was finished, and the
// grades that it lost in them.
fn path(ship: Factory, name: Str) -> (List<Stay>, List<Loss>) {
  lot = ship.lots[name]
  end = if lot.place is :finished(at) { at } else { ship.now }
  exposure = ship.exposure(name) else panic("every lot has an exposure")
  starts = stay_starts(ship.arrivals, lot.arrival, end)

  var stays = List<Stay>(), losses = List<Loss>()
  for i, start in starts {
    (to, spent) = if starts.get(i + 1) is some(next) {
      (next.at, next.carried)
    } else {
      (end, exposure)
    }

    room = ship.policy.rooms[start.room].name
    room_meter = ship.meters[start.room]
    stays.push(Stay {
      from: start.at,
      to,
      lot: start.lot,
      room,
      warmest: room_meter.warmest(start.at, to),
      exposure: spent.minus(start.carried),
      total: spent.points,
    })

    for grade in ship.policy.grades[losses.size..ship.policy.grades_lost(spent.points)] {
      allowance = grade.limit - start.carried.points
      at = room_meter.overspent_at(ship.policy, start.at, to, allowance)
        else panic("a room's spells cost what its meter charged")
      losses.push(Loss { grade, at, lot: start.lot, room })
    }
  }

  (stays, losses)
}

// A lot's history up to the present minute, or none if there's no such lot.
pub fn of(ship: Factory, name: Str) -> History? {
  claim (result is not none) == ship.lots.has(name)

  // A trace leaves out no lot that the fish reached, and names none that it didn't.
  claim if result is some(past) {
    past.made_from == ship.hauls.filter(each => reaches(ship.mixes, each.haul, name))
  }

  claim if result is some(past) {
    past.went_into.map(shown => shown.lot)
        == ship.lots.keys().filter(each => reaches(ship.mixes, name, each) and each != name)
      and every shown in past.went_into { outlook.is_accurate(ship, shown) }
  }

  if not ship.lots.has(name) { return none }
  (stays, losses) = path(ship, name)
  History {
    at: ship.now,
    standing: outlook.standing(ship, name),
    stays,
    losses,
    made_from: tracing.made_from(ship, name),
    went_into: tracing.went_into(ship, name).map(lot => outlook.standing(ship, lot)),
  }
}

// Another lot is made from a haul exactly when that haul went into it.
pub proof fn the_two_traces_agree(ship: Factory, haul: Text, lot: Text) {
  require ship.lots.get(haul)?.kind == :haul and lot != haul
  claim if of(ship, haul) returns some(of_haul) and of(ship, lot) returns some(of_lot) {
    of_lot.made_from.any(each => each.haul == haul)
      == of_haul.went_into.any(shown => shown.lot == lot)
  }
}
