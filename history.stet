// How a lot came by its grade.
pub module

import ./gradeclock { Arrival, Factory }
import ./meter { Exposure, Minute }
import ./policy { Celsius, Points }

// The minutes of `from..to`, which were all charged to one lot in one room.
pub data Stay {
  from: Minute,
  to: Minute,
  lot: Text,
  room: Text,
  warmest: Celsius?,   // This is none if every minute was missing.
  exposure: Exposure,  // This is the stay's own.
  total: Points,       // This is the whole path's, at the stay's end.
}

// The arrivals that begin the stays of a path, in order. The path's last step is at position
// `last`, and it runs on to `end`.
fn stay_starts(arrivals: [Arrival], last: Size, end: Minute) -> List<Arrival> {
  var starts = List<Arrival>(), next: Size? = last
  while next is some(position) {
    arrival = arrivals[position]
    next = arrival.previous

    // A visit that was charged no minute isn't a stay, and doesn't split one.
    if arrival.at == (starts.last()?.at else end) { continue }
    if starts.last() is some(later) and later.lot == arrival.lot and later.room == arrival.room {
      _ = starts.pop()
    }

    starts.push(arrival)
  }

  starts.reverse()
  starts
}

// The stays of a lot's worst fish, from its haul until now, or until the lot was finished.
fn path(ship: Factory, name: Str) -> List<Stay> {
  lot = ship.lots[name]
  end = if lot.place is :finished(at) { at } else { ship.now }
  exposure = ship.exposure(name) else panic("every lot has an exposure")
  starts = stay_starts(ship.arrivals, lot.arrival, end)

  var stays = List<Stay>()
  for i, start in starts {
    (to, spent) = if starts.get(i + 1) is some(next) {
      (next.at, next.carried)
    } else {
      (end, exposure)
    }

    room = ship.policy.rooms[start.room].name
    room_meter = ship.meters[start.room]
    stays.push(Stay {
      from: start.at,
      to,
      lot: start.lot,
      room,
      warmest: room_meter.warmest(start.at, to),
      exposure: spent.minus(start.carried),
      total: spent.points,
    })
  }

  stays
}
