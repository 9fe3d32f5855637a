// Laws about a room's readings that take several calls to state. Only proved.stet imports this.
import ./gradeclock { Factory }
import ./meter { Minute, Summary, plausible }
import ./policy { Celsius, Policy }

// No temperature costs more than the one at `position`, and none after it costs as much.
spec fn is_last_costliest(policy: Policy, given: [Celsius?], position: Int) -> Bool {
  some(some(celsius)) = given.get(position) else return false
  every i in 0..given.size {
    given[i] is none
      or if i > position {
        policy.rate_at(given[i]) < policy.rate_at(celsius)
      } else {
        policy.rate_at(given[i]) <= policy.rate_at(celsius)
      }
  }
}

spec fn sums_up(summary: Summary, policy: Policy, given: [Celsius?]) -> Bool {
  last = given.last() else return false
  (summary.sensor == :failed) == (last is none)
    and (summary.sensor == :working) == not given.has(none)
    and if summary.costliest is none {
      every each in given { each is none }
    } else {
      any i in 0..given.size {
        given[i] == summary.costliest and is_last_costliest(policy, given, i)
      }
    }
}

// Tells a factory of all of a room's readings for the present minute, whatever came in earlier
// ones. Returns the room's temperature in `minute`, if no further reading comes.
pub fn temperature_after(
  edit ship: Factory,
  room: Size,
  given: [Celsius?],
  minute: Minute,
) -> Celsius? {
  require room < ship.meters.size and given.size > 0 and minute >= ship.now
  require if ship.meters[room].latest is some(earlier) { earlier.taken_at < ship.now }
  spec readings = given.map(each => plausible(each))
  claim never panics

  // It's missing in the minute of a failure, if the sensor never came back, or once the readings
  // have run out. At any other time, it's the minute's costliest.
  claim (result is none)
    == ((minute == ship.now and readings.has(none))
      or readings[given.size - 1] is none
      or minute >= ship.now + ship.policy.reading_lasts_minutes)
  claim result is none or any i in 0..given.size {
    readings[i] == result and is_last_costliest(ship.policy, readings, i)
  }

  // A minute in which the sensor failed is charged at the cautious rate, and a cold reading never
  // hides a costlier temperature from the same minute.
  claim if minute == ship.now and readings.has(none) {
    ship.policy.rate_at(result) == ship.policy.cautious_rate
  }

  claim every each in readings {
    each is none or ship.policy.rate_at(result) >= ship.policy.rate_at(each)
  }

  name = ship.policy.rooms[room].name
  for i, temperature in given {
    invariant if i == 0 {
      ship.meters[room] == (old ship.meters)[room]
    } else {
      ship.meters[room].latest is some(latest)
        and latest.taken_at == ship.now
        and sums_up(latest, ship.policy, readings[..i])
    }

    ship.record_temperature(name, temperature) catch _ { panic("the room is the policy's") }
  }

  ship.meters[room].temperature(ship.policy, minute)
}

// A reading below -100 °C leaves a factory just as an empty one does, so no later report or history
// can tell them apart.
pub fn too_cold_is_as_empty(ship: Factory, room: Str, celsius: Celsius) -> ProofOnly<Bool> {
  require celsius < -100
  claim if ship.has_room(room) { succeeds and result }

  var too_cold = copy ship, empty = copy ship
  too_cold.record_temperature(room, celsius)
  empty.record_temperature(room, none)
  proof_only(identical(too_cold, empty))
}
