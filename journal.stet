// Replays a trip's events, which may come from several logs and in any order.
pub module

part replays

import time { Timestamp }
import ./gradeclock { Factory, Ingredient, Origin, Product, Refusal }
import ./meter { Minute, Reading }
import ./outlook { Standing }
import ./policy { Celsius, Policy }

pub type Event =
  | reading(room: Text, temperature: Celsius?)
  | haul(lot: Text, room: Text)
  | move(lot: Text, room: Text)
  | repack(lot: Text, product: Product, room: Text, ingredients: List<Ingredient>)
  | add(lot: Text, ingredients: List<Ingredient>)
  | finish(lot: Text)
  | inspect(lot: Text, grade: Text)

pub data Entry { line: Size, time: Timestamp, event: Event }
pub data Refused { entry: Entry, reason: Refusal }

// The minute that a time falls in.
pub fn minute_of(time: Timestamp) -> Minute {
  claim result * 60 <= time.to_parts().0 < (result + 1) * 60

  time.moment().seconds().floor_div(60)
}

pub spec fn can_happen(ship: Factory, event: Event) -> Bool {
  match event {
    :reading(room, _) => ship.has_room(room)
    :haul(lot, room) => ship.has_room(room) and not ship.lots.has(lot)
    :move(lot, room) => ship.has_room(room) and ship.is_aboard(lot)
    :repack(lot, _, room, ingredients) =>
      ship.has_room(room) and not ship.lots.has(lot) and ship.can_mix(ingredients)
    :add(lot, ingredients) =>
      ship.is_aboard(lot) and ship.can_mix(ingredients) and ingredients.all(each => each.lot != lot)
    :finish(lot) => ship.is_aboard(lot)
    :inspect(lot, grade) => ship.is_aboard(lot) and ship.can_find(grade)
  }
}

// The mark that an event leaves. The factory's own methods claim the details.
pub spec fn has_happened(ship: Factory, event: Event, before: Factory) -> Bool {
  match event {
    :reading(room, temperature) => has_read(ship, room, temperature, before)
    :haul(lot, room) => ship.is_in(lot, room)
      and ship.changes_only(lot, before)
      and ship.lots.get(lot)?.origin == Origin { haul: lot, hauled_at: ship.now }
      and ship.spent(lot) == 0
    :move(lot, room) => ship.is_in(lot, room)
      and ship.changes_only(lot, before)
      and ship.has_record_of(lot, source: lot, before: before)
    :repack(lot, product, room, ingredients) => ship.is_in(lot, room)
      and ship.lots.get(lot)?.kind == product
      and has_taken_in(ship, lot, ingredients, before)
    :add(lot, ingredients) => has_taken_in(ship, lot, ingredients, before)
      and every room: Text { ship.is_in(lot, room) == before.is_in(lot, room) }
    :finish(lot) => ship.has_just_finished(lot, before) and ship.changes_only(lot, before)
    :inspect(lot, grade) =>
      ship.has_inspected(lot, grade, before) and ship.changes_only(lot, before)
  }
}

pub spec fn has_read(ship: Factory, room: Str, temperature: Celsius?, before: Factory) -> Bool {
  reading = Reading { taken_at: ship.now, temperature }
  ship.has_room(room) and ship.lots == before.lots and every i in 0..ship.meters.size {
    before.meters.get(i) is some(earlier)
      and ship.meters[i].total == earlier.total
      and if ship.policy.rooms[i].name == room {
        ship.meters[i].has_recorded(ship.policy, reading, earlier)
      } else {
        ship.meters[i] == earlier
      }
  }
}

pub spec fn has_taken_in(
  ship: Factory,
  lot: Str,
  ingredients: [Ingredient],
  before: Factory,
) -> Bool {
  ship.has_used_up(ingredients, before)
    and every each in ingredients { ship.spent(lot) >= before.spent(each.lot) }
    and (ship.has_record_of(lot, source: lot, before: before)
      or any each in ingredients { ship.has_record_of(lot, source: each.lot, before: before) })
    and ship.keeps_time_and_meters(before)
    and every other: Text {
      other == lot
        or gradeclock.uses_up(ingredients, other)
        or ship.lots.get(other) == before.lots.get(other)
    }
}

pub fn apply(edit ship: Factory, event: Event) fails Refusal {
  claim ship.now == old ship.now and ship.policy == old ship.policy
  claim if fails { identical(ship, old ship) }
  claim succeeds == can_happen(old ship, event)
  claim if succeeds { has_happened(ship, event, before: old ship) }

  match event {
    :reading(room, temperature) => ship.record_temperature(room, temperature)
    :haul(lot, room) => ship.haul(lot, room)
    :move(lot, room) => ship.move(lot, room)
    :repack(lot, product, room, ingredients) => ship.repack(lot, product, room, ingredients)
    :add(lot, ingredients) => ship.add(lot, ingredients)
    :finish(lot) => ship.finish(lot)
    :inspect(lot, grade) => ship.inspect(lot, grade)
  }
}

// Entries with the same time stay in the order they're given.
pub fn in_time_order(take entries: List<Entry>) -> List<Entry> {
  claim result.sorted((a, b) => a.time < b.time)
  claim keeps_ties(result, old entries, (a, b) => a.time < b.time)

  entries.sort_by(entry => entry.time)
  entries
}

// The factory as it stood at `until`.
pub fn replay(policy: Policy, take entries: List<Entry>, until: Timestamp) -> Factory
    fails Refused {
  claim never panics
  claim if succeeds { result.now == minute_of(until) and result.policy == policy }

  // It's what a running factory would be, if it had been told of each entry once, at its time.
  claim if succeeds {
    identical(state_at(policy, due(in_time_order(old entries), until), until), some(result))
  }

  claim if fails {
    state_at(policy, due(in_time_order(old entries), until), until) is none
  }

  // Sorting comes first, so that reports for different times are cut from the same list.
  var log = in_time_order(entries)
  log.retain(entry => entry.time <= until)

  var ship = Factory.new(policy, minute_of(log.first()?.time else until))
  spec start = ship
  prove log.sorted((a, b) => a.time < b.time)
  prove every entry in log { entry.time <= until }
  for i, entry in log {
    invariant identical(state_after(start, log[..i]), some(ship))
    invariant ship.now <= minute_of(log.get(i)?.time else until)

    ship.advance(minute_of(entry.time)) catch _ { panic("the entries are sorted") }
    apply(edit ship, entry.event) catch reason {
      proof a_refusal_is_final(start, log, i + 1)
      fail Refused { entry, reason }
    }
  }

  ship.advance(minute_of(until)) catch _ { panic("later entries were left out") }
  ship
}
