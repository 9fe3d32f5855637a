// Replays a trip's events, which may come from several logs and in any order.
import time { Timestamp }
import ./factory { Factory, Ingredient, Product, Refusal }
import ./meter { Minute }
import ./policy { Celsius, Policy }

pub type Event =
  | reading(room: Text, temperature: Celsius?)
  | haul(lot: Text, room: Text)
  | move(lot: Text, room: Text)
  | repack(lot: Text, product: Product, room: Text, ingredients: List<Ingredient>)
  | add(lot: Text, ingredients: List<Ingredient>)
  | finish(lot: Text)

pub data Entry { line: Size, time: Timestamp, event: Event }
pub data Refused { entry: Entry, reason: Refusal }

// The minute that a time falls in.
pub fn minute_of(time: Timestamp) -> Minute { time.moment().seconds().floor_div(60) }

pub fn apply(edit ship: Factory, event: Event) {
  match event {
    :reading(room, temperature) => ship.record_temperature(room, temperature)
    :haul(lot, room) => ship.haul(lot, room)
    :move(lot, room) => ship.move(lot, room)
    :repack(lot, product, room, ingredients) => ship.repack(lot, product, room, ingredients)
    :add(lot, ingredients) => ship.add(lot, ingredients)
    :finish(lot) => ship.finish(lot)
  }
}

// The factory as it stood at `until`. Entries with the same time apply in the order they're given.
pub fn replay(policy: Policy, take entries: List<Entry>, until: Timestamp) -> Factory {
  claim if succeeds { result.now == minute_of(until) }

  entries.retain(entry => entry.time <= until)
  entries.sort_by(entry => entry.time)

  var ship = Factory.new(policy, minute_of(entries.first()?.time else until))
  for entry in entries {
    ship.advance(minute_of(entry.time)) catch _ { panic("the entries are sorted") }
    apply(edit ship, entry.event) catch reason { fail Refused { entry, reason } }
  }

  ship.advance(minute_of(until)) catch _ { panic("later entries were left out") }
  ship
}
