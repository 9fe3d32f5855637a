// Follows every lot of fish through the ship. Tell a Factory what happens in the order that it
// happens. Only `advance` charges for time, and everything else takes place at the present minute.
pub module

part inspecting, mixing

import ./meter { Exposure, Meter, Minute, Reading }
import ./policy { Celsius, Points, Policy, below_grade }

pub type Kind = haul | batch | block | pallet
pub type Product = Kind where it != :haul

// A lot that goes into a mix. Unless it's used up, the rest of it stays where it is.
pub data Ingredient { lot: Text, is_used_up: Bool }

// One repack or add, in which `lot` received fish from each of `sources`.
pub data Mix { lot: Text, sources: List<Text> }

// A lot's time in its present room, which is given as a position in the policy's rooms. It owes
// whatever the room's meter has added since `meter_on_entry`.
pub data Visit { room: Size, meter_on_entry: Exposure }
pub type Place = aboard(Visit) | finished(at: Minute)

// The haul that a lot's minutes are counted from.
pub data Origin { haul: Text, hauled_at: Minute }

// A step on the path of some fish, which came to be in `lot` and `room` having spent `carried`.
// `previous` is the position of the step before it, or none if the fish had just been hauled. So
// lots that have a past in common share its steps. An inspection that changes the exposure is a
// step of no minutes, and the fish arrives again after it.
pub data Arrival {
  lot: Text,
  room: Size,
  at: Minute,
  carried: Exposure,
  previous: Size?,
  is_inspection: Bool = false,
}

// `carried` is what the lot had spent when it came to this place. `arrival` is the position of its
// worst fish's latest step, in the factory's arrivals.
pub data Lot { kind: Kind, origin: Origin, carried: Exposure, place: Place, arrival: Size }

pub type Refusal =
  | in_the_past
  | unknown_room(Text)
  | unknown_lot(Text)
  | lot_is_finished(Text)
  | name_is_taken(Text)
  | no_ingredients
  | named_twice(Text)
  | unknown_grade(Text)

pub Refusal is Shown {
  fn text(self) -> Text {
    match self {
      :in_the_past => "that time has already been counted"
      :unknown_room(name) => "the policy has no room called {name}"
      :unknown_lot(name) => "there's no lot called {name} at that time"
      :lot_is_finished(name) => "{name} was already used up or finished"
      :name_is_taken(name) => "the name {name} has been used before"
      :no_ingredients => "a mix needs at least one ingredient"
      :named_twice(name) => "{name} is named twice"
      :unknown_grade(name) => "the policy has no grade called {name}"
    }
  }
}

// Finished lots are kept, so that a name can't come back with a clean record. The arrivals, hauls
// and mixes are kept for the lots' histories, each in the order that they happened. `overruled`
// has the inspections that found a grade which their lot had already lost.
pub type Factory {
  pub readonly policy: Policy,
  pub readonly now: Minute,
  pub readonly lots: Map<Text, Lot>,
  pub readonly meters: List<Meter>,
  pub readonly arrivals: List<Arrival> = [],
  pub readonly hauls: List<Origin> = [],
  pub readonly mixes: List<Mix> = [],
  pub readonly overruled: List<Inspection> = [],
}
  claim @meters.size == @policy.rooms.size
  // Every minute since hauling is counted exactly once.
  claim every _, lot in @lots { lot.is_fully_counted(@meters, @now) }
  // Whatever its path, a lot has paid for its missing minutes, and for no more than it has counted
  // and inspections have added.
  claim every _, lot in @lots { lot.is_fairly_charged(@meters, @policy) }
  // A meter has run for no longer than the calendar has, so no sum overflows.
  claim every meter in @meters { meter.is_possible_at(@now, @policy) }
  // Each step of a path follows on from the one before it, and each lot from its latest step.
  claim are_linked(@arrivals)
  claim every _, lot in @lots { lot.follows_its_arrival(@arrivals) }
  // The hauls are just the lots of that kind, each once and in the order hauled.
  claim every name: Text {
    @hauls.any(each => each.haul == name) == (@lots.get(name)?.kind == :haul)
  }
  claim every each in @hauls { each.hauled_at <= @now }
  claim are_in_order_hauled(@hauls)
  claim every mix in @mixes { @lots.has(mix.lot) }
  // No lot is forgotten, and its exposure never goes down.
  claim every pub method {
    @policy == old @policy
      and every name, _ in old @lots { @lots.has(name) and @spent(name) >= (old self).spent(name) }
  }
  // A lot never changes its kind, and a finished one never changes at all.
  claim every pub method {
    every name, lot in old @lots {
      @lots.get(name) is some(kept)
        and kept.kind == lot.kind
        and (lot.place is :aboard(_) or kept == lot)
    }
  }
  // The lots stay in the order that they were made.
  claim every pub method { (old @lots).keys().is_prefix_of(@lots.keys()) }

// Having spent `exposure` by the minute `at`, the fish has paid once for each minute since it
// arrived. If the step is an inspection, it has paid for that alone.
pub spec fn Arrival.leads_to(self, at: Int, exposure: Exposure) -> Bool {
  exposure.counted() - @carried.counted() == at - @at
    and if @is_inspection {
      exposure.is_marked_up_from(@carried)
    } else {
      exposure.goes_on_from(@carried)
    }
}

pub spec fn are_linked(arrivals: [Arrival]) -> Bool {
  every i in 0..arrivals.size {
    arrival = arrivals[i]
    if arrival.previous is some(previous) {
      previous < i and arrivals[previous].leads_to(arrival.at, arrival.carried)
    } else {
      arrival.carried == Exposure {}
    }
  }
}

spec fn Lot.follows_its_arrival(self, arrivals: [Arrival]) -> Bool {
  arrivals.get(@arrival) is some(latest)
    and not latest.is_inspection
    and latest.leads_to(@origin.hauled_at + @carried.counted(), @carried)
}

pub spec fn are_in_order_hauled(hauls: [Origin]) -> Bool {
  every j in 0..hauls.size {
    every i in 0..j {
      hauls[i].haul != hauls[j].haul and hauls[i].hauled_at <= hauls[j].hauled_at
    }
  }
}

spec fn Lot.is_fully_counted(self, meters: [Meter], now: Int) -> Bool {
  match @place {
    :finished(at) => @carried.counted() == at - @origin.hauled_at
    :aboard(visit) => visit.room < meters.size
      and @carried.counted() + meters[visit.room].total.counted() - visit.meter_on_entry.counted()
        == now - @origin.hauled_at
  }
}

spec fn Lot.is_fairly_charged(self, meters: [Meter], policy: Policy) -> Bool {
  @carried.is_fair(policy)
    and if @place is :aboard(visit) {
      meters.get(visit.room) is some(meter)
        and visit.meter_on_entry.is_fair_since(Exposure {}, policy)
        and meter.total.is_fair_since(visit.meter_on_entry, policy)
    }
}

pub fn Factory.new(take policy: Policy, now: Minute) -> Factory {
  claim result.policy == old policy and result.now == now and result.lots.is_empty()
  claim every meter in result.meters { meter.latest is none }

  Factory { meters: policy.rooms.map(_ => Meter {}), policy, now, lots: Map() }
}

fn Factory.exposure_of(self, lot: Lot) -> Exposure {
  claim if lot.is_fairly_charged(@meters, @policy) { result.is_fair(@policy) }
  claim if lot.is_fairly_charged(@meters, @policy) { result.goes_on_from(lot.carried) }

  match lot.place {
    :finished(_) => lot.carried
    :aboard(visit) => lot.carried.plus(@meters[visit.room].total.minus(visit.meter_on_entry))
  }
}

// What a lot has spent so far, or none if there's no such lot.
pub fn Factory.exposure(self, name: Str) -> Exposure? {
  claim (result is not none) == @lots.has(name)
  claim if result is some(exposure) and @lots.get(name) is some(lot) {
    end = if lot.place is :finished(at) { at } else { @now }
    exposure.points.units == @spent(name)
      and exposure.missing_minutes == @missing(name)
      and exposure.counted() == end - lot.origin.hauled_at
  }

  claim if result is some(exposure) { exposure.is_fair(@policy) }

  @exposure_of(try @lots.get(name))
}

// A lot's exposure in the smallest units of Points, or 0 if there's no such lot.
pub spec fn Factory.spent(self, name: Str) -> Int {
  lot = @lots.get(name) else return 0
  :aboard(visit) = lot.place else return lot.carried.points.units
  meter = @meters.get(visit.room) else return 0
  lot.carried.points.units + meter.total.points.units - visit.meter_on_entry.points.units
}

// How many of a lot's minutes had no temperature, or 0 if there's no such lot.
pub spec fn Factory.missing(self, name: Str) -> Int {
  lot = @lots.get(name) else return 0
  :aboard(visit) = lot.place else return lot.carried.missing_minutes
  meter = @meters.get(visit.room) else return 0
  lot.carried.missing_minutes + meter.total.missing_minutes - visit.meter_on_entry.missing_minutes
}

fn Factory.find_room(self, name: Str) -> Size {
  @policy.rooms.find_where(room => room.name == name) else fail Refusal.unknown_room(name)
}

fn Factory.find_aboard(self, name: Str) -> (Lot, Visit) {
  lot = @lots.get(name) else fail Refusal.unknown_lot(name)
  :aboard(visit) = lot.place else fail Refusal.lot_is_finished(name)
  (lot, visit)
}

// Returns the step's position.
fn add_step(edit arrivals: List<Arrival>, take step: Arrival) -> Size {
  arrivals.push(step)
  arrivals.size - 1
}

// Adds a step to a path, and returns the lot that's then aboard at the end of it. This isn't a
// method of Factory, whose claims don't hold halfway through a haul.
fn arrive(
  edit arrivals: List<Arrival>,
  meters: [Meter],
  take step: Arrival,
  kind: Kind,
  take origin: Origin,
) -> Lot {
  place = Place.aboard(Visit { room: step.room, meter_on_entry: meters[step.room].total })
  carried = step.carried
  Lot { kind, origin, carried, place, arrival: add_step(edit arrivals, step) }
}

// Puts a lot in `room` now, with the whole record of `source`, which may be the lot itself.
fn Factory.carry_on(edit self, name: Str, source: Str, kind: Kind, room: Size) {
  // A clock that stopped earlier would leave minutes uncounted.
  proved require @is_aboard(source) or @lots.get(source)?.place == :finished(@now)
  proved require if @lots.get(name) is some(same) { kind == same.kind } else { kind != :haul }
  proved require room < @meters.size
  claim never panics

  lot = @lots[source]
  step = Arrival { lot: name, room, at: @now, carried: @exposure_of(lot), previous: lot.arrival }
  @lots[name] = arrive(edit @arrivals, @meters, step, kind, lot.origin)
}

pub spec fn Factory.has_room(self, name: Str) -> Bool {
  @policy.rooms.any(room => room.name == name)
}

pub spec fn Factory.is_aboard(self, name: Str) -> Bool {
  @lots.get(name) is some(lot) and lot.place is :aboard(_)
}

pub spec fn Factory.is_in(self, name: Str, room: Str) -> Bool {
  @lots.get(name) is some(lot)
    and lot.place is :aboard(visit)
    and @policy.rooms.get(visit.room) is some(found)
    and found.name == room
}

// No time has passed since `before`, and no room's readings or totals have changed.
pub spec fn Factory.keeps_time_and_meters(self, before: Factory) -> Bool {
  @now == before.now and @meters == before.meters
}

// No fish has come aboard since `before`, or gone from one lot to another.
pub spec fn Factory.keeps_hauls_and_mixes(self, before: Factory) -> Bool {
  @hauls == before.hauls and @mixes == before.mixes
}

// Every other lot is just as it was, so it's in the same room and its clock hasn't been touched.
pub spec fn Factory.changes_only(self, name: Str, before: Factory) -> Bool {
  @keeps_time_and_meters(before)
    and every other: Text { other == name or @lots.get(other) == before.lots.get(other) }
}

// The lot has the exposure that `source` had, and is counted from the same haul.
pub spec fn Factory.has_record_of(self, name: Str, source: Str, before: Factory) -> Bool {
  @lots.get(name) is some(lot)
    and before.lots.get(source) is some(earlier)
    and lot.origin == earlier.origin
    and @spent(name) == before.spent(source)
    and @missing(name) == before.missing(source)
    and lot.carried.inspection_points == earlier.carried.inspection_points
}

// Lets time pass until `to`.
pub fn Factory.advance(edit self, to: Minute) fails Refusal {
  claim fails == (to < old @now)
  claim if fails { identical(self, old self) } else { @now == to and identical(@lots, old @lots) }
  claim every i in 0..@meters.size { @meters[i].latest == (old @meters)[i].latest }
  claim @keeps_hauls_and_mixes(before: old self)

  // Each lot aboard pays for each minute, at the temperature of the room that it's in.
  claim if succeeds {
    every name, lot in @lots {
      if lot.place is :aboard(visit) {
        @spent(name)
            == (old self).spent(name) + (old @meters)[visit.room].cost(@policy, old @now, to)
          and @missing(name)
            == (old self).missing(name) + (old @meters)[visit.room].missing(@policy, old @now, to)
      }
    }
  }

  if to < @now { fail Refusal.in_the_past }
  if to == @now { return }
  for edit meter in @meters { meter.run(@policy, @now, to) }
  @now = to
}

// The temperature applies from the present minute on, or from the next if the sensor has failed in
// this one. Pass none if the sensor has failed. A reading below -100 °C means the same.
pub fn Factory.record_temperature(edit self, room: Str, temperature: Celsius?) fails Refusal {
  claim succeeds == @has_room(room)
  claim if fails { identical(self, old self) }
  claim every name: Text { @spent(name) == (old self).spent(name) }
  claim @now == old @now and identical(@lots, old @lots)
  claim every i in 0..@meters.size { @meters[i].total == (old @meters)[i].total }
  claim @keeps_hauls_and_mixes(before: old self)

  // The reading goes to the room that's named, and to no other.
  claim if succeeds {
    any i in 0..@meters.size {
      @policy.rooms[i].name == room
        and @meters[i].has_recorded(
          @policy,
          Reading { taken_at: @now, temperature },
          (old @meters)[i],
        )
    }
  }

  claim every i in 0..@meters.size {
    @policy.rooms[i].name == room or @meters[i] == (old @meters)[i]
  }

  position = @find_room(room)
  @meters[position].record(@policy, Reading { taken_at: @now, temperature })
}

// Starts the clock for a new haul.
pub fn Factory.haul(edit self, name: Str, room: Str) fails Refusal {
  claim succeeds == (@has_room(room) and not (old @lots).has(name))
  claim if fails { identical(self, old self) }
  claim if succeeds {
    @spent(name) == 0
      and @missing(name) == 0
      and @lots[name].origin.hauled_at == @now
      and @is_in(name, room)
  }

  claim if succeeds {
    @lots[name].kind == :haul and @lots[name].origin.haul == name
  }

  claim @changes_only(name, before: old self)
  claim if succeeds {
    @hauls == old @hauls + [@lots[name].origin] and @mixes == old @mixes
  }

  if @lots.has(name) { fail Refusal.name_is_taken(name) }
  position = @find_room(room)
  origin = Origin { haul: name, hauled_at: @now }
  step = Arrival { lot: name, room: position, at: @now, carried: Exposure {}, previous: none }
  @lots[name] = arrive(edit @arrivals, @meters, step, :haul, origin)
  @hauls.push(origin)
}

pub fn Factory.move(edit self, name: Str, room: Str) fails Refusal {
  claim succeeds == (@has_room(room) and (old self).is_aboard(name))
  claim if fails { identical(self, old self) } else { @is_in(name, room) }
  claim if succeeds { @has_record_of(name, source: name, before: old self) }
  claim @changes_only(name, before: old self)
  claim @keeps_hauls_and_mixes(before: old self)

  // This follows from those above, and is kept to say plainly that a move costs nothing.
  claim every any_name: Text { @spent(any_name) == (old self).spent(any_name) }

  (lot, _) = @find_aboard(name)
  @carry_on(name, name, lot.kind, @find_room(room))
}

// Stops the clock for a lot that was landed, discarded or used up.
pub fn Factory.finish(edit self, name: Str) fails Refusal {
  claim never panics
  claim succeeds == (old self).is_aboard(name)
  claim if fails { identical(self, old self) } else { @lots[name].place == :finished(@now) }
  claim @lots.keys() == (old @lots).keys()
  claim if succeeds { @has_record_of(name, source: name, before: old self) }
  claim @changes_only(name, before: old self)
  claim @keeps_hauls_and_mixes(before: old self)

  // This follows from those above, and is kept to say plainly that finishing costs nothing.
  claim every any_name: Text { @spent(any_name) == (old self).spent(any_name) }

  (lot, _) = @find_aboard(name)
  @lots[name] = Lot { ..lot, carried: @exposure_of(lot), place: :finished(@now) }
}
