// What a replay comes to, and how two replays of the same entries compare. Only proofs use this.
part of journal

// The entries that are dated up to `until`.
pub spec fn due(entries: [Entry], until: Timestamp) -> [Entry] {
  entries.filter(entry => entry.time <= until)
}

// A claim can't call code that edits a factory, so these three return the one that would result.
fn started(policy: Policy, time: Timestamp) -> Factory? { Factory.new(policy, minute_of(time)) }

fn advanced(take ship: Factory, time: Timestamp) -> Factory? {
  claim if result is some(next) { keeps_exposure(old ship, next) }

  ship.advance(minute_of(time)) catch _ { return none }
  ship
}

fn applied(take ship: Factory, event: Event) -> Factory? {
  claim if result is some(next) { keeps_exposure(old ship, next) }

  apply(edit ship, event) catch _ { return none }
  ship
}

// A running factory that's been told of each entry at its time, or none if it refused one.
spec fn state_after(start: Factory, entries: [Entry]) -> Factory? {
  last = entries.last() else return start
  before = try state_after(start, entries[..entries.size - 1])
  applied(try advanced(before, last.time), last.event)
}

// The same, for a factory that starts with the first entry and runs on to `until`.
pub spec fn state_at(policy: Policy, entries: [Entry], until: Timestamp) -> Factory? {
  start = try started(policy, entries.first()?.time else until)
  advanced(try state_after(start, entries), until)
}

proof fn a_refusal_is_final(start: Factory, entries: [Entry], count: Int) {
  require 0 <= count <= entries.size and state_after(start, entries[..count]) is none
  claim state_after(start, entries) is none

  if count < entries.size {
    a_refusal_is_final(start, entries[..entries.size - 1], count)
  }
}

// On the same entries, a later report has every lot of an earlier one, and never shows it with less
// exposure or a better grade. Grades are compared by their limits, of which the lowest is the best.
pub proof fn a_later_report_is_never_better(
  policy: Policy,
  entries: List<Entry>,
  early: Timestamp,
  late: Timestamp,
  name: Text,
) {
  require early <= late
  claim if replay(policy, entries, early) returns earlier
      and replay(policy, entries, late) returns later
      and earlier.lots.has(name) {
    later.lots.has(name)
      and is_no_better(outlook.standing(later, name), than: outlook.standing(earlier, name))
  }

  replays_keep_exposure(policy, entries, early, late)
}

pub spec fn is_no_better(later: Standing, than: Standing) -> Bool {
  later.exposure.points >= than.exposure.points
    and if later.grade is some(grade) {
      than.grade is some(earlier) and earlier.limit <= grade.limit
    }
}

// No lot has been forgotten, and none has less exposure than it had.
spec fn keeps_exposure(earlier: Factory, later: Factory) -> Bool {
  every name, _ in earlier.lots {
    later.lots.has(name) and later.spent(name) >= earlier.spent(name)
  }
}

proof fn replays_keep_exposure(
  policy: Policy,
  entries: List<Entry>,
  early: Timestamp,
  late: Timestamp,
) {
  require early <= late
  claim if replay(policy, entries, early) returns earlier
      and replay(policy, entries, late) returns later {
    keeps_exposure(earlier, later)
  }

  if in_time_order(entries) returns log { states_keep_exposure(policy, log, early, late) }
}

proof fn states_keep_exposure(policy: Policy, log: [Entry], early: Timestamp, late: Timestamp) {
  require early <= late and log.sorted((a, b) => a.time < b.time)
  claim if state_at(policy, due(log, early), early) is some(earlier)
      and state_at(policy, due(log, late), late) is some(later) {
    keeps_exposure(earlier, later)
  }

  due_entries_come_first(log, early)
  due_entries_come_first(log, late)
  (few, many) = (due(log, early), due(log, late))
  prove identical(many[..few.size], few)
  if few.size > 0 and started(policy, many[0].time) is some(start) {
    running_on_keeps_exposure(start, many, few.size, early, late)
  }
}

proof fn due_entries_come_first(log: [Entry], until: Timestamp) {
  require log.sorted((a, b) => a.time < b.time)
  claim identical(due(log, until), log[..due(log, until).size])
  claim every i in 0..log.size { (i < due(log, until).size) == (log[i].time <= until) }

  if log.size > 0 { due_entries_come_first(log[..log.size - 1], until) }
}

// Stopping at `early`, after `count` entries, shows no more than going on through the rest to
// `late`.
proof fn running_on_keeps_exposure(
  start: Factory,
  entries: [Entry],
  count: Int,
  early: Timestamp,
  late: Timestamp,
) {
  require 0 <= count <= entries.size and early <= late
  require every i in count..entries.size { early <= entries[i].time }
  claim if state_after(start, entries[..count]) is some(stopped)
      and advanced(stopped, early) is some(earlier)
      and state_after(start, entries) is some(ended)
      and advanced(ended, late) is some(later) {
    keeps_exposure(earlier, later)
  }

  if count < entries.size {
    (rest, last) = (entries[..entries.size - 1], entries[entries.size - 1])
    running_on_keeps_exposure(start, rest, count, early, last.time)
  } else if state_after(start, entries) is some(ship) {
    waiting_longer_keeps_exposure(ship, early, late)
  }
}

// The later replay doesn't stop at `early`, so its one advance is compared with a shorter one.
proof fn waiting_longer_keeps_exposure(ship: Factory, early: Timestamp, late: Timestamp) {
  require early <= late
  claim if advanced(ship, early) is some(earlier) and advanced(ship, late) is some(later) {
    keeps_exposure(earlier, later)
  }

  prove minute_of(early) <= minute_of(late)
  prove every meter in ship.meters {
    meter.cost(ship.policy, ship.now, minute_of(early))
      <= meter.cost(ship.policy, ship.now, minute_of(late))
  }
}
