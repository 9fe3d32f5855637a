// What a replay comes to, and how two replays of the same entries compare. Only proofs use this.
part of journal

// The entries that are dated up to `until`.
pub spec fn due(entries: [Entry], until: Timestamp) -> [Entry] {
  entries.filter(entry => entry.time <= until)
}

fn started(policy: Policy, time: Timestamp) -> Factory? { Factory.new(policy, minute_of(time)) }

fn advanced(take ship: Factory, time: Timestamp) -> Factory? {
  ship.advance(minute_of(time)) catch _ { return none }
  ship
}

fn applied(take ship: Factory, event: Event) -> Factory? {
  apply(edit ship, event) catch _ { return none }
  ship
}

// A running factory that's been told of each entry at its time, or none if it refused one.
spec fn state_after(start: Factory, entries: [Entry]) -> Factory? {
  last = entries.last() else return start
  before = try state_after(start, entries[..entries.size - 1])
  applied(try advanced(before, last.time), last.event)
}

// The same, for a factory that starts with the first entry and runs on to `until`.
pub spec fn state_at(policy: Policy, entries: [Entry], until: Timestamp) -> Factory? {
  start = try started(policy, entries.first()?.time else until)
  advanced(try state_after(start, entries), until)
}

proof fn a_refusal_is_final(start: Factory, entries: [Entry], count: Int) {
  require 0 <= count <= entries.size and state_after(start, entries[..count]) is none
  claim state_after(start, entries) is none

  if count < entries.size {
    a_refusal_is_final(start, entries[..entries.size - 1], count)
  }
}
