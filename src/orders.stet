// Finds an order for changing the settings, one at a time, that stays within the limits and takes
// no detour.
//
// The settings take turns, and each moves as far toward its final value as the limits let it.
// Usually that's all the way. Between two limits that are close together, it makes a staircase.
// Going early can shut a staircase off, so each setting is also tried waiting for the other two.

import ./envelopes { Envelope }
import ./goals { Priority }
import ./requests { Locks }
import ./setups { Setting, Setup }
import ./moves { is_clear }

// One setting to change, and the whole setup once that's done. If it parks, it takes the setting to
// its parking value, and a later change takes it to its final one.
pub data Change { setting: Setting, setup: Setup, parks: Bool = false }

// `start` needn't be allowed, since the laser is already there.
pub data Trip { start: Setup, end: Setup, locks: Locks }

// Returns the setup that the laser has after some changes.
pub spec fn Trip.after(self, changes: [Change]) -> Setup {
  if changes.size == 0 { @start } else { changes[changes.size - 1].setup }
}

// The change moves just its own setting, toward the end and not past it, to and through allowed
// setups. Each locked setting then has either its first value or its last.
pub spec fn Trip.permits(self, envelope: Envelope, from: Setup, change: Change) -> Bool {
  Change { setting, setup, parks } = change
  (before, now, end) = (from.get(setting), setup.get(setting), @end.get(setting))
  envelope.allows(setup)
    and is_clear(envelope, from, setting, now)
    and setup == from.changed(setting, now)
    and (before < now <= end or end <= now < before)
    and @respects_locks(setup)
    and not parks
}

pub spec fn Trip.respects_locks(self, setup: Setup) -> Bool {
  (not @locks.rate or setup.rate == @start.rate or setup.rate == @end.rate)
    and (not @locks.energy or setup.energy == @start.energy or setup.energy == @end.energy)
    and (not @locks.length or setup.length == @start.length or setup.length == @end.length)
}

pub spec fn Trip.permits_all(self, envelope: Envelope, changes: [Change]) -> Bool {
  every i in 0..changes.size { @permits(envelope, @after(changes[..i]), changes[i]) }
}

pub spec fn Trip.is_made_by(self, envelope: Envelope, changes: [Change]) -> Bool {
  @permits_all(envelope, changes) and @after(changes) == @end
}

// Counts the settings in which a setup differs from the start.
pub spec fn Trip.count_changed(self, setup: Setup) -> Int {
  Int(setup.rate != @start.rate)
    + Int(setup.energy != @start.energy)
    + Int(setup.length != @start.length)
}

// Says whether some order works that takes each setting straight to its final value.
pub spec fn Trip.has_direct_order(self, envelope: Envelope) -> Bool {
  @is_direct(envelope, :rate, :energy, :length)
    or @is_direct(envelope, :rate, :length, :energy)
    or @is_direct(envelope, :energy, :rate, :length)
    or @is_direct(envelope, :energy, :length, :rate)
    or @is_direct(envelope, :length, :rate, :energy)
    or @is_direct(envelope, :length, :energy, :rate)
}

// The same, for the order that takes the settings in this sequence.
pub spec fn Trip.is_direct(
  self,
  envelope: Envelope,
  first: Setting,
  second: Setting,
  third: Setting,
) -> Bool {
  after_one = @start.changed(first, @end.get(first))
  after_two = after_one.changed(second, @end.get(second))
  is_clear(envelope, @start, first, @end.get(first))
    and is_clear(envelope, after_one, second, @end.get(second))
    and is_clear(envelope, after_two, third, @end.get(third))
}

// Tries each way of taking turns, and returns the first that needs fewest changes.
pub fn find(envelope: Envelope, trip: Trip, max_changes: Int) -> List<Change>? {
  claim if result is some(changes) { trip.is_made_by(envelope, changes) }
  claim if result is some(changes) { changes.size <= max(max_changes, 0) }

  spec fewest = trip.count_changed(trip.end)
  claim if trip.has_direct_order(envelope) and fewest <= max_changes {
    result is some(changes) and changes.size == fewest
  }

  var best: List<Change>? = none, most = max_changes
  for third_waits in [false, true] {
    for turns in Priority.all {
      if trip.adds_nothing(turns, third_waits, most) { continue }

      if take_turns(envelope, trip, turns, third_waits, most) is some(changes) {
        most = changes.size - 1
        best = changes
      }
    }
  }

  best
}

// Says whether a way of taking turns could only repeat another. If just two settings change, the
// other need only be tried in third place. Waiting only matters in a staircase of all three.
fn Trip.adds_nothing(self, turns: Priority, third_waits: Bool, max_changes: Int) -> Bool {
  changing = Setting.all.count(setting => @start.get(setting) != @end.get(setting))
  if third_waits { return changing < 3 or max_changes <= 3 }

  changing == 2 and @start.get(turns.third) != @end.get(turns.third)
}

fn take_turns(
  envelope: Envelope,
  trip: Trip,
  turns: Priority,
  third_waits: Bool,
  max_changes: Int,
) -> List<Change>? {
  claim if result is some(changes) { trip.is_made_by(envelope, changes) }

  spec fewest = trip.count_changed(trip.end)
  spec is_direct = trip.is_direct(envelope, turns.first, turns.second, turns.third)
  claim if result is some(changes) { fewest <= changes.size <= max(max_changes, 0) }
  claim if is_direct and fewest <= max_changes {
    result is some(changes) and changes.size == fewest
  }

  var changes = List<Change>(), setup = trip.start
  while setup != trip.end {
    decreases max(max_changes, 0) - changes.size
    invariant setup == trip.after(changes) and trip.respects_locks(setup)

    // Each change so far is a permitted one.
    invariant trip.permits_all(envelope, changes)
    invariant trip.count_changed(setup) <= changes.size <= max(max_changes, 0)
    invariant if is_direct and changes.size > 0 { setup == trip.end and changes.size == fewest }

    size_before = changes.size
    for setting in [turns.first, turns.second, turns.third] {
      would_finish = setup.changed(setting, trip.end.get(setting)) == trip.end
      if third_waits and setting == turns.third and not would_finish { continue }

      setup = advance(envelope, trip, setup, setting) else continue
      changes.push(Change { setting, setup })
    }

    if changes.size == size_before or changes.size > max_changes { return none }
  }

  changes
}

// Moves one setting as far toward the trip's end as it may go, or returns none if it can't move.
fn advance(envelope: Envelope, trip: Trip, from: Setup, setting: Setting) -> Setup? {
  claim if result is some(setup) and trip.respects_locks(from) {
    trip.permits(envelope, from, Change { setting, setup })
  }

  // If it may go all the way, it does.
  spec furthest = from.changed(setting, trip.end.get(setting))
  claim if furthest != from and is_clear(envelope, from, setting, trip.end.get(setting)) {
    result == furthest
  }

  to = trip.end.get(setting)
  next = try moves.furthest(envelope, from, setting, to)

  // A locked setting goes straight to its value, since a stop on the way would alter it.
  if trip.locks.has(setting) and next.get(setting) != to { none } else { next }
}
