// Finds an order for changing the settings, one at a time, that stays within the limits and takes
// no detour.
//
// The settings take turns, and each moves as far toward its final value as the limits let it.
// Usually that's all the way. Between two limits that are close together, it makes a staircase.
// Going early can shut a staircase off, so each setting is also tried waiting for the other two.

import ./envelopes { Envelope }
import ./moves { is_clear }
import ./requests { Locks }
import ./sequences { Sequence }
import ./setups { Setting, Setup }

// One setting to change, and the whole setup once that's done. If it parks, it takes the setting to
// its parking value, and a later change takes it to its final one.
pub data Change { setting: Setting, setup: Setup, parks: Bool = false }

// `start` needn't be allowed, since the laser is already there.
pub data Trip { start: Setup, end: Setup, locks: Locks }

// Returns the setup that the laser has after some changes.
pub spec fn Trip.after(self, changes: [Change]) -> Setup {
  if changes.size == 0 { @start } else { changes[changes.size - 1].setup }
}

// The change moves just its own setting, toward the end and not past it, to and through allowed
// setups. Each locked setting then has either its first value or its last.
pub spec fn Trip.permits(self, envelope: Envelope, from: Setup, change: Change) -> Bool {
  Change { setting, setup, parks } = change
  (before, now, end) = (from.get(setting), setup.get(setting), @end.get(setting))
  envelope.allows(setup)
    and is_clear(envelope, from, setting, now)
    and setup == from.changed(setting, now)
    and (before < now <= end or end <= now < before)
    and @respects_locks(setup)
    and not parks
}

pub spec fn Trip.respects_locks(self, setup: Setup) -> Bool {
  (not @locks.rate or setup.rate == @start.rate or setup.rate == @end.rate)
    and (not @locks.energy or setup.energy == @start.energy or setup.energy == @end.energy)
    and (not @locks.length or setup.length == @start.length or setup.length == @end.length)
}

pub spec fn Trip.permits_all(self, envelope: Envelope, changes: [Change]) -> Bool {
  every i in 0..changes.size { @permits(envelope, @after(changes[..i]), changes[i]) }
}

pub spec fn Trip.is_made_by(self, envelope: Envelope, changes: [Change]) -> Bool {
  @permits_all(envelope, changes) and @after(changes) == @end
}

// Counts the settings in which a setup differs from the start.
pub spec fn Trip.count_changed(self, setup: Setup) -> Int {
  Int(setup.rate != @start.rate)
    + Int(setup.energy != @start.energy)
    + Int(setup.length != @start.length)
}

// Says whether some order works that takes each setting straight to its final value.
pub spec fn Trip.has_direct_order(self, envelope: Envelope) -> Bool {
  @is_direct(envelope, :rate, :energy, :length)
    or @is_direct(envelope, :rate, :length, :energy)
    or @is_direct(envelope, :energy, :rate, :length)
    or @is_direct(envelope, :energy, :length, :rate)
    or @is_direct(envelope, :length, :rate, :energy)
    or @is_direct(envelope, :length, :energy, :rate)
}

// The same, for the order that takes the settings in this sequence.
pub spec fn Trip.is_direct(
  self,
  envelope: Envelope,
  first: Setting,
  second: Setting,
  third: Setting,
) -> Bool {
  after_one = @start.changed(first, @end.get(first))
  after_two = after_one.changed(second, @end.get(second))
  is_clear(envelope, @start, first, @end.get(first))
    and is_clear(envelope, after_one, second, @end.get(second))
    and is_clear(envelope, after_two, third, @end.get(third))
}

// Tries each sequence, and then each with its third setting waiting. Returns the first order that
// has the fewest changes.
pub fn find(envelope: Envelope, trip: Trip, max_changes: Int) -> List<Change>? {
  claim if result is some(changes) { trip.is_made_by(envelope, changes) }
  claim if result is some(changes) { changes.size <= max(max_changes, 0) }

  spec fewest = trip.count_changed(trip.end)
  claim if trip.has_direct_order(envelope) and fewest <= max_changes {
    result is some(changes) and changes.size == fewest
  }

  var best: List<Change>? = none, most = max_changes
  for sequence in Sequence.all {
    if trip.is_repeat(sequence) { continue }

    changes = take_turns(envelope, trip, sequence, most) else continue
    most = changes.size - 1
    best = changes
  }

  for sequence in Sequence.all {
    if not trip.can_gain_by_waiting(most) { break }

    changes = let_third_wait(envelope, trip, sequence, most) else continue
    most = changes.size - 1
    best = changes
  }

  best
}

fn Trip.alters(self, setting: Setting) -> Bool { @start.get(setting) != @end.get(setting) }

// Says whether a sequence would make the same changes as another. A setting that stays as it is
// takes no turn, so it need only be tried in last place.
fn Trip.is_repeat(self, sequence: Sequence) -> Bool {
  @alters(sequence.third) and not (@alters(sequence.first) and @alters(sequence.second))
}

// Waiting only finds a new order if all the settings change, and there's room for a staircase,
// which has more changes than there are settings.
fn Trip.can_gain_by_waiting(self, max_changes: Int) -> Bool {
  Setting.all.all(setting => @alters(setting)) and max_changes > Setting.all.size
}

// The first two settings take turns to their final values, and one change of the third then
// finishes the trip.
fn let_third_wait(
  envelope: Envelope,
  trip: Trip,
  sequence: Sequence,
  max_changes: Int,
) -> List<Change>? {
  proved require max_changes > 0

  claim if result is some(changes) { trip.is_made_by(envelope, changes) }
  claim if result is some(changes) { trip.count_changed(trip.end) <= changes.size <= max_changes }

  nearly = trip.end.changed(sequence.third, trip.start.get(sequence.third))
  changes = try take_turns(envelope, Trip { ..trip, end: nearly }, sequence, max_changes - 1)
  if advance(envelope, trip, nearly, sequence.third) != trip.end { return none }

  changes + [Change { setting: sequence.third, setup: trip.end }]
}

// The settings take turns until the trip is made, or none of them can move.
fn take_turns(
  envelope: Envelope,
  trip: Trip,
  sequence: Sequence,
  max_changes: Int,
) -> List<Change>? {
  claim if result is some(changes) { trip.is_made_by(envelope, changes) }

  // A setting that's already at its final value stays there.
  claim if result is some(changes) {
    every change in changes { trip.alters(change.setting) }
  }

  spec fewest = trip.count_changed(trip.end)
  spec is_direct = trip.is_direct(envelope, sequence.first, sequence.second, sequence.third)
  claim if result is some(changes) { fewest <= changes.size <= max(max_changes, 0) }
  claim if is_direct and fewest <= max_changes {
    result is some(changes) and changes.size == fewest
  }

  var changes = List<Change>(), setup = trip.start
  while setup != trip.end {
    decreases max(max_changes, 0) - changes.size
    invariant setup == trip.after(changes) and trip.respects_locks(setup)

    // Each change so far is a permitted one.
    invariant trip.permits_all(envelope, changes)
    invariant every change in changes { trip.alters(change.setting) }
    invariant every setting: Setting {
      trip.alters(setting) or setup.get(setting) == trip.end.get(setting)
    }

    invariant trip.count_changed(setup) <= changes.size <= max(max_changes, 0)
    invariant if is_direct and changes.size > 0 { setup == trip.end and changes.size == fewest }

    size_before = changes.size
    for setting in [sequence.first, sequence.second, sequence.third] {
      setup = advance(envelope, trip, setup, setting) else continue
      changes.push(Change { setting, setup })
    }

    if changes.size == size_before or changes.size > max_changes { return none }
  }

  changes
}

// Moves one setting as far toward the trip's end as it may go, or returns none if it can't move.
fn advance(envelope: Envelope, trip: Trip, from: Setup, setting: Setting) -> Setup? {
  claim if result is some(setup) and trip.respects_locks(from) {
    trip.permits(envelope, from, Change { setting, setup })
  }

  // If it may go all the way, it does.
  spec furthest = from.changed(setting, trip.end.get(setting))
  claim if furthest != from and is_clear(envelope, from, setting, trip.end.get(setting)) {
    result == furthest
  }

  to = trip.end.get(setting)
  next = try moves.furthest(envelope, from, setting, to)

  // A locked setting goes straight to its value, since a stop on the way would alter it.
  if trip.locks.has(setting) and next.get(setting) != to { none } else { next }
}
