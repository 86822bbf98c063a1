// Finds an order for changing the settings, one at a time, that stays within the limits.
//
// The settings take turns, and each moves as far toward its final value as the limits let it.
// Usually that's all the way. Between two limits that are close together, it makes a staircase.

import ./envelopes { Envelope }
import ./goals { Goal, Priority }
import ./requests { Locks }
import ./search
import ./setups { Region, Setting, Setup }

// One setting to change, and the whole setup once that's done.
pub data Change { setting: Setting, setup: Setup }

// `start` needn't be allowed, since the laser is already there.
pub data Trip { start: Setup, end: Setup, locks: Locks }

// Tries each way of taking turns, and returns the first that needs fewest changes.
pub fn find(envelope: Envelope, trip: Trip, max_changes: Int, max_splits: Int) -> List<Change>? {
  var best: List<Change>? = none, most = max_changes
  for turns in Priority.all {
    if take_turns(envelope, trip, turns, most, max_splits) is some(changes) {
      most = changes.size - 1
      best = changes
    }
  }

  best
}

fn take_turns(
  envelope: Envelope,
  trip: Trip,
  turns: Priority,
  max_changes: Int,
  max_splits: Int,
) -> List<Change>? {
  var changes = List<Change>(), setup = trip.start
  while setup != trip.end {
    size_before = changes.size
    for setting in [turns.first, turns.second, turns.third] {
      setup = advance(envelope, trip, setup, setting, max_splits) else continue
      changes.push(Change { setting, setup })
    }

    if changes.size == size_before or changes.size > max_changes { return none }
  }

  changes
}

// Moves one setting as far toward the trip's end as it may go, or returns none if it can't move.
fn advance(
  envelope: Envelope,
  trip: Trip,
  from: Setup,
  setting: Setting,
  max_splits: Int,
) -> Setup? {
  to = from.changed(setting, trip.end.get(setting))
  if to == from { return none }

  // A locked setting goes straight to its value, since a stop on the way would alter it.
  line = Region.between(if trip.locks.has(setting) { to } else { from }, to)
  goal = Goal { wanted: to, priority: :rate_energy_length }
  outcome = search.nearest(envelope.limits, try line.overlap(envelope.ranges), goal, max_splits)
  if outcome is :found(next) and next != from { next } else { none }
}
