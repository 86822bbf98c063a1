// Finds an order that moves some settings out of the way, to their parking values, and back.
//
// A setting makes two changes at most, so there are only 550 orders and parts of orders. This tries
// them all, shortest first.

import ./envelopes { Envelope }
import ./orders { Change, Trip }
import ./setups { Setting, Setup }
import ./moves { is_clear }

// The change moves just its own setting, to and through allowed setups. It goes to its final value,
// or else it parks, which only the first change of a setting that isn't locked may do.
pub spec fn permits(envelope: Envelope, trip: Trip, earlier: [Change], change: Change) -> Bool {
  Change { setting, setup, parks } = change
  (from, now) = (trip.after(earlier), setup.get(setting))
  may_park = envelope.parking.get(setting) == now
    and not trip.locks.has(setting)
    and every other in earlier { other.setting != setting }

  setup == from.changed(setting, now)
    and now != from.get(setting)
    and is_clear(envelope, from, setting, now)
    and if now == trip.end.get(setting) { not parks } else { parks and may_park }
}

pub spec fn permits_all(envelope: Envelope, trip: Trip, changes: [Change]) -> Bool {
  every i in 0..changes.size { permits(envelope, trip, changes[..i], changes[i]) }
}

// Says whether these changes make the trip, with each setting going to its final value either
// straight or by way of its parking value.
pub spec fn is_order(envelope: Envelope, trip: Trip, changes: [Change]) -> Bool {
  permits_all(envelope, trip, changes) and trip.after(changes) == trip.end
}

// Returns such an order with the fewest changes.
pub fn find(envelope: Envelope, trip: Trip, max_changes: u32) -> List<Change>? {
  claim if result is some(changes) {
    is_order(envelope, trip, changes) and changes.size <= max_changes
  }

  claim every other: List<Change> {
    if is_order(envelope, trip, other) and other.size <= max_changes {
      result is some(changes) and changes.size <= other.size
    }
  }

  // These are all the ways to make `count` changes.
  var routes: List<List<Change>> = [[]], count = 0
  while count <= max_changes and not routes.is_empty() {
    decreases max_changes - count
    invariant every route in routes { permits_all(envelope, trip, route) and route.size == count }
    invariant every other: List<Change> {
      if is_order(envelope, trip, other) { count <= other.size and routes.has(other[..count]) }
    }

    if routes.first_where(route => reached(trip, route) == trip.end) is some(route) { return route }

    routes = extended(envelope, trip, routes)
    count += 1
  }

  none
}

// Lists each way of adding one change to one of the routes.
fn extended(envelope: Envelope, trip: Trip, routes: [List<Change>]) -> List<List<Change>> {
  claim every longer: List<Change> {
    last = longer.size - 1
    result.has(longer)
      == (last >= 0
        and routes.has(longer[..last])
        and permits(envelope, trip, longer[..last], longer[last]))
  }

  routes.flat_map(route => next_changes(envelope, trip, route).map(next => route + [next]))
}

fn reached(trip: Trip, changes: [Change]) -> Setup {
  claim result == trip.after(changes)

  changes.last()?.setup else trip.start
}

// Lists the changes that may follow these.
fn next_changes(envelope: Envelope, trip: Trip, earlier: [Change]) -> List<Change> {
  claim every change: Change {
    result.has(change) == permits(envelope, trip, earlier, change)
  }

  from = reached(trip, earlier)
  var changes = List<Change>()
  for setting in Setting.all {
    end = trip.end.get(setting)
    if can_move(envelope, from, setting, end) {
      changes.push(Change { setting, setup: from.changed(setting, end) })
    }

    if trip.locks.has(setting) or earlier.any(change => change.setting == setting) { continue }

    place = envelope.parking.get(setting) else continue
    if place != end and can_move(envelope, from, setting, place) {
      changes.push(Change { setting, setup: from.changed(setting, place), parks: true })
    }
  }

  changes
}

fn can_move(envelope: Envelope, from: Setup, setting: Setting, to: i32) -> Bool {
  to != from.get(setting) and moves.first_forbidden(envelope, from, setting, to) is none
}
