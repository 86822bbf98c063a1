// Names the limits that rule out changing each setting once.

import ./envelopes { Envelope }
import ./moves { is_clear, is_first_forbidden }
import ./orders { Trip }
import ./sequences { Sequence }
import ./setups { Setup }

// Says whether this limit is broken by the first forbidden setup of some way of changing each
// setting once.
pub spec fn is_in_the_way(envelope: Envelope, trip: Trip, name: [u8]) -> Bool {
  any sequence in Sequence.all {
    any setup: Setup {
      stops_at(envelope, trip, sequence, setup) and envelope.is_broken(name, setup)
    }
  }
}

// Says whether this is the first forbidden setup, when the settings change in this sequence.
spec fn stops_at(envelope: Envelope, trip: Trip, sequence: Sequence, setup: Setup) -> Bool {
  (first, second, third, end) = (sequence.first, sequence.second, sequence.third, trip.end)
  after_one = trip.start.changed(first, end.get(first))
  after_two = after_one.changed(second, end.get(second))
  if not is_clear(envelope, trip.start, first, end.get(first)) {
    is_first_forbidden(envelope, trip.start, first, end.get(first), setup)
  } else if not is_clear(envelope, after_one, second, end.get(second)) {
    is_first_forbidden(envelope, after_one, second, end.get(second), setup)
  } else {
    is_first_forbidden(envelope, after_two, third, end.get(third), setup)
  }
}

// The list is empty if some way of changing each setting once would work.
pub fn find(envelope: Envelope, trip: Trip) -> List<Text> {
  claim result.is_empty() == trip.has_direct_order(envelope)
  claim every name: Text {
    if not trip.has_direct_order(envelope) {
      result.has(name) == is_in_the_way(envelope, trip, name)
    }
  }

  var stops = List<Setup>()
  for sequence in Sequence.all {
    stops.push(first_stop(envelope, trip, sequence) else return [])
  }

  envelope.broken_by_any(stops)
}

fn first_stop(envelope: Envelope, trip: Trip, sequence: Sequence) -> Setup? {
  claim (result is none)
    == trip.is_direct(envelope, sequence.first, sequence.second, sequence.third)
  claim every setup: Setup {
    (result == setup) == stops_at(envelope, trip, sequence, setup)
  }

  var from = trip.start
  for setting in [sequence.first, sequence.second, sequence.third] {
    to = trip.end.get(setting)
    if moves.first_forbidden(envelope, from, setting, to) is some(stop) { return stop }
    from = from.changed(setting, to)
  }

  none
}
