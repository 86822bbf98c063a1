// Says whether one change of one setting is allowed, and how far it can go. A sweep passes through
// each value on its way, and a jump has only the one that it lands on.

import ./envelopes { Envelope }
import ./setups { Region, Setting, Setup }
import ./stretches { Stretch }

// Says whether a setting has this value on its way to another, or when it gets there. The value
// that it starts from doesn't count.
pub spec fn visits(envelope: Envelope, from: Setup, setting: Setting, to: i32, steps: i32) -> Bool {
  before = from.get(setting)
  (before < steps <= to or to <= steps < before) and (envelope.sweeping.has(setting) or steps == to)
}

// Says whether each setup that a change reaches or passes through is allowed.
pub spec fn is_clear(envelope: Envelope, from: Setup, setting: Setting, to: i32) -> Bool {
  every steps: i32 {
    if visits(envelope, from, setting, to, steps) { envelope.allows(from.changed(setting, steps)) }
  }
}

// Says whether this is the first forbidden setup that a change reaches or passes through.
pub spec fn is_first_forbidden(
  envelope: Envelope,
  from: Setup,
  setting: Setting,
  to: i32,
  setup: Setup,
) -> Bool {
  stop = setup.get(setting)
  setup == from.changed(setting, stop)
    and visits(envelope, from, setting, to, stop)
    and not envelope.allows(setup)
    and every steps: i32 {
      if visits(envelope, from, setting, stop, steps) and steps != stop {
        envelope.allows(from.changed(setting, steps))
      }
    }
}

// Returns the first forbidden setup that a change would reach or pass through.
pub fn first_forbidden(envelope: Envelope, from: Setup, setting: Setting, to: i32) -> Setup? {
  claim (result is none) == is_clear(envelope, from, setting, to)
  claim every setup: Setup {
    (result == setup) == is_first_forbidden(envelope, from, setting, to, setup)
  }

  before = from.get(setting)
  if to == before { return none }

  after_one_step = if to > before { before + 1 } else { before - 1 }
  first = if envelope.sweeping.has(setting) { after_one_step } else { to }
  visited = Stretch { start: from.changed(setting, first), setting, last: to }
  stop = try visited.exit_from_envelope(envelope)
  prove every steps: i32 {
    if visits(envelope, from, setting, stop, steps) and steps != stop {
      visited.has_before(steps, stop) and envelope.allows(from.changed(setting, steps))
    }
  }

  from.changed(setting, stop)
}

// Returns the furthest setup that one change can reach, toward a value and not past it, or none if
// the setting can't move.
pub fn furthest(envelope: Envelope, from: Setup, setting: Setting, to: i32) -> Setup? {
  spec before = from.get(setting)
  claim if result is some(setup) {
    stop = setup.get(setting)
    setup == from.changed(setting, stop)
      and (before < stop <= to or to <= stop < before)
      and is_clear(envelope, from, setting, stop)
  }

  // If it may go all the way, it does.
  claim if to != before and is_clear(envelope, from, setting, to) {
    result == from.changed(setting, to)
  }

  if to == from.get(setting) { return none }
  if envelope.sweeping.has(setting) {
    end_of_sweep(envelope, from, setting, to)
  } else {
    end_of_jump(envelope, from, setting, to)
  }
}

// A sweep stops one step before the first forbidden setup.
fn end_of_sweep(envelope: Envelope, from: Setup, setting: Setting, to: i32) -> Setup? {
  forbidden = first_forbidden(envelope, from, setting, to) else return from.changed(setting, to)
  step_back = if forbidden.get(setting) > from.get(setting) { -1 } else { 1 }
  stop = from.changed(setting, i32(forbidden.get(setting) + step_back))
  if stop == from { none } else { stop }
}

// A jump lands on the furthest allowed setup, whatever lies before it.
fn end_of_jump(envelope: Envelope, from: Setup, setting: Setting, to: i32) -> Setup? {
  spec before = from.get(setting)
  claim if result is some(setup) {
    stop = setup.get(setting)
    setup == from.changed(setting, stop)
      and (before < stop <= to or to <= stop < before)
      and envelope.allows(setup)
  }

  claim every steps: i32 {
    if (before < steps <= to or to <= steps < before)
        and envelope.allows(from.changed(setting, steps)) {
      result is some(setup)
        and (steps <= setup.get(setting) <= to or to <= setup.get(setting) <= steps)
    }
  }

  line = try Region.between(from, from.changed(setting, to)).overlap(envelope.ranges)
  span = line.get(setting)
  (first, last) = (span.nearest_to(to), span.nearest_to(from.get(setting)))
  way_back = Stretch { start: from.changed(setting, first), setting, last }
  stop = try way_back.entry_to_all_limits(envelope.limits)
  if stop == from.get(setting) { none } else { from.changed(setting, stop) }
}
