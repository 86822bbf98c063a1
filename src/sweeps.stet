// Finds the first forbidden setup, or the last allowed one, on a setting's way from one value to
// another.
//
// A formula is a straight line along each setting, so a division says where it starts or stops
// being met. The work doesn't depend on how many values are crossed.

import ./envelopes { Envelope }
import ./formulas { Formula }
import ./limits { Limit, satisfies_all }
import ./setups { Region, Setting, Setup }

// Says whether a setting has this value on its way to another, or when it gets there. The value
// that it starts from doesn't count.
pub spec fn visits(envelope: Envelope, from: Setup, setting: Setting, to: i32, steps: i32) -> Bool {
  before = from.get(setting)
  (before < steps <= to or to <= steps < before) and (envelope.sweeping.has(setting) or steps == to)
}

// Says whether each setup that a change reaches or passes through is allowed.
pub spec fn is_clear(envelope: Envelope, from: Setup, setting: Setting, to: i32) -> Bool {
  every steps: i32 {
    if visits(envelope, from, setting, to, steps) { envelope.allows(from.changed(setting, steps)) }
  }
}

// Says whether this is the first forbidden setup that a change reaches or passes through.
pub spec fn is_first_forbidden(
  envelope: Envelope,
  from: Setup,
  setting: Setting,
  to: i32,
  setup: Setup,
) -> Bool {
  stop = setup.get(setting)
  setup == from.changed(setting, stop)
    and visits(envelope, from, setting, to, stop)
    and not envelope.allows(setup)
    and every steps: i32 {
      if visits(envelope, from, setting, stop, steps) and steps != stop {
        envelope.allows(from.changed(setting, steps))
      }
    }
}

// Returns the first forbidden setup that a change would reach or pass through.
pub fn first_forbidden(envelope: Envelope, from: Setup, setting: Setting, to: i32) -> Setup? {
  claim (result is none) == is_clear(envelope, from, setting, to)
  claim every setup: Setup {
    (result == setup) == is_first_forbidden(envelope, from, setting, to, setup)
  }

  before = from.get(setting)
  if to == before { return none }

  after_one_step = if to > before { before + 1 } else { before - 1 }
  first = if envelope.sweeping.has(setting) { after_one_step } else { to }
  sweep = Sweep { start: from.changed(setting, first), setting, last: to }
  stop = try sweep.first_forbidden(envelope)
  prove every steps: i32 {
    if visits(envelope, from, setting, stop, steps) and steps != stop {
      sweep.has_before(steps, stop) and envelope.allows(from.changed(setting, steps))
    }
  }

  from.changed(setting, stop)
}

// Returns the furthest allowed setup that a setting can jump to, toward a value and not past it.
pub fn last_allowed(envelope: Envelope, from: Setup, setting: Setting, to: i32) -> Setup? {
  spec before = from.get(setting)
  claim if result is some(setup) {
    stop = setup.get(setting)
    setup == from.changed(setting, stop)
      and (before < stop <= to or to <= stop < before)
      and envelope.allows(setup)
  }

  claim every steps: i32 {
    if (before < steps <= to or to <= steps < before)
        and envelope.allows(from.changed(setting, steps)) {
      result is some(setup)
        and (steps <= setup.get(setting) <= to or to <= setup.get(setting) <= steps)
    }
  }

  line = try Region.between(from, from.changed(setting, to)).overlap(envelope.ranges)
  span = line.get(setting)
  (first, last) = (span.nearest_to(to), span.nearest_to(from.get(setting)))
  way_back = Sweep { start: from.changed(setting, first), setting, last }
  stop = try way_back.first_allowed(envelope.limits)
  if stop == from.get(setting) { none } else { from.changed(setting, stop) }
}

// The values that one setting has in turn, from that in `start` to `last`, including both. A jump
// has just one.
data Sweep { start: Setup, setting: Setting, last: i32 }

fn Sweep.at(self, steps: i32) -> Setup { @start.changed(@setting, steps) }

fn Sweep.step(self) -> Int {
  if @last < @start.get(@setting) { -1 } else { 1 }
}

spec fn Sweep.has(self, steps: i32) -> Bool {
  first = @start.get(@setting)
  first <= steps <= @last or @last <= steps <= first
}

// Says whether the sweep has this value before it gets to `stop`, or at all if there's no stop.
spec fn Sweep.has_before(self, steps: i32, stop: i32?) -> Bool {
  end = stop else return @has(steps)
  first = @start.get(@setting)
  first <= steps < end or end < steps <= first
}

// Returns the first value at which the setup isn't allowed.
fn Sweep.first_forbidden(self, envelope: Envelope) -> i32? {
  claim if result is some(stop) { @has(stop) and not envelope.allows(@at(stop)) }
  claim every steps: i32 {
    if @has_before(steps, result) { envelope.allows(@at(steps)) }
  }

  if not envelope.ranges.has(@start) { return @start.get(@setting) }

  range = envelope.ranges.get(@setting)
  var stop: i32? = none
  if @last < range.low { stop = range.low - 1 }
  if @last > range.high { stop = range.high + 1 }

  for limit in envelope.limits {
    stop = Sweep { ..self, last: stop else @last }.first_broken(limit) else stop
  }

  stop
}

// Returns the first value at which the limit is broken.
fn Sweep.first_broken(self, limit: Limit) -> i32? {
  claim if result is some(stop) { @has(stop) and not limit.is_satisfied(@at(stop)) }
  claim every steps: i32 {
    if @has_before(steps, result) { limit.is_satisfied(@at(steps)) }
  }

  // This takes two passes at most. An alternative that's met again after the first is falling, so
  // it's met all the rest of the way.
  var reached = @start.get(@setting)
  while limit.holds(@at(reached)) {
    decreases max(@last - reached, reached - @last)
    invariant @has(reached)

    spec before = reached
    for index, formula in limit.alternatives {
      invariant before <= reached <= @last or @last <= reached <= before
      invariant reached != before
        or every one in limit.alternatives[..index] { not one.is_met(@at(before)) }

      reached = try Sweep { ..self, start: @at(reached) }.first_unmet(formula)
    }
  }

  reached
}

// Returns the first value at which the formula isn't met.
fn Sweep.first_unmet(self, formula: Formula) -> i32? {
  claim if result is some(stop) { @has(stop) and not formula.is_met(@at(stop)) }
  claim every steps: i32 {
    if @has_before(steps, result) { formula.is_met(@at(steps)) }
  }

  (first, room) = (@start.get(@setting), -formula.value(@start))
  if room < 0 { return first }

  rise = formula.slope(@start, @setting) * @step()
  if rise <= 0 { return none }

  distance = room / rise + 1
  if distance > (@last - Int(first)) * @step() { none } else { i32(first + distance * @step()) }
}

// Returns the first value at which all the limits are satisfied.
fn Sweep.first_allowed(self, limits: [Limit]) -> i32? {
  claim if result is some(stop) { @has(stop) and satisfies_all(limits, @at(stop)) }
  claim every steps: i32 {
    if @has_before(steps, result) { not satisfies_all(limits, @at(steps)) }
  }

  // This takes one pass. A limit forbids one run of values at most, and the runs come in order.
  var reached = @start.get(@setting)
  while not limits.all(limit => limit.holds(@at(reached))) {
    decreases max(@last - reached, reached - @last)
    invariant @has(reached)
    invariant every steps: i32 {
      if @has_before(steps, reached) { not satisfies_all(limits, @at(steps)) }
    }

    spec before = reached
    runs = @forbidden_runs(limits)
    for index, run in runs {
      invariant before <= reached <= @last or @last <= reached <= before
      invariant reached != before
        or every one in runs[..index] { one.limit.is_satisfied(@at(before)) }
      invariant every steps: i32 {
        if @has_before(steps, reached) { not satisfies_all(limits, @at(steps)) }
      }

      reached = try Sweep { ..self, start: @at(reached) }.first_satisfied(run.limit)
    }
  }

  reached
}

// The values that one limit forbids, which begin this many steps into a sweep.
data Run { distance: Int, limit: read Limit }

fn Sweep.forbidden_runs(self, limits: [Limit]) -> List<Run> {
  claim every run in result { limits.has(run.limit) }
  claim every limit in limits {
    every steps: i32 {
      if @has(steps) and not limit.is_satisfied(@at(steps)) {
        any run in result { run.limit == limit }
      }
    }
  }

  var runs = List<Run>()
  for limit in limits {
    first = @first_broken(limit) else continue
    runs.push(Run { distance: (Int(first) - @start.get(@setting)).abs(), limit })
  }

  runs.sort_by_int(run => run.distance)
  runs
}

// Returns the first value at which the limit is satisfied.
fn Sweep.first_satisfied(self, limit: Limit) -> i32? {
  claim if result is some(stop) { @has(stop) and limit.is_satisfied(@at(stop)) }
  claim every steps: i32 {
    if @has_before(steps, result) { not limit.is_satisfied(@at(steps)) }
  }

  var stop: i32? = none
  for formula in limit.alternatives {
    stop = Sweep { ..self, last: stop else @last }.first_met(formula) else stop
  }

  stop
}

// Returns the first value at which the formula is met.
fn Sweep.first_met(self, formula: Formula) -> i32? {
  claim if result is some(stop) { @has(stop) and formula.is_met(@at(stop)) }
  claim every steps: i32 {
    if @has_before(steps, result) { not formula.is_met(@at(steps)) }
  }

  (first, excess) = (@start.get(@setting), formula.value(@start))
  if excess <= 0 { return first }

  fall = -formula.slope(@start, @setting) * @step()
  if fall <= 0 { return none }

  distance = (excess - 1) / fall + 1
  if distance > (@last - Int(first)) * @step() { none } else { i32(first + distance * @step()) }
}
