// Finds where a stretch of one setting's values first leaves what's allowed, or first enters it.
//
// A formula is a straight line along each setting, so a division says where it starts or stops
// being met. The work doesn't depend on how many values are crossed.

import ./envelopes { Envelope }
import ./formulas { Formula }
import ./limits { Limit, satisfies_all }
import ./setups { Setting, Setup }

// The values that one setting has in turn, from that in `start` to `last`, including both.
pub data Stretch { start: Setup, setting: Setting, last: i32 }

pub fn Stretch.at(self, steps: i32) -> Setup { @start.changed(@setting, steps) }

fn Stretch.step(self) -> Int {
  if @last < @start.get(@setting) { -1 } else { 1 }
}

pub spec fn Stretch.has(self, steps: i32) -> Bool {
  first = @start.get(@setting)
  first <= steps <= @last or @last <= steps <= first
}

// Says whether the stretch has this value before it gets to `stop`, or at all if there's no stop.
pub spec fn Stretch.has_before(self, steps: i32, stop: i32?) -> Bool {
  end = stop else return @has(steps)
  first = @start.get(@setting)
  first <= steps < end or end < steps <= first
}

// Returns the first value at which the setup isn't allowed.
pub fn Stretch.exit_from_envelope(self, envelope: Envelope) -> i32? {
  claim if result is some(stop) { @has(stop) and not envelope.allows(@at(stop)) }
  claim every steps: i32 {
    if @has_before(steps, result) { envelope.allows(@at(steps)) }
  }

  if not envelope.ranges.has(@start) { return @start.get(@setting) }

  range = envelope.ranges.get(@setting)
  var stop: i32? = none
  if @last < range.low { stop = range.low - 1 }
  if @last > range.high { stop = range.high + 1 }

  for limit in envelope.limits {
    stop = Stretch { ..self, last: stop else @last }.exit_from_limit(limit) else stop
  }

  stop
}

// Returns the first value at which the limit is broken.
fn Stretch.exit_from_limit(self, limit: Limit) -> i32? {
  claim if result is some(stop) { @has(stop) and not limit.is_satisfied(@at(stop)) }
  claim every steps: i32 {
    if @has_before(steps, result) { limit.is_satisfied(@at(steps)) }
  }

  // This takes two passes at most. An alternative that's met again after the first is falling, so
  // it's met all the rest of the way.
  var reached = @start.get(@setting)
  while limit.holds(@at(reached)) {
    decreases max(@last - reached, reached - @last)
    invariant @has(reached)

    spec before = reached
    for index, formula in limit.alternatives {
      invariant before <= reached <= @last or @last <= reached <= before
      invariant reached != before
        or every one in limit.alternatives[..index] { not one.is_met(@at(before)) }

      reached = try Stretch { ..self, start: @at(reached) }.exit_from_formula(formula)
    }
  }

  reached
}

// Returns the first value at which the formula isn't met.
fn Stretch.exit_from_formula(self, formula: Formula) -> i32? {
  claim if result is some(stop) { @has(stop) and not formula.is_met(@at(stop)) }
  claim every steps: i32 {
    if @has_before(steps, result) { formula.is_met(@at(steps)) }
  }

  (first, room) = (@start.get(@setting), -formula.value(@start))
  if room < 0 { return first }

  rise = formula.slope(@start, @setting) * @step()
  if rise <= 0 { return none }

  distance = room / rise + 1
  if distance > (@last - Int(first)) * @step() { none } else { i32(first + distance * @step()) }
}

// Returns the first value at which all the limits are satisfied.
pub fn Stretch.entry_to_all_limits(self, limits: [Limit]) -> i32? {
  claim if result is some(stop) { @has(stop) and satisfies_all(limits, @at(stop)) }
  claim every steps: i32 {
    if @has_before(steps, result) { not satisfies_all(limits, @at(steps)) }
  }

  // This takes one pass. A limit forbids one run of values at most, and the runs come in order.
  var reached = @start.get(@setting)
  while not limits.all(limit => limit.holds(@at(reached))) {
    decreases max(@last - reached, reached - @last)
    invariant @has(reached)
    invariant every steps: i32 {
      if @has_before(steps, reached) { not satisfies_all(limits, @at(steps)) }
    }

    spec before = reached
    runs = @forbidden_runs(limits)
    for index, run in runs {
      invariant before <= reached <= @last or @last <= reached <= before
      invariant reached != before
        or every one in runs[..index] { one.limit.is_satisfied(@at(before)) }
      invariant every steps: i32 {
        if @has_before(steps, reached) { not satisfies_all(limits, @at(steps)) }
      }

      reached = try Stretch { ..self, start: @at(reached) }.entry_to_limit(run.limit)
    }
  }

  reached
}

// The values that one limit forbids, which begin this many steps into a stretch.
data Run { distance: Int, limit: read Limit }

fn Stretch.forbidden_runs(self, limits: [Limit]) -> List<Run> {
  claim every run in result { limits.has(run.limit) }
  claim every limit in limits {
    every steps: i32 {
      if @has(steps) and not limit.is_satisfied(@at(steps)) {
        any run in result { run.limit == limit }
      }
    }
  }

  var runs = List<Run>()
  for limit in limits {
    first = @exit_from_limit(limit) else continue
    runs.push(Run { distance: (Int(first) - @start.get(@setting)).abs(), limit })
  }

  runs.sort_by_int(run => run.distance)
  runs
}

// Returns the first value at which the limit is satisfied.
fn Stretch.entry_to_limit(self, limit: Limit) -> i32? {
  claim if result is some(stop) { @has(stop) and limit.is_satisfied(@at(stop)) }
  claim every steps: i32 {
    if @has_before(steps, result) { not limit.is_satisfied(@at(steps)) }
  }

  var stop: i32? = none
  for formula in limit.alternatives {
    stop = Stretch { ..self, last: stop else @last }.entry_to_formula(formula) else stop
  }

  stop
}

// Returns the first value at which the formula is met.
fn Stretch.entry_to_formula(self, formula: Formula) -> i32? {
  claim if result is some(stop) { @has(stop) and formula.is_met(@at(stop)) }
  claim every steps: i32 {
    if @has_before(steps, result) { not formula.is_met(@at(steps)) }
  }

  (first, excess) = (@start.get(@setting), formula.value(@start))
  if excess <= 0 { return first }

  fall = -formula.slope(@start, @setting) * @step()
  if fall <= 0 { return none }

  distance = (excess - 1) / fall + 1
  if distance > (@last - Int(first)) * @step() { none } else { i32(first + distance * @step()) }
}
