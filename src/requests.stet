// Applies a customer's locks, acceptable values and priorities to the search.

import ./envelopes { Envelope }
import ./goals { Goal, Priority }
import ./outcomes { Outcome }
import ./search
import ./setups { Region, Setting, Setup, Span }

// The settings that have to be exactly as the customer asked.
pub data Locks { rate: Bool = false, energy: Bool = false, length: Bool = false }

pub fn Locks.has(self, setting: Setting) -> Bool {
  claim result == [@rate, @energy, @length][Int(setting)]

  match setting {
    :rate => @rate
    :energy => @energy
    :length => @length
  }
}

// One setting's lowest and highest acceptable values, both included. Either may be left out.
pub data Bounds { lowest: Int? = none, highest: Int? = none }

// Returns the acceptable part of a span, if there is one.
fn Bounds.narrow(self, span: Span) -> Span? {
  low = max(@lowest else span.low, span.low)
  high = min(@highest else span.high, span.high)
  if low <= high { Span { low: i32(low), high: i32(high) } } else { none }
}

pub spec fn Bounds.has(self, steps: i32) -> Bool {
  not (@lowest is some(lowest) and steps < lowest)
    and not (@highest is some(highest) and steps > highest)
}

// The values that the customer will accept in place of the wanted setup. Zeroed, it accepts any.
pub data Acceptable {
  rate: Bounds = Bounds {},
  energy: Bounds = Bounds {},
  length: Bounds = Bounds {},
}

pub fn Acceptable.get(self, setting: Setting) -> Bounds {
  claim result == [@rate, @energy, @length][Int(setting)]

  match setting {
    :rate => @rate
    :energy => @energy
    :length => @length
  }
}

// What a customer asks for. The wanted and the acceptable values may be any numbers, even outside
// the unit's ranges.
pub data Request {
  wanted: Setup,
  priority: Priority,
  locks: Locks = Locks {},
  acceptable: Acceptable = Acceptable {},
}

pub spec fn Request.goal(self) -> Goal { Goal { wanted: @wanted, priority: @priority } }

pub spec fn Request.is_kept_by(self, setup: Setup) -> Bool {
  (not @locks.rate or setup.rate == @wanted.rate)
    and (not @locks.energy or setup.energy == @wanted.energy)
    and (not @locks.length or setup.length == @wanted.length)
}

pub spec fn Request.accepts(self, setup: Setup) -> Bool {
  @acceptable.rate.has(setup.rate)
    and @acceptable.energy.has(setup.energy)
    and @acceptable.length.has(setup.length)
}

// Returns the wanted setup if it's allowed, and otherwise finds the nearest allowed one that has
// the locked values and is acceptable.
pub fn Request.nearest(self, envelope: Envelope, max_splits: u32) -> Outcome {
  claim if result is :found(best) { envelope.allows(best) and @is_kept_by(best) }
  claim if result is :found(best) { best == @wanted or @accepts(best) }
  claim if envelope.allows(@wanted) { result == :found(@wanted) }
  claim every setup: Setup {
    if envelope.allows(setup) and @is_kept_by(setup) and @accepts(setup) {
      result is not :nothing_fits and if result is :found(best) { not @goal().prefers(setup, best) }
    }
  }

  // The search only covers acceptable setups, so it could miss a wanted one that's allowed.
  if @acceptable != Acceptable {} and envelope.broken_by(@wanted).is_empty() {
    return :found(@wanted)
  }

  region = @open_region(envelope.ranges) else return :nothing_fits
  goal = Goal { wanted: @wanted, priority: @priority }
  search.nearest(envelope.limits, region, goal, max_splits)
}

// Returns the part of the ranges that's acceptable and has the locked values, if there is one.
fn Request.open_region(self, ranges: Region) -> Region? {
  Region {
    rate: try @open_span(ranges, :rate),
    energy: try @open_span(ranges, :energy),
    length: try @open_span(ranges, :length),
  }
}

fn Request.open_span(self, ranges: Region, setting: Setting) -> Span? {
  span = try @acceptable.get(setting).narrow(ranges.get(setting))
  if not @locks.has(setting) { return span }

  steps = @wanted.get(setting)
  if span.has(steps) { Span { low: steps, high: steps } } else { none }
}
