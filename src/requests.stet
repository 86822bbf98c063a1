// Applies a customer's locks and priorities to the search.

import ./envelopes { Envelope }
import ./goals { Goal, Priority }
import ./search { Outcome }
import ./setups { Region, Setting, Setup, Span }

// The settings that have to be exactly as the customer asked.
pub data Locks { rate: Bool = false, energy: Bool = false, length: Bool = false }

pub fn Locks.has(self, setting: Setting) -> Bool {
  match setting {
    :rate => @rate
    :energy => @energy
    :length => @length
  }
}

// What a customer asks for. The wanted values may be any numbers, even outside the unit's ranges.
pub data Request { wanted: Setup, priority: Priority, locks: Locks = Locks {} }

pub spec fn Request.goal(self) -> Goal { Goal { wanted: @wanted, priority: @priority } }

pub spec fn Request.is_kept_by(self, setup: Setup) -> Bool {
  (not @locks.rate or setup.rate == @wanted.rate)
    and (not @locks.energy or setup.energy == @wanted.energy)
    and (not @locks.length or setup.length == @wanted.length)
}

// Finds the nearest allowed setup that has the locked values.
pub fn Request.nearest(self, envelope: Envelope, max_splits: u32) -> Outcome {
  claim if result is :found(best) { envelope.allows(best) and @is_kept_by(best) }
  claim if envelope.allows(@wanted) { result == :found(@wanted) }
  claim every setup: Setup {
    if envelope.allows(setup) and @is_kept_by(setup) {
      result is not :nothing_fits and if result is :found(best) { not @goal().prefers(setup, best) }
    }
  }

  region = @open_region(envelope.ranges) else return :nothing_fits
  goal = Goal { wanted: @wanted, priority: @priority }
  search.nearest(envelope.limits, region, goal, max_splits)
}

// Returns the part of the ranges that has the locked values, or none if one is out of range.
fn Request.open_region(self, ranges: Region) -> Region? {
  Region {
    rate: try @open_span(ranges, :rate),
    energy: try @open_span(ranges, :energy),
    length: try @open_span(ranges, :length),
  }
}

fn Request.open_span(self, ranges: Region, setting: Setting) -> Span? {
  (range, steps) = (ranges.get(setting), @wanted.get(setting))
  if not @locks.has(setting) { return range }
  if range.has(steps) { Span { low: steps, high: steps } } else { none }
}
