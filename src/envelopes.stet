// Says which setups a unit allows, and how its settings move.

import ./limits { Limit, satisfies_all }
import ./setups { Region, Setting, Setup, Span }

// A step beyond either end of a range still has to fit in an i32.
pub const max_steps = 2_000_000_000

pub type Range = Span where 0 <= it.low and it.high <= max_steps

pub type Ranges = Region
  where [it.rate, it.energy, it.length].all(span => 0 <= span.low and span.high <= max_steps)

// All that a unit's description says: each setting's range, the limits that link them, and how the
// settings move.
pub data Envelope {
  ranges: Ranges,
  limits: List<Limit>,
  sweeping: Set<Setting> = Set(),
  parking: Map<Setting, i32> = Map(),
}

pub spec fn Envelope.allows(self, setup: Setup) -> Bool {
  @ranges.rate.low <= setup.rate <= @ranges.rate.high
    and @ranges.energy.low <= setup.energy <= @ranges.energy.high
    and @ranges.length.low <= setup.length <= @ranges.length.high
    and satisfies_all(@limits, setup)
}

// Says whether a setup breaks the limit that has this name. A range goes by the name of its
// setting.
pub spec fn Envelope.is_broken(self, name: [u8], setup: Setup) -> Bool {
  (name == "rate" and not @ranges.rate.low <= setup.rate <= @ranges.rate.high)
    or (name == "energy" and not @ranges.energy.low <= setup.energy <= @ranges.energy.high)
    or (name == "length" and not @ranges.length.low <= setup.length <= @ranges.length.high)
    or any limit in @limits { limit.name == name and not limit.is_satisfied(setup) }
}

// Names the limits that a setup breaks, with the ranges first.
pub fn Envelope.broken_by(self, setup: Setup) -> List<Text> {
  claim result.is_empty() == @allows(setup)
  claim every name: Text { result.has(name) == @is_broken(name, setup) }

  @broken_by_any([setup])
}

// Names the limits that any of these setups breaks, once each, with the ranges first.
pub fn Envelope.broken_by_any(self, setups: [Setup]) -> List<Text> {
  claim result.is_empty() == every setup in setups { @allows(setup) }
  claim every name: Text {
    result.has(name) == any setup in setups { @is_broken(name, setup) }
  }

  outside = Setting.all.filter(one => setups.any(setup => not @ranges.get(one).has(setup.get(one))))
  broken = @limits.filter(limit => setups.any(setup => not limit.holds(setup)))
  outside.map(setting => "{setting.name}") + broken.map(limit => copy limit.name)
}
