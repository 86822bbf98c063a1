// Says which setups a unit allows.

import ./formulas { Formula }
import ./setups { Region, Setting, Setup }

// A limit holds when at least one of its alternatives comes to zero or less.
pub data Limit { name: Text, alternatives: List<Formula> }

pub spec fn Limit.is_satisfied(self, setup: Setup) -> Bool {
  any formula in @alternatives { formula.exact(setup.rate, setup.energy, setup.length) <= 0 }
}

pub fn Limit.holds(self, setup: Setup) -> Bool {
  claim result == @is_satisfied(setup)

  @alternatives.any(formula => formula.value(setup) <= 0)
}

// Returns true if every setup in the region breaks this limit.
pub fn Limit.rules_out(self, region: Region) -> Bool {
  claim every setup: Setup {
    if result and region.has(setup) { not @is_satisfied(setup) }
  }

  @alternatives.all(formula => formula.is_positive_in(region))
}

// All that a unit's description says: each setting's range, and the limits that link them.
pub data Envelope { ranges: Region, limits: List<Limit> }

pub spec fn Envelope.allows(self, setup: Setup) -> Bool {
  @ranges.rate.low <= setup.rate <= @ranges.rate.high
    and @ranges.energy.low <= setup.energy <= @ranges.energy.high
    and @ranges.length.low <= setup.length <= @ranges.length.high
    and every limit in @limits { limit.is_satisfied(setup) }
}

// Names the limits that a setup breaks. A range goes by the name of its setting.
pub fn Envelope.broken_by(self, setup: Setup) -> List<Text> {
  claim result.is_empty() == @allows(setup)

  outside = Setting.all.filter(setting => not @ranges.get(setting).has(setup.get(setting)))
  broken = @limits.filter(limit => not limit.holds(setup))
  outside.map(setting => "{setting.name}") + broken.map(limit => copy limit.name)
}
