// One limit that links the settings.

import ./formulas { Formula }
import ./setups { Region, Setup }

// A limit holds when at least one of its alternatives comes to zero or less.
pub data Limit { name: Text, alternatives: List<Formula> }

pub spec fn Limit.is_satisfied(self, setup: Setup) -> Bool {
  any formula in @alternatives { formula.is_met(setup) }
}

pub spec fn satisfies_all(limits: [Limit], setup: Setup) -> Bool {
  every limit in limits { limit.is_satisfied(setup) }
}

pub fn Limit.holds(self, setup: Setup) -> Bool {
  claim result == @is_satisfied(setup)

  @alternatives.any(formula => formula.value(setup) <= 0)
}

pub spec fn Limit.is_satisfied_in(self, region: Region) -> Bool {
  any formula in @alternatives { formula.is_met_in(region) }
}

// Returns true if every setup in the region breaks this limit.
pub fn Limit.rules_out(self, region: Region) -> Bool {
  claim result == not @is_satisfied_in(region)
  claim every setup: Setup {
    if result and region.has(setup) { not @is_satisfied(setup) }
  }

  @alternatives.all(formula => formula.is_positive_in(region))
}

// Lists the alternatives that some setup in the region meets.
pub fn Limit.open_alternatives(self, region: Region) -> List<Formula> {
  @alternatives.filter(formula => not formula.is_positive_in(region))
}

// Returns true if one alternative is met at every corner of the region, and so all through it.
pub fn Limit.holds_throughout(self, region: Region) -> Bool {
  @alternatives.any(formula => region.corners().all(corner => formula.value(corner) <= 0))
}

// Returns the same limit with the smallest factors.
pub fn Limit.reduced(self) -> Limit {
  claim every setup: Setup { result.is_satisfied(setup) == @is_satisfied(setup) }

  Limit { ..self, alternatives: @alternatives.map(formula => formula.reduced()) }
}

// No limit rules out the whole region.
pub spec fn is_open(limits: [Limit], region: Region) -> Bool {
  every limit in limits { limit.is_satisfied_in(region) }
}

// Returns true if one of the limits rules out the whole region.
pub fn rule_out(limits: [Limit], region: Region) -> Bool {
  claim result == not is_open(limits, region)
  claim every setup: Setup {
    if result and region.has(setup) { not satisfies_all(limits, setup) }
  }

  limits.any(limit => limit.rules_out(region))
}
