// The arithmetic that limits are made of.

import ./products { Product }
import ./setups { Region, Setting, Setup, Span }

// These two bounds keep a formula's value inside an i128, whatever the setup.
pub const max_factor = 1_000_000_000_000_000_000
pub const max_triple_factor = 1_000_000_000

// A strict comparison adds 1 to its constant, which may already be max_factor.
pub type Factor = Int where -max_factor <= it <= max_factor + 1
pub type TripleFactor = Int where -max_triple_factor <= it <= max_triple_factor

// A sum of terms, in which each field is the factor for the settings that it names.
pub data Formula {
  constant: Factor = 0,
  rate: Factor = 0,
  energy: Factor = 0,
  length: Factor = 0,
  rate_energy: Factor = 0,
  rate_length: Factor = 0,
  energy_length: Factor = 0,
  rate_energy_length: TripleFactor = 0,
}

pub spec fn Formula.exact(self, rate: Int, energy: Int, length: Int) -> Int {
  @constant
    + @rate * rate
    + @energy * energy
    + @length * length
    + @rate_energy * rate * energy
    + @rate_length * rate * length
    + @energy_length * energy * length
    + @rate_energy_length * rate * energy * length
}

pub spec fn Formula.is_met(self, setup: Setup) -> Bool {
  @exact(setup.rate, setup.energy, setup.length) <= 0
}

pub fn Formula.value(self, setup: Setup) -> i128 {
  claim result == @exact(setup.rate, setup.energy, setup.length)

  (rate, energy, length) = (i128(setup.rate), i128(setup.energy), i128(setup.length))
  base = @constant + @energy * energy + (@length + @energy_length * energy) * length
  slope = @rate + @rate_energy * energy + (@rate_length + @rate_energy_length * energy) * length
  base + slope * rate
}

// Returns what each step up of one setting adds to this formula's value.
pub fn Formula.slope(self, setup: Setup, setting: Setting) -> i128 {
  claim every steps: i32 {
    moved = setup.changed(setting, steps)
    @exact(moved.rate, moved.energy, moved.length)
      == @exact(setup.rate, setup.energy, setup.length) + result * (steps - setup.get(setting))
  }

  @value(setup.changed(setting, 1)) - @value(setup.changed(setting, 0))
}

// Returns the number that multiplies a product.
pub fn Formula.factor(self, product: Product) -> Factor {
  match (product.rate, product.energy, product.length) {
    (false, false, false) => @constant
    (true, false, false) => @rate
    (false, true, false) => @energy
    (false, false, true) => @length
    (true, true, false) => @rate_energy
    (true, false, true) => @rate_length
    (false, true, true) => @energy_length
    (true, true, true) => @rate_energy_length
  }
}

// Returns the factor of each of `products.all`, which leaves out the constant.
pub fn Formula.factors(self) -> [Factor; 7] {
  claim every index, product in products.all { result[index] == @factor(product) }

  [@rate, @energy, @rate_energy, @length, @rate_length, @energy_length, @rate_energy_length]
}

pub fn Formula.links_settings(self) -> Bool {
  products.have_several_settings(product => @factor(product) != 0)
}

// Says whether two formulas differ only in their constants.
pub fn Formula.has_terms_of(self, other: Formula) -> Bool {
  Formula { ..self, constant: other.constant } == other
}

// Returns `a * f + b * g`, or none if one of its factors would be too large.
pub fn weighted_sum(a: Factor, f: Formula, b: Factor, g: Formula) -> Formula? {
  claim every setup: Setup {
    if result is some(sum) and a >= 0 and b >= 0 and f.is_met(setup) and g.is_met(setup) {
      sum.is_met(setup)
    }
  }

  Formula {
    constant: try mix(a, f.constant, b, g.constant),
    rate: try mix(a, f.rate, b, g.rate),
    energy: try mix(a, f.energy, b, g.energy),
    length: try mix(a, f.length, b, g.length),
    rate_energy: try mix(a, f.rate_energy, b, g.rate_energy),
    rate_length: try mix(a, f.rate_length, b, g.rate_length),
    energy_length: try mix(a, f.energy_length, b, g.energy_length),
    rate_energy_length: try TripleFactor.of(
      try mix(a, f.rate_energy_length, b, g.rate_energy_length)
    ),
  }
}

fn mix(a: Factor, x: Factor, b: Factor, y: Factor) -> Factor? {
  sum = i128(a) * x + i128(b) * y
  if -max_factor <= sum <= max_factor { Int(sum) } else { none }
}

// Multiplies this formula by a setting. Returns none if a term would have that setting twice, or if
// a factor would be too large.
pub fn Formula.times(self, setting: Setting) -> Formula? {
  claim every setup: Setup {
    if result is some(product) and setup.get(setting) >= 0 {
      not @is_met(setup) or product.is_met(setup)
    }
  }

  if @rate_energy_length != 0 { return none }

  match setting {
    :rate if @rate == 0 and @rate_energy == 0 and @rate_length == 0 => Formula {
      rate: @constant,
      rate_energy: @energy,
      rate_length: @length,
      rate_energy_length: try TripleFactor.of(@energy_length),
    }
    :energy if @energy == 0 and @rate_energy == 0 and @energy_length == 0 => Formula {
      energy: @constant,
      rate_energy: @rate,
      energy_length: @length,
      rate_energy_length: try TripleFactor.of(@rate_length),
    }
    :length if @length == 0 and @rate_length == 0 and @energy_length == 0 => Formula {
      length: @constant,
      rate_length: @rate,
      energy_length: @energy,
      rate_energy_length: try TripleFactor.of(@rate_energy),
    }
    else => none
  }
}

// Returns the formula with the smallest factors that's met by the same setups.
pub fn Formula.reduced(self) -> Formula {
  claim every setup: Setup { result.is_met(setup) == @is_met(setup) } by {
    scaling_keeps_sign(self, result, max(1, common_divisor(@factors())), setup)
  }

  divisor = common_divisor(@factors())
  if divisor <= 1 { return self }

  Formula {
    constant: @constant.ceil_div(divisor),
    rate: @rate / divisor,
    energy: @energy / divisor,
    length: @length / divisor,
    rate_energy: @rate_energy / divisor,
    rate_length: @rate_length / divisor,
    energy_length: @energy_length / divisor,
    rate_energy_length: @rate_energy_length / divisor,
  }
}

proof fn scaling_keeps_sign(large: Formula, small: Formula, scale: Int, setup: Setup) {
  require scale > 0, (small.constant - 1) * scale < large.constant <= small.constant * scale
  require every product in products.all { large.factor(product) == scale * small.factor(product) }

  claim large.is_met(setup) == small.is_met(setup)
}

fn common_divisor(factors: [Factor]) -> Int {
  claim every factor in factors {
    if result > 0 { factor % result == 0 } else { factor == 0 }
  }

  var divisor = 0
  for factor in factors { divisor = divisor.gcd(factor) }

  divisor
}

// Returns the most that one setting can change this formula's value within a region.
pub fn Formula.swing(self, region: Region, setting: Setting) -> i128 {
  var most: i128 = 0
  for corner in region.corners() {
    lowest = corner.changed(setting, region.get(setting).low)
    if corner != lowest { most = max(most, (@value(corner) - @value(lowest)).abs()) }
  }

  most
}

pub spec fn Formula.is_met_in(self, region: Region) -> Bool {
  any setup: Setup { region.has(setup) and @is_met(setup) }
}

// No term has a setting twice, so a formula is a straight line along each setting. Its least value
// in a region is therefore at a corner.
pub fn Formula.is_positive_in(self, region: Region) -> Bool {
  claim result == not @is_met_in(region)
  claim every setup: Setup {
    if result and region.has(setup) { not @is_met(setup) }
  } by {
    corners_decide(self, region, setup)
  }

  region.corners().all(corner => @value(corner) > 0)
}

proof fn corners_decide(formula: Formula, region: Region, setup: Setup) {
  claim if region.has(setup) and every corner in region.corners() {
    formula.exact(corner.rate, corner.energy, corner.length) > 0
  } {
    formula.exact(setup.rate, setup.energy, setup.length) > 0
  }

  along_length(formula, region.rate.low, region.energy.low, region.length, setup.length)
  along_length(formula, region.rate.low, region.energy.high, region.length, setup.length)
  along_length(formula, region.rate.high, region.energy.low, region.length, setup.length)
  along_length(formula, region.rate.high, region.energy.high, region.length, setup.length)
  along_energy(formula, region.rate.low, region.energy, setup.energy, setup.length)
  along_energy(formula, region.rate.high, region.energy, setup.energy, setup.length)
  along_rate(formula, region.rate, setup.rate, setup.energy, setup.length)
}

proof fn along_rate(formula: Formula, span: Span, rate: Int, energy: Int, length: Int) {
  claim if span.low <= rate <= span.high {
    formula.exact(rate, energy, length)
      >= min(formula.exact(span.low, energy, length), formula.exact(span.high, energy, length))
  }

  ends_decide(formula.exact(1, energy, length) - formula.exact(0, energy, length), span, rate)
}

proof fn along_energy(formula: Formula, rate: Int, span: Span, energy: Int, length: Int) {
  claim if span.low <= energy <= span.high {
    formula.exact(rate, energy, length)
      >= min(formula.exact(rate, span.low, length), formula.exact(rate, span.high, length))
  }

  ends_decide(formula.exact(rate, 1, length) - formula.exact(rate, 0, length), span, energy)
}

proof fn along_length(formula: Formula, rate: Int, energy: Int, span: Span, length: Int) {
  claim if span.low <= length <= span.high {
    formula.exact(rate, energy, length)
      >= min(formula.exact(rate, energy, span.low), formula.exact(rate, energy, span.high))
  }

  ends_decide(formula.exact(rate, energy, 1) - formula.exact(rate, energy, 0), span, length)
}

proof fn ends_decide(slope: Int, span: Span, at: Int) {
  claim if span.low <= at <= span.high { slope * at >= min(slope * span.low, slope * span.high) }
}
