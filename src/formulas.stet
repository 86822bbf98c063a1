// The arithmetic that limits are made of.

import ./setups { Setup }

// These two bounds keep a formula's value inside an i128, whatever the setup.
pub const max_factor = 1_000_000_000_000_000_000
pub const max_triple_factor = 1_000_000_000

pub type Factor = Int where -max_factor <= it <= max_factor
pub type TripleFactor = Int where -max_triple_factor <= it <= max_triple_factor

// A sum of terms, in which each field is the factor for the settings that it names.
pub data Formula {
  constant: Factor = 0,
  rate: Factor = 0,
  energy: Factor = 0,
  length: Factor = 0,
  rate_energy: Factor = 0,
  rate_length: Factor = 0,
  energy_length: Factor = 0,
  rate_energy_length: TripleFactor = 0,
}

pub spec fn Formula.exact(self, rate: Int, energy: Int, length: Int) -> Int {
  @constant
    + @rate * rate
    + @energy * energy
    + @length * length
    + @rate_energy * rate * energy
    + @rate_length * rate * length
    + @energy_length * energy * length
    + @rate_energy_length * rate * energy * length
}

pub fn Formula.value(self, setup: Setup) -> i128 {
  claim result == @exact(setup.rate, setup.energy, setup.length)

  (rate, energy, length) = (i128(setup.rate), i128(setup.energy), i128(setup.length))
  base = @constant + @energy * energy + (@length + @energy_length * energy) * length
  slope = @rate + @rate_energy * energy + (@rate_length + @rate_energy_length * energy) * length
  base + slope * rate
}
