// Says what it means for one setup to be nearer to a request than another.

import ./setups { Region, Setting, Setup }

// The settings, from the one that matters most to the one that matters least.
pub table Priority   | first: Setting | second: Setting | third: Setting {
  rate_energy_length | :rate          | :energy         | :length
  rate_length_energy | :rate          | :length         | :energy
  energy_rate_length | :energy        | :rate           | :length
  energy_length_rate | :energy        | :length         | :rate
  length_rate_energy | :length        | :rate           | :energy
  length_energy_rate | :length        | :energy         | :rate
}

pub data Goal { wanted: Setup, priority: Priority }

// Ranks are compared from the left, and the lower one is nearer. The first three parts are how
// far each setting misses. The others settle a tie in favor of lower values.
pub type Rank = (Int, Int, Int, i32, i32, i32)

pub fn Goal.rank(self, setup: Setup) -> Rank {
  claim (result.0, result.1, result.2) == @distances(setup)
  claim (Int(result.3), Int(result.4), Int(result.5))
    == @by_priority(setup.rate, setup.energy, setup.length)

  (first, second, third) = (@priority.first, @priority.second, @priority.third)
  (
    @miss(setup, first),
    @miss(setup, second),
    @miss(setup, third),
    setup.get(first),
    setup.get(second),
    setup.get(third),
  )
}

fn Goal.miss(self, setup: Setup, setting: Setting) -> Int {
  (Int(setup.get(setting)) - @wanted.get(setting)).abs()
}

pub spec fn Goal.distance(self, setup: Setup, setting: Setting) -> Int {
  max(setup.get(setting) - @wanted.get(setting), @wanted.get(setting) - setup.get(setting))
}

// Says whether `a` is a better answer than `b`. The setting that matters most decides, unless it's
// equally near in both, and then the next one does. If all three tie, the lower values win.
pub spec fn Goal.prefers(self, a: Setup, b: Setup) -> Bool {
  if @distances(a) != @distances(b) { return @distances(a) < @distances(b) }
  @by_priority(a.rate, a.energy, a.length) < @by_priority(b.rate, b.energy, b.length)
}

spec fn Goal.distances(self, setup: Setup) -> (Int, Int, Int) {
  @by_priority(@distance(setup, :rate), @distance(setup, :energy), @distance(setup, :length))
}

// This goes by the priority's name and not by its columns, so that a slip in the table is caught.
spec fn Goal.by_priority(self, rate: Int, energy: Int, length: Int) -> (Int, Int, Int) {
  match @priority {
    :rate_energy_length => (rate, energy, length)
    :rate_length_energy => (rate, length, energy)
    :energy_rate_length => (energy, rate, length)
    :energy_length_rate => (energy, length, rate)
    :length_rate_energy => (length, rate, energy)
    :length_energy_rate => (length, energy, rate)
  }
}

// Returns the region's nearest setup, whatever the limits say about it.
pub fn Goal.nearest_in(self, region: Region) -> Setup {
  claim region.has(result)
  claim every setup: Setup {
    if region.has(setup) { not @prefers(setup, result) }
  }

  Setup {
    rate: region.rate.nearest_to(@wanted.rate),
    energy: region.energy.nearest_to(@wanted.energy),
    length: region.length.nearest_to(@wanted.length),
  }
}
