// Says what it means for one setup to be nearer to a request than another.

import ./setups { Region, Setting, Setup }

// The settings, from the one that matters most to the one that matters least.
pub table Priority   | first: Setting | second: Setting | third: Setting {
  rate_energy_length | :rate          | :energy         | :length
  rate_length_energy | :rate          | :length         | :energy
  energy_rate_length | :energy        | :rate           | :length
  energy_length_rate | :energy        | :length         | :rate
  length_rate_energy | :length        | :rate           | :energy
  length_energy_rate | :length        | :energy         | :rate
}

pub data Goal { wanted: Setup, priority: Priority }

// Ranks are compared from the left, and the lower one is nearer. The first three parts are how
// far each setting misses. The others settle a tie in favor of lower values.
pub type Rank = (Int, Int, Int, i32, i32, i32)

pub fn Goal.rank(self, setup: Setup) -> Rank {
  (first, second, third) = (@priority.first, @priority.second, @priority.third)
  (
    @miss(setup, first),
    @miss(setup, second),
    @miss(setup, third),
    setup.get(first),
    setup.get(second),
    setup.get(third),
  )
}

fn Goal.miss(self, setup: Setup, setting: Setting) -> Int {
  (Int(setup.get(setting)) - @wanted.get(setting)).abs()
}

pub spec fn Goal.distance(self, setup: Setup, setting: Setting) -> Int {
  max(setup.get(setting) - @wanted.get(setting), @wanted.get(setting) - setup.get(setting))
}

// The setting that matters most decides, unless it's equally near in both. Then the next one does.
pub spec fn Goal.prefers(self, a: Setup, b: Setup) -> Bool {
  if @distance(a, @priority.first) != @distance(b, @priority.first) {
    @distance(a, @priority.first) < @distance(b, @priority.first)
  } else if @distance(a, @priority.second) != @distance(b, @priority.second) {
    @distance(a, @priority.second) < @distance(b, @priority.second)
  } else {
    @distance(a, @priority.third) < @distance(b, @priority.third)
  }
}

// Returns the region's nearest setup, whatever the limits say about it.
pub fn Goal.nearest_in(self, region: Region) -> Setup {
  claim region.has(result)
  claim every setup: Setup {
    if region.has(setup) { @rank(result) <= @rank(setup) }
  }

  Setup {
    rate: region.rate.nearest_to(@wanted.rate),
    energy: region.energy.nearest_to(@wanted.energy),
    length: region.length.nearest_to(@wanted.length),
  }
}
