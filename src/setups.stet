// A laser's three settings, and boxes of their values.

pub type Setting = rate | energy | length

// A value for each setting, in whole steps.
pub data Setup { rate: i32, energy: i32, length: i32 }

pub fn Setup.get(self, setting: Setting) -> i32 {
  claim result == [@rate, @energy, @length][Int(setting)]

  match setting {
    :rate => @rate
    :energy => @energy
    :length => @length
  }
}

pub spec fn Setup.has_no_negatives(self) -> Bool { @rate >= 0 and @energy >= 0 and @length >= 0 }

// Returns this setup with one setting changed.
pub fn Setup.changed(self, setting: Setting, steps: i32) -> Setup {
  claim every other: Setting {
    result.get(other) == if other == setting { steps } else { @get(other) }
  }

  match setting {
    :rate => Setup { ..self, rate: steps }
    :energy => Setup { ..self, energy: steps }
    :length => Setup { ..self, length: steps }
  }
}

// The values from `low` to `high`, including both.
pub data Span { low: i32, high: i32 } where low <= high

pub fn Span.has(self, steps: i32) -> Bool {
  claim result == not (steps < @low or steps > @high)

  @low <= steps <= @high
}

// Returns the span that has these two ends, in either order.
pub fn Span.between(a: i32, b: i32) -> Span { Span { low: min(a, b), high: max(a, b) } }

// Returns the values that are in both spans, if there are any.
pub fn Span.overlap(self, other: Span) -> Span? {
  (low, high) = (max(@low, other.low), min(@high, other.high))
  if low <= high { Span { low, high } } else { none }
}

// Returns the value in this span that's nearest to `steps`.
pub fn Span.nearest_to(self, steps: i32) -> i32 { steps.clamp(@low, @high) }

// The setups that have each setting in its span.
pub data Region { rate: Span, energy: Span, length: Span }

pub fn Region.get(self, setting: Setting) -> Span {
  claim result == [@rate, @energy, @length][Int(setting)]

  match setting {
    :rate => @rate
    :energy => @energy
    :length => @length
  }
}

pub fn Region.has(self, setup: Setup) -> Bool {
  @rate.has(setup.rate) and @energy.has(setup.energy) and @length.has(setup.length)
}

pub spec fn Region.contains(self, other: Region) -> Bool {
  @rate.low <= other.rate.low
    and other.rate.high <= @rate.high
    and @energy.low <= other.energy.low
    and other.energy.high <= @energy.high
    and @length.low <= other.length.low
    and other.length.high <= @length.high
}

// Returns the smallest region that has both setups.
pub fn Region.between(a: Setup, b: Setup) -> Region {
  Region {
    rate: Span.between(a.rate, b.rate),
    energy: Span.between(a.energy, b.energy),
    length: Span.between(a.length, b.length),
  }
}

// Returns the setups that are in both regions, if there are any.
pub fn Region.overlap(self, other: Region) -> Region? {
  Region {
    rate: try @rate.overlap(other.rate),
    energy: try @energy.overlap(other.energy),
    length: try @length.overlap(other.length),
  }
}

// Returns this region with one setting's span changed.
pub fn Region.changed(self, setting: Setting, span: Span) -> Region {
  match setting {
    :rate => Region { ..self, rate: span }
    :energy => Region { ..self, energy: span }
    :length => Region { ..self, length: span }
  }
}

// Returns this region with one setting held between two values, which may be in either order.
pub fn Region.slab(self, setting: Setting, a: i32, b: i32) -> Region {
  @changed(setting, Span.between(a, b))
}

// Cuts this region in two across one setting, just above `steps`.
pub fn Region.cut(self, setting: Setting, steps: i32) -> (Region, Region) {
  require @get(setting).low <= steps < @get(setting).high

  Span { low, high } = @get(setting)
  lower = @changed(setting, Span { low, high: steps })
  upper = @changed(setting, Span { low: steps + 1, high })
  (lower, upper)
}

pub fn Region.corners(self) -> [Setup; 8] {
  [
    Setup { rate: @rate.low, energy: @energy.low, length: @length.low },
    Setup { rate: @rate.low, energy: @energy.low, length: @length.high },
    Setup { rate: @rate.low, energy: @energy.high, length: @length.low },
    Setup { rate: @rate.low, energy: @energy.high, length: @length.high },
    Setup { rate: @rate.high, energy: @energy.low, length: @length.low },
    Setup { rate: @rate.high, energy: @energy.low, length: @length.high },
    Setup { rate: @rate.high, energy: @energy.high, length: @length.low },
    Setup { rate: @rate.high, energy: @energy.high, length: @length.high },
  ]
}
