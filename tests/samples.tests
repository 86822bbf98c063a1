// Random units with few setups, and a slow model of what they allow that calls none of the
// library's code.

import random
import ../src/goals { Priority }
import ../src/requests { Acceptable, Bounds, Locks, Request }
import ../src/setups { Setup }
import ./drawn { Condition, pick, setting_names, value_of }

// Every range lies within this many steps above the unit's origin.
const top = 7

// `allowed` lists every setup that the description allows.
pub type Sample {
  pub readonly description: Text,
  pub readonly allowed: List<Setup> = [],
  origin: Setup,
  ranges: List<Range>,
  limits: List<Limit>,
}

data Range { name: Text, low: Int, high: Int }
data Limit { name: Text, condition: Condition }

pub fn Sample.broken_by(self, setup: Setup) -> List<Text> {
  outside = @ranges.filter(range => not range.low <= value_of(setup, range.name) <= range.high)
  broken = @limits.filter(limit => not limit.condition.is_true(setup))
  outside.map(range => copy range.name) + broken.map(limit => copy limit.name)
}

fn moved(setup: Setup, rate: Int, energy: Int, length: Int) -> Setup {
  Setup {
    rate: i32(setup.rate + rate),
    energy: i32(setup.energy + energy),
    length: i32(setup.length + length),
  }
}

// This is sometimes a step outside all the ranges.
fn random_setup_near(edit rng: random.Rng, origin: Setup) -> Setup {
  moved(origin, rng.below(top + 3) - 1, rng.below(top + 3) - 1, rng.below(top + 3) - 1)
}

pub fn Sample.random_setup(self, edit rng: random.Rng) -> Setup {
  random_setup_near(edit rng, @origin)
}

// Half of the units start at zero, and the others may reach the highest value that a range can
// have.
fn random_origin(edit rng: random.Rng) -> Setup {
  if rng.below(2) == 0 { return Setup { rate: 0, energy: 0, length: 0 } }

  starts: [i32; 4] = [0, 1000, 1_000_000, 2_000_000_000 - top]
  Setup {
    rate: pick(edit rng, starts),
    energy: pick(edit rng, starts),
    length: pick(edit rng, starts),
  }
}

pub fn random_sample(edit rng: random.Rng) -> Sample { random_unit(edit rng, false) }

// A unit whose limits are all bands with an `if`, so that a sweep often has to go around one.
pub fn random_maze(edit rng: random.Rng) -> Sample { random_unit(edit rng, true) }

fn random_unit(edit rng: random.Rng, is_maze: Bool) -> Sample {
  origin = random_origin(edit rng)
  ranges = setting_names.map(name => {
    start = value_of(origin, name)
    Range { name, low: start + rng.below(3), high: start + top - rng.below(3) }
  })

  fewest = if is_maze { 3 } else { 1 }
  limits = List.filled_by(fewest + rng.below(6), index => {
    near = List.filled_by(6, _ => random_setup_near(edit rng, origin))
    condition = if is_maze {
      drawn.random_band(edit rng, near[0])
    } else {
      drawn.random_condition(edit rng, near)
    }

    Limit { name: "limit {index}", condition }
  })

  var sample = Sample { description: written(edit rng, ranges, limits), origin, ranges, limits }
  for rate in 0..=top {
    for energy in 0..=top {
      for length in 0..=top {
        setup = moved(origin, rate, energy, length)
        if sample.broken_by(setup).is_empty() { sample.allowed.push(setup) }
      }
    }
  }

  sample
}

// Puts the ranges anywhere among the limits, and adds comments and blank lines.
fn written(edit rng: random.Rng, ranges: [Range], limits: [Limit]) -> Text {
  var lines = limits.map(limit => "{limit.name}: {limit.condition.text}")
  for range in ranges {
    lines.insert(rng.below(lines.size + 1), "{range.name} {range.low}..{range.high}")
  }

  endings = ["\n", "\n", "\r\n", "\n\n  ", " # or rate < 0\n", "\n# old: rate < 0\n"]
  lines.map(line => line + pick(edit rng, endings)).join("")
}

// Keeps the setups that are closest in each setting in turn, and then the lowest of those.
pub fn model_nearest(setups: [Setup], wanted: Setup, priority: Priority) -> Setup? {
  names = priority.name.split('_').list()
  var best = copy setups
  for name in names {
    least = try best.map(setup => (value_of(setup, name) - value_of(wanted, name)).abs()).min()
    best.retain(setup => (value_of(setup, name) - value_of(wanted, name)).abs() == least)
  }

  best.min_by(setup => names.map(name => value_of(setup, name)))
}

pub fn Sample.random_request(self, edit rng: random.Rng) -> Request {
  Request {
    wanted: @random_setup(edit rng),
    priority: Priority.all[rng.below(6)],
    locks: Locks { rate: rng.below(4) == 0, energy: rng.below(4) == 0, length: rng.below(4) == 0 },
  }
}

fn keeps_locks(request: Request, setup: Setup) -> Bool {
  (not request.locks.rate or setup.rate == request.wanted.rate)
    and (not request.locks.energy or setup.energy == request.wanted.energy)
    and (not request.locks.length or setup.length == request.wanted.length)
}

// An end may be outside its range, beyond the wanted value or beyond the other end.
pub fn Sample.random_acceptable(self, edit rng: random.Rng) -> Acceptable {
  bounds = setting_names.map(name => {
    lowest = value_of(@origin, name) - 1 + rng.below(top)
    highest = lowest - 1 + rng.below(top + 3)
    Bounds {
      lowest: if rng.below(3) == 0 { lowest } else { none },
      highest: if rng.below(3) == 0 { highest } else { none },
    }
  })

  Acceptable { rate: bounds[0], energy: bounds[1], length: bounds[2] }
}

fn is_acceptable(request: Request, setup: Setup) -> Bool {
  Acceptable { rate, energy, length } = request.acceptable
  [(rate, setup.rate), (energy, setup.energy), (length, setup.length)].all(((bounds, steps)) => {
    (bounds.lowest else Int.min_value()) <= steps <= (bounds.highest else Int.max_value())
  })
}

// Returns the setup that a request should get, or none if nothing fits.
pub fn Sample.model_answer(self, request: Request) -> Setup? {
  if @allowed.has(request.wanted) { return request.wanted }

  open = @allowed.filter(one => keeps_locks(request, one) and is_acceptable(request, one))
  model_nearest(open, request.wanted, request.priority)
}
