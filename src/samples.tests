// Small random units, and a slow model of what they allow that calls none of the library's code.

import random
import ./goals { Priority }
import ./requests { Locks, Request }
import ./setups { Setup }

// Every range lies within 0..=top.
const top = 7

// `allowed` lists every setup that the description allows.
pub data Sample { description: Text, allowed: List<Setup> }

// Says that the terms add up to no more than the bound. A term is a factor and some settings.
data Inequality { terms: List<(Int, Text)>, bound: Int }

const products: List<Text> = [
  "rate",
  "energy",
  "length",
  "rate * energy",
  "length * rate",
  "energy * length",
  "rate * energy * length",
]

pub fn value_of(setup: Setup, name: Str) -> Int {
  match name {
    "rate" => setup.rate
    "energy" => setup.energy
    "length" => setup.length
    else => panic("no such setting")
  }
}

fn total(terms: [(Int, Text)], setup: Setup) -> Int {
  terms.sum(((factor, product)) => {
    var value = factor
    for name in product.split('*') { value *= value_of(setup, name.trim()) }
    value
  })
}

// This is sometimes a step outside all the ranges.
pub fn random_setup(edit rng: random.Rng) -> Setup {
  [rate, energy, length] = List.filled_by(3, _ => i32(rng.below(top + 3) - 1)) else panic("three")
  Setup { rate, energy, length }
}

// Its edge passes through a random setup, so that it usually allows some and forbids others.
fn random_inequality(edit rng: random.Rng) -> Inequality {
  count = 1 + rng.below(3)
  terms = List.filled_by(count, _ => (rng.below(9) - 4, copy products[rng.below(products.size)]))
  Inequality { bound: total(terms, random_setup(edit rng)) + rng.below(4), terms }
}

fn Inequality.written(self) -> Text {
  terms = @terms.map(((factor, product)) => {
    "{if factor < 0 { "-" } else { "+" }} {factor.abs()} * {product}"
  })

  "0 {terms.join(" ")} <= {@bound}"
}

pub fn random_sample(edit rng: random.Rng) -> Sample {
  var description = "", allowed = List<Setup>()
  for rate in 0..=top {
    for energy in 0..=top {
      for length in 0..=top {
        allowed.push(Setup { rate: i32(rate), energy: i32(energy), length: i32(length) })
      }
    }
  }

  for name in ["rate", "energy", "length"] {
    (low, high) = (rng.below(3), top - rng.below(3))
    description.add("{name} {low}..{high}\n")
    allowed.retain(setup => low <= value_of(setup, name) <= high)
  }

  for index in 0..1 + rng.below(4) {
    count = 1 + rng.below(2)
    alternatives = List.filled_by(count, _ => random_inequality(edit rng))
    description.add("limit {index}: {alternatives.map(one => one.written()).join(" or ")}\n")
    allowed.retain(setup => alternatives.any(one => total(one.terms, setup) <= one.bound))
  }

  Sample { description, allowed }
}

// Keeps the setups that are closest in each setting in turn, and then the lowest of those.
pub fn model_nearest(setups: [Setup], wanted: Setup, priority: Priority) -> Setup? {
  names = priority.name.split('_').list()
  var best = copy setups
  for name in names {
    least = try best.map(setup => (value_of(setup, name) - value_of(wanted, name)).abs()).min()
    best.retain(setup => (value_of(setup, name) - value_of(wanted, name)).abs() == least)
  }

  best.min_by(setup => names.map(name => value_of(setup, name)))
}

pub fn random_request(edit rng: random.Rng) -> Request {
  Request {
    wanted: random_setup(edit rng),
    priority: Priority.all[rng.below(6)],
    locks: Locks { rate: rng.below(4) == 0, energy: rng.below(4) == 0, length: rng.below(4) == 0 },
  }
}

pub fn keeps_locks(request: Request, setup: Setup) -> Bool {
  (not request.locks.rate or setup.rate == request.wanted.rate)
    and (not request.locks.energy or setup.energy == request.wanted.energy)
    and (not request.locks.length or setup.length == request.wanted.length)
}
