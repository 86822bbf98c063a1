// Random conditions that use the whole format. Each has its text, and a meaning that's worked out
// by plain arithmetic, with none of the library's code.

import random
import ../src/setups { Setup }

pub const setting_names: List<Text> = ["rate", "energy", "length"]

// A comparison has under ten like terms, so with these it stays within the format's bounds.
const max_drawn_factor = 100_000_000_000_000_000
const max_drawn_triple_factor = 100_000_000

data Term { factor: Int, settings: List<Text> }
data Comparison { left: List<Term>, sign: Text, right: List<Term> }

pub type Condition {
  pub readonly text: Text,
  premises: List<Comparison>,
  conclusions: List<Comparison>,
}

pub fn value_of(setup: Setup, name: Str) -> Int {
  match name {
    "rate" => setup.rate
    "energy" => setup.energy
    "length" => setup.length
    else => panic("no such setting")
  }
}

fn total(terms: [Term], setup: Setup) -> i128 {
  var sum: i128 = 0
  for term in terms {
    var product = i128(term.factor)
    for name in term.settings { product *= value_of(setup, name) }
    sum += product
  }

  sum
}

fn Comparison.is_true(self, setup: Setup) -> Bool {
  (left, right) = (total(@left, setup), total(@right, setup))
  match @sign {
    "<" => left < right
    "<=" => left <= right
    ">" => left > right
    ">=" => left >= right
    else => panic("no such sign")
  }
}

pub fn Condition.is_true(self, setup: Setup) -> Bool {
  not @premises.all(one => one.is_true(setup)) or @conclusions.any(one => one.is_true(setup))
}

pub fn pick<T: Copy>(edit rng: random.Rng, choices: [T]) -> T { choices[rng.below(choices.size)] }

// The edge of each comparison passes through one of these setups, or close by.
pub fn random_condition(edit rng: random.Rng, near: [Setup]) -> Condition {
  premises = random_comparisons(edit rng, pick(edit rng, [0, 0, 0, 1, 2, 3]), near)
  conclusions = random_comparisons(edit rng, pick(edit rng, [1, 1, 2, 3]), near)

  var text = conclusions.map(one => one.written(edit rng)).join(" or ")
  if not premises.is_empty() {
    text = "if {premises.map(one => one.written(edit rng)).join(" and ")} then {text}"
  }

  Condition { text, premises, conclusions }
}

// Forbids a narrow band of one setting, while another is above or below some value.
pub fn random_band(edit rng: random.Rng, near: Setup) -> Condition {
  names = random_settings(edit rng, 2)
  (banded, other) = (value_of(near, names[0]), value_of(near, names[1]))
  premise = bound(names[1], pick(edit rng, ["<=", ">="]), other)
  (below, above) = (bound(names[0], "<", banded), bound(names[0], ">", banded + rng.below(2)))
  text =
    "if {premise.written(edit rng)} then {below.written(edit rng)} or {above.written(edit rng)}"
  Condition { text, premises: [premise], conclusions: [below, above] }
}

fn bound(name: Str, sign: Str, steps: Int) -> Comparison {
  Comparison {
    left: [Term { factor: 1, settings: [name] }],
    sign,
    right: [Term { factor: steps, settings: [] }],
  }
}

fn random_comparisons(edit rng: random.Rng, count: Int, near: [Setup]) -> List<Comparison> {
  List.filled_by(count, _ => random_comparison(edit rng, pick(edit rng, near)))
}

fn random_comparison(edit rng: random.Rng, near: Setup) -> Comparison {
  most = pick(edit rng, [4, 4, 1_000_000, max_drawn_factor])
  left = List.filled_by(1 + rng.below(3), _ => random_term(edit rng, most))
  var right = List.filled_by(rng.below(3), _ => random_term(edit rng, most))

  // More terms even the two sides up. A gap that's too large for a number takes some settings too.
  for count in [2, 1, 0] {
    gap = total(left, near) - total(right, near) + pick(edit rng, [0, 0, -1, 1])
    settings = random_settings(edit rng, count)
    product = total([Term { factor: 1, settings }], near)
    if count == 0 or (gap.abs() > max_drawn_factor and product != 0) {
      factor = Int(max(-max_drawn_factor, min(gap / product, max_drawn_factor)))
      right.insert(rng.below(right.size + 1), Term { factor, settings })
    }
  }

  sign = pick(edit rng, ["<", "<=", ">", ">="])
  if rng.below(2) == 0 { return Comparison { left: right, sign, right: left } }
  Comparison { left, sign, right }
}

fn random_term(edit rng: random.Rng, most: Int) -> Term {
  settings = random_settings(edit rng, pick(edit rng, [0, 1, 1, 1, 2, 2, 2, 3]))
  bound = if settings.size == 3 { min(most, max_drawn_triple_factor) } else { most }
  Term { factor: rng.below(2 * bound + 1) - bound, settings }
}

fn random_settings(edit rng: random.Rng, count: Int) -> List<Text> {
  var names = copy setting_names
  rng.shuffle(edit names)
  copy names[..count]
}

fn Comparison.written(self, edit rng: random.Rng) -> Text {
  tokens = sum_tokens(edit rng, @left) + [@sign] + sum_tokens(edit rng, @right)
  tokens.join(pick(edit rng, ["", " ", " \t"]))
}

fn sum_tokens(edit rng: random.Rng, terms: [Term]) -> List<Text> {
  var tokens = List<Text>()
  for index, term in terms {
    if term.factor < 0 { tokens.push("-") } else if index > 0 { tokens.push("+") }

    var operands = numerals(edit rng, term.factor.abs()) + term.settings
    if operands.size > 1 and operands[0] == "1" { operands.remove(0) }
    rng.shuffle(edit operands)
    tokens.push(operands.join(pick(edit rng, ["*", " * "])))
  }

  tokens
}

// Writes a number plainly, with underscores, or as two numbers to multiply.
fn numerals(edit rng: random.Rng, number: Int) -> List<Text> {
  divisor = 2 + rng.below(8)
  if number % divisor == 0 { return ["{number / divisor}", "{divisor}"] }
  [if rng.below(2) == 0 { "{number}" } else { number.with_commas().replace(",", "_") }]
}
