// Compiles the text of one limit, such as `if rate > 500 then energy <= 2 * length`.

import ./formulas { Factor, Formula, TripleFactor, max_factor }
import ./setups { Setting }
import ./tokens { Mistake, Tokens }

// A product of a number and some settings, which are in order and have no repeats.
data Term { factor: Int, settings: List<Setting> }

// Says that the terms on the left add up to no more than those on the right, or to less.
data Comparison { left: List<Term>, right: List<Term>, is_strict: Bool }

// Returns formulas of which at least one comes to zero or less just when the condition is true.
pub fn compile(text: Str) -> List<Formula> fails Mistake {
  var tokens = Tokens.new(text), alternatives = List<Formula>()

  // `if a and b then c` means `not a or not b or c`.
  if tokens.accept("if") {
    loop {
      decreases tokens.size()

      alternatives.push(read_comparison(edit tokens).opposite().formula())
      if not tokens.accept("and") { break }
    }

    tokens.demand("then")
  }

  loop {
    decreases tokens.size()

    alternatives.push(read_comparison(edit tokens).formula())
    if not tokens.accept("or") { break }
  }

  tokens.demand_end()
  alternatives
}

fn read_comparison(edit tokens: Tokens) -> Comparison {
  claim tokens.size() <= (old tokens).size()

  first = read_sum(edit tokens)
  sign = copy tokens.peek()
  if sign is not "<" | "<=" | ">" | ">=" { fail tokens.unexpected("`<`, `<=`, `>` or `>=`") }

  tokens.demand(sign)
  second = read_sum(edit tokens)
  (left, right) = if sign is "<" | "<=" { (first, second) } else { (second, first) }
  Comparison { left, right, is_strict: sign is "<" | ">" }
}

fn read_sum(edit tokens: Tokens) -> List<Term> {
  claim tokens.size() <= (old tokens).size()

  var terms = List<Term>(), is_negative = tokens.accept("-")
  loop {
    decreases tokens.size()

    terms.push(read_term(edit tokens, is_negative))
    is_negative = tokens.accept("-")
    if not is_negative and not tokens.accept("+") { return terms }
  }
}

fn read_term(edit tokens: Tokens, is_negative: Bool) -> Term {
  claim tokens.size() <= (old tokens).size()

  var factor: Factor = if is_negative { -1 } else { 1 }, settings = List<Setting>()
  loop {
    decreases tokens.size()

    if Setting.from_name(tokens.peek()) is some(setting) {
      // The search relies on a formula being a straight line along each setting.
      if settings.has(setting) {
        fail Mistake { message: "{setting.name} is multiplied by itself" }
      }

      tokens.demand(setting.name)
      settings.push(setting)
    } else {
      factor = to_factor(i128(factor) * tokens.number("a whole number or a setting"))
    }

    if not tokens.accept("*") {
      return Term { factor, settings: settings.sorted_by(s => Int(s)) }
    }
  }
}

fn Comparison.opposite(self) -> Comparison {
  Comparison { left: @right, right: @left, is_strict: not @is_strict }
}

// Moves all the terms to the left. For whole numbers, `x < 0` is the same as `x + 1 <= 0`.
fn Comparison.formula(self) -> Formula {
  triple = TripleFactor.of(to_factor(@total([:rate, :energy, :length])))
    else fail Mistake { message: "the factor of rate * energy * length is over 10^9" }

  Formula {
    constant: to_factor(@total([]) + if @is_strict { 1 } else { 0 }),
    rate: to_factor(@total([:rate])),
    energy: to_factor(@total([:energy])),
    length: to_factor(@total([:length])),
    rate_energy: to_factor(@total([:rate, :energy])),
    rate_length: to_factor(@total([:rate, :length])),
    energy_length: to_factor(@total([:energy, :length])),
    rate_energy_length: triple,
  }
}

fn Comparison.total(self, settings: [Setting]) -> i128 {
  var total: i128 = 0
  for term in @left {
    if term.settings == settings { total += term.factor }
  }

  for term in @right {
    if term.settings == settings { total -= term.factor }
  }

  total
}

fn to_factor(number: i128) -> Factor {
  if not -max_factor <= number <= max_factor {
    fail Mistake { message: "the numbers come to over 10^18" }
  }

  Int(number)
}
