// Compiles the text of one limit, such as `if rate > 500 then energy <= 2 * length`.

import ./formulas { Factor, Formula, TripleFactor, max_factor }
import ./meaning { Amount, Verdict }
import ./products { Product }
import ./setups { Setting, Setup }
import ./tokens { Mistake, Tokens }

// A number times a product of settings.
data Term { factor: Factor, product: Product }

spec fn Term.value(self, setup: Setup) -> Int {
  opaque

  @factor * @product.value(setup)
}

spec fn value_of(terms: [Term], setup: Setup) -> Int { terms.sum(term => term.value(setup)) }

// Says that the terms on the left add up to no more than those on the right, or to less.
data Comparison { left: List<Term>, right: List<Term>, is_strict: Bool }

spec fn Comparison.is_true(self, setup: Setup) -> Bool {
  (left, right) = (value_of(@left, setup), value_of(@right, setup))
  if @is_strict { left < right } else { left <= right }
}

// Returns formulas of which at least one comes to zero or less just when the condition is true.
pub fn compile(text: Str) -> List<Formula> fails Mistake {
  claim every setup: Setup {
    if succeeds { is_any_met(result, setup) == meaning.is_true(text, setup) }
  }

  var tokens = Tokens.new(text), exceptions = List<Formula>()

  // `if a and b then c` means `not a or not b or c`.
  if tokens.accept("if") {
    exceptions = read_premises(edit tokens)
    tokens.demand("then")
  }

  alternatives = read_alternatives(edit tokens)
  tokens.demand_end()
  exceptions + alternatives
}

spec fn is_any_met(formulas: [Formula], setup: Setup) -> Bool {
  any formula in formulas { formula.is_met(setup) }
}

// Reads comparisons that are joined by `and`, and returns a formula for the opposite of each.
fn read_premises(edit tokens: Tokens) -> List<Formula> {
  spec start = (old tokens).remaining()
  claim every setup: Setup {
    if succeeds {
      meaning.all_of(start, setup)
        == Verdict { is_true: not is_any_met(result, setup), rest: tokens.remaining() }
    }
  }

  var opposites = List<Formula>()
  loop {
    decreases tokens.size()
    invariant every setup: Setup {
      unread = meaning.all_of(tokens.remaining(), setup)
      is_true = not is_any_met(opposites, setup) and unread.is_true
      meaning.all_of(start, setup) == Verdict { is_true, rest: unread.rest }
    }

    opposites.push(read_comparison(edit tokens).opposite().formula())
    if not tokens.accept("and") { return opposites }
  }
}

// Reads comparisons that are joined by `or`.
fn read_alternatives(edit tokens: Tokens) -> List<Formula> {
  spec start = (old tokens).remaining()
  claim every setup: Setup {
    if succeeds {
      meaning.any_of(start, setup)
        == Verdict { is_true: is_any_met(result, setup), rest: tokens.remaining() }
    }
  }

  var alternatives = List<Formula>()
  loop {
    decreases tokens.size()
    invariant every setup: Setup {
      unread = meaning.any_of(tokens.remaining(), setup)
      is_true = is_any_met(alternatives, setup) or unread.is_true
      meaning.any_of(start, setup) == Verdict { is_true, rest: unread.rest }
    }

    alternatives.push(read_comparison(edit tokens).formula())
    if not tokens.accept("or") { return alternatives }
  }
}

fn read_comparison(edit tokens: Tokens) -> Comparison {
  claim tokens.size() <= (old tokens).size()
  claim every setup: Setup {
    if succeeds {
      meaning.comparison((old tokens).remaining(), setup)
        == Verdict { is_true: result.is_true(setup), rest: tokens.remaining() }
    }
  }

  first = read_sum(edit tokens)
  sign = copy tokens.peek()
  if sign is not "<" | "<=" | ">" | ">=" { fail tokens.unexpected("`<`, `<=`, `>` or `>=`") }

  tokens.demand(sign)
  second = read_sum(edit tokens)
  (left, right) = if sign is "<" | "<=" { (first, second) } else { (second, first) }
  Comparison { left, right, is_strict: sign is "<" | ">" }
}

fn read_sum(edit tokens: Tokens) -> List<Term> {
  spec start = (old tokens).remaining()
  claim tokens.size() <= (old tokens).size()
  claim every setup: Setup {
    if succeeds {
      meaning.sum(start, setup)
        == Amount { value: value_of(result, setup), rest: tokens.remaining() }
    }
  }

  var terms = List<Term>(), is_negative = tokens.accept("-")
  loop {
    decreases tokens.size()
    invariant every setup: Setup {
      unread = meaning.terms(sign_of(is_negative), tokens.remaining(), setup)
      meaning.sum(start, setup)
        == Amount { value: value_of(terms, setup) + unread.value, rest: unread.rest }
    }

    terms.push(read_term(edit tokens, is_negative))
    is_negative = tokens.accept("-")
    if not is_negative and not tokens.accept("+") { return terms }
  }
}

spec fn sign_of(is_negative: Bool) -> Int {
  if is_negative { -1 } else { 1 }
}

fn read_term(edit tokens: Tokens, is_negative: Bool) -> Term {
  spec start = (old tokens).remaining()
  claim tokens.size() <= (old tokens).size()
  claim every setup: Setup {
    whole = meaning.product(start, setup)
    if succeeds {
      result.value(setup) == sign_of(is_negative) * whole.value and tokens.remaining() == whole.rest
    }
  }

  var term = Term { factor: if is_negative { -1 } else { 1 }, product: Product {} }
  loop {
    decreases tokens.size()
    invariant every setup: Setup {
      (whole, unread) = (meaning.product(start, setup), meaning.product(tokens.remaining(), setup))
      term.value(setup) * unread.value == sign_of(is_negative) * whole.value
        and unread.rest == whole.rest
    }

    term = read_operand(edit tokens, term)
    if not tokens.accept("*") { return term }
  }
}

// Reads a number or a setting, and returns the term multiplied by it.
fn read_operand(edit tokens: Tokens, term: Term) -> Term {
  spec start = (old tokens).remaining()
  claim tokens.size() <= (old tokens).size()
  claim if succeeds { tokens.remaining() == meaning.after_next(start) }
  claim every setup: Setup {
    if succeeds {
      result.value(setup) == term.value(setup) * meaning.operand(meaning.next(start), setup)
    }
  }

  setting = Setting.from_name(tokens.peek()) else {
    number = tokens.number("a whole number or a setting")
    return Term { ..term, factor: to_factor(i128(term.factor) * number) }
  }

  // The search relies on a formula being a straight line along each setting.
  product = term.product.including(setting)
  if product == term.product {
    fail Mistake { message: "{setting.name} is multiplied by itself" }
  }

  tokens.demand(setting.name)
  Term { ..term, product }
}

fn Comparison.opposite(self) -> Comparison {
  Comparison { left: @right, right: @left, is_strict: not @is_strict }
}

// Moves all the terms to the left. For whole numbers, `x < 0` is the same as `x + 1 <= 0`.
fn Comparison.formula(self) -> Formula {
  claim every setup: Setup {
    if succeeds { result.is_met(setup) == @is_true(setup) }
  } by {
    gathering_keeps_value(@left, setup)
    gathering_keeps_value(@right, setup)
  }

  triple = TripleFactor.of(to_factor(@total(Product { rate: true, energy: true, length: true })))
    else fail Mistake { message: "the factor of rate * energy * length is over 10^9" }

  Formula {
    constant: to_factor(@total(Product {})) + if @is_strict { 1 } else { 0 },
    rate: to_factor(@total(Product { rate: true })),
    energy: to_factor(@total(Product { energy: true })),
    length: to_factor(@total(Product { length: true })),
    rate_energy: to_factor(@total(Product { rate: true, energy: true })),
    rate_length: to_factor(@total(Product { rate: true, length: true })),
    energy_length: to_factor(@total(Product { energy: true, length: true })),
    rate_energy_length: triple,
  }
}

fn Comparison.total(self, product: Product) -> i128 {
  claim result == gathered(@left, product) - gathered(@right, product)

  var total: i128 = 0
  for term in @left {
    if term.product == product { total += term.factor }
  }

  for term in @right {
    if term.product == product { total -= term.factor }
  }

  total
}

// Adds up the factors of the terms that have this product.
spec fn gathered(terms: [Term], product: Product) -> Int {
  terms.sum(term => if term.product == product { term.factor } else { 0 })
}

spec fn gathered_value(terms: [Term], setup: Setup) -> Int {
  Setup { rate, energy, length } = setup
  gathered(terms, Product {})
    + gathered(terms, Product { rate: true }) * rate
    + gathered(terms, Product { energy: true }) * energy
    + gathered(terms, Product { length: true }) * length
    + gathered(terms, Product { rate: true, energy: true }) * rate * energy
    + gathered(terms, Product { rate: true, length: true }) * rate * length
    + gathered(terms, Product { energy: true, length: true }) * energy * length
    + gathered(terms, Product { rate: true, energy: true, length: true }) * rate * energy * length
}

proof fn gathering_keeps_value(terms: [Term], setup: Setup) {
  claim gathered_value(terms, setup) == value_of(terms, setup)

  if terms.last() is some(last) {
    earlier = terms[..terms.size - 1]
    gathering_keeps_value(earlier, setup)
    gathering_adds_term(earlier, last, setup)
  }
}

proof fn gathering_adds_term(terms: [Term], term: Term, setup: Setup) {
  claim gathered_value(terms + [term], setup)
      == gathered_value(terms, setup) + term.value(setup) by {
    unfold term.value(setup)
    cases term.product.rate, term.product.energy, term.product.length
  }
}

fn to_factor(number: i128) -> Factor {
  if not -max_factor <= number <= max_factor {
    fail Mistake { message: "the numbers come to over 10^18" }
  }

  Int(number)
}
