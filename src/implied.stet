// Works out limits that follow from pairs of others.
//
// The search rules a region out by one limit at a time. Where two limits meet along a whole curve,
// as a floor and a ceiling on `rate * energy` can, it would have to follow that curve step by step.
// Adding the two so that their shared terms cancel gives one limit that says where they meet.

import ./formulas { Formula, has_several_settings, weighted_sum }
import ./limits { Limit, satisfies_all }
import ./setups { Setup }

// Chooses one of the limits that a setup breaks. Among a table's rows, the one that's broken by
// most is the tightest. But unlike limits can't be compared, so at every other depth they take
// turns.
pub fn limit_to_pair(broken: [Limit], setup: Setup, depth: Size) -> read Limit {
  proved require not broken.is_empty()

  claim broken.has(result)

  if depth % 2 == 1 { return broken[depth / 2 % broken.size] }
  broken.max_by(limit => excess(limit, setup)) else panic("some limit is broken")
}

fn excess(limit: Limit, setup: Setup) -> i128 {
  var most: i128 = 0
  for formula in limit.alternatives { most = max(most, formula.value(setup)) }
  most
}

// Pairs one limit with each of the others, since all the pairs would be too many to keep or read.
pub fn find(first: Limit, limits: [Limit]) -> List<Limit> {
  claim every setup: Setup {
    if first.is_satisfied(setup) and satisfies_all(limits, setup) { satisfies_all(result, setup) }
  }

  f = formula_to_add(first) else return []

  var found = List<Limit>()
  for second in limits {
    g = formula_to_add(second) else continue
    for sum in useful_sums(f, g) {
      found.push(Limit { name: "", alternatives: [sum] + others(first, f) + others(second, g) })
    }
  }

  found
}

// Takes just one alternative, since two long limits have too many pairs. The last comes after
// `then`.
fn formula_to_add(limit: Limit) -> Formula? {
  limit.alternatives.last_where(formula => formula.links_settings())
}

// A sum only has to be met where neither limit holds in some other way.
fn others(limit: Limit, formula: Formula) -> List<Formula> {
  limit.alternatives.filter(other => other != formula)
}

fn useful_sums(f: Formula, g: Formula) -> List<Formula> {
  claim every setup: Setup {
    if f.is_met(setup) and g.is_met(setup) {
      every sum in result { sum.is_met(setup) }
    }
  }

  var sums = List<Formula>()
  for term in 1..8 {
    (a, b) = (f.factors()[term], g.factors()[term])
    if a.sign() * b.sign() >= 0 { continue }

    divisor = a.abs().gcd(b.abs())
    sum = weighted_sum(b.abs() / divisor, f, a.abs() / divisor, g) else continue
    if cancels_several_settings(f, sum) { sums.push_unique(sum) }
  }

  sums
}

// Almost any two limits can cancel one setting, and all those sums would only slow the search.
fn cancels_several_settings(before: Formula, after: Formula) -> Bool {
  has_several_settings(term => before.factors()[term] != 0 and after.factors()[term] == 0)
}
