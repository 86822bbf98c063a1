// Works out limits that follow from pairs of others.
//
// The search rules a region out by one limit at a time. Where two limits meet along a whole curve,
// as a floor and a ceiling on `rate * energy` can, it would have to follow that curve step by step.
// Adding the two so that their shared terms cancel gives one limit that says where they meet.
//
// A floor on `rate * energy` and a ceiling on `rate * energy * length` meet along a curve too, but
// they only share a term once the floor has been multiplied by `length`.

import ./formulas { Formula, weighted_sum }
import ./limits { Limit, satisfies_all }
import ./products
import ./setups { Region, Setting, Setup }

// Sums of two limits as they are, and sums in which one was first multiplied by a setting.
pub data Sums { plain: List<Limit> = [], multiplied: List<Limit> = [] }

// Pairs one limit with each of the others, since all the pairs would be too many to keep or read.
pub fn find(first: Limit, limits: [Limit]) -> Sums {
  claim every setup: Setup {
    if first.is_satisfied(setup) and satisfies_all(limits, setup) {
      satisfies_all(result.plain, setup)
        and if setup.has_no_negatives() { satisfies_all(result.multiplied, setup) }
    }
  }

  f = formula_to_add(first) else return Sums {}

  var plain = List<Limit>(), multiplied = List<Limit>()
  for second in limits {
    g = formula_to_add(second) else continue
    for sum in useful_sums(f, g) {
      plain.push(Limit { name: "", alternatives: [sum] + others(first, f) + others(second, g) })
    }

    for sum in multiplied_sums(f, g) {
      multiplied.push(Limit {
        name: "",
        alternatives: [sum] + others(first, f) + others(second, g),
      })
    }
  }

  Sums { plain, multiplied }
}

// Returns true if a sum of the two formulas shows that no setup in the region meets both.
pub fn clash(f: Formula, g: Formula, region: Region) -> Bool {
  claim every setup: Setup {
    if result and region.has(setup) and setup.has_no_negatives() {
      not (f.is_met(setup) and g.is_met(setup))
    }
  }

  useful_sums(f, g).any(sum => sum.is_positive_in(region))
    or multiplied_sums(f, g).any(sum => sum.is_positive_in(region))
}

// Takes just one alternative, since two long limits have too many pairs. The last comes after
// `then`.
fn formula_to_add(limit: Limit) -> Formula? {
  limit.alternatives.last_where(formula => formula.links_settings())
}

// A sum only has to be met where neither limit holds in some other way.
fn others(limit: Limit, formula: Formula) -> List<Formula> {
  limit.alternatives.filter(other => other != formula)
}

fn useful_sums(f: Formula, g: Formula) -> List<Formula> {
  claim every setup: Setup {
    if f.is_met(setup) and g.is_met(setup) {
      every sum in result { sum.is_met(setup) }
    }
  }

  var sums = List<Formula>()
  for index in 0..products.all.size {
    (a, b) = (f.factors()[index], g.factors()[index])
    if a.sign() * b.sign() >= 0 { continue }

    divisor = a.abs().gcd(b.abs())
    sum = weighted_sum(b.abs() / divisor, f, a.abs() / divisor, g) else continue
    if cancels_several_settings(f, sum) { sums.push_unique(sum) }
  }

  sums
}

// If just one formula has a term with all three settings, this multiplies the other to cancel it.
fn multiplied_sums(f: Formula, g: Formula) -> List<Formula> {
  claim every setup: Setup {
    if setup.has_no_negatives() and f.is_met(setup) and g.is_met(setup) {
      every sum in result { sum.is_met(setup) }
    }
  }

  if (f.rate_energy_length == 0) == (g.rate_energy_length == 0) { return [] }
  (pair, triple) = if f.rate_energy_length == 0 { (f, g) } else { (g, f) }

  // Unless both are reduced, the factors of the product or the sum may be too large.
  reduced = pair.reduced()
  product =
    reduced.times(:rate) else reduced.times(:energy) else reduced.times(:length) else return []
  useful_sums(product, triple.reduced())
}

// Almost any two limits can cancel one setting, and all those sums would only slow the search.
fn cancels_several_settings(before: Formula, after: Formula) -> Bool {
  products.have_several_settings(one => before.factor(one) != 0 and after.factor(one) == 0)
}
