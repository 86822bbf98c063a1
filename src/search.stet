// Finds the nearest setup that satisfies some limits, by branch and bound.
//
// Regions wait in a queue, ranked by their nearest setups. If the first region's nearest setup
// satisfies the limits, nothing can beat it. Otherwise that region is cut in two, and a part is
// dropped if the limits rule all of it out.
//
// Two searches work like that, and differ in how they cut a region and rule it out. They're in
// pairs.stet and cases.stet, and this module says which runs when.

import ./cases
import ./envelopes { Ranges }
import ./goals { Goal }
import ./limits { Limit }
import ./outcomes { Outcome, fits }
import ./pairs
import ./setups { Setup }

// Each of the two shorter searches gets `max_splits` divided by one of these.
const quick_search_divisor = 100
const case_search_divisor = 4

// Searches up to three times, and none of them splits more than `max_splits` regions.
pub fn nearest(limits: [Limit], region: Ranges, goal: Goal, max_splits: u32) -> Outcome {
  claim if result is :found(best) { fits(limits, region, best) }
  claim if fits(limits, region, goal.wanted) { result == :found(goal.wanted) }
  claim every setup: Setup {
    if fits(limits, region, setup) {
      result is not :nothing_fits and if result is :found(best) { not goal.prefers(setup, best) }
    }
  }

  // Going by cases never costs a request its answer, or changes it.
  claim if pairs.search(limits, region, goal, max_splits) returns plain {
    if plain is :found(_) { result == plain }
  }

  // Going by cases answers far more requests on such a unit, but its splits are slower, and for
  // some requests it needs more of them. So it comes between a short search and the full one.
  if cases.are_needed(limits) {
    quick = pairs.search(limits, region, goal, max_splits / quick_search_divisor)
    if quick is not :gave_up { return quick }

    reduced = limits.map(limit => limit.reduced())
    by_cases = cases.search(reduced, region, goal, max_splits / case_search_divisor)
    if by_cases is not :gave_up { return by_cases }
  }

  pairs.search(limits, region, goal, max_splits)
}
