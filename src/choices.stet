// Chooses the limit that a search works on when it splits a region. `depth` counts the splits that
// made the region, and lets the limits take turns.
//
// Any choice would give the same answer, but another one changes how many splits it takes, and so
// which requests are refused.

import ./limits { Limit }
import ./setups { Setup }

const large_prime = 1_000_003

// Chooses the broken limit that's added to each of the others. Among a table's rows, the one that's
// broken by most is the tightest. But unlike limits can't be compared, so at every other depth they
// take turns.
pub fn limit_to_pair(broken: [Limit], setup: Setup, depth: Size) -> read Limit {
  proved require not broken.is_empty()

  claim broken.has(result)

  if depth % 2 == 1 { return broken[depth / 2 % broken.size] }
  broken.max_by(limit => excess(limit, setup)) else panic("some limit is broken")
}

fn excess(limit: Limit, setup: Setup) -> i128 {
  var most: i128 = 0
  for formula in limit.alternatives { most = max(most, formula.value(setup)) }
  most
}

// Chooses the limit whose alternatives are assumed one at a time. At every other depth it may be
// any undecided one, since a limit that the nearest setup satisfies may be the link between two
// others.
pub fn limit_for_cases(broken: [Limit], undecided: [Limit], depth: Size) -> read Limit {
  proved require not broken.is_empty() and not undecided.is_empty()

  claim broken.has(result) or undecided.has(result)

  scattered_turn(if depth % 2 == 0 { broken } else { undecided }, depth / 2)
}

// Chooses the broken limit that guides a cut. One that links no settings goes first, as a few
// splits settle it. The others take turns, since any of them may be what rules a region out.
pub fn limit_to_follow(broken: [Limit], depth: Size) -> read Limit {
  proved require not broken.is_empty()

  claim broken.has(result)

  broken.first_where(limit => not limit.alternatives.any(formula => formula.links_settings()))
    else scattered_turn(broken, depth)
}

// The turns jump about, or else a table's rows would be cut off one at a time.
fn scattered_turn(limits: [Limit], turn: Size) -> read Limit {
  proved require not limits.is_empty()

  claim limits.has(result)

  limits[Int(i128(turn + 1) * large_prime % limits.size)]
}
