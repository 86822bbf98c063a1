// Chooses where the search cuts a region in two.
//
// Any cut would give the same answer, but a poor one can chop the region up along the whole edge of
// a limit. The best cut leaves a part that's ruled out, since the queue then doesn't grow.

import ./formulas { Formula }
import ./goals { Priority }
import ./limits { Limit, is_open, rule_out, satisfies_all }
import ./setups { Region, Setting, Setup, Span }

const large_prime = 1_000_003

// Splits a region whose nearest setup breaks these limits. `depth` counts the splits that made it.
pub fn split(
  region: Region,
  nearest: Setup,
  broken: [Limit],
  priority: Priority,
  depth: Size,
) -> (Region, Region) {
  proved require region.has(nearest) and is_open(broken, region)
  proved require not broken.is_empty() and every limit in broken { not limit.is_satisfied(nearest) }

  claim region.contains(result.0) and region.contains(result.1)
  claim every setup: Setup {
    region.has(setup) == (result.0.has(setup) or result.1.has(setup))
  }

  for setting in [priority.first, priority.second, priority.third] {
    edge = find_edge(region, setting, nearest.get(setting), broken) else continue
    return region.cut(setting, edge)
  }

  // Otherwise follow one alternative of a limit, to its edge if it has one, or else halfway.
  limit = limit_to_follow(broken, depth)
  formula = limit.alternatives.first_where(one => not one.is_positive_in(region))
    else panic("a region that's ruled out isn't split")

  setting = setting_to_cut(region, nearest, formula)
  Span { low, high } = region.get(setting)
  alone = Limit { name: "", alternatives: [formula] }
  steps = find_edge(region, setting, nearest.get(setting), [alone]) else middle(low, high)
  region.cut(setting, steps)
}

// Cuts off the end of a region that has this setup, if the limits rule that end out. Returns none
// if they rule out all of it.
pub fn trim(region: Region, nearest: Setup, limits: [Limit]) -> Region? {
  proved require region.has(nearest)

  claim if result is some(rest) { region.contains(rest) }
  claim every setup: Setup {
    if region.has(setup) and satisfies_all(limits, setup) {
      result is some(rest) and rest.has(setup)
    }
  }

  if limits.all(limit => limit.holds(nearest)) { return region }
  if rule_out(limits, region) { return none }

  for setting in Setting.all {
    edge = find_edge(region, setting, nearest.get(setting), limits) else continue
    (lower, upper) = region.cut(setting, edge)
    if rule_out(limits, lower) { return upper }
    if rule_out(limits, upper) { return lower }
  }

  region
}

// If the limits rule out one value of a setting all across the region, this finds an end of the run
// of such values. It returns the lower of the two values that meet there.
fn find_edge(region: Region, setting: Setting, steps: i32, limits: [Limit]) -> i32? {
  proved require region.get(setting).has(steps)

  claim if result is some(edge) { region.get(setting).low <= edge < region.get(setting).high }

  if not rule_out(limits, region.slab(setting, steps, steps)) { return none }

  // There's no such end if one limit rules out all that's below, and another all that's above.
  Span { low, high } = region.get(setting)
  var inside = steps
  var outside =
    try [low, high].first_where(end => not rule_out(limits, region.slab(setting, steps, end)))

  while gap(inside, outside) > 1 {
    decreases gap(inside, outside)
    invariant inside != outside and low <= inside <= high and low <= outside <= high

    next = middle(inside, outside)
    if rule_out(limits, region.slab(setting, steps, next)) { inside = next } else { outside = next }
  }

  min(inside, outside)
}

fn gap(a: i32, b: i32) -> Int { Int(max(a, b)) - min(a, b) }

fn middle(a: i32, b: i32) -> i32 { i32((Int(a) + b).floor_div(2)) }

// A limit that links no settings goes first, as a few splits settle it. The others take turns,
// since any of them may be what rules a region out. The turns jump about, or else a table's rows
// would be cut off one at a time.
fn limit_to_follow(broken: [Limit], depth: Size) -> read Limit {
  proved require not broken.is_empty()

  broken.first_where(limit => not limit.alternatives.any(formula => formula.links_settings()))
    else broken[Int(i128(depth + 1) * large_prime % broken.size)]
}

// Chooses the setting that has most effect on a formula that the nearest setup doesn't meet.
fn setting_to_cut(region: Region, nearest: Setup, formula: Formula) -> Setting {
  proved require region.has(nearest) and formula.is_met_in(region) and not formula.is_met(nearest)

  claim region.get(result).low < region.get(result).high

  wide = Setting.all.filter(setting => region.get(setting).low < region.get(setting).high)
  wide.max_by(setting => formula.swing(region, setting))
    else panic("a region of one setup that breaks a limit is ruled out")
}
