// The ways in which a search can cut a region in two.
//
// Any cut would give the same answer, but a poor one can chop the region up along the whole edge of
// a limit. The best cut leaves a part that's ruled out, since the queue then doesn't grow.

import ./choices
import ./formulas { Formula }
import ./goals { Priority }
import ./limits { Limit, is_open, rule_out, satisfies_all }
import ./setups { Region, Setting, Setup, Span }

// Cuts where the values that are ruled out around the nearest setup end, in the first setting that
// has such an end.
pub fn past_ruled_out(
  region: Region,
  nearest: Setup,
  priority: Priority,
  is_ruled_out: fn(Region) -> Bool,
) -> (Region, Region)? {
  proved require region.has(nearest)

  claim if result is some(parts) { divides(parts, region) }

  for setting in [priority.first, priority.second, priority.third] {
    edge = find_edge(region, setting, nearest.get(setting), is_ruled_out) else continue
    return region.cut(setting, edge)
  }

  none
}

// Cuts at the edge of one alternative of a broken limit. `depth` counts the splits that made the
// region.
pub fn follow(region: Region, nearest: Setup, broken: [Limit], depth: Size) -> (Region, Region) {
  proved require region.has(nearest) and is_open(broken, region)
  proved require not broken.is_empty() and every limit in broken { not limit.is_satisfied(nearest) }

  claim divides(result, region)

  limit = choices.limit_to_follow(broken, depth)
  formula = limit.alternatives.first_where(one => not one.is_positive_in(region))
    else panic("a region that's ruled out isn't split")

  cut_at_edge(region, nearest, formula)
}

// Cuts as `follow` does, but halfway, unless the limit has a threshold of one setting. Going from
// the edge of one alternative to that of another can take a split for each step.
pub fn halve(region: Region, nearest: Setup, broken: [Limit], depth: Size) -> (Region, Region) {
  proved require region.has(nearest) and is_open(broken, region)
  proved require not broken.is_empty() and every limit in broken { not limit.is_satisfied(nearest) }

  claim divides(result, region)

  open = choices.limit_to_follow(broken, depth).open_alternatives(region)
  if open.first_where(one => not one.links_settings()) is some(threshold) {
    return cut_at_edge(region, nearest, threshold)
  }

  setting = setting_to_cut(region, nearest, open[depth % open.size])
  Span { low, high } = region.get(setting)
  region.cut(setting, middle(low, high))
}

// Cuts beside the nearest value of the setting that matters most, of those that have more than one.
pub fn peel(region: Region, nearest: Setup, priority: Priority) -> (Region, Region)? {
  proved require region.has(nearest)

  claim if result is some(parts) { divides(parts, region) }

  for setting in [priority.first, priority.second, priority.third] {
    Span { low, high } = region.get(setting)
    if low < high {
      return region.cut(setting, min(nearest.get(setting), high - 1))
    }
  }

  none
}

pub spec fn divides(parts: (Region, Region), region: Region) -> Bool {
  region.contains(parts.0) and region.contains(parts.1) and every setup: Setup {
    region.has(setup) == (parts.0.has(setup) or parts.1.has(setup))
  }
}

// Cuts at a formula's edge if it has one, or else halfway.
fn cut_at_edge(region: Region, nearest: Setup, formula: Formula) -> (Region, Region) {
  proved require region.has(nearest) and formula.is_met_in(region) and not formula.is_met(nearest)

  claim divides(result, region)

  setting = setting_to_cut(region, nearest, formula)
  Span { low, high } = region.get(setting)
  edge = find_edge(region, setting, nearest.get(setting), slab => formula.is_positive_in(slab))
  region.cut(setting, edge else middle(low, high))
}

// Cuts off the end of a region that has this setup, if the limits rule that end out. Returns none
// if they rule out all of it.
pub fn trim(region: Region, nearest: Setup, limits: [Limit]) -> Region? {
  proved require region.has(nearest)

  claim if result is some(rest) { region.contains(rest) }
  claim every setup: Setup {
    if region.has(setup) and satisfies_all(limits, setup) {
      result is some(rest) and rest.has(setup)
    }
  }

  if limits.all(limit => limit.holds(nearest)) { return region }
  if rule_out(limits, region) { return none }

  for setting in Setting.all {
    edge =
      find_edge(region, setting, nearest.get(setting), slab => rule_out(limits, slab)) else continue
    (lower, upper) = region.cut(setting, edge)
    if rule_out(limits, lower) { return upper }
    if rule_out(limits, upper) { return lower }
  }

  region
}

// If one value of a setting is ruled out all across the region, this finds an end of the run of
// such values. It returns the lower of the two values that meet there.
fn find_edge(
  region: Region,
  setting: Setting,
  steps: i32,
  is_ruled_out: fn(Region) -> Bool,
) -> i32? {
  proved require region.get(setting).has(steps)

  claim if result is some(edge) { region.get(setting).low <= edge < region.get(setting).high }

  if not is_ruled_out(region.slab(setting, steps, steps)) { return none }

  // There's no such end if one limit rules out all that's below, and another all that's above.
  Span { low, high } = region.get(setting)
  var inside = steps
  var outside =
    try [low, high].first_where(end => not is_ruled_out(region.slab(setting, steps, end)))

  while gap(inside, outside) > 1 {
    decreases gap(inside, outside)
    invariant inside != outside and low <= inside <= high and low <= outside <= high

    next = middle(inside, outside)
    if is_ruled_out(region.slab(setting, steps, next)) { inside = next } else { outside = next }
  }

  min(inside, outside)
}

fn gap(a: i32, b: i32) -> Int { Int(max(a, b)) - min(a, b) }

fn middle(a: i32, b: i32) -> i32 { i32((Int(a) + b).floor_div(2)) }

// Chooses the setting that has most effect on a formula that the nearest setup doesn't meet.
fn setting_to_cut(region: Region, nearest: Setup, formula: Formula) -> Setting {
  proved require region.has(nearest) and formula.is_met_in(region) and not formula.is_met(nearest)

  claim region.get(result).low < region.get(result).high

  wide = Setting.all.filter(setting => region.get(setting).low < region.get(setting).high)
  wide.max_by(setting => formula.swing(region, setting))
    else panic("a region of one setup that breaks a limit is ruled out")
}
