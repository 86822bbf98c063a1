// The search by cases, which takes a limit's alternatives one at a time.
//
// The search by pairs only adds one alternative of each limit. That's not enough for `a or b` if
// both link settings, as those of a band on `rate * energy` do, since either may be what meets
// another limit along a curve. Here each is assumed in turn, and a region is ruled out if all of
// them lead nowhere.

import ./choices
import ./cuts
import ./envelopes { Ranges }
import ./formulas { Formula }
import ./goals { Goal, Priority }
import ./implied
import ./limits { Limit, is_open, satisfies_all }
import ./outcomes { Outcome, fits }
import ./queues { Queue }
import ./setups { Region, Setup }

// Each case reads all the limits, so a longer limit waits until cuts have left it this few.
const max_cases = 16

// To peel is to try the nearest value of the setting that matters most by itself. With that setting
// fixed, a premise such as `energy * length > 4000` is a threshold that one cut settles, and not a
// curve to follow. But a peel gets past only one value, so most depths are left to the other cuts.
const depths_per_peel = 3

// Says whether some limit has more than one alternative that links settings.
pub fn are_needed(limits: [Limit]) -> Bool {
  limits.any(limit => limit.alternatives.count(formula => formula.links_settings()) > 1)
}

// Gives up if it would have to split more than `max_splits` regions.
pub fn search(limits: [Limit], region: Ranges, goal: Goal, max_splits: u32) -> Outcome {
  claim result.is_right(limits, region, goal)

  // Each region is noted with its depth, which counts the splits that made it.
  var queue = Queue<Size>.new(goal), splits = 0
  queue.offer(limits, region, 0)

  loop {
    decreases max_splits - splits
    invariant queue.goal == goal
    invariant every queued in queue.candidates() {
      region.contains(queued.region) and is_open(limits, queued.region) and queued.note <= splits
    }

    invariant every other: Setup {
      if fits(limits, region, other) { queue.covers(other) }
    }

    candidate = queue.pop() else return :nothing_fits
    (nearest, depth) = (goal.nearest_in(candidate.region), candidate.note)
    broken = limits.filter(limit => not limit.holds(nearest))
    if broken.is_empty() { return :found(nearest) }
    if splits >= max_splits { return :gave_up }

    splits += 1
    parts = split(limits, candidate.region, nearest, broken, goal.priority, depth)
    for index, part in parts {
      invariant every other: Setup {
        if fits(limits, region, other) {
          queue.covers(other) or any later in parts[index..] { later.has(other) }
        }
      }

      queue.offer(limits, part, depth + 1)
    }
  }
}

// Returns the parts that are left of a region whose nearest setup breaks some of the limits.
fn split(
  limits: [Limit],
  region: Region,
  nearest: Setup,
  broken: [Limit],
  priority: Priority,
  depth: Size,
) -> List<Region> {
  proved require region.has(nearest) and is_open(broken, region)
  proved require not broken.is_empty() and every limit in broken { not limit.is_satisfied(nearest) }
  proved require every limit in broken { limits.has(limit) }

  claim every part in result { region.contains(part) }
  claim every setup: Setup {
    if region.has(setup) and setup.has_no_negatives() and satisfies_all(limits, setup) {
      any part in result { part.has(setup) }
    }
  }

  undecided = limits.filter(limit => not (limit.holds(nearest) and limit.holds_throughout(region)))
  chosen = choices.limit_for_cases(broken, undecided, depth)
  if every_case_fails(chosen, undecided, region) { return [] }

  if depth % depths_per_peel == depths_per_peel - 1
      and cuts.peel(region, nearest, priority) is some((lower, upper)) {
    return [lower, upper]
  }

  parts = cuts.past_ruled_out(
    region,
    nearest,
    priority,
    slab => every_case_fails(chosen, undecided, slab),
  )
  if parts is some((lower, upper)) {
    return [lower, upper].filter(part => not every_case_fails(chosen, undecided, part))
  }

  (lower, upper) = cuts.halve(region, nearest, broken, depth)
  [lower, upper]
}

// Returns true if the limits rule out the region, whichever alternative of the chosen one is met.
fn every_case_fails(chosen: Limit, limits: [Limit], region: Region) -> Bool {
  claim every setup: Setup {
    if result and region.has(setup) and setup.has_no_negatives() {
      not (chosen.is_satisfied(setup) and satisfies_all(limits, setup))
    }
  }

  open = chosen.open_alternatives(region)
  open.size <= max_cases and open.all(formula => leads_nowhere(formula, limits, region))
}

// Returns true if it can tell that no setup in the region meets the formula and satisfies the
// limits.
fn leads_nowhere(assumed: Formula, limits: [Limit], region: Region) -> Bool {
  claim every setup: Setup {
    if result and region.has(setup) and setup.has_no_negatives() {
      not (assumed.is_met(setup) and satisfies_all(limits, setup))
    }
  }

  // If the bound leaves a band only its far side, that becomes the bound. So bands that touch are
  // passed as one.
  var bound = assumed
  for Turn { limit, .. } in nearest_first(limits, assumed) {
    invariant every setup: Setup {
      if region.has(setup)
          and setup.has_no_negatives()
          and assumed.is_met(setup)
          and satisfies_all(limits, setup) {
        bound.is_met(setup)
      }
    }

    left = limit.open_alternatives(region).filter(one => not implied.clash(bound, one, region))
    loosest = left.min_by(one => one.constant) else return true
    if loosest.constant > bound.constant and left.all(one => one.has_terms_of(bound)) {
      bound = loosest
    }
  }

  false
}

// `constant` is that of the limit's loosest alternative with a bound's terms.
data Turn { constant: Int, limit: read Limit }

// Lists the limits in the order that a bound meets them as it tightens. Those that can't tighten it
// come last.
fn nearest_first(limits: [Limit], bound: Formula) -> List<Turn> {
  claim every turn in result { limits.has(turn.limit) }

  var turns = List<Turn>()
  for limit in limits {
    alike = limit.alternatives.filter(one => one.has_terms_of(bound))
    turns.push(Turn {
      constant: alike.map(one => Int(one.constant)).min() else Int.max_value(),
      limit,
    })
  }

  turns.sort_by_int(turn => turn.constant)
  turns
}
