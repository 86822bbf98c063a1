// The search by pairs, which adds one broken limit to each of the others, since two limits together
// may rule out what neither does alone.
//
// Where they rule out one end of a region, the region is ranked by what's left. It's still cut as
// if it were whole, so this can only save splits. Cutting just what's left would cost some requests
// more of them, and so turn their answers into refusals.

import ./choices
import ./cuts
import ./envelopes { Ranges }
import ./goals { Goal, Priority }
import ./implied
import ./limits { Limit, is_open, rule_out }
import ./outcomes { Outcome, fits }
import ./queues { Queue }
import ./setups { Region, Setup }

// What's queued is the part of `whole` that hasn't been ruled out. `depth` counts the splits that
// made it.
data Origin { whole: Region, depth: Size }

// Gives up if it would have to split more than `max_splits` regions.
pub fn search(limits: [Limit], region: Ranges, goal: Goal, max_splits: u32) -> Outcome {
  claim result.is_right(limits, region, goal)

  var queue = Queue<Origin>.new(goal), splits = 0
  queue.offer(limits, region, Origin { whole: region, depth: 0 })

  loop {
    decreases max_splits - splits
    invariant queue.goal == goal
    invariant every queued in queue.candidates() { queued.note.depth <= splits }
    invariant every queued in queue.candidates() { is_open(limits, queued.note.whole) }
    invariant every queued in queue.candidates() {
      region.contains(queued.note.whole) and queued.note.whole.contains(queued.region)
    }

    invariant every other: Setup {
      if fits(limits, region, other) { queue.covers(other) }
    }

    candidate = queue.pop() else return :nothing_fits
    Origin { whole, depth } = candidate.note
    nearest = goal.nearest_in(whole)
    broken = limits.filter(limit => not limit.holds(nearest))
    if broken.is_empty() { return :found(nearest) }

    nearest_left = goal.nearest_in(candidate.region)
    if nearest_left != nearest and limits.all(limit => limit.holds(nearest_left)) {
      return :found(nearest_left)
    }

    if splits >= max_splits { return :gave_up }

    splits += 1
    sums = implied.find(choices.limit_to_pair(broken, nearest, depth), limits)
    if rule_out(sums.plain, whole) { continue }

    left = cuts.trim(candidate.region, nearest_left, sums.multiplied) else continue
    in_the_way = broken + sums.plain.filter(sum => not sum.holds(nearest))
    (lower, upper) = split(whole, nearest, in_the_way, goal.priority, depth)
    offer(edit queue, limits, Origin { whole: lower, depth: depth + 1 }, left)
    offer(edit queue, limits, Origin { whole: upper, depth: depth + 1 }, left)
  }
}

// Queues as much of a new region as is within what's left.
fn offer(edit queue: Queue<Origin>, limits: [Limit], origin: Origin, left: Region) {
  claim queue.goal == (old queue).goal
  claim every queued in queue.candidates() {
    (old queue).candidates().has(queued)
      or (queued.note == origin
        and origin.whole.contains(queued.region)
        and is_open(limits, origin.whole))
  }

  claim every setup: Setup {
    if (old queue).covers(setup) or (fits(limits, origin.whole, setup) and left.has(setup)) {
      queue.covers(setup)
    }
  }

  queue.offer(limits, origin.whole.overlap(left) else return, origin)
}

// Splits a region whose nearest setup breaks these limits.
fn split(
  region: Region,
  nearest: Setup,
  broken: [Limit],
  priority: Priority,
  depth: Size,
) -> (Region, Region) {
  proved require region.has(nearest) and is_open(broken, region)
  proved require not broken.is_empty() and every limit in broken { not limit.is_satisfied(nearest) }

  claim cuts.divides(result, region)

  cuts.past_ruled_out(region, nearest, priority, slab => rule_out(broken, slab))
    else cuts.follow(region, nearest, broken, depth)
}
