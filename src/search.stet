// Finds the nearest setup that satisfies some limits, by branch and bound.
//
// Regions wait in a queue, ranked by their nearest setups. If the first region's nearest setup
// satisfies the limits, nothing can beat it. Otherwise that region is cut in two, and a part is
// dropped if some limit rules all of it out.
//
// Where two limits together rule out one end of a region, the region is ranked by what's left. It's
// still cut as if it were whole, so this can only save splits. Cutting just what's left would cost
// some requests more of them, and so turn their answers into refusals. cases.stet cuts in another
// way, and so it has a search of its own.

import ./cases
import ./choices
import ./cuts
import ./envelopes { Ranges }
import ./goals { Goal, Rank }
import ./implied
import ./limits { Limit, is_open, rule_out, satisfies_all }
import ./setups { Region, Setup }

pub type Outcome = found(Setup) | nothing_fits | gave_up

// `viable` is the part of the region that hasn't been ruled out, and `rank` is that of its nearest
// setup. `depth` counts the splits that made the region.
data Candidate { region: Region, viable: Region, rank: Rank, depth: Size }

pub spec fn fits(limits: [Limit], region: Region, setup: Setup) -> Bool {
  region.has(setup) and satisfies_all(limits, setup)
}

// Searches up to three times, and none of them splits more than `max_splits` regions.
pub fn nearest(limits: [Limit], region: Ranges, goal: Goal, max_splits: u32) -> Outcome {
  claim if result is :found(best) { fits(limits, region, best) }
  claim if fits(limits, region, goal.wanted) { result == :found(goal.wanted) }
  claim every setup: Setup {
    if fits(limits, region, setup) {
      result is not :nothing_fits and if result is :found(best) { not goal.prefers(setup, best) }
    }
  }

  // Going by cases never costs a request its answer, or changes it.
  claim if branch(limits, region, goal, max_splits) returns plain {
    if plain is :found(_) { result == plain }
  }

  // Going by cases answers far more requests on such a unit, but its splits are slower, and for
  // some requests it needs more of them. So it comes between a short search and the full one.
  if cases.are_needed(limits) {
    quick = branch(limits, region, goal, max_splits / 100)
    if quick is not :gave_up { return quick }

    reduced = limits.map(limit => limit.reduced())
    by_cases = branch(reduced, region, goal, max_splits / 4, goes_by_cases: true)
    if by_cases is not :gave_up { return by_cases }
  }

  branch(limits, region, goal, max_splits)
}

// Searches once, and gives up if it would have to split more than `max_splits` regions.
fn branch(
  limits: [Limit],
  region: Ranges,
  goal: Goal,
  max_splits: u32,
  goes_by_cases: Bool = false,
) -> Outcome {
  claim if result is :found(best) { fits(limits, region, best) }
  claim if fits(limits, region, goal.wanted) { result == :found(goal.wanted) }
  claim every setup: Setup {
    if fits(limits, region, setup) {
      result is not :nothing_fits and if result is :found(best) { not goal.prefers(setup, best) }
    }
  }

  var queue = Heap<Candidate>(), splits = 0
  offer(edit queue, limits, goal, region, region, 0)

  loop {
    decreases max_splits - splits
    invariant is_heap(queue.items(), is_nearer)
    invariant every queued in queue.items() { queued.depth <= splits }
    invariant every queued in queue.items() {
      is_ranked(queued, goal) and region.contains(queued.region)
    }

    invariant every queued in queue.items() { is_open(limits, queued.region) }
    invariant every other: Setup {
      if fits(limits, region, other) { covers(queue.items(), other) }
    }

    candidate = queue.pop(is_nearer) else return :nothing_fits
    setup = goal.nearest_in(candidate.region)
    broken = limits.filter(limit => not limit.holds(setup))
    if broken.is_empty() { return :found(setup) }

    best = goal.nearest_in(candidate.viable)
    if best != setup and limits.all(limit => limit.holds(best)) { return :found(best) }
    if splits >= max_splits { return :gave_up }

    splits += 1

    if goes_by_cases {
      parts = cases.split(limits, candidate.region, setup, broken, goal.priority, candidate.depth)
      for index, part in parts {
        invariant every other: Setup {
          if fits(limits, region, other) {
            covers(queue.items(), other) or any later in parts[index..] { later.has(other) }
          }
        }

        offer(edit queue, limits, goal, part, part, candidate.depth + 1)
      }

      continue
    }

    // Two limits together may rule out what neither does alone.
    sums = implied.find(choices.limit_to_pair(broken, setup, candidate.depth), limits)
    if rule_out(sums.plain, candidate.region) { continue }

    viable = cuts.trim(candidate.viable, best, sums.multiplied) else continue
    in_the_way = broken + sums.plain.filter(sum => not sum.holds(setup))
    (lower, upper) = cuts.past_ruled_out(
      candidate.region,
      setup,
      goal.priority,
      slab => rule_out(in_the_way, slab),
    ) else cuts.follow(candidate.region, setup, in_the_way, candidate.depth)
    offer(edit queue, limits, goal, lower, viable, candidate.depth + 1)
    offer(edit queue, limits, goal, upper, viable, candidate.depth + 1)
  }
}

spec fn is_ranked(candidate: Candidate, goal: Goal) -> Bool {
  candidate.region.contains(candidate.viable)
    and candidate.rank == goal.rank(goal.nearest_in(candidate.viable))
}

spec fn covers(candidates: [Candidate], setup: Setup) -> Bool {
  any candidate in candidates { candidate.viable.has(setup) }
}

fn is_nearer(a: Candidate, b: Candidate) -> Bool { a.rank < b.rank }

// Queues a region, unless some limit rules out the part of it that's `within` the other.
fn offer(
  edit queue: Heap<Candidate>,
  limits: [Limit],
  goal: Goal,
  region: Region,
  within: Region,
  depth: Size,
) {
  claim if is_heap((old queue).items(), is_nearer) { is_heap(queue.items(), is_nearer) }
  claim every queued in queue.items() {
    (old queue).items().has(queued)
      or (queued.region == region
        and queued.depth == depth
        and is_ranked(queued, goal)
        and is_open(limits, region))
  }

  claim every setup: Setup {
    if covers((old queue).items(), setup) or (fits(limits, region, setup) and within.has(setup)) {
      covers(queue.items(), setup)
    }
  }

  viable = region.overlap(within) else return
  if rule_out(limits, viable) { return }

  rank = goal.rank(goal.nearest_in(viable))
  queue.push(Candidate { region, viable, rank, depth }, is_nearer)
}
