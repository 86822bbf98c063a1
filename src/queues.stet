// Holds the regions that a search has yet to look at, ranked by their nearest setups.

import ./goals { Goal, Rank }
import ./limits { Limit, is_open, rule_out }
import ./outcomes { fits }
import ./setups { Region, Setup }

// `rank` is that of the region's nearest setup, and `note` is whatever else the search has to keep.
pub data Candidate<Note> { region: Region, rank: Rank, note: Note }

pub type Queue<Note> { pub readonly goal: Goal, heap: Heap<Candidate<Note>> }
  claim is_heap(@heap.items(), is_nearer)
  claim every queued in @heap.items() { queued.rank == @goal.rank(@goal.nearest_in(queued.region)) }

fn is_nearer<Note>(a: Candidate<Note>, b: Candidate<Note>) -> Bool { a.rank < b.rank }

pub fn Queue.new(goal: Goal) -> Queue<Note> { Queue { goal, heap: Heap() } }

pub spec fn Queue.candidates(self) -> [Candidate<Note>] { @heap.items() }

pub spec fn Queue.covers(self, setup: Setup) -> Bool {
  any queued in @candidates() { queued.region.has(setup) }
}

// Queues a region, unless some limit rules it out.
pub fn Queue.offer<Note: Plain + Equal>(edit self, limits: [Limit], region: Region, note: Note) {
  claim @goal == old @goal
  claim every queued in @candidates() {
    (old self).candidates().has(queued)
      or (queued.region == region and queued.note == note and is_open(limits, region))
  }

  claim every setup: Setup {
    if (old self).covers(setup) or fits(limits, region, setup) { @covers(setup) }
  }

  if rule_out(limits, region) { return }

  @heap.push(Candidate { region, rank: @goal.rank(@goal.nearest_in(region)), note }, is_nearer)
}

// Removes the region that has the nearest setup of all.
pub fn Queue.pop<Note: Plain + Equal>(edit self) -> Candidate<Note>? {
  claim @goal == old @goal
  claim every queued in @candidates() { (old self).candidates().has(queued) }
  claim if result is some(first) { (old self).candidates().has(first) }
  claim every setup: Setup {
    if (old self).covers(setup) {
      result is some(first)
        and (first.region.has(setup) or @covers(setup))
        and not @goal.prefers(setup, @goal.nearest_in(first.region))
    }
  }

  @heap.pop(is_nearer)
}
