// What a search returns, and what it means for that to be right.

import ./goals { Goal }
import ./limits { Limit, satisfies_all }
import ./setups { Region, Setup }

pub type Outcome = found(Setup) | nothing_fits | gave_up

pub spec fn fits(limits: [Limit], region: Region, setup: Setup) -> Bool {
  region.has(setup) and satisfies_all(limits, setup)
}

// A search may give up, unless the wanted setup fits. Otherwise it finds the nearest setup that
// fits, if there is one.
pub spec fn Outcome.is_right(self, limits: [Limit], region: Region, goal: Goal) -> Bool {
  (if self is :found(best) { fits(limits, region, best) })
    and (if fits(limits, region, goal.wanted) { self == :found(goal.wanted) })
    and every setup: Setup {
      if fits(limits, region, setup) {
        self is not :nothing_fits and if self is :found(best) { not goal.prefers(setup, best) }
      }
    }
}
