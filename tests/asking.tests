// Asks the library for a plan or a search, and shows the plan's parts as text.

import ../laser { Effort, Plan, Unit }
import ../src/descriptions
import ../src/goals { Goal, Priority }
import ../src/outcomes { Outcome }
import ../src/requests { Acceptable, Locks, Request }
import ../src/search
import ../src/setups { Setup }

pub const usual_start = Setup { rate: 1000, energy: 40, length: 250 }

// Compiles a unit's description, and plans one request.
pub fn ask(
  description: Str,
  wanted: Setup,
  priority: Priority = :rate_energy_length,
  from: Setup = usual_start,
  locks: Locks = Locks {},
  acceptable: Acceptable = Acceptable {},
  effort: Effort = Effort {},
) -> Plan {
  Unit.compile(description).plan(from, Request { wanted, priority, locks, acceptable }, effort)
}

// Only searches, with no locks or acceptable values. The few splits that this allows make each test
// a test of speed too.
pub fn search_unit(
  description: Str,
  wanted: Setup,
  priority: Priority,
  max_splits: u32 = 2000,
) -> Outcome {
  envelope = descriptions.compile(description)
  search.nearest(envelope.limits, envelope.ranges, Goal { wanted, priority }, max_splits)
}

pub fn bindings_of(plan: Plan) -> List<Text> {
  plan.bindings.map(one => "{one.setting.name} {one.direction.name}: {one.limit}")
}

// Shows each change with the setup after it, or else what's in the way.
pub fn order_of(plan: Plan) -> Text {
  changes = plan.order else return "in the way: {plan.in_the_way.join(", ")}"
  expect plan.in_the_way.is_empty()
  changes
    .map(change => {
      Setup { rate, energy, length } = change.setup
      "{if change.parks { "park " } else { "" }}{change.setting.name} {rate},{energy},{length}"
    })
    .join("; ")
}

// Asks for an allowed setup, under each priority, and shows the order.
pub fn route(
  description: Str,
  wanted: Setup,
  from: Setup = usual_start,
  locks: Locks = Locks {},
  effort: Effort = Effort {},
) -> Text {
  plan = ask(description, wanted, each(Priority.all), from, locks, effort: effort)
  expect plan.setup == wanted
  order_of(plan)
}
