import random
import ./src/bindings { Direction }
import ./src/goals { Priority }
import ./src/requests { Locks }
import ./src/samples
import ./src/setups { Setting }

const description = """
  rate 1..2000
  energy 0..400
  length 200..9000
  average power: rate * energy <= 40_000
  peak power: 2 * energy <= length
  """

fn setup(rate: i32, energy: i32, length: i32) -> Setup { Setup { rate, energy, length } }

fn ask(wanted: Setup, locks: Locks = Locks {}, effort: Effort = Effort {}) -> Plan {
  request = Request { wanted, priority: :rate_length_energy, locks }
  Unit.compile(description).plan(setup(1, 0, 200), request, effort)
}

test "an allowed request comes back unchanged, with no effort" {
  expect ask(setup(100, 400, 800), effort: Effort { max_splits: 0 }).setup == setup(100, 400, 800)
}

test "a lock outranks the priorities" {
  expect ask(setup(1000, 300, 250)).setup == setup(1000, 40, 250)
  expect ask(setup(1000, 300, 250), Locks { energy: true }).setup == setup(133, 300, 600)
}

test "locks that can't be kept are refused" {
  expect ask(setup(1000, 41, 250), Locks { rate: true, energy: true }) fails :nothing_fits
  expect ask(setup(2001, 0, 250), Locks { rate: true }) fails :nothing_fits
}

test "any numbers may be asked for" {
  expect ask(setup(i32.max_value(), i32.min_value(), -1)).setup == setup(2000, 0, 200)
}

test "a search that's cut short says so" {
  expect ask(setup(1000, 300, 250), effort: Effort { max_splits: 2 }) fails :out_of_effort
}

test "limits that contradict each other are refused" {
  expect Unit.compile(description + "\nbright: rate * energy > 40_000") fails BadDescription {
    line: 0,
    message: "no setup satisfies all the limits",
  }
}

fn model_bindings(sample: samples.Sample, answer: Setup) -> List<Binding> {
  var expected = List<Binding>()
  for setting in [Setting.rate, :energy, :length] {
    for (direction, step) in [(Direction.down, -1), (Direction.up, 1)] {
      for limit in sample.broken_by(answer.changed(setting, i32(answer.get(setting) + step))) {
        expected.push(Binding { limit, setting, direction })
      }
    }
  }

  expected
}

// Says whether changing each setting just once can lead from one setup to the other.
fn has_direct_order(allowed: [Setup], from: Setup, to: Setup) -> Bool {
  from == to or Setting.all.any(setting => {
    next = from.changed(setting, to.get(setting))
    next != from and allowed.has(next) and has_direct_order(allowed, next, to)
  })
}

fn check_order(sample: samples.Sample, current: Setup, request: Request, plan: Plan) {
  if has_direct_order(sample.allowed, current, plan.setup) {
    expect plan.order?.size == Setting.all.count(one => current.get(one) != plan.setup.get(one))
  }

  changes = plan.order else return
  var before = current
  for change in changes {
    setting = change.setting
    (from, to, end) = (before.get(setting), change.setup.get(setting), plan.setup.get(setting))
    expect sample.allowed.has(change.setup) and change.setup == before.changed(setting, to)
    expect from < to <= end or end <= to < from
    if request.locks.has(setting) { expect to == request.wanted.get(setting) }
    before = change.setup
  }

  expect before == plan.setup
}

test "plans agree with the model" (seed: u32) {
  var rng = random.new(seed)
  sample = samples.random_sample(edit rng)
  if sample.allowed.is_empty() {
    expect Unit.compile(sample.description) fails BadDescription { line: 0, .. }
    return
  }

  unit = Unit.compile(sample.description)
  for _ in 0..10 {
    request = sample.random_request(edit rng)
    current = if rng.below(4) == 0 {
      sample.random_setup(edit rng)
    } else {
      sample.allowed[rng.below(sample.allowed.size)]
    }

    expect unit.broken_limits(request.wanted) == sample.broken_by(request.wanted)

    open = sample.allowed.filter(one => samples.keeps_locks(request, one))
    if samples.model_nearest(open, request.wanted, request.priority) is some(best) {
      plan = unit.plan(current, request, Effort {})
      expect plan.setup == best
      expect plan.bindings == model_bindings(sample, best)
      check_order(sample, current, request, plan)
    } else {
      expect unit.plan(current, request, Effort {}) fails :nothing_fits
    }
  }
}

test "a limit that rules a value out by itself isn't hidden by the long edges of others" {
  unit = Unit.compile("""
    rate 1..2_000_000
    energy 1..400_000
    length 190..1_000_000
    average power: rate * energy <= 40_000_000_000
    pump: rate * energy + 20_000 * energy <= 42_000_000_000
    chiller: rate * energy + 5000 * rate <= 45_000_000_000
    stretcher: if length > 15_000 then energy >= 30 * length
    """)

  request = Request { wanted: setup(1_000_000, 300_000, 500_000), priority: :length_rate_energy }
  expect unit.plan(setup(1, 1, 190), request, Effort {}).setup == setup(1_000_000, 40_000, 15_000)
}

test "a floor that has an `if` meets a ceiling as a plain one does" {
  unit = Unit.compile("""
    rate 1..2_000_000
    energy 1..400_000
    length 190..20_000
    hot: rate * energy + 1_000_000 * length <= 50_000_000_000
    cold: if length > 300 then rate * energy >= 38_000_000_000
    """)

  request = Request { wanted: setup(1_000_000, 39_000, 20_000), priority: :length_rate_energy }
  expect unit.plan(setup(1, 1, 190), request, Effort {}).setup == setup(1_000_000, 38_000, 12_000)
}

// Asks a unit whose floor and ceiling meet along a curve, at length 10,526.
fn ask_heat_unit(wanted: Setup, priority: Priority, locks: Locks = Locks {}) -> Plan {
  unit = Unit.compile("""
    rate 1000..2000000
    energy 0..400000
    length 190..20000
    floor: rate * energy >= 38_000_000_000
    heat: rate * energy * length <= 400_000_000_000_000
    """)

  unit.plan(setup(200_000, 200_000, 250), Request { wanted, priority, locks }, Effort {})
}

fn heat_stops(settings: [Setting]) -> List<Binding> {
  settings.map(setting => Binding { limit: "heat", setting, direction: :up })
}

fn changed_settings(plan: Plan) -> List<Setting>? {
  plan.order.map(changes => changes.map(change => change.setting))
}

test "the heat unit gives its longest pulse at the wanted rate" {
  plan = ask_heat_unit(setup(200_000, 200_000, 20_000), :length_rate_energy)
  expect plan.setup == setup(200_000, 190_005, 10_526)
  expect plan.bindings == heat_stops([:rate, :energy, :length])
  expect changed_settings(plan) == some([:energy, :length])
}

test "the heat unit gives its longest pulse at the wanted energy" {
  plan = ask_heat_unit(setup(200_000, 200_000, 20_000), :length_energy_rate)
  expect plan.setup == setup(190_005, 200_000, 10_526)
  expect plan.bindings == heat_stops([:rate, :energy, :length])
  expect changed_settings(plan) == some([:rate, :length])
}

test "the heat unit gives its longest pulse at a high rate" {
  plan = ask_heat_unit(setup(1_000_000, 40_000, 12_000), :length_rate_energy)
  expect plan.setup == setup(1_000_000, 38_001, 10_526)
  expect plan.bindings == heat_stops([:energy, :length])
}

test "nothing fits the heat unit if a longer pulse is locked" {
  wanted = setup(200_000, 200_000, 20_000)
  expect ask_heat_unit(wanted, :length_rate_energy, Locks { length: true }) fails :nothing_fits
}
