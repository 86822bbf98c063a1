import random
import ./src/bindings { Direction }
import ./src/setups { Setting }
import ./tests/samples

fn model_bindings(sample: samples.Sample, answer: Setup) -> List<Binding> {
  var expected = List<Binding>()
  for setting in [Setting.rate, :energy, :length] {
    for (direction, step) in [(Direction.down, -1), (Direction.up, 1)] {
      for limit in sample.broken_by(answer.changed(setting, i32(answer.get(setting) + step))) {
        expected.push(Binding { limit, setting, direction })
      }
    }
  }

  expected
}

// Says whether changing each setting just once can lead from one setup to the other.
fn has_direct_order(allowed: [Setup], from: Setup, to: Setup) -> Bool {
  from == to or Setting.all.any(setting => {
    next = from.changed(setting, to.get(setting))
    next != from and allowed.has(next) and has_direct_order(allowed, next, to)
  })
}

fn check_order(sample: samples.Sample, current: Setup, request: Request, plan: Plan) {
  if has_direct_order(sample.allowed, current, plan.setup) {
    expect plan.order?.size == Setting.all.count(one => current.get(one) != plan.setup.get(one))
  }

  changes = plan.order else return
  var before = current
  for change in changes {
    setting = change.setting
    (from, to, end) = (before.get(setting), change.setup.get(setting), plan.setup.get(setting))
    expect sample.allowed.has(change.setup) and change.setup == before.changed(setting, to)
    expect from < to <= end or end <= to < from
    if request.locks.has(setting) { expect to == request.wanted.get(setting) }
    before = change.setup
  }

  expect before == plan.setup
}

fn check_plan(sample: samples.Sample, unit: Unit, current: Setup, request: Request) {
  if sample.model_answer(request) is some(best) {
    plan = unit.plan(current, request, Effort {})
    expect plan.setup == best
    expect plan.bindings == model_bindings(sample, best)
    check_order(sample, current, request, plan)
  } else {
    expect unit.plan(current, request, Effort {}) fails :nothing_fits
  }
}

test "plans agree with the model" (seed: u32) {
  var rng = random.new(seed)
  sample = samples.random_sample(edit rng)
  if sample.allowed.is_empty() {
    expect Unit.compile(sample.description) fails BadDescription { line: 0, .. }
    return
  }

  unit = Unit.compile(sample.description)
  for _ in 0..10 {
    request = sample.random_request(edit rng)
    current = if rng.below(4) == 0 {
      sample.random_setup(edit rng)
    } else {
      sample.allowed[rng.below(sample.allowed.size)]
    }

    expect unit.broken_limits(request.wanted) == sample.broken_by(request.wanted)

    check_plan(sample, unit, current, request)
    acceptable = sample.random_acceptable(edit rng)
    check_plan(sample, unit, current, Request { ..request, acceptable })
  }
}
