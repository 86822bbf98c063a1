// Compares whole plans for drawn units with slow models. Each subject's examples are in src/,
// beside its module.

import random
import ./src/bindings { Direction }
import ./src/goals { Priority }
import ./src/setups { Setting }
import ./tests/drawn { pick }
import ./tests/samples { Sample }
import ./tests/trips { Model, random_locks }

fn model_bindings(sample: Sample, answer: Setup) -> List<Binding> {
  var expected = List<Binding>()
  for setting in [Setting.rate, :energy, :length] {
    for (direction, step) in [(Direction.down, -1), (Direction.up, 1)] {
      for limit in sample.broken_by(answer.changed(setting, i32(answer.get(setting) + step))) {
        expected.push(Binding { limit, setting, direction })
      }
    }
  }

  expected
}

fn check_plan(sample: Sample, unit: Unit, current: Setup, request: Request) {
  if sample.model_answer(request) is some(best) {
    plan = unit.plan(current, request, Effort {})
    expect plan.setup == best
    expect plan.bindings == model_bindings(sample, best)
    model = Model {
      allowed: Set.of(sample.allowed),
      start: current,
      end: best,
      locks: request.locks,
    }

    model.check(sample, plan, Effort {})
  } else {
    expect unit.plan(current, request, Effort {}) fails :nothing_fits
  }
}

test "plans agree with the model" (seed: u32) {
  var rng = random.new(seed)
  sample = samples.random_sample(edit rng)
  if sample.allowed.is_empty() {
    expect Unit.compile(sample.description) fails BadDescription { line: 0, .. }
    return
  }

  unit = Unit.compile(sample.description)
  for _ in 0..10 {
    request = sample.random_request(edit rng)
    current = if rng.below(4) == 0 {
      sample.random_setup(edit rng)
    } else {
      sample.allowed[rng.below(sample.allowed.size)]
    }

    expect unit.broken_limits(request.wanted) == sample.broken_by(request.wanted)

    check_plan(sample, unit, current, request)
    acceptable = sample.random_acceptable(edit rng)
    check_plan(sample, unit, current, Request { ..request, acceptable })
  }
}

// Adds the lines on how the model's settings move.
fn description_of(sample: Sample, model: Model) -> Text {
  sweeps = model.sweeping.map(setting => "{setting.name} sweeps\n")
  parks = model.parking.map((setting, steps) => "{setting.name} parks at {steps}\n")
  parks.join("") + sample.description + sweeps.join("")
}

// Prefers a request that changing each setting once can't meet, since few others park.
fn random_model(edit rng: random.Rng, sample: Sample) -> Model {
  for _ in 0..pick(edit rng, [0, 30, 30, 30]) {
    model = any_model(edit rng, sample)
    if model.first_stops() is not none and sample.allowed.has(model.start) { return model }
  }

  any_model(edit rng, sample)
}

fn any_model(edit rng: random.Rng, sample: Sample) -> Model {
  parked = Setting.all.filter(_ => rng.below(8) > 0)
  is_anywhere = rng.below(2) == 0
  Model {
    allowed: Set.of(sample.allowed),
    sweeping: Setting.all.filter(_ => rng.below(4) > 0),
    parking: Map.of(parked, setting => (setting, random_place(edit rng, sample, setting))),
    start: if is_anywhere { sample.random_setup(edit rng) } else { pick(edit rng, sample.allowed) },
    end: pick(edit rng, sample.allowed),
    locks: random_locks(edit rng),
  }
}

// This is usually at one end of the range, where it's most likely to be out of the way.
fn random_place(edit rng: random.Rng, sample: Sample, setting: Setting) -> i32 {
  values = sample.allowed.map(setup => setup.get(setting)).sorted()
  values[pick(edit rng, [0, 0, values.size - 1, values.size - 1, rng.below(values.size)])]
}

test "orders that sweep and park agree with the model" (seed: u32) {
  var rng = random.new(seed)
  sample = if rng.below(3) == 0 {
    samples.random_sample(edit rng)
  } else {
    samples.random_maze(edit rng)
  }

  if sample.allowed.is_empty() { return }

  for _ in 0..10 {
    model = random_model(edit rng, sample)
    request = Request {
      wanted: model.end,
      priority: pick(edit rng, Priority.all),
      locks: model.locks,
      // The end is allowed, so it's the answer whatever these are, and they mustn't affect the way.
      acceptable: sample.random_acceptable(edit rng),
    }

    effort = Effort {
      max_splits: pick(edit rng, [u32(0), 1000, 1000]),
      max_changes: if rng.below(3) == 0 { u32(rng.below(7)) } else { u32.max_value() },
    }

    plan = Unit.compile(description_of(sample, model)).plan(model.start, request, effort)
    model.check(sample, plan, effort)
  }
}

test "sweeping and parking change no answer, binding or refusal" (seed: u32) {
  var rng = random.new(seed)
  sample = samples.random_sample(edit rng)
  if sample.allowed.is_empty() { return }

  model = random_model(edit rng, sample)
  (plain, moving) = (Unit.compile(sample.description), Unit.compile(description_of(sample, model)))
  for _ in 0..5 {
    request = sample.random_request(edit rng)
    effort = Effort { max_splits: pick(edit rng, [u32(1), 1000]) }
    expect answer(moving, model.start, request, effort)
      == answer(plain, model.start, request, effort)
  }
}

fn answer(unit: Unit, current: Setup, request: Request, effort: Effort) -> Text {
  plan = unit.plan(current, request, effort) catch refusal { return "{refusal}" }
  "{plan.setup} {plan.bindings}"
}
