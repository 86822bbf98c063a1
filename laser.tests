import random
import ./src/bindings { Direction }
import ./src/requests { Locks }
import ./src/setups { Setting }
import ./tests/asking { route }
import ./tests/samples
import ./tests/units { motors, motors_without, plain_unit, sample_unit, setup }

fn model_bindings(sample: samples.Sample, answer: Setup) -> List<Binding> {
  var expected = List<Binding>()
  for setting in [Setting.rate, :energy, :length] {
    for (direction, step) in [(Direction.down, -1), (Direction.up, 1)] {
      for limit in sample.broken_by(answer.changed(setting, i32(answer.get(setting) + step))) {
        expected.push(Binding { limit, setting, direction })
      }
    }
  }

  expected
}

// Says whether changing each setting just once can lead from one setup to the other.
fn has_direct_order(allowed: [Setup], from: Setup, to: Setup) -> Bool {
  from == to or Setting.all.any(setting => {
    next = from.changed(setting, to.get(setting))
    next != from and allowed.has(next) and has_direct_order(allowed, next, to)
  })
}

fn check_order(sample: samples.Sample, current: Setup, request: Request, plan: Plan) {
  if has_direct_order(sample.allowed, current, plan.setup) {
    expect plan.order?.size == Setting.all.count(one => current.get(one) != plan.setup.get(one))
  }

  changes = plan.order else return
  var before = current
  for change in changes {
    setting = change.setting
    (from, to, end) = (before.get(setting), change.setup.get(setting), plan.setup.get(setting))
    expect sample.allowed.has(change.setup) and change.setup == before.changed(setting, to)
    expect from < to <= end or end <= to < from
    if request.locks.has(setting) { expect to == request.wanted.get(setting) }
    before = change.setup
  }

  expect before == plan.setup
}

fn check_plan(sample: samples.Sample, unit: Unit, current: Setup, request: Request) {
  if sample.model_answer(request) is some(best) {
    plan = unit.plan(current, request, Effort {})
    expect plan.setup == best
    expect plan.bindings == model_bindings(sample, best)
    check_order(sample, current, request, plan)
  } else {
    expect unit.plan(current, request, Effort {}) fails :nothing_fits
  }
}

test "plans agree with the model" (seed: u32) {
  var rng = random.new(seed)
  sample = samples.random_sample(edit rng)
  if sample.allowed.is_empty() {
    expect Unit.compile(sample.description) fails BadDescription { line: 0, .. }
    return
  }

  unit = Unit.compile(sample.description)
  for _ in 0..10 {
    request = sample.random_request(edit rng)
    current = if rng.below(4) == 0 {
      sample.random_setup(edit rng)
    } else {
      sample.allowed[rng.below(sample.allowed.size)]
    }

    expect unit.broken_limits(request.wanted) == sample.broken_by(request.wanted)

    check_plan(sample, unit, current, request)
    acceptable = sample.random_acceptable(edit rng)
    check_plan(sample, unit, current, Request { ..request, acceptable })
  }
}

test "the energy is parked while the rate sweeps through a resonance" {
  (locks, effort) =
    (Locks { rate: each(false, true) }, each(Effort {}, Effort { max_splits: 0, max_changes: 3 }))
  expect route(motors, setup(300, 100, 250), locks: locks, effort: effort)
    == "park energy 1000,0,250; rate 300,0,250; energy 300,100,250"
}

test "a rate that jumps needs no parking" {
  expect route(motors_without("rate sweeps"), setup(300, 100, 250))
    == "rate 300,40,250; energy 300,100,250"
}

test "nothing parks if each setting can change once, even to its parking value" {
  (wanted, expected) = each(
    (setup(300, 10, 250), "energy 1000,10,250; rate 300,10,250"),
    (setup(300, 0, 250), "energy 1000,0,250; rate 300,0,250"),
    (setup(431, 40, 250), "rate 431,40,250"),
  )

  expect route(motors, wanted) == expected
}

test "there's no order if the setting to park is locked, can't park or has no changes left" {
  (unit, locks, effort) = each(
    ("{motors}", Locks { energy: true }, Effort {}),
    (motors_without("energy parks at 0"), Locks {}, Effort {}),
    ("{motors}", Locks {}, Effort { max_changes: 2 }),
  )

  expect route(unit, setup(300, 100, 250), locks: locks, effort: effort)
    == "in the way: average power, resonance"
}

test "nothing is in the way if only the cap rules out changing each setting once" {
  expect route(motors, setup(300, 10, 250), effort: Effort { max_changes: 1 }) == "in the way: "
}

test "only the first forbidden setup of each way counts, with all that it breaks" {
  more = "far: rate < 350 or rate > 360\nnear: if energy > 5 then rate < 430 or rate > 430"
  expect route("{motors}\n{more}", setup(300, 40, 250)) == "in the way: resonance, near"
}

test "a unit that neither sweeps nor parks has limits in the way too, with the ranges first" {
  expect route(plain_unit, setup(100, 100, 500), setup(3000, 300, 100))
    == "in the way: rate, length, average power, peak power"
}

const mode = """
  length sweeps
  rate parks at 100
  mode: if rate > 1500 then length < 1000 or length > 2000
  """

test "several settings may be parked, even those that needn't otherwise change" {
  expect route("{motors}\n{mode}", setup(1800, 20, 3000), setup(1800, 20, 500))
    == "park energy 1800,0,500; park rate 100,0,500; length 100,0,3000; rate 1800,0,3000; "
      + "energy 1800,20,3000"
}

test "a locked setting isn't parked, even if it's already at its value" {
  (from, locks) = (setup(1800, 20, 500), Locks { rate: true })
  expect route("{motors}\n{mode}", setup(1800, 20, 3000), from, locks) == "in the way: mode"
}

const floor = "\nfloor: if energy > 0 then rate * energy >= 30_000"

test "a staircase comes before parking, even if it's longer, and takes no splits" {
  effort = each(Effort {}, Effort { max_splits: 0 })
  expect route(motors_without("energy sweeps") + floor, setup(500, 80, 250), effort: effort)
    == "rate 750,40,250; energy 750,53,250; rate 567,53,250; energy 567,70,250; rate 500,70,250; "
      + "energy 500,80,250"
}

test "parking stands in for a staircase that's over the cap" {
  effort = Effort { max_changes: 5 }
  expect route(motors_without("energy sweeps") + floor, setup(500, 80, 250), effort: effort)
    == "park energy 1000,0,250; rate 500,0,250; energy 500,80,250"
}

test "a sweep may start at a forbidden setup, but can't pass through another" {
  (unit, rate, expected) = each(
    ("{motors}", 430, "rate 500,40,250"),
    ("{motors}", 420, "in the way: resonance"),
    (
      motors_without("energy sweeps"),
      420,
      "park energy 420,0,250; rate 500,0,250; energy 500,40,250",
    ),
  )

  expect route(unit, setup(500, 40, 250), setup(i32(rate), 40, 250)) == expected
}

test "a sweep over two billion values is checked exactly, with no effort" {
  unit = """
    rate sweeps
    rate 0..2_000_000_000
    energy 0..400
    length 190..20000
    notch: rate < 1_234_567_890 or rate > 1_234_567_890
    """

  (rate, expected) =
    each((1_234_567_889, "rate 1234567889,40,250"), (2_000_000_000, "in the way: notch"))
  expect route(unit, setup(i32(rate), 40, 250), setup(0, 40, 250), effort: Effort { max_splits: 0 })
    == expected
}

// Asks for a setup that the rate and the energy can only reach while the length waits.
fn route_that_waits(unit: Str, max_changes: u32, locks: Locks = Locks {}) -> Text {
  route(unit, setup(1900, 20, 250), setup(600, 50, 1000), locks, Effort { max_changes })
}

const waiting_staircase = "rate 800,50,1000; energy 800,38,1000; rate 1052,38,1000; "
  + "energy 1052,29,1000; rate 1379,29,1000; energy 1379,22,1000; rate 1818,22,1000; "
  + "energy 1818,20,1000; rate 1900,20,1000; length 1900,20,250"

test "one setting waits while the other two make a staircase" {
  unit = "{sample_unit}\nfloor: rate * energy >= 30_000"
  locks = Locks { length: each(false, true) }
  expect route_that_waits(unit, each(u32(1000), 10), locks) == waiting_staircase
  expect route_that_waits(unit, 9, locks) == "in the way: average power, compressor, floor"
}

test "a staircase in which one setting waits comes before parking" {
  unit = "{sample_unit}{floor}\nenergy parks at 0"
  expect route_that_waits(unit, each(u32(1000), 10)) == waiting_staircase
  expect route_that_waits(unit, 9)
    == "park energy 600,0,1000; rate 1900,0,1000; energy 1900,20,1000; length 1900,20,250"
}

test "a sweep can't turn the energy down from several steps over a limit" {
  expect route(motors, setup(1000, 10, 250), setup(1000, 45, 250)) == "in the way: average power"
}
