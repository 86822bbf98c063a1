import random
import ./src/bindings { Direction }
import ./src/goals { Priority }
import ./src/requests { Acceptable, Bounds, Locks }
import ./tests/samples
import ./src/setups { Setting }
import ./tests/asking { ask, bindings_of, order_of, route }
import ./tests/units {
  at_least, at_most, between, fine_ranges, heat_unit, motors, motors_without, plain_unit,
  sample_unit, setup,
}

test "an allowed request comes back unchanged, with no effort" {
  wanted = setup(100, 400, 800)
  expect ask(plain_unit, wanted, effort: Effort { max_splits: 0 }).setup == wanted
}

test "a lock outranks the priorities" {
  (wanted, locks) = (setup(1000, 300, 250), Locks { energy: true })
  expect ask(plain_unit, wanted, :rate_length_energy).setup == setup(1000, 40, 250)
  expect ask(plain_unit, wanted, :rate_length_energy, locks: locks).setup == setup(133, 300, 600)
}

test "locks that can't be kept are refused" {
  (wanted, locks) = each(
    (setup(1000, 41, 250), Locks { rate: true, energy: true }),
    (setup(2001, 0, 250), Locks { rate: true }),
  )

  expect ask(plain_unit, wanted, :rate_length_energy, locks: locks) fails :nothing_fits
}

test "any numbers may be asked for" {
  wanted = setup(i32.max_value(), i32.min_value(), -1)
  expect ask(plain_unit, wanted, :rate_length_energy).setup == setup(2000, 0, 200)
}

test "a search that's cut short says so" {
  (wanted, effort) = (setup(1000, 300, 250), Effort { max_splits: 2 })
  expect ask(plain_unit, wanted, :rate_length_energy, effort: effort) fails :out_of_effort
}

test "limits that contradict each other are refused" {
  expect Unit.compile(plain_unit + "\nbright: rate * energy > 40_000") fails BadDescription {
    line: 0,
    message: "no setup satisfies all the limits",
  }
}

fn model_bindings(sample: samples.Sample, answer: Setup) -> List<Binding> {
  var expected = List<Binding>()
  for setting in [Setting.rate, :energy, :length] {
    for (direction, step) in [(Direction.down, -1), (Direction.up, 1)] {
      for limit in sample.broken_by(answer.changed(setting, i32(answer.get(setting) + step))) {
        expected.push(Binding { limit, setting, direction })
      }
    }
  }

  expected
}

// Says whether changing each setting just once can lead from one setup to the other.
fn has_direct_order(allowed: [Setup], from: Setup, to: Setup) -> Bool {
  from == to or Setting.all.any(setting => {
    next = from.changed(setting, to.get(setting))
    next != from and allowed.has(next) and has_direct_order(allowed, next, to)
  })
}

fn check_order(sample: samples.Sample, current: Setup, request: Request, plan: Plan) {
  if has_direct_order(sample.allowed, current, plan.setup) {
    expect plan.order?.size == Setting.all.count(one => current.get(one) != plan.setup.get(one))
  }

  changes = plan.order else return
  var before = current
  for change in changes {
    setting = change.setting
    (from, to, end) = (before.get(setting), change.setup.get(setting), plan.setup.get(setting))
    expect sample.allowed.has(change.setup) and change.setup == before.changed(setting, to)
    expect from < to <= end or end <= to < from
    if request.locks.has(setting) { expect to == request.wanted.get(setting) }
    before = change.setup
  }

  expect before == plan.setup
}

fn check_plan(sample: samples.Sample, unit: Unit, current: Setup, request: Request) {
  if sample.model_answer(request) is some(best) {
    plan = unit.plan(current, request, Effort {})
    expect plan.setup == best
    expect plan.bindings == model_bindings(sample, best)
    check_order(sample, current, request, plan)
  } else {
    expect unit.plan(current, request, Effort {}) fails :nothing_fits
  }
}

test "plans agree with the model" (seed: u32) {
  var rng = random.new(seed)
  sample = samples.random_sample(edit rng)
  if sample.allowed.is_empty() {
    expect Unit.compile(sample.description) fails BadDescription { line: 0, .. }
    return
  }

  unit = Unit.compile(sample.description)
  for _ in 0..10 {
    request = sample.random_request(edit rng)
    current = if rng.below(4) == 0 {
      sample.random_setup(edit rng)
    } else {
      sample.allowed[rng.below(sample.allowed.size)]
    }

    expect unit.broken_limits(request.wanted) == sample.broken_by(request.wanted)

    check_plan(sample, unit, current, request)
    acceptable = sample.random_acceptable(edit rng)
    check_plan(sample, unit, current, Request { ..request, acceptable })
  }
}

test "a limit that rules a value out by itself isn't hidden by the long edges of others" {
  unit = """
    rate 1..2_000_000
    energy 1..400_000
    length 190..1_000_000
    average power: rate * energy <= 40_000_000_000
    pump: rate * energy + 20_000 * energy <= 42_000_000_000
    chiller: rate * energy + 5000 * rate <= 45_000_000_000
    stretcher: if length > 15_000 then energy >= 30 * length
    """

  plan = ask(unit, setup(1_000_000, 300_000, 500_000), :length_rate_energy)
  expect plan.setup == setup(1_000_000, 40_000, 15_000)
}

test "a floor that has an `if` meets a ceiling as a plain one does" {
  unit = """
    rate 1..2_000_000
    energy 1..400_000
    length 190..20_000
    hot: rate * energy + 1_000_000 * length <= 50_000_000_000
    cold: if length > 300 then rate * energy >= 38_000_000_000
    """

  plan = ask(unit, setup(1_000_000, 39_000, 20_000), :length_rate_energy)
  expect plan.setup == setup(1_000_000, 38_000, 12_000)
}

const heat_start = Setup { rate: 200_000, energy: 200_000, length: 250 }

test "the heat unit gives its longest pulse at the wanted rate" {
  plan = ask(heat_unit, setup(200_000, 200_000, 20_000), :length_rate_energy, heat_start)
  expect plan.setup == setup(200_000, 190_005, 10_526)
  expect bindings_of(plan) == ["rate up: heat", "energy up: heat", "length up: heat"]
  expect order_of(plan) == "energy 200000,190005,250; length 200000,190005,10526"
}

test "the heat unit gives its longest pulse at the wanted energy" {
  plan = ask(heat_unit, setup(200_000, 200_000, 20_000), :length_energy_rate, heat_start)
  expect plan.setup == setup(190_005, 200_000, 10_526)
  expect bindings_of(plan) == ["rate up: heat", "energy up: heat", "length up: heat"]
  expect order_of(plan) == "rate 190005,200000,250; length 190005,200000,10526"
}

test "the heat unit gives its longest pulse at a high rate" {
  plan = ask(heat_unit, setup(1_000_000, 40_000, 12_000), :length_rate_energy, heat_start)
  expect plan.setup == setup(1_000_000, 38_001, 10_526)
  expect bindings_of(plan) == ["energy up: heat", "length up: heat"]
}

test "nothing fits the heat unit if a longer pulse is locked" {
  (wanted, locks) = (setup(200_000, 200_000, 20_000), Locks { length: true })
  expect ask(heat_unit, wanted, :length_rate_energy, heat_start, locks) fails :nothing_fits
}

test "the heat unit gives its longest pulse when the ceiling is one of two alternatives" {
  heat = each(
    "if rate * energy * length > 400_000_000_000_000 then rate * energy <= 20_000_000_000",
    "rate * energy * length <= 400_000_000_000_000 or rate * energy <= 20_000_000_000",
    "rate * energy <= 20_000_000_000 or rate * energy * length <= 400_000_000_000_000",
    "if rate * energy * length > 400_000_000_000_000 then rate * length <= 1_000_000_000",
    "if rate * energy * length > 400_000_000_000_000 then 20 * energy <= length",
  )

  unit = fine_ranges + "floor: rate * energy >= 38_000_000_000\nheat: {heat}"
  plan =
    ask(unit, setup(200_000, 200_000, 20_000), :length_rate_energy, setup(200_000, 200_000, 250))
  expect plan.setup == setup(200_000, 190_005, 10_526)
  expect bindings_of(plan) == ["rate up: heat", "energy up: heat", "length up: heat"]
  expect order_of(plan) == "energy 200000,190005,250; length 200000,190005,10526"
}

// Forbids the values of `rate * energy` from `low` to `high`, in watts, with either side first.
fn band(low: Int, high: Int) -> Text {
  below = "rate * energy < {low}_000_000_000"
  above = "rate * energy > {high}_000_000_000"
  each("{below} or {above}", "{above} or {below}")
}

test "a band that touches another, or a ceiling, is passed as if they were one" {
  (limits, name) = if each(false, true) {
    ("a: {band(10, 60)}\nb: {band(60, 300)}", "a")
  } else {
    ("power: rate * energy <= 60_000_000_000\nband: {band(10, 60)}", "band")
  }

  (from, wanted) = (setup(50_000, 100_000, 250), setup(400_000, 150_000, 250))
  acceptable = Acceptable { energy: at_least(100_000) }
  plan = ask(fine_ranges + limits, wanted, from: from, acceptable: acceptable)
  expect plan.setup == setup(99_999, 100_001, 250)
  expect bindings_of(plan) == ["rate up: {name}", "energy up: {name}"]
  expect plan.order?.size == 2
}

test "the energy is parked while the rate sweeps through a resonance" {
  (locks, effort) =
    (Locks { rate: each(false, true) }, each(Effort {}, Effort { max_splits: 0, max_changes: 3 }))
  expect route(motors, setup(300, 100, 250), locks: locks, effort: effort)
    == "park energy 1000,0,250; rate 300,0,250; energy 300,100,250"
}

test "a rate that jumps needs no parking" {
  expect route(motors_without("rate sweeps"), setup(300, 100, 250))
    == "rate 300,40,250; energy 300,100,250"
}

test "nothing parks if each setting can change once, even to its parking value" {
  (wanted, expected) = each(
    (setup(300, 10, 250), "energy 1000,10,250; rate 300,10,250"),
    (setup(300, 0, 250), "energy 1000,0,250; rate 300,0,250"),
    (setup(431, 40, 250), "rate 431,40,250"),
  )

  expect route(motors, wanted) == expected
}

test "there's no order if the setting to park is locked, can't park or has no changes left" {
  (unit, locks, effort) = each(
    ("{motors}", Locks { energy: true }, Effort {}),
    (motors_without("energy parks at 0"), Locks {}, Effort {}),
    ("{motors}", Locks {}, Effort { max_changes: 2 }),
  )

  expect route(unit, setup(300, 100, 250), locks: locks, effort: effort)
    == "in the way: average power, resonance"
}

test "nothing is in the way if only the cap rules out changing each setting once" {
  expect route(motors, setup(300, 10, 250), effort: Effort { max_changes: 1 }) == "in the way: "
}

test "only the first forbidden setup of each way counts, with all that it breaks" {
  more = "far: rate < 350 or rate > 360\nnear: if energy > 5 then rate < 430 or rate > 430"
  expect route("{motors}\n{more}", setup(300, 40, 250)) == "in the way: resonance, near"
}

test "a unit that neither sweeps nor parks has limits in the way too, with the ranges first" {
  expect route(plain_unit, setup(100, 100, 500), setup(3000, 300, 100))
    == "in the way: rate, length, average power, peak power"
}

const mode = """
  length sweeps
  rate parks at 100
  mode: if rate > 1500 then length < 1000 or length > 2000
  """

test "several settings may be parked, even those that needn't otherwise change" {
  expect route("{motors}\n{mode}", setup(1800, 20, 3000), setup(1800, 20, 500))
    == "park energy 1800,0,500; park rate 100,0,500; length 100,0,3000; rate 1800,0,3000; "
      + "energy 1800,20,3000"
}

test "a locked setting isn't parked, even if it's already at its value" {
  (from, locks) = (setup(1800, 20, 500), Locks { rate: true })
  expect route("{motors}\n{mode}", setup(1800, 20, 3000), from, locks) == "in the way: mode"
}

const floor = "\nfloor: if energy > 0 then rate * energy >= 30_000"

test "a staircase comes before parking, even if it's longer, and takes no splits" {
  effort = each(Effort {}, Effort { max_splits: 0 })
  expect route(motors_without("energy sweeps") + floor, setup(500, 80, 250), effort: effort)
    == "rate 750,40,250; energy 750,53,250; rate 567,53,250; energy 567,70,250; rate 500,70,250; "
      + "energy 500,80,250"
}

test "parking stands in for a staircase that's over the cap" {
  effort = Effort { max_changes: 5 }
  expect route(motors_without("energy sweeps") + floor, setup(500, 80, 250), effort: effort)
    == "park energy 1000,0,250; rate 500,0,250; energy 500,80,250"
}

test "a sweep may start at a forbidden setup, but can't pass through another" {
  (unit, rate, expected) = each(
    ("{motors}", 430, "rate 500,40,250"),
    ("{motors}", 420, "in the way: resonance"),
    (
      motors_without("energy sweeps"),
      420,
      "park energy 420,0,250; rate 500,0,250; energy 500,40,250",
    ),
  )

  expect route(unit, setup(500, 40, 250), setup(i32(rate), 40, 250)) == expected
}

test "a sweep over two billion values is checked exactly, with no effort" {
  unit = """
    rate sweeps
    rate 0..2_000_000_000
    energy 0..400
    length 190..20000
    notch: rate < 1_234_567_890 or rate > 1_234_567_890
    """

  (rate, expected) =
    each((1_234_567_889, "rate 1234567889,40,250"), (2_000_000_000, "in the way: notch"))
  expect route(unit, setup(i32(rate), 40, 250), setup(0, 40, 250), effort: Effort { max_splits: 0 })
    == expected
}

test "a bad line on sweeping or parking is refused at that line" {
  line = each(
    "rate sweeps",
    "energy parks at 5",
    "length parks at 189",
    "length parks at",
    "length sweeps fast",
    "power sweeps",
  )

  expect Unit.compile(motors + line) fails BadDescription { line: 13, .. }
  expect Unit.compile("length parks at 20001\n{motors}") fails BadDescription { line: 1, .. }
  expect Unit.compile("length parks at 20000\n{motors}") succeeds
}

test "a limit named `length sweeps` leaves the length jumping" {
  unit = "{motors}\nlength sweeps: length <= 9000\ngap: length < 300 or length > 400"
  expect Unit.compile(unit).broken_limits(setup(1, 0, 9001)) == ["length sweeps"]
  expect route(unit, setup(1000, 40, 500)) == "length 1000,40,500"
}

test "a lowest value makes a setting that matters more give way" {
  plan = ask(sample_unit, setup(450, 100, 250), acceptable: Acceptable { energy: at_least(95) })
  expect plan.setup == setup(409, 97, 250)
  expect bindings_of(plan) == ["rate up: resonance", "energy up: average power"]
  expect order_of(plan) == "rate 409,40,250; energy 409,97,250"

  (lowest, expected) = each((89, setup(449, 89, 250)), (88, setup(450, 88, 250)))
  acceptable = Acceptable { energy: at_least(lowest) }
  expect ask(sample_unit, setup(450, 100, 250), acceptable: acceptable).setup == expected
}

test "a highest value makes a setting that matters more give way" {
  (wanted, acceptable) = (setup(100, 300, 250), Acceptable { length: at_most(401) })
  plan = ask(sample_unit, wanted, :energy_rate_length, acceptable: acceptable)
  expect plan.setup == setup(100, 200, 400)
  expect bindings_of(plan) == ["energy up: peak power", "length down: peak power"]
  expect ask(sample_unit, wanted, :energy_rate_length).setup == setup(100, 300, 600)
}

test "several settings may have acceptable values" {
  wanted = setup(450, 100, 250)
  just_enough = Acceptable { rate: at_least(431), energy: at_least(92) }
  too_few = Acceptable { rate: at_least(431), energy: at_least(93) }
  expect ask(sample_unit, wanted, acceptable: just_enough).setup == setup(434, 92, 250)
  expect ask(sample_unit, wanted, acceptable: too_few) fails :nothing_fits
}

test "acceptable values choose the side of a band" {
  wanted = setup(420, 40, 250)
  (higher, inside) = (Acceptable { rate: at_least(415) }, Acceptable { rate: between(410, 430) })
  expect ask(sample_unit, wanted).setup == setup(409, 40, 250)
  expect ask(sample_unit, wanted, acceptable: higher).setup == setup(431, 40, 250)
  expect ask(sample_unit, wanted, acceptable: inside) fails :nothing_fits
}

test "neither a lock nor an acceptable value gives way to the other" {
  (wanted, locks) = (setup(450, 100, 250), Locks { energy: true })
  fitting = Acceptable { rate: between(400, 500) }
  expect ask(sample_unit, wanted, locks: locks, acceptable: fitting).setup == setup(400, 100, 250)

  clashing = each(Acceptable { rate: between(401, 500) }, Acceptable { energy: at_most(99) })
  expect ask(sample_unit, wanted, locks: locks, acceptable: clashing) fails :nothing_fits
}

test "acceptable values may be any numbers" {
  wanted = setup(5000, 10, 250)
  wide = each(between(-5, 2_147_483_647), between(Int.min_value(), Int.max_value()))
  expect ask(sample_unit, wanted, acceptable: Acceptable { rate: wide }).setup
    == setup(2000, 10, 250)

  empty = each(at_least(2001), at_least(1 << 32), at_most(0), between(500, 499))
  expect ask(sample_unit, wanted, acceptable: Acceptable { rate: empty }) fails :nothing_fits
}

test "an order may park at a value that isn't acceptable" {
  plan = ask(motors, setup(300, 150, 400), acceptable: Acceptable { energy: between(120, 150) })
  expect plan.setup == setup(300, 133, 400)
  expect order_of(plan)
    == "park energy 1000,0,250; rate 300,0,250; length 300,0,400; energy 300,133,400"
}

test "an allowed request comes back unchanged, even if it isn't acceptable" {
  (wanted, locks) = (setup(100, 50, 250), Locks { energy: each(false, true) })
  energy = each(at_least(95), at_most(49), at_least(401), between(60, 40))
  expect ask(sample_unit, wanted, locks: locks, acceptable: Acceptable { energy }).setup == wanted
}

test "any other request is made acceptable, and an acceptable end isn't a binding" {
  acceptable = Acceptable { rate: at_least(500), length: at_most(200) }
  plan = ask(sample_unit, setup(420, 40, 250), acceptable: acceptable)
  expect plan.setup == setup(500, 40, 200) and plan.bindings.is_empty()
}

// Asks for a setup that the rate and the energy can only reach while the length waits.
fn route_that_waits(unit: Str, max_changes: u32, locks: Locks = Locks {}) -> Text {
  route(unit, setup(1900, 20, 250), setup(600, 50, 1000), locks, Effort { max_changes })
}

const waiting_staircase = "rate 800,50,1000; energy 800,38,1000; rate 1052,38,1000; "
  + "energy 1052,29,1000; rate 1379,29,1000; energy 1379,22,1000; rate 1818,22,1000; "
  + "energy 1818,20,1000; rate 1900,20,1000; length 1900,20,250"

test "one setting waits while the other two make a staircase" {
  unit = "{sample_unit}\nfloor: rate * energy >= 30_000"
  locks = Locks { length: each(false, true) }
  expect route_that_waits(unit, each(u32(1000), 10), locks) == waiting_staircase
  expect route_that_waits(unit, 9, locks) == "in the way: average power, compressor, floor"
}

test "a staircase in which one setting waits comes before parking" {
  unit = "{sample_unit}{floor}\nenergy parks at 0"
  expect route_that_waits(unit, each(u32(1000), 10)) == waiting_staircase
  expect route_that_waits(unit, 9)
    == "park energy 600,0,1000; rate 1900,0,1000; energy 1900,20,1000; length 1900,20,250"
}

test "`#` starts a comment wherever it stands, and all else before a colon is only a name" {
  unit = Unit.compile("""
    {plain_unit}
    #1: energy <= 20
    // old: energy <= 20
    if length ≤ 300: energy <= 20
    if length = 300: energy <= 20
    """)

  expect unit.broken_limits(setup(1, 21, 5000)) == ["// old", "if length ≤ 300", "if length = 300"]
}

test "a sweep can't turn the energy down from several steps over a limit" {
  expect route(motors, setup(1000, 10, 250), setup(1000, 45, 250)) == "in the way: average power"
}
