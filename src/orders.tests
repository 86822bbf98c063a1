import random
import ../laser { Effort }
import ../tests/asking { ask, order_of, route }
import ../tests/drawn { pick }
import ../tests/samples
import ../tests/trips { Model, random_locks }
import ../tests/units { at_least, motors, motors_without, sample_unit, setup, waiting_staircase }
import ./descriptions
import ./requests { Acceptable }

const ranges = "rate 1..2000\nenergy 0..400\nlength 1..9000\n"
const power = ranges + "power: rate * energy <= 40000\npeak: 2 * energy <= length\n"
const window = ranges + "hot: rate * energy <= 4000\ncold: rate * energy >= 2000\n"

// Changing each setting once.

test "a laser that's already there needs no changes" {
  expect route(power, setup(5, 5, 50), from: setup(5, 5, 50), effort: Effort { max_changes: 0 })
    == ""
}

test "room is made before it's used" {
  expect route(power, setup(100, 400, 800), from: setup(1000, 40, 200))
    == "rate 100,40,200; length 100,40,800; energy 100,400,800"

  expect route(power, setup(1000, 40, 200), from: setup(100, 400, 800))
    == "energy 100,40,800; length 100,40,200; rate 1000,40,200"
}

test "a change may jump over a forbidden band" {
  unit = ranges + "band: rate < 40 or rate > 50"
  expect route(unit, setup(60, 1, 1), from: setup(30, 1, 1)) == "rate 60,1,1"
}

test "there's no order if it would take a detour" {
  unit =
    ranges + "a: if rate > 50 then length > 50\nb: if length > 50 and energy > 9 then rate > 50"
  expect route(unit, setup(51, 9, 51), from: setup(50, 9, 50)) == "length 50,9,51; rate 51,9,51"
  expect route(unit, setup(51, 10, 51), from: setup(50, 10, 50)) == "in the way: a, b"
}

test "from a forbidden setup, the first change has to reach an allowed one" {
  expect route(power, setup(900, 40, 900), from: setup(1000, 300, 900))
    == "energy 1000,40,900; rate 900,40,900"

  expect route(power, setup(5, 5, 50), from: setup(i32.min_value(), 5, 50)) == "rate 5,5,50"
  expect route(power, setup(5, 5, 50), from: setup(0, 0, 0)) == "in the way: rate, length, peak"
}

test "a direct order takes no more changes than there are settings to change" {
  unit = power.replace("rate 1..2000", "rate 1..2000000000")
  (from, wanted) = (setup(1, 400, 800), setup(2_000_000_000, 0, 1))
  expect route(unit, wanted, from, effort: Effort { max_changes: 3 })
    == "energy 1,0,800; rate 2000000000,0,800; length 2000000000,0,1"

  expect route(unit, wanted, from, effort: Effort { max_changes: 2 }) == "in the way: "
}

// Settings that sweep.

test "a setting that sweeps only crosses a band where it's open" {
  unit = ranges + "rate sweeps\nband: if energy > 10 then rate < 40 or rate > 50"
  expect route(unit, setup(60, 10, 1), from: setup(30, 20, 1)) == "energy 30,10,1; rate 60,10,1"
  expect route(unit, setup(30, 20, 1), from: setup(60, 10, 1)) == "rate 30,10,1; energy 30,20,1"

  locks = Locks { rate: each(false, true) }
  expect route(unit, setup(60, 20, 1), from: setup(30, 20, 1), locks: locks) == "in the way: band"
}

test "a sweep's first value doesn't have to be allowed, but the next one does" {
  unit = ranges + "rate sweeps\nband: rate < 40 or rate > 50"
  expect route(unit, setup(60, 1, 1), from: setup(50, 1, 1)) == "rate 60,1,1"
  expect route(unit, setup(60, 1, 1), from: setup(49, 1, 1)) == "in the way: band"
  expect route(unit, setup(5, 1, 1), from: setup(0, 1, 1)) == "rate 5,1,1"
  expect route(unit, setup(5, 1, 1), from: setup(each(-1, i32.min_value()), 1, 1))
    == "in the way: rate"
}

test "a sweep may start at a forbidden setup, but can't pass through another" {
  (unit, rate, expected) = each(
    ("{motors}", 430, "rate 500,40,250"),
    ("{motors}", 420, "in the way: resonance"),
    (
      motors_without("energy sweeps"),
      420,
      "park energy 420,0,250; rate 500,0,250; energy 500,40,250",
    ),
  )

  expect route(unit, setup(500, 40, 250), setup(i32(rate), 40, 250)) == expected
}

test "a sweep can't turn the energy down from several steps over a limit" {
  expect route(motors, setup(1000, 10, 250), setup(1000, 45, 250)) == "in the way: average power"
}

test "a sweep over two billion values is checked exactly, with no effort" {
  unit = """
    rate sweeps
    rate 0..2_000_000_000
    energy 0..400
    length 190..20000
    notch: rate < 1_234_567_890 or rate > 1_234_567_890
    """

  (rate, expected) =
    each((1_234_567_889, "rate 1234567889,40,250"), (2_000_000_000, "in the way: notch"))
  expect route(unit, setup(i32(rate), 40, 250), setup(0, 40, 250), effort: Effort { max_splits: 0 })
    == expected
}

// Staircases.

// The window's two ends, and the staircase between them.
const low_energy = Setup { rate: 400, energy: 10, length: 1 }
const high_energy = Setup { rate: 100, energy: 40, length: 1 }
const staircase = "rate 200,10,1; energy 200,20,1; rate 100,20,1; energy 100,40,1"

test "a narrow window is crossed by a staircase" {
  expect route(window, high_energy, low_energy) == staircase
}

test "a locked setting never stops on the way" {
  expect route(window, high_energy, low_energy, Locks { rate: true }) == "in the way: hot, cold"
  expect route(window, high_energy, low_energy, Locks { length: true }) == staircase
}

test "an order is never longer than the caller allows" {
  expect route(window, high_energy, low_energy, effort: Effort { max_changes: 4 }) == staircase
  expect route(window, high_energy, low_energy, effort: Effort { max_changes: 3 })
    == "in the way: hot, cold"
}

test "sweeps make a staircase too, and a locked one never stops on the way" {
  unit = window + "rate sweeps\nenergy sweeps"
  expect route(unit, high_energy, low_energy) == staircase
  expect route(unit, high_energy, low_energy, Locks { rate: true }) == "in the way: hot, cold"
}

test "a staircase may jump over a notch, but can't sweep through it" {
  unit = """
    rate 1..2000
    energy 0..400
    length 190..20000
    hot: rate * energy <= 4000
    cold: rate * energy >= 2000
    notch: rate < 190 or rate > 210
    """

  (from, wanted) = (setup(400, 10, 250), setup(100, 40, 250))
  expect route(unit, wanted, from)
    == "rate 211,10,250; energy 211,18,250; rate 112,18,250; energy 112,35,250; rate 100,35,250; "
      + "energy 100,40,250"

  expect route("{unit}\nrate sweeps", wanted, from) == "in the way: hot, notch"
}

test "a staircase may need all three settings" {
  unit = ranges + "a: rate <= energy + 1\nb: energy <= length\nc: length <= rate"
  expect route(unit, setup(3, 3, 3), from: setup(1, 1, 1))
    == "rate 2,1,1; length 2,1,2; energy 2,2,2; rate 3,2,2; length 3,2,3; energy 3,3,3"
}

test "one setting waits while the other two make a staircase" {
  unit = "{sample_unit}\nfloor: rate * energy >= 30_000"
  (from, wanted) = (setup(600, 50, 1000), setup(1900, 20, 250))
  locks = Locks { length: each(false, true) }
  expect route(unit, wanted, from, locks, Effort { max_changes: each(1000, 10) })
    == waiting_staircase
  expect route(unit, wanted, from, locks, Effort { max_changes: 9 })
    == "in the way: average power, compressor, floor"
}

test "a staircase may sweep through values that aren't acceptable, but can't alter a lock" {
  unit = "{sample_unit}\nfloor: rate * energy >= 30_000\nrate sweeps\nenergy sweeps\nlength sweeps"
  (from, wanted) = (setup(600, 50, 1000), setup(1900, 20, 250))
  plan = ask(unit, wanted, from: from, acceptable: Acceptable { rate: at_least(1900) })
  expect order_of(plan) == waiting_staircase
  expect route(unit, wanted, from, Locks { rate: true }) == "in the way: average power, floor"
}

// Drawn units.

fn random_model(edit rng: random.Rng, allowed: [Setup]) -> Model {
  locks = random_locks(edit rng)
  Model {
    allowed: Set.of(allowed),
    start: pick(edit rng, allowed),
    end: pick(edit rng, allowed),
    locks,
  }
}

// Expects an order of just so many changes, or none. A staircase is also tried at its cap.
fn check_count(envelope: Envelope, model: Model, fewest: Int?) {
  trip = Trip { start: model.start, end: model.end, locks: model.locks }
  expect find(envelope, trip, 1000)?.size == fewest
  if fewest is some(count) and count > 3 {
    expect find(envelope, trip, count)?.size == count
    expect find(envelope, trip, count - 1) is none
  }
}

test "in a drawn unit, an order is found just when taking turns works" (seed: u32) {
  var rng = random.new(seed)
  sample = samples.random_sample(edit rng)
  if sample.allowed.is_empty() { return }

  envelope = descriptions.compile(sample.description)
  for _ in 0..30 {
    var model = random_model(edit rng, sample.allowed)
    if rng.below(3) == 0 { model.start = sample.random_setup(edit rng) }
    check_count(envelope, model, model.fewest_by_turns())
  }
}

// A unit that keeps the product, sum or difference of two settings between a floor and a ceiling.
data Window { description: Text, allowed: List<Setup> }

fn random_window(edit rng: random.Rng) -> Window {
  var settings = copy Setting.all
  rng.shuffle(edit settings)
  (a, b, free) = (settings[0], settings[1], settings[2])

  operator = pick(edit rng, ['*', '+', '-'])
  floor = calculate(operator, 8 + rng.below(12), 8 + rng.below(12))
  ceiling = floor + rng.below(if operator == '*' { 60 } else { 5 })
  formula = "{a.name} {operator} {b.name}"
  description = """
    {a.name} 1..30
    {b.name} 1..30
    {free.name} 1..2
    floor: {formula} >= {floor}
    ceiling: {formula} <= {ceiling}
    """

  var allowed = List<Setup>()
  for x in 1..=30 {
    for y in 1..=30 {
      if not floor <= calculate(operator, x, y) <= ceiling { continue }

      inside = setup(1, 1, 1).changed(a, i32(x)).changed(b, i32(y))
      allowed.extend([inside, inside.changed(free, 2)])
    }
  }

  Window { description, allowed }
}

fn calculate(operator: Char, x: Int, y: Int) -> Int {
  match operator {
    '*' => x * y
    '+' => x + y
    else => x - y
  }
}

test "a drawn window is crossed whenever any order crosses it, and in as few changes" (seed: u32) {
  var rng = random.new(seed)
  unit = random_window(edit rng)
  envelope = descriptions.compile(unit.description)
  for _ in 0..5 {
    model = random_model(edit rng, unit.allowed)
    check_count(envelope, model, model.fewest_of_any_order())
  }
}

// Adds limits that may have any of the settings, so that the third may shut the window off.
fn random_shuttered_window(edit rng: random.Rng) -> Window {
  var unit = random_window(edit rng)
  for index in 0..=rng.below(3) {
    if unit.allowed.is_empty() { break }

    near = List.filled_by(6, _ => pick(edit rng, unit.allowed))
    condition = if rng.below(2) == 0 {
      drawn.random_condition(edit rng, near)
    } else {
      drawn.random_band(edit rng, near[0])
    }

    unit.description += "\n{index}: {condition.text}"
    unit.allowed.retain(one => condition.is_true(one))
  }

  unit
}

test "a drawn window is crossed if its settings can take turns while the third waits" (seed: u32) {
  var rng = random.new(seed)
  unit = random_shuttered_window(edit rng)
  if unit.allowed.is_empty() { return }

  envelope = descriptions.compile(unit.description)
  for _ in 0..30 {
    model = random_model(edit rng, unit.allowed)
    check_count(envelope, model, model.fewest_by_turns())
  }
}
