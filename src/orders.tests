import random
import ../tests/drawn { pick }
import ../tests/samples
import ./descriptions

type Steps = (i32, i32, i32)

fn setup(steps: Steps) -> Setup { Setup { rate: steps.0, energy: steps.1, length: steps.2 } }

// Returns the setup after each change.
fn stops(
  limits: Str,
  start: Steps,
  end: Steps,
  locks: Locks = Locks {},
  max_changes: Int = 100,
) -> List<Steps>? {
  envelope = descriptions.compile("rate 1..2000\nenergy 0..400\nlength 1..9000\n{limits}")
  trip = Trip { start: setup(start), end: setup(end), locks }
  changes = try find(envelope, trip, max_changes)
  changes.map(change => (change.setup.rate, change.setup.energy, change.setup.length))
}

const power = "power: rate * energy <= 40000\npeak: 2 * energy <= length"
const window = "hot: rate * energy <= 4000\ncold: rate * energy >= 2000"

test "a laser that's already there needs no changes" {
  expect stops(power, (5, 5, 50), (5, 5, 50), max_changes: 0) == some([])
}

test "room is made before it's used" {
  expect stops(power, (1000, 40, 200), (100, 400, 800))
    == some([(100, 40, 200), (100, 40, 800), (100, 400, 800)])

  expect stops(power, (100, 400, 800), (1000, 40, 200))
    == some([(100, 40, 800), (100, 40, 200), (1000, 40, 200)])
}

test "a narrow window is crossed by a staircase" {
  expect stops(window, (400, 10, 1), (100, 40, 1))
    == some([(200, 10, 1), (200, 20, 1), (100, 20, 1), (100, 40, 1)])
}

test "a locked setting never stops on the way" {
  expect stops(window, (400, 10, 1), (100, 40, 1), Locks { rate: true }) is none
  expect stops(window, (400, 10, 1), (100, 40, 1), Locks { length: true }) is not none
}

test "an order is never longer than the caller allows" {
  expect stops(window, (400, 10, 1), (100, 40, 1), max_changes: 4) is not none
  expect stops(window, (400, 10, 1), (100, 40, 1), max_changes: 3) is none
}

test "a change may jump over a forbidden band" {
  expect stops("band: rate < 40 or rate > 50", (30, 1, 1), (60, 1, 1)) == some([(60, 1, 1)])
}

test "a setting that sweeps only crosses a band where it's open" {
  band = "rate sweeps\nband: if energy > 10 then rate < 40 or rate > 50"
  expect stops(band, (30, 20, 1), (60, 20, 1)) is none
  expect stops(band, (30, 20, 1), (60, 10, 1)) == some([(30, 10, 1), (60, 10, 1)])
  expect stops(band, (60, 10, 1), (30, 20, 1)) == some([(30, 10, 1), (30, 20, 1)])
  expect stops(band, (30, 20, 1), (60, 20, 1), Locks { rate: true }) is none
}

test "a sweep's first value doesn't have to be allowed, but the next one does" {
  band = "rate sweeps\nband: rate < 40 or rate > 50"
  expect stops(band, (50, 1, 1), (60, 1, 1)) == some([(60, 1, 1)])
  expect stops(band, (49, 1, 1), (60, 1, 1)) is none
  expect stops(band, (0, 1, 1), (5, 1, 1)) == some([(5, 1, 1)])
  expect stops(band, (each(-1, i32.min_value()), 1, 1), (5, 1, 1)) is none
}

test "sweeps make a staircase too, and a locked one never stops on the way" {
  envelope = descriptions.compile(
    "rate 1..2000\nenergy 0..400\nlength 1..9\nrate sweeps\nenergy sweeps\n{window}"
  )

  trip = Trip { start: setup((400, 10, 1)), end: setup((100, 40, 1)), locks: Locks {} }
  expect find(envelope, trip, 100)?.size == 4
  expect find(envelope, Trip { ..trip, locks: Locks { rate: true } }, 100) is none
}

test "there's no order if it would take a detour" {
  limits = "a: if rate > 50 then length > 50\nb: if length > 50 and energy > 9 then rate > 50"
  expect stops(limits, (50, 9, 50), (51, 9, 51)) is not none
  expect stops(limits, (50, 10, 50), (51, 10, 51)) is none
}

test "from a forbidden setup, the first change has to reach an allowed one" {
  expect stops(power, (1000, 300, 900), (900, 40, 900)) == some([(1000, 40, 900), (900, 40, 900)])
  expect stops(power, (i32.min_value(), 5, 50), (5, 5, 50)) == some([(5, 5, 50)])
  expect stops(power, (0, 0, 0), (5, 5, 50)) is none
}

test "a direct order takes no more changes than there are settings to change" {
  envelope = descriptions.compile("rate 1..2000000000\nenergy 0..400\nlength 1..9000\n{power}")
  trip = Trip { start: setup((1, 400, 800)), end: setup((2_000_000_000, 0, 1)), locks: Locks {} }
  expect find(envelope, trip, 3)?.size == 3
  expect find(envelope, trip, 2) is none
}

// Lists the allowed setups that one change of a setting may lead to, with the furthest first.
fn moves(allowed: Set<Setup>, trip: Trip, from: Setup, setting: Setting) -> List<Setup> {
  is_locked = [trip.locks.rate, trip.locks.energy, trip.locks.length][Int(setting)]
  var found = List<Setup>(), steps = trip.end.get(setting)
  while steps != from.get(setting) {
    if allowed.has(from.changed(setting, steps)) { found.push(from.changed(setting, steps)) }
    if is_locked { break }
    steps += if steps < from.get(setting) { 1 } else { -1 }
  }

  found
}

// Counts the changes when the settings take turns, and each goes as far as it can.
fn changes_by_turns(allowed: Set<Setup>, trip: Trip, turns: [Setting]) -> Int? {
  var at = trip.start, count = 0
  while at != trip.end {
    before = count
    for setting in turns {
      at = moves(allowed, trip, at, setting).first() else continue
      count += 1
    }

    if count == before { return none }
  }

  count
}

// The same, when just two take turns, and one change of the third then finishes the trip.
fn changes_by_waiting(allowed: Set<Setup>, trip: Trip, turns: [Setting]) -> Int? {
  nearly = trip.end.changed(turns[2], trip.start.get(turns[2]))
  count = try changes_by_turns(allowed, Trip { ..trip, end: nearly }, turns[..2])
  if moves(allowed, trip, nearly, turns[2]).has(trip.end) { count + 1 } else { none }
}

fn fewest_by_turns(allowed: Set<Setup>, trip: Trip) -> Int? {
  ways = Priority.all.map(one => one.name.split('_').filter_map(name => Setting.from_name(name)))
  together = ways.filter_map(turns => changes_by_turns(allowed, trip, turns))
  (together + ways.filter_map(turns => changes_by_waiting(allowed, trip, turns))).min()
}

// Tries every order that takes no detour, shortest first.
fn fewest_of_any_order(allowed: Set<Setup>, trip: Trip) -> Int? {
  var seen = Set.of([trip.start]), latest: List<Setup> = [trip.start], count = 0
  while not seen.has(trip.end) {
    reached = latest.flat_map(from => Setting.all.flat_map(one => moves(allowed, trip, from, one)))
    latest = Set.of(reached).difference(seen).keys()
    if latest.is_empty() { return none }

    seen.extend(latest)
    count += 1
  }

  count
}

fn random_trip(edit rng: random.Rng, allowed: [Setup]) -> Trip {
  locks = Locks { rate: rng.below(8) == 0, energy: rng.below(8) == 0, length: rng.below(8) == 0 }
  Trip { start: pick(edit rng, allowed), end: pick(edit rng, allowed), locks }
}

test "in a drawn unit, an order is found just when taking turns works" (seed: u32) {
  var rng = random.new(seed)
  sample = samples.random_sample(edit rng)
  if sample.allowed.is_empty() { return }

  (envelope, allowed) = (descriptions.compile(sample.description), Set.of(sample.allowed))
  for _ in 0..30 {
    var trip = random_trip(edit rng, sample.allowed)
    if rng.below(3) == 0 { trip.start = sample.random_setup(edit rng) }
    expect find(envelope, trip, 1000)?.size == fewest_by_turns(allowed, trip)
  }
}

// A unit that keeps the product, sum or difference of two settings between a floor and a ceiling.
data Window { description: Text, allowed: List<Setup> }

fn random_window(edit rng: random.Rng) -> Window {
  var settings = copy Setting.all
  rng.shuffle(edit settings)
  (a, b, free) = (settings[0], settings[1], settings[2])

  operator = pick(edit rng, ['*', '+', '-'])
  floor = calculate(operator, 8 + rng.below(12), 8 + rng.below(12))
  ceiling = floor + rng.below(if operator == '*' { 60 } else { 5 })
  formula = "{a.name} {operator} {b.name}"
  description = """
    {a.name} 1..30
    {b.name} 1..30
    {free.name} 1..2
    floor: {formula} >= {floor}
    ceiling: {formula} <= {ceiling}
    """

  var allowed = List<Setup>()
  for x in 1..=30 {
    for y in 1..=30 {
      if not floor <= calculate(operator, x, y) <= ceiling { continue }

      inside = setup((1, 1, 1)).changed(a, i32(x)).changed(b, i32(y))
      allowed.extend([inside, inside.changed(free, 2)])
    }
  }

  Window { description, allowed }
}

fn calculate(operator: Char, x: Int, y: Int) -> Int {
  match operator {
    '*' => x * y
    '+' => x + y
    else => x - y
  }
}

test "a drawn window is crossed whenever any order crosses it, and in as few changes" (seed: u32) {
  var rng = random.new(seed)
  unit = random_window(edit rng)
  (envelope, allowed) = (descriptions.compile(unit.description), Set.of(unit.allowed))
  for _ in 0..5 {
    trip = random_trip(edit rng, unit.allowed)
    fewest = fewest_of_any_order(allowed, trip)
    expect find(envelope, trip, 1000)?.size == fewest
    if fewest is some(count) and count > 3 {
      expect find(envelope, trip, count)?.size == count
      expect find(envelope, trip, count - 1) is none
    }
  }
}

// Adds limits that may have any of the settings, so that the third may shut the window off.
fn random_shuttered_window(edit rng: random.Rng) -> Window {
  var unit = random_window(edit rng)
  for index in 0..=rng.below(3) {
    if unit.allowed.is_empty() { break }

    near = List.filled_by(6, _ => pick(edit rng, unit.allowed))
    condition = if rng.below(2) == 0 {
      drawn.random_condition(edit rng, near)
    } else {
      drawn.random_band(edit rng, near[0])
    }

    unit.description += "\n{index}: {condition.text}"
    unit.allowed.retain(one => condition.is_true(one))
  }

  unit
}

test "a drawn window is crossed if its settings can take turns while the third waits" (seed: u32) {
  var rng = random.new(seed)
  unit = random_shuttered_window(edit rng)
  if unit.allowed.is_empty() { return }

  (envelope, allowed) = (descriptions.compile(unit.description), Set.of(unit.allowed))
  for _ in 0..30 {
    trip = random_trip(edit rng, unit.allowed)
    fewest = fewest_by_turns(allowed, trip)
    expect find(envelope, trip, 1000)?.size == fewest
    if fewest is some(count) and count > 3 {
      expect find(envelope, trip, count)?.size == count
      expect find(envelope, trip, count - 1) is none
    }
  }
}

test "a staircase may need all three settings" {
  limits = "a: rate <= energy + 1\nb: energy <= length\nc: length <= rate"
  expect stops(limits, (1, 1, 1), (3, 3, 3))
    == some([(2, 1, 1), (2, 1, 2), (2, 2, 2), (3, 2, 2), (3, 2, 3), (3, 3, 3)])
}
