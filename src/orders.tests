import ./descriptions

type Steps = (i32, i32, i32)

fn setup(steps: Steps) -> Setup { Setup { rate: steps.0, energy: steps.1, length: steps.2 } }

// Returns the setup after each change.
fn stops(
  limits: Str,
  start: Steps,
  end: Steps,
  locks: Locks = Locks {},
  max_changes: Int = 100,
) -> List<Steps>? {
  envelope = descriptions.compile("rate 1..2000\nenergy 0..400\nlength 1..9000\n{limits}")
  trip = Trip { start: setup(start), end: setup(end), locks }
  changes = try find(envelope, trip, max_changes, 1000)
  changes.map(change => (change.setup.rate, change.setup.energy, change.setup.length))
}

const power = "power: rate * energy <= 40000\npeak: 2 * energy <= length"
const window = "hot: rate * energy <= 4000\ncold: rate * energy >= 2000"

test "a laser that's already there needs no changes" {
  expect stops(power, (5, 5, 50), (5, 5, 50), max_changes: 0) == some([])
}

test "room is made before it's used" {
  expect stops(power, (1000, 40, 200), (100, 400, 800))
    == some([(100, 40, 200), (100, 40, 800), (100, 400, 800)])

  expect stops(power, (100, 400, 800), (1000, 40, 200))
    == some([(100, 40, 800), (100, 40, 200), (1000, 40, 200)])
}

test "a narrow window is crossed by a staircase" {
  expect stops(window, (400, 10, 1), (100, 40, 1))
    == some([(200, 10, 1), (200, 20, 1), (100, 20, 1), (100, 40, 1)])
}

test "a locked setting never stops on the way" {
  expect stops(window, (400, 10, 1), (100, 40, 1), Locks { rate: true }) is none
  expect stops(window, (400, 10, 1), (100, 40, 1), Locks { length: true }) is not none
}

test "an order is never longer than the caller allows" {
  expect stops(window, (400, 10, 1), (100, 40, 1), max_changes: 4) is not none
  expect stops(window, (400, 10, 1), (100, 40, 1), max_changes: 3) is none
}

test "a change may jump over a forbidden band" {
  expect stops("band: rate < 40 or rate > 50", (30, 1, 1), (60, 1, 1)) == some([(60, 1, 1)])
}

test "there's no order if it would take a detour" {
  limits = "a: if rate > 50 then length > 50\nb: if length > 50 and energy > 9 then rate > 50"
  expect stops(limits, (50, 9, 50), (51, 9, 51)) is not none
  expect stops(limits, (50, 10, 50), (51, 10, 51)) is none
}

test "from a forbidden setup, the first change has to reach an allowed one" {
  expect stops(power, (1000, 300, 900), (900, 40, 900)) == some([(1000, 40, 900), (900, 40, 900)])
  expect stops(power, (i32.min_value(), 5, 50), (5, 5, 50)) == some([(5, 5, 50)])
  expect stops(power, (0, 0, 0), (5, 5, 50)) is none
}
