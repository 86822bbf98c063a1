import ../tests/asking { ask, bindings_of }
import ../tests/units { setup }

const unit = """
  rate 1..2000000000
  energy 0..400
  length 200..9000
  power: rate * energy <= 40_000
  peak: 2 * energy <= length
  """

test "nothing binds a setup that has room on every side" {
  expect bindings_of(ask(unit, setup(100, 100, 900))).is_empty()
}

test "a limit binds each setting that it stops, even with less than a step to spare" {
  expect bindings_of(ask(unit, setup(1000, 40, 900))) == ["rate up: power", "energy up: power"]
  expect bindings_of(ask(unit, setup(990, 40, 900))) == ["energy up: power"]
  expect bindings_of(ask(unit, setup(133, 300, 600)))
    == ["rate up: power", "energy up: power", "energy up: peak", "length down: peak"]
}

test "the end of a range binds" {
  expect bindings_of(ask(unit, setup(2_000_000_000, 0, 900)))
    == ["rate up: rate", "energy down: energy", "energy up: power"]
}
