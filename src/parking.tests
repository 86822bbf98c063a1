import ../laser { Effort }
import ../tests/asking { route }
import ../tests/units { motors, motors_without, sample_unit, setup, waiting_staircase }
import ./requests { Locks }

test "the energy is parked while the rate sweeps through a resonance" {
  (locks, effort) =
    (Locks { rate: each(false, true) }, each(Effort {}, Effort { max_splits: 0, max_changes: 3 }))
  expect route(motors, setup(300, 100, 250), locks: locks, effort: effort)
    == "park energy 1000,0,250; rate 300,0,250; energy 300,100,250"
}

test "a rate that jumps needs no parking" {
  expect route(motors_without("rate sweeps"), setup(300, 100, 250))
    == "rate 300,40,250; energy 300,100,250"
}

test "nothing parks if each setting can change once, even to its parking value" {
  (wanted, expected) = each(
    (setup(300, 10, 250), "energy 1000,10,250; rate 300,10,250"),
    (setup(300, 0, 250), "energy 1000,0,250; rate 300,0,250"),
    (setup(431, 40, 250), "rate 431,40,250"),
  )

  expect route(motors, wanted) == expected
}

test "there's no order if the setting to park is locked, can't park or has no changes left" {
  (unit, locks, effort) = each(
    ("{motors}", Locks { energy: true }, Effort {}),
    (motors_without("energy parks at 0"), Locks {}, Effort {}),
    ("{motors}", Locks {}, Effort { max_changes: 2 }),
  )

  expect route(unit, setup(300, 100, 250), locks: locks, effort: effort)
    == "in the way: average power, resonance"
}

const mode = """
  length sweeps
  rate parks at 100
  mode: if rate > 1500 then length < 1000 or length > 2000
  """

test "several settings may be parked, even those that needn't otherwise change" {
  expect route("{motors}\n{mode}", setup(1800, 20, 3000), setup(1800, 20, 500))
    == "park energy 1800,0,500; park rate 100,0,500; length 100,0,3000; rate 1800,0,3000; "
      + "energy 1800,20,3000"
}

test "a locked setting isn't parked, even if it's already at its value" {
  (from, locks) = (setup(1800, 20, 500), Locks { rate: true })
  expect route("{motors}\n{mode}", setup(1800, 20, 3000), from, locks) == "in the way: mode"
}

const floor = "\nfloor: if energy > 0 then rate * energy >= 30_000"

test "a staircase comes before parking, even if it's longer, and takes no splits" {
  effort = each(Effort {}, Effort { max_splits: 0 })
  expect route(motors_without("energy sweeps") + floor, setup(500, 80, 250), effort: effort)
    == "rate 750,40,250; energy 750,53,250; rate 567,53,250; energy 567,70,250; rate 500,70,250; "
      + "energy 500,80,250"
}

test "parking stands in for a staircase that's over the cap" {
  effort = Effort { max_changes: 5 }
  expect route(motors_without("energy sweeps") + floor, setup(500, 80, 250), effort: effort)
    == "park energy 1000,0,250; rate 500,0,250; energy 500,80,250"
}

test "a staircase in which one setting waits comes before parking" {
  unit = "{sample_unit}{floor}\nenergy parks at 0"
  (from, wanted) = (setup(600, 50, 1000), setup(1900, 20, 250))
  effort = Effort { max_changes: each(1000, 10) }
  expect route(unit, wanted, from, effort: effort) == waiting_staircase
  expect route(unit, wanted, from, effort: Effort { max_changes: 9 })
    == "park energy 600,0,1000; rate 1900,0,1000; energy 1900,20,1000; length 1900,20,250"
}

test "a staircase that stops at the parking value doesn't park" {
  unit = "{sample_unit}\nfloor: rate * energy >= 30_000\nenergy parks at 38"
  expect route(unit, setup(1900, 20, 250), from: setup(600, 50, 1000)) == waiting_staircase
}
