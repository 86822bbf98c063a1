import ../laser { Effort }
import ../tests/asking { route }
import ../tests/units { motors, plain_unit, setup }

test "nothing is in the way if only the cap rules out changing each setting once" {
  expect route(motors, setup(300, 10, 250), effort: Effort { max_changes: 1 }) == "in the way: "
}

test "only the first forbidden setup of each way counts, with all that it breaks" {
  more = "far: rate < 350 or rate > 360\nnear: if energy > 5 then rate < 430 or rate > 430"
  expect route("{motors}\n{more}", setup(300, 40, 250)) == "in the way: resonance, near"
}

test "a unit that neither sweeps nor parks has limits in the way too, with the ranges first" {
  expect route(plain_unit, setup(100, 100, 500), setup(3000, 300, 100))
    == "in the way: rate, length, average power, peak power"
}
