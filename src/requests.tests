import ../laser { Effort }
import ../tests/asking { ask, bindings_of, order_of }
import ../tests/units { at_least, at_most, between, motors, plain_unit, sample_unit, setup }

test "an allowed request comes back unchanged, with no effort" {
  wanted = setup(100, 400, 800)
  expect ask(plain_unit, wanted, effort: Effort { max_splits: 0 }).setup == wanted
}

test "a lock outranks the priorities" {
  (wanted, locks) = (setup(1000, 300, 250), Locks { energy: true })
  expect ask(plain_unit, wanted, :rate_length_energy).setup == setup(1000, 40, 250)
  expect ask(plain_unit, wanted, :rate_length_energy, locks: locks).setup == setup(133, 300, 600)
}

test "locks that can't be kept are refused" {
  (wanted, locks) = each(
    (setup(1000, 41, 250), Locks { rate: true, energy: true }),
    (setup(2001, 0, 250), Locks { rate: true }),
  )

  expect ask(plain_unit, wanted, :rate_length_energy, locks: locks) fails :nothing_fits
}

test "any numbers may be asked for" {
  wanted = setup(i32.max_value(), i32.min_value(), -1)
  expect ask(plain_unit, wanted, :rate_length_energy).setup == setup(2000, 0, 200)
}

test "a lowest value makes a setting that matters more give way" {
  plan = ask(sample_unit, setup(450, 100, 250), acceptable: Acceptable { energy: at_least(95) })
  expect plan.setup == setup(409, 97, 250)
  expect bindings_of(plan) == ["rate up: resonance", "energy up: average power"]
  expect order_of(plan) == "rate 409,40,250; energy 409,97,250"

  (lowest, expected) = each((89, setup(449, 89, 250)), (88, setup(450, 88, 250)))
  acceptable = Acceptable { energy: at_least(lowest) }
  expect ask(sample_unit, setup(450, 100, 250), acceptable: acceptable).setup == expected
}

test "a highest value makes a setting that matters more give way" {
  (wanted, acceptable) = (setup(100, 300, 250), Acceptable { length: at_most(401) })
  plan = ask(sample_unit, wanted, :energy_rate_length, acceptable: acceptable)
  expect plan.setup == setup(100, 200, 400)
  expect bindings_of(plan) == ["energy up: peak power", "length down: peak power"]
  expect ask(sample_unit, wanted, :energy_rate_length).setup == setup(100, 300, 600)
}

test "several settings may have acceptable values" {
  wanted = setup(450, 100, 250)
  just_enough = Acceptable { rate: at_least(431), energy: at_least(92) }
  too_few = Acceptable { rate: at_least(431), energy: at_least(93) }
  expect ask(sample_unit, wanted, acceptable: just_enough).setup == setup(434, 92, 250)
  expect ask(sample_unit, wanted, acceptable: too_few) fails :nothing_fits
}

test "acceptable values choose the side of a band" {
  wanted = setup(420, 40, 250)
  (higher, inside) = (Acceptable { rate: at_least(415) }, Acceptable { rate: between(410, 430) })
  expect ask(sample_unit, wanted).setup == setup(409, 40, 250)
  expect ask(sample_unit, wanted, acceptable: higher).setup == setup(431, 40, 250)
  expect ask(sample_unit, wanted, acceptable: inside) fails :nothing_fits
}

test "a tie goes to the lower value wherever the laser is, unless that isn't acceptable" {
  (from, wanted, locks) = (setup(431, 40, 250), setup(420, 40, 250), Locks { energy: true })
  lower = ask(motors, wanted, from: from, locks: locks)
  expect lower.setup == setup(409, 40, 250) and order_of(lower) == "in the way: resonance"

  acceptable = Acceptable { rate: at_least(420) }
  higher = ask(motors, wanted, from: from, locks: locks, acceptable: acceptable)
  expect higher.setup == from and higher.order == some([])
}

test "neither a lock nor an acceptable value gives way to the other" {
  (wanted, locks) = (setup(450, 100, 250), Locks { energy: true })
  fitting = Acceptable { rate: between(400, 500) }
  expect ask(sample_unit, wanted, locks: locks, acceptable: fitting).setup == setup(400, 100, 250)

  clashing = each(Acceptable { rate: between(401, 500) }, Acceptable { energy: at_most(99) })
  expect ask(sample_unit, wanted, locks: locks, acceptable: clashing) fails :nothing_fits
}

test "acceptable values may be any numbers" {
  wanted = setup(5000, 10, 250)
  wide = each(between(-5, 2_147_483_647), between(Int.min_value(), Int.max_value()))
  expect ask(sample_unit, wanted, acceptable: Acceptable { rate: wide }).setup
    == setup(2000, 10, 250)

  empty = each(at_least(2001), at_least(1 << 32), at_most(0), between(500, 499))
  expect ask(sample_unit, wanted, acceptable: Acceptable { rate: empty }) fails :nothing_fits
}

test "an order may park at a value that isn't acceptable" {
  plan = ask(motors, setup(300, 150, 400), acceptable: Acceptable { energy: between(120, 150) })
  expect plan.setup == setup(300, 133, 400)
  expect order_of(plan)
    == "park energy 1000,0,250; rate 300,0,250; length 300,0,400; energy 300,133,400"
}

test "an allowed request comes back unchanged, even if it isn't acceptable" {
  (wanted, locks) = (setup(100, 50, 250), Locks { energy: each(false, true) })
  energy = each(at_least(95), at_most(49), at_least(401), between(60, 40))
  expect ask(sample_unit, wanted, locks: locks, acceptable: Acceptable { energy }).setup == wanted
}

test "any other request is made acceptable, and an acceptable end isn't a binding" {
  acceptable = Acceptable { rate: at_least(500), length: at_most(200) }
  plan = ask(sample_unit, setup(420, 40, 250), acceptable: acceptable)
  expect plan.setup == setup(500, 40, 200) and plan.bindings.is_empty()
}
