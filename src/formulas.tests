test "each factor multiplies the settings that it names" {
  setup = Setup { rate: 2, energy: 3, length: 5 }
  expect Formula { constant: 7 }.value(setup) == 7
  expect Formula { rate: 7 }.value(setup) == 14
  expect Formula { energy: 7 }.value(setup) == 21
  expect Formula { length: 7 }.value(setup) == 35
  expect Formula { rate_energy: 7 }.value(setup) == 42
  expect Formula { rate_length: 7 }.value(setup) == 70
  expect Formula { energy_length: 7 }.value(setup) == 105
  expect Formula { rate_energy_length: 7 }.value(setup) == 210
}

test "the largest factors and settings don't overflow" {
  steps = i32.min_value()
  formula = Formula { rate_energy: -max_factor, rate_energy_length: max_triple_factor }
  expect formula.value(Setup { rate: steps, energy: steps, length: steps })
    == -14_515_206_332_710_430_103_192_993_792_000_000_000
}
