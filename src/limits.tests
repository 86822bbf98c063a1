import ./setups { Span }

test "a limit rules a region out just when none of its setups satisfies it" {
  power = Limit { name: "power", alternatives: [Formula { rate_energy: 1, constant: -600 }] }
  band = Limit {
    name: "band",
    alternatives: [Formula { rate: 1, constant: -40 }, Formula { rate: -1, constant: 50 }],
  }

  limit = each(power, band)
  low: i32 = each(10, 40, 41, 49, 50)
  high: i32 = low + each(0, 8, 9)
  energy = Span { low: each(12, 13, 15, 16), high: 20 }
  region = Region { rate: Span { low, high }, energy, length: Span { low: 1, high: 9 } }

  var is_ever_satisfied = false
  for rate in low..=high {
    for steps in energy.low..=energy.high {
      if limit.holds(Setup { rate, energy: steps, length: 1 }) { is_ever_satisfied = true }
    }
  }

  expect limit.rules_out(region) == not is_ever_satisfied
}
