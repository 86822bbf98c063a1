import ./envelopes { Envelope }
import ./setups { Span }

fn sample() -> Envelope {
  span = Span { low: 1, high: 100 }
  power = Limit { name: "power", alternatives: [Formula { rate_energy: 1, constant: -600 }] }
  band = Limit {
    name: "band",
    alternatives: [Formula { rate: 1, constant: -40 }, Formula { rate: -1, constant: 50 }],
  }

  Envelope { ranges: Region { rate: span, energy: span, length: span }, limits: [power, band] }
}

test "a setup that's exactly on a limit is allowed" {
  expect sample().broken_by(Setup { rate: 40, energy: 15, length: 100 }).is_empty()
  expect sample().broken_by(Setup { rate: 50, energy: 12, length: 1 }).is_empty()
}

test "every broken limit is named, with the ranges first" {
  expect sample().broken_by(Setup { rate: 40, energy: 16, length: 1 }) == ["power"]
  expect sample().broken_by(Setup { rate: 41, energy: 101, length: 0 })
    == ["energy", "length", "power", "band"]
}

test "a limit rules a region out just when none of its setups satisfies it" {
  limit = sample().limits[each(0, 1)]
  low: i32 = each(10, 40, 41, 49, 50)
  high: i32 = low + each(0, 8, 9)
  energy = Span { low: each(12, 13, 15, 16), high: 20 }
  region = Region { rate: Span { low, high }, energy, length: Span { low: 1, high: 9 } }

  var is_ever_satisfied = false
  for rate in low..=high {
    for steps in energy.low..=energy.high {
      if limit.holds(Setup { rate, energy: steps, length: 1 }) { is_ever_satisfied = true }
    }
  }

  expect limit.rules_out(region) == not is_ever_satisfied
}
