import ./setups { Span }

fn sample() -> Envelope {
  span = Span { low: 1, high: 100 }
  power = Limit { name: "power", alternatives: [Formula { rate_energy: 1, constant: -600 }] }
  band = Limit {
    name: "band",
    alternatives: [Formula { rate: 1, constant: -40 }, Formula { rate: -1, constant: 50 }],
  }

  Envelope { ranges: Region { rate: span, energy: span, length: span }, limits: [power, band] }
}

test "a setup that's exactly on a limit is allowed" {
  expect sample().broken_by(Setup { rate: 40, energy: 15, length: 100 }).is_empty()
  expect sample().broken_by(Setup { rate: 50, energy: 12, length: 1 }).is_empty()
}

test "every broken limit is named, with the ranges first" {
  expect sample().broken_by(Setup { rate: 40, energy: 16, length: 1 }) == ["power"]
  expect sample().broken_by(Setup { rate: 41, energy: 101, length: 0 })
    == ["energy", "length", "power", "band"]
}
