import ./descriptions

fn listed(rate: i32, energy: i32, length: i32) -> List<Text> {
  envelope = descriptions.compile("""
    rate 1..2000000000
    energy 0..400
    length 200..9000
    power: rate * energy <= 40_000
    peak: 2 * energy <= length
    """)

  find(envelope, Setup { rate, energy, length })
    .map(binding => "{binding.limit}: {binding.setting.name} {binding.direction.name}")
}

test "nothing binds a setup that has room on every side" { expect listed(100, 100, 900).is_empty() }

test "a limit binds each setting that it stops, even with less than a step to spare" {
  expect listed(1000, 40, 900) == ["power: rate up", "power: energy up"]
  expect listed(990, 40, 900) == ["power: energy up"]
  expect listed(133, 300, 600)
    == ["power: rate up", "power: energy up", "peak: energy up", "peak: length down"]
}

test "the end of a range binds" {
  expect listed(2_000_000_000, 0, 900)
    == ["rate: rate up", "energy: energy down", "power: energy up"]
}
