import ./descriptions

fn last_allowed_rate(limits: Str, from: i32, to: i32) -> i32? {
  envelope = descriptions.compile("rate 5..2_000_000_000\nenergy 0..400\nlength 1..9\n{limits}")
  furthest(envelope, Setup { rate: from, energy: 40, length: 1 }, :rate, to)?.rate
}

test "a jump lands in the last gap between bands, in whatever order they're written" {
  bands = "a: rate < 500 or rate > 900\nb: rate > 298 or rate < 100\nc: rate < 300 or rate > 499"
  expect last_allowed_rate(bands, 5, 900) == 299
  expect last_allowed_rate(bands, 2_000_000_000, 100) == 299
  expect last_allowed_rate(bands, 299, 900) is none
}

test "a jump lands within the range" {
  expect last_allowed_rate("", i32.min_value(), i32.max_value()) == 2_000_000_000
  expect last_allowed_rate("", i32.max_value(), i32.min_value()) == 5
  expect last_allowed_rate("", 0, 4) is none
}
