import ./conditions

fn implied_by(first: Str, second: Str) -> List<Formula> {
  limits = [first, second].map(text => Limit { name: text, alternatives: conditions.compile(text) })
  find(limits[1], limits).flat_map(limit => copy limit.alternatives)
}

test "a shared product or a shared sum is canceled" {
  expect implied_by("4 * rate * energy >= 40", "6 * rate * energy + length <= 90")
    == conditions.compile("2 * length <= 60")

  expect implied_by("rate + energy >= 9", "rate + energy + length <= 20")
    == conditions.compile("length <= 11")
}

test "a sum keeps the other alternatives of both limits" {
  expect implied_by(
    "rate * energy >= 9 or length > 5",
    "if rate > 3 then rate * energy + length <= 20",
  ) == conditions.compile("length <= 11 or rate <= 3 or length > 5")
}

test "other pairs add nothing" {
  expect implied_by("rate * energy <= 9", "rate * energy + length <= 20").is_empty()
  expect implied_by("rate + energy >= 9", "rate + 2 * energy <= 20").is_empty()
  expect implied_by("7 * rate * energy >= 9", "rate * energy <= 1000000000000000000").is_empty()
}
