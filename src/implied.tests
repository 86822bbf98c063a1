import ./conditions

fn implied_by(first: Str, second: Str) -> List<Formula> {
  limits = [first, second].map(text => Limit { name: text, alternatives: conditions.compile(text) })
  sums = find(limits[1], limits)
  (sums.plain + sums.multiplied).flat_map(limit => copy limit.alternatives)
}

test "a shared product or a shared sum is canceled" {
  expect implied_by("4 * rate * energy >= 40", "6 * rate * energy + length <= 90")
    == conditions.compile("2 * length <= 60")

  expect implied_by("rate + energy >= 9", "rate + energy + length <= 20")
    == conditions.compile("length <= 11")
}

test "a sum keeps the other alternatives of both limits" {
  expect implied_by(
    "rate * energy >= 9 or length > 5",
    "if rate > 3 then rate * energy + length <= 20",
  ) == conditions.compile("length <= 11 or rate <= 3 or length > 5")
}

test "a product of two settings is multiplied by the third, to cancel a product of all three" {
  (floor, ceiling) = ("rate * length >= 40", "rate * energy * length <= 900")
  expect implied_by(floor, ceiling) == conditions.compile("40 * energy <= 900")
  expect implied_by(ceiling, floor) == conditions.compile("40 * energy <= 900")
  expect implied_by("energy * length <= 40", "rate * energy * length >= 900")
    == conditions.compile("40 * rate >= 900")
}

test "large factors are divided out first, and the bounds rounded inward" {
  expect implied_by(
    "3_000_000_000 * rate * energy > 120_000_000_000",
    "7 * rate * energy * length <= 1_000_000_000_000_000_000",
  ) == conditions.compile("41 * length <= 142_857_142_857_142_857")
}

test "other pairs add nothing" {
  expect implied_by("rate * energy <= 9", "rate * energy + length <= 20").is_empty()
  expect implied_by("rate + energy >= 9", "rate + 2 * energy <= 20").is_empty()
  expect implied_by("7 * rate * energy >= 9", "rate * energy <= 1000000000000000000").is_empty()
  expect implied_by("rate * energy <= 9", "rate * energy * length <= 20").is_empty()
  expect implied_by("rate * energy + length >= 9", "rate * energy * length <= 20").is_empty()
}
