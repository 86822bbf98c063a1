import random
import ../laser { Effort }
import ../tests/asking { ask, bindings_of, order_of, search_unit }
import ../tests/drawn
import ../tests/samples
import ../tests/units { heat_unit, plain_unit, setup }
import ./formulas { max_factor, max_triple_factor }
import ./goals { Priority }
import ./requests { Locks }

const widest = "rate 1..2000000000\nenergy 1..2000000000\nlength 1..2000000000\n"

test "it finds what trying every setup finds" (seed: u32) {
  var rng = random.new(seed)
  sample = samples.random_sample(edit rng)
  for priority in Priority.all {
    wanted = sample.random_setup(edit rng)
    best = samples.model_nearest(sample.allowed, wanted, priority)
    expect search_unit(sample.description, wanted, priority, 1000)
      == if best is some(expected) { :found(expected) } else { :nothing_fits }
  }
}

test "the setting that matters less gives way" {
  power = "power: rate * energy <= 40000"
  expect search_unit(widest + power, setup(1000, 90, 5), :rate_energy_length)
    == :found(setup(1000, 40, 5))
  expect search_unit(widest + power, setup(1000, 90, 5), :length_energy_rate)
    == :found(setup(444, 90, 5))
}

test "a tie goes to the settings that matter less, and then to the lower value" {
  band = "band: rate <= 40 or rate >= 50\n"
  expect search_unit(widest + band, setup(45, 9, 9), :rate_energy_length) == :found(setup(40, 9, 9))
  expect search_unit(
    widest + band + "low: if rate < 45 then length < 9",
    setup(45, 9, 9),
    :rate_energy_length,
  ) == :found(setup(50, 9, 9))
}

test "a tie in all three settings goes to the lower value of the one that matters most" {
  // The nearest setups each have two settings at 50 and the other at 40, or all three at 50.
  limits = """
    a: rate <= 40 or rate >= 50
    b: energy <= 40 or energy >= 50
    c: length <= 40 or length >= 50
    d: rate + energy + length >= 140
    """

  priority = each(Priority.all)
  outcome = search_unit(widest + limits, setup(45, 45, 45), priority)
  expect outcome is :found(best)
    and priority.name.split('_').map(name => drawn.value_of(best, name)) == [40, 50, 50]
}

test "the widest ranges take few splits" {
  most = setup(i32.max_value(), i32.max_value(), i32.max_value())
  expect search_unit(
    widest + "a: rate * energy * length <= 1000000000000000000",
    most,
    :energy_rate_length,
  ) == :found(setup(500_000_000, 2_000_000_000, 1))

  expect search_unit(widest + "a: rate + energy + length <= 1000000000", most, :length_rate_energy)
    == :found(setup(1, 1, 999_999_998))

  expect search_unit(
    widest + "a: 1000000000 * rate + energy + length <= 9000000001",
    most,
    :rate_length_energy,
  ) == :found(setup(8, 1, 1_000_000_000))

  expect search_unit(
    widest + "a: rate <= energy\nb: energy <= length\nc: length <= 77777",
    most,
    :rate_energy_length,
  ) == :found(setup(77777, 77777, 77777))
}

test "a limit with a long edge doesn't hide the two that conflict" {
  limits = "edge: rate * energy <= 1000000000000\nlow: length < 777777\nhigh: length > 999999"
  expect search_unit(widest + limits, setup(9_000_000, 9_000_000, 5), :rate_energy_length)
    == :nothing_fits
}

test "a limit that rules a value out by itself isn't hidden by the long edges of others" {
  unit = """
    rate 1..2_000_000
    energy 1..400_000
    length 190..1_000_000
    average power: rate * energy <= 40_000_000_000
    pump: rate * energy + 20_000 * energy <= 42_000_000_000
    chiller: rate * energy + 5000 * rate <= 45_000_000_000
    stretcher: if length > 15_000 then energy >= 30 * length
    """

  plan = ask(unit, setup(1_000_000, 300_000, 500_000), :length_rate_energy)
  expect plan.setup == setup(1_000_000, 40_000, 15_000)
}

test "two limits that meet along a curve take few splits" {
  wanted = setup(1_000_000, 1_000_000, 2_000_000_000)
  product =
    "cold: rate * energy >= 1000000000000\nhot: rate * energy + 1000 * length <= 1500000000000"
  expect search_unit(widest + product, wanted, :length_rate_energy)
    == :found(setup(1_000_000, 1_000_000, 500_000_000))

  sum = "low: rate + energy >= 9000000\nhigh: 2 * rate + 2 * energy + length <= 20000000"
  expect search_unit(widest + sum, wanted, :length_rate_energy)
    == :found(setup(1_000_000, 8_000_000, 2_000_000))
}

test "a search that's cut short says so" {
  (wanted, effort) = (setup(1000, 300, 250), Effort { max_splits: 2 })
  expect ask(plain_unit, wanted, :rate_length_energy, effort: effort) fails :out_of_effort
}

test "it gives up when the limits amount to factoring a large number" {
  limits = """
    low: rate * energy >= 999999937 * 999999929
    high: rate * energy <= 999999937 * 999999929
    """

  expect search_unit(widest + limits, setup(1, 1, 1), :rate_energy_length) == :gave_up
}

// With this much to spare, a search that's far slower on some other unit still has effort enough.
const few_splits = 2500

// Half of these are small.
fn random_steps(edit rng: random.Rng) -> i32 {
  i32(1 + (rng.below(2_000_000_000) >> (rng.below(2) * rng.below(20))))
}

fn random_setup(edit rng: random.Rng) -> Setup {
  setup(random_steps(edit rng), random_steps(edit rng), random_steps(edit rng))
}

// Returns a ceiling on a product or a sum, or a band around a wanted value. Half have a premise.
fn random_ceiling_or_band(edit rng: random.Rng, wanted: Setup) -> Text {
  var names = copy drawn.setting_names
  rng.shuffle(edit names)
  (a, b) = (names[0], names[1])
  (x, y) = (Int(random_steps(edit rng)), Int(random_steps(edit rng)))
  middle = drawn.value_of(wanted, a)
  limit = match rng.below(3) {
    0 => "{a} * {b} <= {x * y / 5 + 1}"
    1 => "{y} * {a} + {x} * {b} <= {x * y / 5 + x + y}"
    else => "{a} <= {1 + rng.below(middle)} or {a} > {middle + x}"
  }

  if rng.below(2) == 0 { return limit }
  "if {drawn.pick(edit rng, names)} > {random_steps(edit rng)} then {limit}"
}

test "ceilings and bands take few splits at the widest ranges, in any order" (seed: u32) {
  var rng = random.new(seed)
  wanted = random_setup(edit rng)
  lines = List.filled_by(1 + rng.below(12), i => "{i}: {random_ceiling_or_band(edit rng, wanted)}")
  priority = drawn.pick(edit rng, Priority.all)

  // The lowest setup is always allowed. That what's found is the nearest is proved.
  expect search_unit(widest + lines.join("\n"), wanted, priority, few_splits) is :found(_)
}

test "the thresholds of several premises don't multiply the splits" {
  limits = """
    a: if rate > 2005 then energy <= 599696421
    b: energy * length <= 95260938188
    c: if rate > 12411 then energy <= 92332766 or energy > 1010592211
    d: if rate > 2530748 then length <= 68958 or length > 112168015
    """

  // The thresholds cut the rate's range in four, and `b` takes about 70 splits in each part.
  expect search_unit(
    widest + limits,
    setup(56_947_920, 998_033_058, 71_824),
    :length_energy_rate,
    300,
  ) == :found(setup(2_530_748, 1_326_310, 71_824))
}

test "a table takes fewer splits than it has rows" {
  rows = List.filled_by(400, i => {
    "{i}: if rate > {9000 * (i + 1)} then energy <= {400_000 / (i + 1)} + 10 * length"
  })

  expect search_unit(
    widest + rows.join("\n"),
    setup(4_000_000, 380_000, 100),
    :rate_length_energy,
    200,
  ) == :found(setup(4_000_000, 2000, 100))
}

test "among many floors and ceilings, the two that meet are soon found" {
  rows = List.filled_by(50, i => """
    hot {i}: rate * energy + {i + 1} * length <= {1_000_200 + 200 * i}
    cold {i}: rate * energy >= {499_999 - i}
    """)

  expect search_unit(
    widest + rows.join("\n"),
    setup(2_000_000, 400_000, 20_000),
    :length_energy_rate,
    200,
  ) == :found(setup(1, 499_999, 10_200))
}

test "a floor that has an `if` meets a ceiling as a plain one does" {
  unit = """
    rate 1..2_000_000
    energy 1..400_000
    length 190..20_000
    hot: rate * energy + 1_000_000 * length <= 50_000_000_000
    cold: if length > 300 then rate * energy >= 38_000_000_000
    """

  plan = ask(unit, setup(1_000_000, 39_000, 20_000), :length_rate_energy)
  expect plan.setup == setup(1_000_000, 38_000, 12_000)
}

// Writes a limit that applies at least wherever a setting is over `threshold`.
fn conditional(edit rng: random.Rng, limit: Str, setting: Str, threshold: Int) -> Text {
  match rng.below(4) {
    0 => limit
    1 => "if {setting} > {threshold} then {limit}"
    2 => "if rate > 0 and {setting} > {threshold} then {limit}"
    else => "{limit} or {setting} <= {threshold}"
  }
}

test "a floor and a ceiling meet in few splits, whatever conditions they have" (seed: u32) {
  var rng = random.new(seed)
  priority = drawn.pick(edit rng, Priority.all)
  (first, a, b) = (priority.first.name, priority.second.name, priority.third.name)
  values = List.filled_by(4, _ => 1 + rng.below(2_000_000))
  (terms, floor) = if rng.below(2) == 0 {
    ("{a} * {b}", values[0] * values[1])
  } else {
    ("{a} + {b}", values[0] + values[1])
  }

  // Each step of the first setting lowers the ceiling. At `most`, it's still well above the floor.
  (step, most) = (4_000_000, 1 + rng.below(1_000_000_000))
  hot = "{terms} + {step} * {first} < {floor + step * (most + 1)}"
  limits = """
    hot: {conditional(edit rng, hot, first, rng.below(most))}
    cold: {conditional(edit rng, "{terms} >= {floor}", first, rng.below(most))}
    """

  wanted = setup(2_000_000_000, 2_000_000_000, 2_000_000_000)
    .changed(priority.second, i32(values[2]))
    .changed(priority.third, i32(values[3]))

  expect search_unit(widest + limits, wanted, priority, few_splits) is :found(best)
    and drawn.value_of(best, first) == most
}

const heat_start = Setup { rate: 200_000, energy: 200_000, length: 250 }

test "the heat unit gives its longest pulse at the wanted rate" {
  plan = ask(heat_unit, setup(200_000, 200_000, 20_000), :length_rate_energy, heat_start)
  expect plan.setup == setup(200_000, 190_005, 10_526)
  expect bindings_of(plan) == ["rate up: heat", "energy up: heat", "length up: heat"]
  expect order_of(plan) == "energy 200000,190005,250; length 200000,190005,10526"
}

test "the heat unit gives its longest pulse at the wanted energy" {
  plan = ask(heat_unit, setup(200_000, 200_000, 20_000), :length_energy_rate, heat_start)
  expect plan.setup == setup(190_005, 200_000, 10_526)
  expect bindings_of(plan) == ["rate up: heat", "energy up: heat", "length up: heat"]
  expect order_of(plan) == "rate 190005,200000,250; length 190005,200000,10526"
}

test "the heat unit gives its longest pulse at a high rate" {
  plan = ask(heat_unit, setup(1_000_000, 40_000, 12_000), :length_rate_energy, heat_start)
  expect plan.setup == setup(1_000_000, 38_001, 10_526)
  expect bindings_of(plan) == ["energy up: heat", "length up: heat"]
}

test "nothing fits the heat unit if a longer pulse is locked" {
  (wanted, locks) = (setup(200_000, 200_000, 20_000), Locks { length: true })
  expect ask(heat_unit, wanted, :length_rate_energy, heat_start, locks) fails :nothing_fits
}

test "any request on the heat unit takes few splits, under every priority" (seed: u32) {
  var rng = random.new(seed)
  wanted = setup(i32(rng.below(2_100_000)), i32(rng.below(420_000)), i32(rng.below(21_000)))
  for priority in Priority.all {
    expect search_unit(heat_unit, wanted, priority, few_splits) is :found(best)
      and (priority.first != :length or best.length == wanted.length.clamp(190, 10_526))
  }
}

// These take 78 and 89 splits with no multiplied sums, and about 100 if those guide the cuts.
test "multiplied sums cost a request no splits" {
  expect search_unit(heat_unit, setup(1_415_690, 400_000, 15_539), :energy_length_rate, 78)
    == :found(setup(95_002, 400_000, 10_526))

  expect search_unit(heat_unit, setup(1_829_367, 5074, 20_000), :rate_length_energy, 89)
    == :found(setup(1_829_367, 20_773, 10_525))
}

// Returns a number from 1 to `most`, which is often far smaller.
fn random_up_to(edit rng: random.Rng, most: Int) -> Int {
  1 + (rng.below(most) >> (rng.below(2) * rng.below(30)))
}

// Writes a comparison of a product with a number, which half of the time are both scaled up.
fn scaled(edit rng: random.Rng, product: Str, sign: Str, number: Int) -> Text {
  most = min(max_triple_factor, max_factor / number)
  factor = if rng.below(2) == 0 { 1 } else { random_up_to(edit rng, most) }
  "{factor} * {product} {sign} {factor * number}"
}

test "a floor on any two settings meets a ceiling on all three in few splits" (seed: u32) {
  var rng = random.new(seed)
  var names = copy drawn.setting_names
  rng.shuffle(edit names)
  (a, b, c) = (names[0], names[1], names[2])

  // `c` can reach `most`. The window there is `y` wide, which is one step of `a` at the highest
  // `b`.
  x = 1 + random_up_to(edit rng, 1_000_000_000)
  y = random_up_to(edit rng, min(2_000_000_000, max_factor / (x + 2)))
  floor = x * y + rng.below(y)
  most = random_up_to(edit rng, min(x - 1, max_factor / (floor + y)))
  least = drawn.pick(edit rng, [1, most])

  cold = scaled(edit rng, "{a} * {b}", ">=", floor)
  hot = scaled(edit rng, "rate * energy * length", "<=", (floor + y) * most)
  var lines = [cold, hot].map(limit => conditional(edit rng, limit, c, rng.below(most)))
  rng.shuffle(edit lines)
  unit = """
    {a} 1..2000000000
    {b} 1..{y}
    {c} {least}..2000000000
    one: {lines[0]}
    other: {lines[1]}
    """

  wanted = random_setup(edit rng)
  reach = drawn.value_of(wanted, c).clamp(least, most)
  for priority in Priority.all {
    expect search_unit(unit, wanted, priority, few_splits) is :found(best)
      and (priority.first.name != c or drawn.value_of(best, c) == reach)
  }
}
