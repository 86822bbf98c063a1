import random
import ../laser { Effort, Unit }
import ../tests/asking { ask, bindings_of, order_of, search_unit }
import ../tests/drawn { pick }
import ../tests/samples
import ../tests/units { at_least, fine_ranges, setup }
import ./requests { Acceptable, Bounds, Request }
import ./setups { Setting }

test "the heat unit gives its longest pulse when the ceiling is one of two alternatives" {
  heat = each(
    "if rate * energy * length > 400_000_000_000_000 then rate * energy <= 20_000_000_000",
    "rate * energy * length <= 400_000_000_000_000 or rate * energy <= 20_000_000_000",
    "rate * energy <= 20_000_000_000 or rate * energy * length <= 400_000_000_000_000",
    "if rate * energy * length > 400_000_000_000_000 then rate * length <= 1_000_000_000",
    "if rate * energy * length > 400_000_000_000_000 then 20 * energy <= length",
  )

  unit = fine_ranges + "floor: rate * energy >= 38_000_000_000\nheat: {heat}"
  plan =
    ask(unit, setup(200_000, 200_000, 20_000), :length_rate_energy, setup(200_000, 200_000, 250))
  expect plan.setup == setup(200_000, 190_005, 10_526)
  expect bindings_of(plan) == ["rate up: heat", "energy up: heat", "length up: heat"]
  expect order_of(plan) == "energy 200000,190005,250; length 200000,190005,10526"
}

// Forbids the values of `rate * energy` from `low` to `high`, in watts, with either side first.
fn band(low: Int, high: Int) -> Text {
  below = "rate * energy < {low}_000_000_000"
  above = "rate * energy > {high}_000_000_000"
  each("{below} or {above}", "{above} or {below}")
}

test "a band that touches another, or a ceiling, is passed as if they were one" {
  (limits, name) = if each(false, true) {
    ("a: {band(10, 60)}\nb: {band(60, 300)}", "a")
  } else {
    ("power: rate * energy <= 60_000_000_000\nband: {band(10, 60)}", "band")
  }

  (from, wanted) = (setup(50_000, 100_000, 250), setup(400_000, 150_000, 250))
  acceptable = Acceptable { energy: at_least(100_000) }
  plan = ask(fine_ranges + limits, wanted, from: from, acceptable: acceptable)
  expect plan.setup == setup(99_999, 100_001, 250)
  expect bindings_of(plan) == ["rate up: {name}", "energy up: {name}"]
  expect plan.order?.size == 2
}

// A quarter of these go by cases.
const few_splits = 1000

test "the edges of two limits aren't followed step by step while a threshold is open" {
  limits = """
    floor: rate * energy >= 144_833_255_995 or rate > 1_669_007
    heat: rate * energy < 144_833_255_994 or rate * energy * length <= 119_440_999_862_845
    """

  expect search_unit(
    fine_ranges + limits,
    setup(188_901, 129_830, 15_108),
    :length_energy_rate,
    few_splits,
  ) == :found(setup(1_669_008, 86_778, 15_108))
}

test "a narrow band between a floor and a ceiling links them, though it's seldom broken" {
  limits = """
    floor: rate * energy >= 25_373_465_665
    a: rate * energy < 25_373_465_665 or rate * energy > 25_373_906_697
    b: rate * energy < 25_373_906_697 or rate * energy > 25_376_003_266
    heat: if rate * energy * length > 124_229_136_212_984 then rate * energy < 12_688_001_633
    """

  expect search_unit(
    fine_ranges + limits,
    setup(1_075_618, 210_202, 6552),
    :length_energy_rate,
    few_splits,
  ) == :found(setup(120_735, 210_202, 4895))
}

test "many bands that touch take fewer splits than there are bands, in any order" {
  premise = each("", "if rate * energy > 1_000_000_000 then ")
  bands = List.filled_by(290, i => {
    low = 10 + i * 101 % 290
    "{i}: {premise}rate * energy < {low}_000_000_000 or rate * energy > {low + 1}_000_000_000"
  })

  limits = bands.join("\n") + "\nleast: energy >= 100_000"
  expect search_unit(
    fine_ranges + limits,
    setup(400_000, 150_000, 250),
    :rate_energy_length,
    few_splits,
  ) == :found(setup(99_999, 100_001, 250))
}

test "bands under a premise that links settings aren't followed along its edge" {
  premise = "if energy * length > 4_000_000_000 then"
  limits = """
    a: {premise} rate * energy < 100_000_000_000 or rate * energy > 200_000_000_000
    b: {premise} rate * energy < 50_000_000_000 or rate * energy > 100_000_000_000
    floor: {premise} rate * energy > 50_000_000_000
    ceiling: {premise} rate * energy < 200_000_000_000
    """

  expect search_unit(
    fine_ranges + limits,
    setup(700_000, 280_001, 19_000),
    :length_energy_rate,
    few_splits,
  ) == :found(setup(700_000, 210_526, 19_000))
}

// The rest draws full-sized units whose limits have several comparisons that link settings. Each
// allows just what some plain units do between them, so it has to get the nearest of their answers.

// A tenth of the default, so that there's plenty to spare.
const low_effort = Effort { max_splits: 25_000 }

// Says that `terms` come to less than `number`, or to more.
data Comparison { terms: Text, is_less: Bool, number: Int }

fn below(terms: Str, number: Int) -> Comparison { Comparison { terms, is_less: true, number } }
fn above(terms: Str, number: Int) -> Comparison { Comparison { terms, is_less: false, number } }

fn Comparison.text(self) -> Text { "{@terms} {if @is_less { "<" } else { ">" }} {@number}" }
fn Comparison.opposite(self) -> Text { "{@terms} {if @is_less { ">=" } else { "<=" }} {@number}" }

// Writes a limit that needs one of the comparisons. They come in any order, some scaled up, and
// some as premises.
fn any_of(edit rng: random.Rng, comparisons: [Comparison]) -> Text {
  var shuffled = comparisons.map(one => {
    scale = pick(edit rng, [1, 1, 3, 7])
    terms = "{scale} * " + one.terms.replace("+", "+ {scale} *").replace("-", "- {scale} *")
    Comparison { ..one, terms, number: scale * one.number }
  })

  rng.shuffle(edit shuffled)
  count = rng.below(shuffled.size)
  premises = shuffled[..count].map(one => one.opposite()).join(" and ")
  rest = shuffled[count..].map(one => one.text()).join(" or ")
  if count == 0 { rest } else { "if {premises} then {rest}" }
}

// The settings that have the widest, the middle and the narrowest range.
data Roles { a: Text, b: Text, c: Text }

fn random_roles(edit rng: random.Rng) -> Roles {
  var names = copy drawn.setting_names
  rng.shuffle(edit names)
  Roles { a: names[0], b: names[1], c: names[2] }
}

fn Roles.highest(self, name: Str) -> Int {
  if name == @a { 2_000_000 } else if name == @b { 400_000 } else { 20_000 }
}

fn Roles.random_steps(self, edit rng: random.Rng, name: Str) -> Int {
  1 + rng.below(@highest(name))
}

// Returns a product of the settings, and two values that it may have, in order.
fn Roles.random_product(self, edit rng: random.Rng, names: [Text]) -> (Text, Int, Int) {
  values = List.filled_by(2, _ => {
    var product = 1
    for name in names { product *= @random_steps(edit rng, name) }
    product
  })

  (names.join(" * "), min(values[0], values[1]), max(values[0], values[1]))
}

fn Roles.description(self, limits: [Text]) -> Text {
  ranges = drawn.setting_names.map(name => "{name} 1..{@highest(name)}")
  (ranges + List.filled_by(limits.size, i => "{i}: {limits[i]}")).join("\n")
}

fn Roles.random_request(self, edit rng: random.Rng, priority: Priority) -> Request {
  var wanted = Setup { rate: 0, energy: 0, length: 0 }, bounds = List<Bounds>()
  for setting in Setting.all {
    wanted = wanted.changed(setting, i32(@random_steps(edit rng, setting.name)))
    end = @random_steps(edit rng, setting.name)
    bounds.push(pick(edit rng, [
      Bounds {},
      Bounds {},
      Bounds { lowest: end },
      Bounds { highest: end },
    ]))
  }

  acceptable = Acceptable { rate: bounds[0], energy: bounds[1], length: bounds[2] }
  Request { wanted, priority, acceptable: pick(edit rng, [Acceptable {}, acceptable]) }
}

// Returns none if nothing fits. The plan starts where no order does, since that isn't tested here.
fn answer(unit: Unit, request: Request) -> Setup? {
  nowhere = Setup { rate: 0, energy: 0, length: 0 }
  (unit.plan(nowhere, request, low_effort) catch :nothing_fits { return none }).setup
}

// Each of `plain` lists the limits of one unit, which may allow nothing.
fn Roles.check(self, edit rng: random.Rng, take limits: List<Text>, plain: [List<Text>]) {
  rng.shuffle(edit limits)
  unit = Unit.compile(@description(limits))
  others = plain.filter_map(one => Unit.compile(@description(one)) catch _ { return none })
  for priority in Priority.all {
    request = @random_request(edit rng, priority)
    answers = others.filter_map(other => answer(other, request))
    expect answer(unit, request) == samples.model_nearest(answers, request.wanted, priority)
  }
}

// Forbids the values from `low` to `high` by bands that touch, some of which are very narrow.
fn touching_bands(edit rng: random.Rng, terms: Str, low: Int, high: Int) -> List<List<Comparison>> {
  var ends: List<Int> = [low, high]
  for _ in 0..pick(edit rng, [1, 1, 2, 4, 12]) {
    end = low + rng.below(high - low + 1)
    ends.extend([end, min(high, end + pick(edit rng, [0, 0, 1, 1000]))])
  }

  ends.sort()
  List.filled_by(ends.size - 1, i => [below(terms, ends[i]), above(terms, ends[i + 1])])
}

// Returns other ways for a limit to hold: none, a threshold of a setting, or the sides of its band.
fn Roles.random_exceptions(self, edit rng: random.Rng) -> List<Comparison> {
  (name, low, high) = @random_product(edit rng, [pick(edit rng, drawn.setting_names)])
  [below(name, low), above(name, high)].filter(_ => rng.below(3) == 0)
}

test "bands that touch are passed as one, even at a floor or a ceiling" (seed: u32) {
  var rng = random.new(seed)
  roles = random_roles(edit rng)
  var names = copy drawn.setting_names
  rng.shuffle(edit names)
  (terms, low, high) = match rng.below(4) {
    0 => ("{roles.a} + 5 * {roles.b}", 7 + rng.below(2_000_000), 2_000_007 + rng.below(1_000_000))
    1 => roles.random_product(edit rng, names)
    else => roles.random_product(edit rng, names[..2])
  }

  // Without its outer side, the first band is a floor, and the last a ceiling.
  var bands = touching_bands(edit rng, terms, low, high)
  var sides: List<Comparison> = [below(terms, low), above(terms, high)]
  if rng.below(2) == 0 {
    side = rng.below(2)
    sides.remove(side)
    bands[side * (bands.size - 1)].remove(side)
  }

  exceptions = roles.random_exceptions(edit rng)
  limits = bands.map(band => any_of(edit rng, band + exceptions))
  roles.check(edit rng, limits, (sides + exceptions).map(one => [one.text()]))
}

test "a floor meets a ceiling that's one of several alternatives" (seed: u32) {
  var rng = random.new(seed)
  roles = random_roles(edit rng)
  Roles { a, b, c } = roles

  // `c` can reach `most`, where the window is still more than a step of `a` wide.
  (pair, floor) = ("{a} * {b}", 20_000_000_000 + rng.below(100_000_000_000))
  most = 2 + rng.below(15_000)
  ceiling = if rng.below(4) == 0 {
    below("{pair} + 4000000 * {c}", floor + 4_000_000 * most + 3_000_000)
  } else {
    below("rate * energy * length", floor * most + floor / 2)
  }

  (product, value, _) = roles.random_product(edit rng, [pick(edit rng, [a, b]), c])
  var others = [
    below(pair, floor + 1),
    below(pair, floor / 2),
    below(product, value),
    below("20 * {b} - {c}", 0),
    above("rate * energy * length", 3 * floor * most),
  ].filter(_ => rng.below(3) == 0)
  others.extend(roles.random_exceptions(edit rng))

  // The floor is sometimes a lower one, with bands on top.
  var floors: List<List<Comparison>> = [[above(pair, floor)]]
  if rng.below(3) == 0 {
    lower = floor - floor / pick(edit rng, [2, 10_000])
    floors = touching_bands(edit rng, pair, lower, floor) + [[above(pair, lower)]]
  }

  heat = others + [ceiling]
  limits = (floors + [heat]).map(limit => any_of(edit rng, limit))
  roles.check(edit rng, limits, heat.map(one => [above(pair, floor).text(), one.text()]))
}
