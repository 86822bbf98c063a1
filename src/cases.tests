import ./descriptions
import ./goals { Goal }
import ./search { Outcome }

fn setup(rate: i32, energy: i32, length: i32) -> Setup { Setup { rate, energy, length } }

// A quarter of these few splits go by cases.
fn nearest(limits: Str, wanted: Setup, priority: Priority) -> Outcome {
  envelope =
    descriptions.compile("rate 1000..2000000\nenergy 0..400000\nlength 190..20000\n{limits}")
  search.nearest(envelope.limits, envelope.ranges, Goal { wanted, priority }, 1000)
}

test "the edges of two limits aren't followed step by step while a threshold is open" {
  limits = """
    floor: rate * energy >= 144_833_255_995 or rate > 1_669_007
    heat: rate * energy < 144_833_255_994 or rate * energy * length <= 119_440_999_862_845
    """

  expect nearest(limits, setup(188_901, 129_830, 15_108), :length_energy_rate)
    == :found(setup(1_669_008, 86_778, 15_108))
}

test "a narrow band between a floor and a ceiling links them, though it's seldom broken" {
  limits = """
    floor: rate * energy >= 25_373_465_665
    a: rate * energy < 25_373_465_665 or rate * energy > 25_373_906_697
    b: rate * energy < 25_373_906_697 or rate * energy > 25_376_003_266
    heat: if rate * energy * length > 124_229_136_212_984 then rate * energy < 12_688_001_633
    """

  expect nearest(limits, setup(1_075_618, 210_202, 6552), :length_energy_rate)
    == :found(setup(120_735, 210_202, 4895))
}

test "many bands that touch take fewer splits than there are bands, in any order" {
  premise = each("", "if rate * energy > 1_000_000_000 then ")
  bands = List.filled_by(290, i => {
    low = 10 + i * 101 % 290
    "{i}: {premise}rate * energy < {low}_000_000_000 or rate * energy > {low + 1}_000_000_000"
  })

  limits = bands.join("\n") + "\nleast: energy >= 100_000"
  expect nearest(limits, setup(400_000, 150_000, 250), :rate_energy_length)
    == :found(setup(99_999, 100_001, 250))
}

test "bands under a premise that links settings aren't followed along its edge" {
  premise = "if energy * length > 4_000_000_000 then"
  limits = """
    a: {premise} rate * energy < 100_000_000_000 or rate * energy > 200_000_000_000
    b: {premise} rate * energy < 50_000_000_000 or rate * energy > 100_000_000_000
    floor: {premise} rate * energy > 50_000_000_000
    ceiling: {premise} rate * energy < 200_000_000_000
    """

  expect nearest(limits, setup(700_000, 280_001, 19_000), :length_energy_rate)
    == :found(setup(700_000, 210_526, 19_000))
}
