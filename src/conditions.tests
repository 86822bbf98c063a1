import random
import ../tests/drawn
import ./setups { Setup }

fn is_true(text: Str, setup: Setup) -> Bool {
  compile(text).any(formula => formula.value(setup) <= 0)
}

fn refusal(text: Str) -> Text {
  _ = compile(text) catch mistake { return mistake.message }
  "accepted"
}

test "like terms are gathered, in whatever order they're written" {
  expect compile("2*energy * rate*3 + 5 <= rate * energy - length + 1_000")
    == [Formula { rate_energy: 5, length: 1, constant: -995 }]
}

type Few = i32 where 0 <= it <= 6

test "a condition means what the same arithmetic does" (rate: Few, energy: Few, length: Few) {
  setup = Setup { rate, energy, length }
  expect is_true("rate < energy", setup) == (rate < energy)
  expect is_true("rate <= energy", setup) == (rate <= energy)
  expect is_true("rate > energy", setup) == (rate > energy)
  expect is_true("rate >= energy", setup) == (rate >= energy)
  expect is_true("-rate - 2 * length + 9 > energy", setup) == (-rate - 2 * length + 9 > energy)
  expect is_true("length * rate >= 3 * energy", setup) == (length * rate >= 3 * energy)
  expect is_true("length * energy < 2 + rate", setup) == (length * energy < 2 + rate)
  expect is_true("length * rate * energy <= 24", setup) == (length * rate * energy <= 24)
  expect is_true("rate < 2 or rate > 4", setup) == (rate < 2 or rate > 4)
  expect is_true("if rate > 2 then energy <= 3", setup) == (rate <= 2 or energy <= 3)
  expect is_true("if rate >= 2 and length < 4 then energy < 2 or energy > 4", setup)
    == (rate < 2 or length >= 4 or energy < 2 or energy > 4)
}

test "a drawn condition means what its arithmetic does, at its edge and far away" (seed: u32) {
  var rng = random.new(seed)
  for _ in 0..10 {
    (edge, far) = (random_setup(edit rng), random_setup(edit rng))
    condition = drawn.random_condition(edit rng, [edge])
    for setup in [edge, far] {
      for setting in Setting.all {
        for step in -1..=1 {
          moved = setup.changed(setting, i32(setup.get(setting) + step))
          expect is_true(condition.text, moved) == condition.is_true(moved)
        }
      }
    }
  }
}

fn random_setup(edit rng: random.Rng) -> Setup {
  values = List.filled_by(3, _ => i32(rng.below(drawn.pick(edit rng, [9, 9000, 2_000_000_001]))))
  Setup { rate: values[0], energy: values[1], length: values[2] }
}

test refusal {
  ""                                        => "expected a whole number or a setting, but found the end of the line"
  "power <= 5"                              => "expected a whole number or a setting, but found `power`"
  "rate <= 5kHz"                            => "expected a whole number or a setting, but found `5kHz`"
  "rate <= 1.5"                             => "expected the end of the line, but found `.`"
  "rate <= 40 000"                          => "expected the end of the line, but found `000`"
  "rate ≤ 5"                                => "expected `<`, `<=`, `>` or `>=`, but found `≤`"
  "energy / length <= 5"                    => "expected `<`, `<=`, `>` or `>=`, but found `/`"
  "1 <= rate <= 5"                          => "expected the end of the line, but found `<=`"
  "rate > 1 and rate < 5"                   => "expected the end of the line, but found `and`"
  "if rate > 1 or rate < 5 then energy < 1" => "expected `then`, but found `or`"
  "rate * 2 * rate <= 5"                    => "rate is multiplied by itself"
}

test "numbers are accepted up to their bounds, and no further" {
  expect refusal("rate <= 1_000_000_000_000_000_000") == "accepted"
  expect refusal("rate <= 1000000000000000001") == "1000000000000000001 is over 10^18"
  expect refusal("rate <= 99999999999999999999") == "99999999999999999999 is over 10^18"
  expect refusal("rate <= 1000000000 * 1000000001") == "the numbers come to over 10^18"
  expect refusal("rate <= 1000000000000000000 + 1") == "the numbers come to over 10^18"
  expect refusal("1000000000 * rate * energy * length <= 1") == "accepted"
  expect refusal("1000000001 * rate * energy * length <= 1")
    == "the factor of rate * energy * length is over 10^9"
}

test "the bound on numbers is the same for every sign, and in a premise" {
  comparison = "rate * energy {each("<", "<=", ">", ">=")} {each("", "-")}"
  (start, end) = each(("", ""), ("if ", " then length > 1"))
  expect refusal("{start}{comparison}1_000_000_000 * 1_000_000_000{end}") == "accepted"

  further = if comparison.ends_with("-") { "- 1" } else { "+ 1" }
  expect refusal("{start}{comparison}1_000_000_000 * 1_000_000_000 {further}{end}")
    == "the numbers come to over 10^18"
}

test "a strict comparison with the largest number is exact" {
  text = "rate * energy > 1_000_000_000_000_000_000"
  expect not is_true(text, Setup { rate: 1_000_000_000, energy: 1_000_000_000, length: 1 })
  expect is_true(text, Setup { rate: 1_000_000_001, energy: 1_000_000_000, length: 1 })
}

test "no text makes the compiler panic" (text: Text) { _ = refusal(text) }
