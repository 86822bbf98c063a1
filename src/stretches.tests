import random
import ../tests/drawn { pick }
import ../tests/samples
import ./descriptions

fn first_forbidden_rate(limits: Str, first: i32, last: i32) -> i32? {
  envelope = descriptions.compile("rate 5..2_000_000_000\nenergy 0..400\nlength 1..9\n{limits}")
  start = Setup { rate: first, energy: 40, length: 1 }
  Stretch { start, setting: :rate, last }.exit_from_envelope(envelope)
}

test "one forbidden value is found among two billion, from either side" {
  notch = "notch: rate < 1_234_567_890 or rate > 1_234_567_890"
  expect first_forbidden_rate(notch, 5, 2_000_000_000) == 1_234_567_890
  expect first_forbidden_rate(notch, 2_000_000_000, 5) == 1_234_567_890
  expect first_forbidden_rate(notch, 5, 1_234_567_889) is none
  expect first_forbidden_rate(notch, 2_000_000_000, 1_234_567_891) is none
}

test "a gap between two whole values forbids nothing" {
  expect first_forbidden_rate("gap: 3 * rate <= 301 or 3 * rate >= 302", 5, 900) is none
  expect first_forbidden_rate("gap: 3 * rate >= 302 or 3 * rate <= 301", 900, 5) is none
}

test "the nearest of several bands comes first, in whatever order they're written" {
  bands = "a: rate < 500 or rate > 510\nb: rate > 110 or rate < 100\nc: rate < 300 or rate > 310"
  expect first_forbidden_rate(bands, 5, 900) == 100
  expect first_forbidden_rate(bands, 900, 5) == 510
  expect first_forbidden_rate(bands, 305, 5) == 305
}

test "a value outside the range is forbidden" {
  expect first_forbidden_rate("", 9, i32.min_value()) == 4
  expect first_forbidden_rate("", 9, i32.max_value()) == 2_000_000_001
  expect first_forbidden_rate("", i32.min_value(), 9) == i32.min_value()
}

test "in a drawn unit, a stretch leaves the envelope where trying each value says" (seed: u32) {
  var rng = random.new(seed)
  sample = samples.random_sample(edit rng)
  if sample.allowed.is_empty() { return }

  envelope = descriptions.compile(sample.description)
  for _ in 0..30 {
    start = if rng.below(8) == 0 {
      sample.random_setup(edit rng)
    } else {
      pick(edit rng, sample.allowed)
    }

    setting = pick(edit rng, Setting.all)
    (first, last) = (start.get(setting), sample.random_setup(edit rng).get(setting))
    values = List.filled_by((last - first).abs() + 1, i => i32(first + i * (last - first).sign()))
    expect Stretch { start, setting, last }.exit_from_envelope(envelope)
      == values.first_where(steps => not sample.allowed.has(start.changed(setting, steps)))
  }
}
