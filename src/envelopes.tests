import ../tests/units { setup }
import ./descriptions

fn broken_by(rate: i32, energy: i32, length: i32) -> List<Text> {
  envelope = descriptions.compile("""
    rate 1..100
    energy 1..100
    length 1..100
    power: rate * energy <= 600
    band: rate <= 40 or rate >= 50
    """)

  envelope.broken_by(setup(rate, energy, length))
}

test "a setup that's exactly on a limit is allowed" {
  expect broken_by(40, 15, 100).is_empty()
  expect broken_by(50, 12, 1).is_empty()
}

test "every broken limit is named, with the ranges first" {
  expect broken_by(40, 16, 1) == ["power"]
  expect broken_by(41, 101, 0) == ["energy", "length", "power", "band"]
}
