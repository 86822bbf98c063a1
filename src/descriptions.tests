import ../laser { Unit }
import ../tests/asking { route }
import ../tests/units { motors, plain_unit, setup }

const ranges = "rate 1..2000\nenergy 0..400\nlength 190..20000\n"

fn refusal(description: [u8]) -> Text {
  _ = compile(description) catch bad { return "{bad.line}: {bad.message}" }
  "accepted"
}

test "a description has ranges, named limits, comments and blank lines, in any order" {
  envelope = compile("""
    # Unit 17
    vidutinė galia: rate * energy <= 40_000  # 40 W

    length 200..9000
      energy 0 .. 400
    rate 1..2000
    peak power : energy <= length
    """)

  expect envelope.ranges == Region {
    rate: Span { low: 1, high: 2000 },
    energy: Span { low: 0, high: 400 },
    length: Span { low: 200, high: 9000 },
  }

  expect envelope.broken_by(Setup { rate: 200, energy: 201, length: 200 })
    == ["vidutinė galia", "peak power"]
}

test "a file from a Windows editor means the same" {
  text = ranges + "power: rate * energy <= 9 # W\n"
  expect compile(concat([[0xef, 0xbb, 0xbf], text.replace("\n", "\r\n")])) == compile(text)
}

test "only a comment may be in another encoding" {
  expect refusal(concat([ranges, "# ", [0xeb]])) == "accepted"
  expect refusal(concat([ranges, [0xeb], ": rate < 5"])) == "4: the line isn't UTF-8"
}

test "a mistake is reported with its line" {
  expect refusal("") == "0: rate has no range"
  expect refusal("rate 1..2\nenergy 1..2") == "0: length has no range"
  expect refusal("rate 2..1") == "1: the range is empty"
  expect refusal("\nrate -1..1") == "2: expected the lowest value, but found `-`"
  expect refusal("rate 1..2 kHz") == "1: expected the end of the line, but found `kHz`"
  expect refusal("rate 0..2000000001") == "1: 2000000001 is over 2000000000"
  expect refusal(ranges + "energy 1..2") == "4: energy already has a range"
  expect refusal(ranges + " : rate < 5") == "4: the limit has no name"
  expect refusal(ranges + "rate: rate < 5") == "4: the name `rate` is taken"
  expect refusal(ranges + "a: rate < 5\na: rate < 6") == "5: the name `a` is taken"
  expect refusal(ranges + "a: rate * rate < 5") == "4: rate is multiplied by itself"
}

test "no limit is dropped silently" {
  expect refusal(ranges + "rate <= 5") == "4: expected the lowest value, but found `<=`"
  expect refusal(ranges + "power rate * energy <= 5")
    == "4: expected a setting's range, or a limit's name and a colon, but found `power`"

  expect refusal(ranges + "# Power\rpower: rate < 5") == "4: lines have to end in LF or CR LF"
}

test "limits that contradict each other are refused" {
  expect Unit.compile(plain_unit + "\nbright: rate * energy > 40_000") fails BadDescription {
    line: 0,
    message: "no setup satisfies all the limits",
  }
}

test "a name can't have a comparison, which would be ignored" {
  line = each(
    "if length < 300: energy <= 20",
    "rate * energy <= 40000 peak: 2 * energy <= length",
    "rate > 1 MHz: energy <= 20",
  )

  expect refusal(ranges + line) == "4: a limit's name can't have `<` or `>`"
}

test "`#` starts a comment wherever it stands, and all else before a colon is only a name" {
  unit = Unit.compile("""
    {plain_unit}
    #1: energy <= 20
    // old: energy <= 20
    if length ≤ 300: energy <= 20
    if length = 300: energy <= 20
    """)

  expect unit.broken_limits(setup(1, 21, 5000)) == ["// old", "if length ≤ 300", "if length = 300"]
}

test "a comparison after the colon or in a comment is no part of the name" {
  line = "above 1 MHz: if rate > 1000 then energy <= 20 # rate > 1 MHz: see manual"
  expect compile(ranges + line).broken_by(Setup { rate: 1001, energy: 21, length: 250 })
    == ["above 1 MHz"]
}

// An editor may start a new line at any of these.
const other_breaks: List<Text> = ["\x0b", "\x0c", "\u{85}", "\u{2028}", "\u{2029}"]

test "a limit can't hide behind another kind of line break" {
  line = "{each("# note", "old")}{each(other_breaks)}cap: energy <= 20"
  expect refusal(ranges + line) == "4: lines have to end in LF or CR LF"
}

test "a break is found in a comment that isn't UTF-8, and beside another break" {
  gap = each(other_breaks) + each("", " ", "\u{2028}")
  expect refusal(concat([ranges, "# ", [0xeb], gap, "cap: energy <= 20"]))
    == "4: lines have to end in LF or CR LF"
}

test "a break at a line's start or end hides nothing, and nor does a byte of another character" {
  expect refusal(ranges + "\x0c") == "accepted"
  expect refusal(ranges + "\x0ccap: energy <= 20\x0c") == "accepted"
  expect refusal(ranges + "# note{each(other_breaks)}{each("", "\r\n", " \x0b")}") == "accepted"
  expect refusal(ranges + "# galią riboja aušinimas") == "accepted"
  expect refusal(concat([ranges, "# wait", [0x85], " more"])) == "accepted"
}

test "any setting may sweep, and say so anywhere" {
  expect compile(ranges).sweeping.is_empty()
  expect compile("length  sweeps # motor: M2\n{ranges}rate sweeps").sweeping
    == Set.of([Setting.rate, :length])
}

test "a line on sweeping is refused if it's malformed or repeated" {
  expect refusal(ranges + "rate sweeps\nrate sweeps") == "5: rate already sweeps"
  expect refusal(ranges + "length sweeps fast")
    == "4: expected the end of the line, but found `fast`"

  expect refusal(ranges + "power sweeps")
    == "4: expected a setting's range, or a limit's name and a colon, but found `power`"
}

test "any setting may park anywhere in its range, and say so anywhere" {
  expect compile(ranges).parking.is_empty()
  expect compile("length parks at 20_000\n{ranges}energy parks at 0 # off").parking
    == Map.of_pairs([(Setting.length, i32(20_000)), (:energy, 0)])
}

test "a line on parking is refused if it's malformed or repeated" {
  expect refusal(ranges + "rate parks at 5\nrate parks at 5")
    == "5: rate already has a parking value"
  expect refusal(ranges + "rate parks 5") == "4: expected `at`, but found `5`"
  expect refusal(ranges + "rate parks at")
    == "4: expected the parking value, but found the end of the line"

  expect refusal(ranges + "rate parks at -1") == "4: expected the parking value, but found `-`"
  expect refusal(ranges + "rate parks at 5 kHz")
    == "4: expected the end of the line, but found `kHz`"
}

test "a parking value outside its range is refused at its own line" {
  expect refusal(ranges + "length parks at 189") == "4: 189 is outside the range of length"
  expect refusal("length parks at 20001\n" + ranges) == "1: 20001 is outside the range of length"
  expect refusal("energy parks at 4294967296\n" + ranges) == "1: 4294967296 is over 2000000000"
}

test "a parking value outside its range comes before the mistakes that follow both" {
  later = each("rate parks at 0", "nonsense", "")
  expect refusal("length parks at 1\nlength 5..9\nrate 1..9\n{later}")
    == "1: 1 is outside the range of length"

  expect refusal("length parks at 1\nrate 1..9\nenergy 1..9") == "0: length has no range"
}

test "a mistake comes before a parking value whose range hasn't been read" {
  expect refusal("length parks at 1\nnonsense\nlength 5..9\nrate 1..9\nenergy 1..9")
    == "2: expected a setting's range, or a limit's name and a colon, but found `nonsense`"
}

test "a bad line on sweeping or parking is refused at that line" {
  line = each(
    "rate sweeps",
    "energy parks at 5",
    "length parks at 189",
    "length parks at",
    "length sweeps fast",
    "power sweeps",
  )

  expect Unit.compile(motors + line) fails BadDescription { line: 13, .. }
  expect Unit.compile("length parks at 20001\n{motors}") fails BadDescription { line: 1, .. }
  expect Unit.compile("length parks at 20000\n{motors}") succeeds
}

test "a line with a colon is a limit, whatever its name says" {
  envelope = compile(ranges + "length sweeps: length <= 9000\nrate parks at 5: rate >= 5")
  expect envelope.sweeping.is_empty() and envelope.parking.is_empty()
  expect envelope.broken_by(Setup { rate: 4, energy: 0, length: 9001 })
    == ["length sweeps", "rate parks at 5"]
}

test "a limit named `length sweeps` leaves the length jumping" {
  unit = "{motors}\nlength sweeps: length <= 9000\ngap: length < 300 or length > 400"
  expect Unit.compile(unit).broken_limits(setup(1, 0, 9001)) == ["length sweeps"]
  expect route(unit, setup(1000, 40, 500)) == "length 1000,40,500"
}

test "no bytes make the compiler panic" (bytes: List<u8>) {
  _ = refusal(concat([each("", ranges, "rate ", "name: rate <", "rate parks at "), bytes]))
}
