// Compiles a unit's description, whose lines give ranges and limits, and say how settings move.

import ./conditions
import ./envelopes { Envelope, Range, max_steps }
import ./limits { Limit, satisfies_all }
import ./breaks { has_inner_break }
import ./meaning
import ./setups { Region, Setting, Setup, Span }
import ./tokens { Mistake, Tokens }

// Why a description was refused. Lines count from 1, and 0 means the description as a whole.
pub data BadDescription { line: Int, message: Text }

// What the lines so far have said.
type Draft {
  ranges: Map<Setting, Range> = Map(),
  names: Set<Text> = Set(),
  limits: List<Limit> = [],
  sweeping: Set<Setting> = Set(),
  parking: Map<Setting, ParkingLine> = Map(),
}

// A parking value may come before its range, so its line is kept for when it's checked.
data ParkingLine { line: Int, steps: i32 }

// Says that, for one setup, this draft has all that an earlier one did, and one more range or
// limit.
spec fn Draft.adds_to(self, earlier: Draft, setup: Setup, name: [u8], is_satisfied: Bool) -> Bool {
  @allows(setup) == (earlier.allows(setup) and is_satisfied) and every other: Text {
    @is_broken(other, setup)
      == (earlier.is_broken(other, setup) or (other == name and not is_satisfied))
  }
}

// Says that the settings move as they did in an earlier draft, apart from what this line says.
spec fn Draft.moves_as_told(self, earlier: Draft, said: [u8]) -> Bool {
  every setting: Setting {
    @sweeping.has(setting)
        == (earlier.sweeping.has(setting) or meaning.says_sweeps(said, setting.name))
      and every steps: i32 {
        (@parking.get(setting)?.steps == steps)
          == (earlier.parking.get(setting)?.steps == steps
            or meaning.says_parks_at(said, setting.name, steps))
      }
  }
}

spec fn Draft.allows(self, setup: Setup) -> Bool {
  not @is_outside(:rate, setup.rate)
    and not @is_outside(:energy, setup.energy)
    and not @is_outside(:length, setup.length)
    and satisfies_all(@limits, setup)
}

spec fn Draft.is_broken(self, name: [u8], setup: Setup) -> Bool {
  (name == "rate" and @is_outside(:rate, setup.rate))
    or (name == "energy" and @is_outside(:energy, setup.energy))
    or (name == "length" and @is_outside(:length, setup.length))
    or any limit in @limits { limit.name == name and not limit.is_satisfied(setup) }
}

spec fn Draft.is_outside(self, setting: Setting, steps: i32) -> Bool {
  @ranges.get(setting) is some(range) and not range.low <= steps <= range.high
}

// This takes bytes, since text that isn't UTF-8 would abort a caller in C.
pub fn compile(description: [u8]) -> Envelope fails BadDescription {
  claim every setup: Setup {
    if succeeds {
      result.allows(setup) == meaning.allows(meaning.lines_of(description), setup)
    }
  }

  claim every setup: Setup {
    every name: Text {
      if succeeds {
        result.is_broken(name, setup)
          == meaning.is_broken(meaning.lines_of(description), name, setup)
      }
    }
  }

  claim every setting: Setting {
    if succeeds {
      result.sweeping.has(setting) == meaning.sweeps(meaning.lines_of(description), setting.name)
    }
  }

  claim every setting: Setting {
    every steps: i32 {
      if succeeds {
        (result.parking.get(setting) == steps)
          == meaning.parks_at(meaning.lines_of(description), setting.name, steps)
      }
    }
  }

  claim if succeeds {
    every line in meaning.lines_of(description) {
      not meaning.has_idle_comparison(meaning.content_of(line)) and not meaning.looks_like_two(line)
    }
  }

  byte_order_mark: [u8; 3] = [0xef, 0xbb, 0xbf]
  lines = (description.strip_prefix(byte_order_mark) else description).split('\n').list()

  var draft = Draft {}
  for index, line in lines {
    invariant every setup: Setup { draft.allows(setup) == meaning.allows(lines[..index], setup) }
    invariant every setup: Setup {
      every name: Text {
        draft.is_broken(name, setup) == meaning.is_broken(lines[..index], name, setup)
      }
    }

    invariant every setting: Setting {
      draft.sweeping.has(setting) == meaning.sweeps(lines[..index], setting.name)
    }

    invariant every setting: Setting {
      every steps: i32 {
        (draft.parking.get(setting)?.steps == steps)
          == meaning.parks_at(lines[..index], setting.name, steps)
      }
    }

    draft.add_line(line, index + 1) catch mistake {
      draft.check_parking()  // A mistake on an earlier line comes first.
      fail BadDescription { line: index + 1, message: mistake.message }
    }
  }

  draft.check_parking()
  ranges = Region {
    rate: draft.range(:rate),
    energy: draft.range(:energy),
    length: draft.range(:length),
  }

  Envelope {
    ranges,
    limits: draft.limits,
    sweeping: draft.sweeping,
    parking: draft.parking_values(),
  }
}

fn Draft.add_line(edit self, line: [u8], line_number: Int) {
  spec said = meaning.content_of(line)
  claim every setup: Setup {
    if succeeds {
      @adds_to(old self, setup, meaning.name_of(said), meaning.is_satisfied(said, setup))
    }
  }

  claim if succeeds { @moves_as_told(old self, said) }
  claim if succeeds {
    not meaning.has_idle_comparison(said) and not meaning.looks_like_two(line)
  }

  (content, _comment) = line.cut('#')
  text = content.trim().utf8() else fail Mistake { message: "the line isn't UTF-8" }

  // Otherwise a comment would hide what an editor shows as the lines after it.
  if line.trim().has('\r') or has_inner_break(line) {
    fail Mistake { message: "lines have to end in LF or CR LF" }
  }

  if text.is_empty() { return }

  (name, rest) = text.cut(':')
  if rest is some(condition) {
    @add_limit(name.trim(), condition)
  } else {
    @add_range_or_movement(text, line_number)
  }
}

fn Draft.add_limit(edit self, name: Str, condition: Str) {
  claim every setup: Setup {
    if succeeds {
      @adds_to(old self, setup, name, meaning.is_true(condition, setup))
    }
  }

  if name.is_empty() { fail Mistake { message: "the limit has no name" } }

  // Otherwise a condition that's before the colon would be ignored.
  if name.has('<') or name.has('>') {
    fail Mistake { message: "a limit's name can't have `<` or `>`" }
  }

  if @names.has(name) or Setting.from_name(name) is not none {
    fail Mistake { message: "the name `{name}` is taken" }
  }

  @limits.push(Limit { name, alternatives: conditions.compile(condition) })
  @names.add(name)
}

// Adds a line that gives one setting's range, or says that it sweeps or where it parks.
fn Draft.add_range_or_movement(edit self, text: Str, line_number: Int) {
  proved require text.cut(':').1 is none

  spec name = meaning.next(meaning.tokens_of(text.trim()))
  claim every setup: Setup {
    is_satisfied = meaning.is_about_moving(text) or meaning.is_in_range(text, setup)
    if succeeds { @adds_to(old self, setup, name, is_satisfied) }
  }

  claim if succeeds { @moves_as_told(old self, text) }

  var tokens = Tokens(text)
  setting = Setting.from_name(tokens.peek())
    else fail tokens.unexpected("a setting's range, or a limit's name and a colon")

  tokens.demand(setting.name)
  if tokens.accept("sweeps") {
    @add_sweep(setting, tokens)
  } else if tokens.accept("parks") {
    @add_parking(setting, edit tokens, line_number)
  } else {
    @add_range(setting, edit tokens)
  }
}

fn Draft.add_sweep(edit self, setting: Setting, tokens: Tokens) {
  tokens.demand_end()
  if @sweeping.has(setting) { fail Mistake { message: "{setting.name} already sweeps" } }

  @sweeping.add(setting)
}

fn Draft.add_parking(edit self, setting: Setting, edit tokens: Tokens, line: Int) {
  tokens.demand("at")
  steps = tokens.number("the parking value")
  tokens.demand_end()

  if steps > max_steps { fail Mistake { message: "{steps} is over {max_steps}" } }
  if @parking.has(setting) {
    fail Mistake { message: "{setting.name} already has a parking value" }
  }

  @parking[setting] = ParkingLine { line, steps: i32(steps) }
}

// Refuses the first parking value that's outside its setting's range, of the ranges so far. A Map
// keeps the order of the lines.
fn Draft.check_parking(self) {
  for setting, ParkingLine { line, steps } in @parking {
    if @ranges.get(setting) is some(range) and not range.has(steps) {
      fail BadDescription { line, message: "{steps} is outside the range of {setting.name}" }
    }
  }
}

fn Draft.parking_values(self) -> Map<Setting, i32> {
  claim every setting: Setting { result.get(setting) == @parking.get(setting)?.steps }

  var values = Map<Setting, i32>()
  for setting, parked in @parking { values[setting] = parked.steps }

  values
}

fn Draft.add_range(edit self, setting: Setting, edit tokens: Tokens) {
  low = tokens.number("the lowest value")
  tokens.demand("..")
  high = tokens.number("the highest value")
  tokens.demand_end()

  if low > high { fail Mistake { message: "the range is empty" } }
  if high > max_steps { fail Mistake { message: "{high} is over {max_steps}" } }
  if @ranges.has(setting) {
    fail Mistake { message: "{setting.name} already has a range" }
  }

  @ranges[setting] = Span { low: i32(low), high: i32(high) }
}

fn Draft.range(self, setting: Setting) -> Range {
  @ranges.get(setting) else fail BadDescription { line: 0, message: "{setting.name} has no range" }
}
