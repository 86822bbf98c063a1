// Says what a description's text means, for the claims on the compiler.
//
// This works the text out for one setup, as a person with a calculator would. It shares no code
// with the compiler, and has to stay that way. What it makes of text that's refused doesn't matter.

import ./setups { Setup }

// A description allows a setup if the setup satisfies each of its lines.
pub spec fn allows(lines: [[u8]], setup: Setup) -> Bool {
  every line in lines { is_satisfied(content_of(line), setup) }
}

// Says whether a setup breaks the range or the limit that has this name.
pub spec fn is_broken(lines: [[u8]], name: [u8], setup: Setup) -> Bool {
  any line in lines {
    name_of(content_of(line)) == name and not is_satisfied(content_of(line), setup)
  }
}

// Says whether some line says that the setting with this name sweeps.
pub spec fn sweeps(lines: [[u8]], name: [u8]) -> Bool {
  any line in lines { says_sweeps(content_of(line), name) }
}

// Says whether some line says that the setting with this name parks at this value.
pub spec fn parks_at(lines: [[u8]], name: [u8], steps: Int) -> Bool {
  any line in lines { says_parks_at(content_of(line), name, steps) }
}

// This leaves out any byte order mark.
pub spec fn lines_of(description: [u8]) -> List<List<u8>> {
  (description.strip_prefix([0xef, 0xbb, 0xbf]) else description).parts('\n')
}

// Says whether an editor may show a line as two that both have text.
pub spec fn looks_like_two(line: [u8]) -> Bool {
  any at in 0..line.size {
    break_size(line, at) > 0
      and any before in 0..at { is_text(line, before) }
      and any after in at..line.size { is_text(line, after) }
  }
}

// Returns how many bytes there are in the line break that starts here, or 0 if none does.
pub spec fn break_size(line: [u8], at: Int) -> Int {
  if appears_at(line, [0x0b], at) or appears_at(line, [0x0c], at) { return 1 }
  if appears_at(line, [0xc2, 0x85], at) { return 2 }
  if appears_at(line, [0xe2, 0x80, 0xa8], at) or appears_at(line, [0xe2, 0x80, 0xa9], at) {
    return 3
  }

  0
}

// A byte is text unless it's whitespace, or part of a line break.
pub spec fn is_text(line: [u8], at: Int) -> Bool {
  line.get(at) is some(c)
    and c is not ' ' | '\t' | '\r' | '\n'
    and break_size(line, at) < 1
    and break_size(line, at - 1) < 2
    and break_size(line, at - 2) < 3
}

// Returns a line without its comment.
pub spec fn content_of(line: [u8]) -> [u8] {
  opaque

  line.cut('#').0.trim()
}

// A line is blank, or is a limit if it has a colon, or says how a setting moves, or is a range.
pub spec fn is_satisfied(content: [u8], setup: Setup) -> Bool {
  opaque

  if content.is_empty() { return true }
  if content.cut(':').1 is some(condition) {
    is_true(condition, setup)
  } else {
    is_about_moving(content) or is_in_range(content, setup)
  }
}

pub spec fn is_about_moving(text: [u8]) -> Bool {
  verb = next(after_next(tokens_of(text.trim())))
  verb == "sweeps" or verb == "parks"
}

pub spec fn says_sweeps(content: [u8], name: [u8]) -> Bool {
  opaque

  setting = tokens_of(content.trim())
  verb = after_next(setting)
  content.cut(':').1 is none
    and next(setting) == name
    and next(verb) == "sweeps"
    and after_next(verb).is_empty()
}

pub spec fn says_parks_at(content: [u8], name: [u8], steps: Int) -> Bool {
  opaque

  setting = tokens_of(content.trim())
  verb = after_next(setting)
  at = after_next(verb)
  value = after_next(at)
  content.cut(':').1 is none
    and next(setting) == name
    and next(verb) == "parks"
    and next(at) == "at"
    and number(next(value)) == steps
    and after_next(value).is_empty()
}

pub spec fn name_of(content: [u8]) -> [u8] {
  opaque

  (name, condition) = content.cut(':')
  if condition is none { next(tokens_of(content.trim())) } else { name.trim() }
}

// Says whether a line has a comparison in its name, where it would limit nothing.
pub spec fn has_idle_comparison(content: [u8]) -> Bool {
  opaque

  name_of(content).has('<') or name_of(content).has('>')
}

pub spec fn is_in_range(text: [u8], setup: Setup) -> Bool {
  // Each of these has the tokens from that one on.
  setting = tokens_of(text.trim())
  low = after_next(setting)
  dots = after_next(low)
  high = after_next(dots)
  next(dots) == ".."
    and after_next(high).is_empty()
    and number(next(low)) <= operand(next(setting), setup) <= number(next(high))
}

pub type Token = List<u8>

// Splits text, which has no whitespace at its ends, into words, numbers and signs.
pub spec fn tokens_of(text: [u8]) -> List<Token> {
  decreases text.size

  if text.is_empty() { return [] }
  [text[..token_size(text)]] + tokens_of(text[token_size(text)..].trim())
}

// A token is a whole word or number, a sign of two characters, or else one character.
pub spec fn token_size(text: [u8]) -> Int {
  claim min(1, text.size) <= result <= text.size

  if text.is_empty() { return 0 }
  if is_in_word(text[0]) {
    return text.find_where(c => not is_in_word(c)) else text.size
  }

  if text.starts_with("<=") or text.starts_with(">=") or text.starts_with("..") { return 2 }
  min(utf8_width(text[0]), text.size)
}

spec fn is_in_word(c: u8) -> Bool { c is 'a'..='z' | 'A'..='Z' | '0'..='9' | '_' }

// Returns the next token, which is empty at the end.
pub spec fn next(tokens: [Token]) -> Token {
  if tokens.is_empty() { [] } else { tokens[0] }
}

pub spec fn after_next(tokens: [Token]) -> List<Token> { tokens[min(1, tokens.size)..] }

pub spec fn number(token: Token) -> Int { value_of_digits(token.replace("_", ""), 10) }

// What the first part of some tokens comes to, and the tokens after that part.
pub spec data Amount { value: Int, rest: List<Token> }
pub spec data Verdict { is_true: Bool, rest: List<Token> }

pub spec fn operand(token: Token, setup: Setup) -> Int {
  opaque

  if token == "rate" { return setup.rate }
  if token == "energy" { return setup.energy }
  if token == "length" { return setup.length }
  number(token)
}

// Works out operands that are joined by `*`.
pub spec fn product(tokens: [Token], setup: Setup) -> Amount {
  decreases tokens.size
  claim result.rest.size <= after_next(tokens).size

  first = Amount { value: operand(next(tokens), setup), rest: after_next(tokens) }
  if next(first.rest) != "*" { return first }

  others = product(after_next(first.rest), setup)
  Amount { value: first.value * others.value, rest: others.rest }
}

// Works out products that are joined by `+` and `-`. The first one is multiplied by `sign`.
pub spec fn terms(sign: Int, tokens: [Token], setup: Setup) -> Amount {
  decreases tokens.size
  claim result.rest.size <= tokens.size

  first = product(tokens, setup)
  operator = next(first.rest)
  if operator != "+" and operator != "-" {
    return Amount { value: sign * first.value, rest: first.rest }
  }

  others = terms(if operator == "-" { -1 } else { 1 }, after_next(first.rest), setup)
  Amount { value: sign * first.value + others.value, rest: others.rest }
}

// Works out one side of a comparison.
pub spec fn sum(tokens: [Token], setup: Setup) -> Amount {
  if next(tokens) == "-" { terms(-1, after_next(tokens), setup) } else { terms(1, tokens, setup) }
}

pub spec fn comparison(tokens: [Token], setup: Setup) -> Verdict {
  opaque

  claim result.rest.size <= tokens.size

  left = sum(tokens, setup)
  sign = next(left.rest)
  right = sum(after_next(left.rest), setup)
  is_true = (sign == "<" and left.value < right.value)
    or (sign == "<=" and left.value <= right.value)
    or (sign == ">" and left.value > right.value)
    or (sign == ">=" and left.value >= right.value)

  Verdict { is_true, rest: right.rest }
}

// Works out comparisons that are joined by `and`.
pub spec fn all_of(tokens: [Token], setup: Setup) -> Verdict {
  decreases tokens.size

  first = comparison(tokens, setup)
  if next(first.rest) != "and" { return first }

  others = all_of(after_next(first.rest), setup)
  Verdict { is_true: first.is_true and others.is_true, rest: others.rest }
}

// Works out comparisons that are joined by `or`.
pub spec fn any_of(tokens: [Token], setup: Setup) -> Verdict {
  decreases tokens.size

  first = comparison(tokens, setup)
  if next(first.rest) != "or" { return first }

  others = any_of(after_next(first.rest), setup)
  Verdict { is_true: first.is_true or others.is_true, rest: others.rest }
}

// Says whether the text of a limit is true of a setup. It never is if a token is left over, so a
// compiler that ignored part of the text wouldn't agree with this.
pub spec fn is_true(text: [u8], setup: Setup) -> Bool {
  opaque

  tokens = tokens_of(text.trim())
  if next(tokens) != "if" {
    return any_of(tokens, setup) == Verdict { is_true: true, rest: [] }
  }

  premise = all_of(after_next(tokens), setup)
  conclusion = any_of(after_next(premise.rest), setup)
  next(premise.rest) == "then"
    and conclusion.rest.is_empty()
    and (conclusion.is_true or not premise.is_true)
}
