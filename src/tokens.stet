// Splits part of a description's line into words, numbers and signs, and reads them in order.

import ./formulas { max_factor }
import ./meaning { Token, after_next, next, tokens_of }

// What's wrong with a line, in words for whoever wrote it.
pub data Mistake { message: Text }

pub type Tokens { rest: Str }

const word_bytes = ascii_set_where(c => c is 'a'..='z' | 'A'..='Z' | '0'..='9' | '_')

pub fn Tokens.new(text: Str) -> Tokens {
  claim result.remaining() == tokens_of(text.trim())

  Tokens { rest: text.trim() }
}

pub spec fn Tokens.remaining(self) -> List<Token> { tokens_of(@rest) }

// How many bytes are left.
pub spec fn Tokens.size(self) -> Int { @rest.size }

// Returns the next token, which is empty at the end.
pub fn Tokens.peek(self) -> Str {
  claim result == @rest.bytes[..meaning.token_size(@rest)]
  claim result == next(@remaining())

  word_end = @rest.skip(0, word_bytes)
  if word_end > 0 { return @rest[..word_end] }
  if @rest.first_bytes(2) is "<=" | ">=" | ".." { return @rest.first_bytes(2) }

  (_, size) = @rest.bytes.decode_char(0) else return ""
  @rest.first_bytes(size)
}

// Moves past the next token if it's this one.
pub fn Tokens.accept(edit self, token: Str) -> Bool {
  spec before = (old self).remaining()
  claim result == (next(before) == token)
  claim @remaining() == if result { after_next(before) } else { before }
  claim @size() <= (old self).size() - if result { token.size } else { 0 }

  if @peek() != token { return false }
  @rest = @rest.trim_prefix(token).trim()
  true
}

pub fn Tokens.demand(edit self, token: Str) {
  spec before = (old self).remaining()
  claim succeeds == (next(before) == token)
  claim if succeeds { @remaining() == after_next(before) }

  if not @accept(token) { fail @unexpected("`{token}`") }
}

pub fn Tokens.demand_end(self) {
  claim succeeds == @remaining().is_empty()

  if not @rest.is_empty() { fail @unexpected("the end of the line") }
}

// Reads a whole number, whose digits may be grouped by underscores.
pub fn Tokens.number(edit self, expected: Str) -> Int {
  spec before = (old self).remaining()
  claim if succeeds { 0 <= result <= max_factor }
  claim if succeeds {
    result == meaning.number(next(before)) and @remaining() == after_next(before)
  }

  claim @size() <= (old self).size()

  token = copy @peek()
  digits = token.replace("_", "")
  if digits.is_empty() or not digits.bytes.all(c => c.is_digit()) { fail @unexpected(expected) }

  if digits.to_int() is some(number) and 0 <= number <= max_factor {
    @demand(token)
    return number
  }

  fail Mistake { message: "{token} is over 10^18" }
}

pub fn Tokens.unexpected(self, expected: Str) -> Mistake {
  found = if @rest.is_empty() { "the end of the line" } else { "`{@peek()}`" }
  Mistake { message: "expected {expected}, but found {found}" }
}
