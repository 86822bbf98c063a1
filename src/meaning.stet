// Says what a description's text means, for the claims on the compiler.
//
// This works the text out for one setup, as a person with a calculator would. It shares no code
// with the compiler, and has to stay that way. What it makes of text that's refused doesn't matter.

pub type Token = List<u8>

// Splits text, which has no whitespace at its ends, into words, numbers and signs.
pub spec fn tokens_of(text: [u8]) -> List<Token> {
  decreases text.size

  if text.is_empty() { return [] }
  [text[..token_size(text)]] + tokens_of(text[token_size(text)..].trim())
}

// A token is a whole word or number, a sign of two characters, or else one character.
pub spec fn token_size(text: [u8]) -> Int {
  claim min(1, text.size) <= result <= text.size

  if text.is_empty() { return 0 }
  if is_in_word(text[0]) {
    return text.find_where(c => not is_in_word(c)) else text.size
  }

  if text.starts_with("<=") or text.starts_with(">=") or text.starts_with("..") { return 2 }
  min(utf8_width(text[0]), text.size)
}

spec fn is_in_word(c: u8) -> Bool { c is 'a'..='z' | 'A'..='Z' | '0'..='9' | '_' }

// Returns the next token, which is empty at the end.
pub spec fn next(tokens: [Token]) -> Token {
  if tokens.is_empty() { [] } else { tokens[0] }
}

pub spec fn after_next(tokens: [Token]) -> List<Token> { tokens[min(1, tokens.size)..] }

pub spec fn number(token: Token) -> Int { value_of_digits(token.replace("_", ""), 10) }
