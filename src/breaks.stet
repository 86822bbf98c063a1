// Finds the line breaks that an editor may show, but that don't end a description's line.

import ./meaning { break_size, is_text }

// These are matched as UTF-8, so the byte 0x85 isn't one, by itself or as part of `ą`.
const breaks: [Str; 5] = ["\x0b", "\x0c", "\u{85}", "\u{2028}", "\u{2029}"]

// Says whether such a break has text both before and after it. Whitespace isn't text, and nor is
// another break.
pub fn has_inner_break(line: [u8]) -> Bool {
  claim result == meaning.looks_like_two(line)

  var at = 0, has_text = false, has_ended = false
  while at < line.size {
    decreases line.size - at
    invariant 0 <= at <= line.size and break_size(line, at - 1) < 2 and break_size(line, at - 2) < 3
    invariant has_text == any before in 0..at { is_text(line, before) }
    invariant has_ended == any end in 0..at { ends_text(line, end) }
    invariant every end in 0..at {
      if ends_text(line, end) {
        every after in end..at { not is_text(line, after) }
      }
    }

    if size_of_break(line, at) is some(size) {
      has_ended = has_text
      at += size
    } else {
      if not line[at].is_space() {
        if has_ended { return true }
        has_text = true
      }

      at += 1
    }
  }

  false
}

spec fn ends_text(line: [u8], at: Int) -> Bool {
  break_size(line, at) > 0 and any before in 0..at { is_text(line, before) }
}

fn size_of_break(line: [u8], at: Size) -> Size? {
  proved require at < line.size

  claim (result else 0) == break_size(line, at) and result != 0

  breaks.first_where(one => line[at..].starts_with(one))?.size
}
