// What a loop's text means, for the readers' claims. README.md says the same in words. None of this
// is built into the program, and it must share no code with the readers.
//
// Each `text` is what's left to read. It starts at a token, except in `from_token`.

const blanks = ascii_set(" \t\n\u{c}\r")
const word_bytes = ascii_set_where(c => c.is_letter() or c.is_digit() or c == '_')

// Drops the blanks and comments at the start.
pub spec fn from_token(text: [u8]) -> [u8] {
  decreases text.size
  claim result.size <= text.size

  rest = text[text.skip(0, blanks)..]
  if rest.starts_with("#") { from_token(rest[rest.find_or_end('\n')..]) } else { rest }
}

pub proof fn stays_at_token(text: [u8]) { claim from_token(from_token(text)) == from_token(text) }

// The name, keyword or number at the start, which is empty if there's none.
pub spec fn first_word(text: [u8]) -> [u8] { text[..text.skip(0, word_bytes)] }

pub spec fn is_number(word: [u8]) -> Bool {
  word.size > 0 and every byte in word { '0' <= byte <= '9' }
}

pub spec fn is_name(word: [u8]) -> Bool { word.size > 0 and not '0' <= word[0] <= '9' }

// What's left after the token that the text starts with.
pub spec fn past(text: [u8], token: [u8]) -> [u8] {
  claim result.size <= max(text.size - token.size, 0)

  from_token(text[min(token.size, text.size)..])
}
