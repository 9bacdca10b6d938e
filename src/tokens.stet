// Reads the symbols, words and numbers of a loop or a certificate. It skips blanks and comments by
// itself, since the Scanner's own methods for tokens don't claim what they skip.
import big { Integer, Nat }
import scan { Scanner }
import system
import ./grammar { first_word, from_token, past }

const blanks = ascii_set(" \t\n\u{c}\r")
const digits = ascii_set("0123456789")
pub const name_bytes = ascii_set_where(c => c is 'a'..='z' | 'A'..='Z' | '0'..='9' | '_')

// What's left to read, from its first token on.
pub spec fn unread(input: Scanner) -> [u8] { from_token(input.rest) }

pub fn scanner(text: Str) -> Scanner {
  claim unread(result) == from_token(text)

  scan.new(text)
}

// Moves to the next token, and returns its first byte.
pub fn next_byte(edit input: Scanner) -> u8? {
  claim input.rest == unread(old input) and unread(input) == unread(old input)
  claim result == unread(input).first()

  proof grammar.stays_at_token(input.rest)
  loop {
    invariant unread(input) == unread(old input)

    input.skip_while(blanks)
    if input.peek_byte() != '#' { return input.peek_byte() }
    _ = input.eat_until('\n')
  }
}

// Where the next token starts, for an error about it.
pub fn next_offset(edit input: Scanner) -> Size {
  claim unread(input) == unread(old input)

  _ = next_byte(edit input)
  input.offset()
}

pub fn eat_token(edit input: Scanner, symbol: Str) -> Bool {
  spec text = unread(old input)
  claim result == text.starts_with(symbol)
  claim unread(input) == if result { past(text, symbol) } else { text }

  _ = next_byte(edit input)
  input.eat(symbol)
}

pub fn expect_token(edit input: Scanner, symbol: Str) {
  claim if succeeds {
    grammar.past_symbol(unread(old input), symbol) == unread(input)
  }

  if not eat_token(edit input, symbol) { fail input.error("expected `{symbol}`") }
}

pub fn eat_keyword(edit input: Scanner, keyword: Str) -> Bool {
  spec text = unread(old input)
  claim result == (first_word(text) == keyword)
  claim unread(input) == if result { past(text, keyword) } else { text }

  _ = next_byte(edit input)
  input.rest.bytes.skip(0, name_bytes) == keyword.size and input.eat(keyword)
}

pub fn expect_keyword(edit input: Scanner, keyword: Str) {
  spec text = unread(old input)
  claim if succeeds {
    first_word(text) == keyword and unread(input) == past(text, keyword)
  }

  if not eat_keyword(edit input, keyword) { fail input.error("expected `{keyword}`") }
}

pub fn is_at_number(edit input: Scanner) -> Bool {
  next_byte(edit input) is some(byte) and byte.is_digit()
}

pub fn is_at_word(edit input: Scanner) -> Bool {
  next_byte(edit input) is some(byte) and name_bytes.has(byte)
}

pub fn read_name(edit input: Scanner) -> Text {
  spec text = unread(old input)
  claim if succeeds {
    result == first_word(text) and grammar.is_name(result) and input.rest == text[result.size..]
  }

  if is_at_number(edit input) { fail input.error("expected a name") }
  name = input.eat_while(name_bytes)
  if name.is_empty() { fail input.error("expected a name") }
  name
}

// Reads one of the names, and returns its position among them.
pub fn read_known_name(edit input: Scanner, names: [Text]) -> Size {
  spec text = unread(old input)
  claim if succeeds {
    result == grammar.position(first_word(text), names)
      and result < names.size
      and grammar.is_name(first_word(text))
      and input.rest == text[first_word(text).size..]
  }

  start = next_offset(edit input)
  name = read_name(edit input)
  names.find(name) else fail input.error_at(start, "`{name}` isn't declared")
}

// Reads a whole number with no sign.
pub fn read_number(edit input: Scanner) -> Integer {
  spec word = first_word(unread(old input))
  claim if succeeds {
    grammar.is_number(word) and result.value() == value_of_digits(word, 10)
  }

  claim if succeeds { unread(input) == past(unread(old input), word) }

  _ = next_byte(edit input)
  number = Nat.parse_decimal(input.eat_while(digits), system.no_limit)
    else fail input.error("expected a number")
  if input.peek_byte() is some(byte) {
    if byte == '.' { fail input.error("numbers must be whole") }
    if name_bytes.has(byte) { fail input.error("write a product with `*`, as in 2*x") }
  }

  number.to_integer()
}
