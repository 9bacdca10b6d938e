// What a loop's text means, for the readers' claims. README.md says the same in words. None of this
// is built into the program, and it must share no code with the readers.
//
// Each `text` is what's left to read. It starts at a token, except in `from_token`. A result of
// none means that the text doesn't follow the format.
import ./linear { State }

const blanks = ascii_set(" \t\n\u{c}\r")
const word_bytes = ascii_set_where(c => c.is_letter() or c.is_digit() or c == '_')

// Drops the blanks and comments at the start.
pub spec fn from_token(text: [u8]) -> [u8] {
  decreases text.size
  claim result.size <= text.size

  rest = text[text.skip(0, blanks)..]
  if rest.starts_with("#") { from_token(rest[rest.find_or_end('\n')..]) } else { rest }
}

pub proof fn stays_at_token(text: [u8]) { claim from_token(from_token(text)) == from_token(text) }

// The name, keyword or number at the start, which is empty if there's none.
pub spec fn first_word(text: [u8]) -> [u8] { text[..text.skip(0, word_bytes)] }

pub spec fn is_number(word: [u8]) -> Bool {
  word.size > 0 and every byte in word { '0' <= byte <= '9' }
}

pub spec fn is_name(word: [u8]) -> Bool { word.size > 0 and not '0' <= word[0] <= '9' }

// What's left after the token that the text starts with.
pub spec fn past(text: [u8], token: [u8]) -> [u8] {
  claim result.size <= max(text.size - token.size, 0)

  from_token(text[min(token.size, text.size)..])
}

pub spec fn past_symbol(text: [u8], symbol: [u8]) -> [u8]? {
  if text.starts_with(symbol) { past(text, symbol) } else { none }
}

// The position of the variable that a word names.
pub spec fn position(word: [u8], names: [Text]) -> Int? {
  names.find_where(name => name.bytes == word)
}

// What an expression is worth in a state, and the text that follows it.
pub spec data Amount { value: Int, rest: List<u8> }

// sum = product { ("+" | "-") product }
pub spec fn sum(text: [u8], names: [Text], state: State) -> Amount? {
  decreases (text.size, 3)
  claim if result is some(amount) { amount.rest.size <= text.size }

  more_terms(try product(text, names, state), names, state)
}

pub spec fn more_terms(left: Amount, names: [Text], state: State) -> Amount? {
  decreases (left.rest.size, 0)
  claim if result is some(amount) { amount.rest.size <= left.rest.size }

  if left.rest.starts_with("+") {
    right = try product(past(left.rest, "+"), names, state)
    more_terms(Amount { ..right, value: left.value + right.value }, names, state)
  } else if left.rest.starts_with("-") {
    right = try product(past(left.rest, "-"), names, state)
    more_terms(Amount { ..right, value: left.value - right.value }, names, state)
  } else {
    left
  }
}

// product = factor { "*" factor }
pub spec fn product(text: [u8], names: [Text], state: State) -> Amount? {
  decreases (text.size, 2)
  claim if result is some(amount) { amount.rest.size <= text.size }

  more_factors(try factor(text, names, state), names, state)
}

pub spec fn more_factors(left: Amount, names: [Text], state: State) -> Amount? {
  decreases (left.rest.size, 0)
  claim if result is some(amount) { amount.rest.size <= left.rest.size }

  if not left.rest.starts_with("*") { return left }
  right = try factor(past(left.rest, "*"), names, state)
  more_factors(Amount { ..right, value: left.value * right.value }, names, state)
}

// factor = "-" factor | operand
pub spec fn factor(text: [u8], names: [Text], state: State) -> Amount? {
  decreases (text.size, 1)
  claim if result is some(amount) { amount.rest.size <= text.size }

  if not text.starts_with("-") { return operand(text, names, state) }
  inner = try factor(past(text, "-"), names, state)
  Amount { ..inner, value: -inner.value }
}

// operand = "(" sum ")" | number | name
pub spec fn operand(text: [u8], names: [Text], state: State) -> Amount? {
  decreases (text.size, 0)
  claim if result is some(amount) { amount.rest.size <= text.size }

  if text.starts_with("(") {
    inner = try sum(past(text, "("), names, state)
    return Amount { ..inner, rest: try past_symbol(inner.rest, ")") }
  }

  word = first_word(text)
  value = if is_number(word) {
    value_of_digits(word, 10)
  } else {
    state.at(try position(word, names))
  }

  Amount { value, rest: past(text, word) }
}

// Whether a guard, or a part of one, holds in a state, and the text that follows it.
pub spec data Truth { holds: Bool, rest: List<u8> }

// guard = clause { "and" clause }
//
// `so_far` says whether the clauses before this text hold.
pub spec fn guard(so_far: Bool, text: [u8], names: [Text], state: State) -> Truth? {
  decreases text.size
  claim if result is some(truth) { truth.rest.size <= text.size }

  first = try clause(text, names, state)
  holds = so_far and first.holds
  if first_word(first.rest) != "and" { return Truth { holds, rest: first.rest } }
  guard(holds, past(first.rest, "and"), names, state)
}

// clause = "true" | chain
pub spec fn clause(text: [u8], names: [Text], state: State) -> Truth? {
  claim if result is some(truth) { truth.rest.size <= text.size }

  if first_word(text) == "true" { return Truth { holds: true, rest: past(text, "true") } }
  chain(text, names, state)
}

// chain = sum sign sum { sign sum }
pub spec fn chain(text: [u8], names: [Text], state: State) -> Truth? {
  left = try sum(text, names, state)
  if first_sign(left.rest) is none { return none }
  more_links(true, left, names, state)
}

pub spec fn more_links(so_far: Bool, left: Amount, names: [Text], state: State) -> Truth? {
  decreases left.rest.size
  claim if result is some(truth) { truth.rest.size <= left.rest.size }

  sign = first_sign(left.rest) else return Truth { holds: so_far, rest: left.rest }
  right = try sum(past(left.rest, sign), names, state)
  more_links(so_far and is_related(left.value, sign, right.value), right, names, state)
}

pub spec fn first_sign(text: [u8]) -> [u8]? {
  claim if result is some(sign) { 0 < sign.size <= text.size }

  if text.starts_with("<=") { return "<=".bytes }
  if text.starts_with(">=") { return ">=".bytes }
  if text.starts_with("==") { return "==".bytes }
  if text.first() is some('<' | '=' | '>') { text[..1] } else { none }
}

pub spec fn is_related(left: Int, sign: [u8], right: Int) -> Bool {
  sign.has(if left < right { '<' } else if left > right { '>' } else { '=' })
}
