// What a loop's text means, for the readers' claims. README.md says the same in words. None of this
// is built into the program, and it must share no code with the readers.
//
// Each `text` is what's left to read. It starts at a token, except in `from_token`. A result of
// none means that the text doesn't follow the format.
import ./linear { State }
import ./loops { Branch, Loop }

const blanks = ascii_set(" \t\n\u{c}\r")
const word_bytes = ascii_set_where(c => c.is_letter() or c.is_digit() or c == '_')

// Drops the blanks and comments at the start.
pub spec fn from_token(text: [u8]) -> [u8] {
  decreases text.size
  claim result.size <= text.size

  rest = text[text.skip(0, blanks)..]
  if rest.starts_with("#") { from_token(rest[rest.find_or_end('\n')..]) } else { rest }
}

pub proof fn stays_at_token(text: [u8]) { claim from_token(from_token(text)) == from_token(text) }

// The name, keyword or number at the start, which is empty if there's none.
pub spec fn first_word(text: [u8]) -> [u8] { text[..text.skip(0, word_bytes)] }

pub spec fn is_number(word: [u8]) -> Bool {
  word.size > 0 and every byte in word { '0' <= byte <= '9' }
}

pub spec fn is_name(word: [u8]) -> Bool { word.size > 0 and not '0' <= word[0] <= '9' }

// What's left after the token that the text starts with.
pub spec fn past(text: [u8], token: [u8]) -> [u8] {
  claim result.size <= max(text.size - token.size, 0)

  from_token(text[min(token.size, text.size)..])
}

pub spec fn past_symbol(text: [u8], symbol: [u8]) -> [u8]? {
  if text.starts_with(symbol) { past(text, symbol) } else { none }
}

// The position of the variable that a word names.
pub spec fn position(word: [u8], names: [Text]) -> Int? {
  names.find_where(name => name.bytes == word)
}

// What an expression is worth in a state, and the text that follows it.
pub spec data Amount { value: Int, rest: List<u8> }

// sum = product { ("+" | "-") product }
pub spec fn sum(text: [u8], names: [Text], state: State) -> Amount? {
  decreases (text.size, 3)
  claim if result is some(amount) { amount.rest.size <= text.size }

  more_terms(try product(text, names, state), names, state)
}

pub spec fn more_terms(left: Amount, names: [Text], state: State) -> Amount? {
  decreases (left.rest.size, 0)
  claim if result is some(amount) { amount.rest.size <= left.rest.size }

  if left.rest.starts_with("+") {
    right = try product(past(left.rest, "+"), names, state)
    more_terms(Amount { ..right, value: left.value + right.value }, names, state)
  } else if left.rest.starts_with("-") {
    right = try product(past(left.rest, "-"), names, state)
    more_terms(Amount { ..right, value: left.value - right.value }, names, state)
  } else {
    left
  }
}

// product = factor { "*" factor }
pub spec fn product(text: [u8], names: [Text], state: State) -> Amount? {
  decreases (text.size, 2)
  claim if result is some(amount) { amount.rest.size <= text.size }

  more_factors(try factor(text, names, state), names, state)
}

pub spec fn more_factors(left: Amount, names: [Text], state: State) -> Amount? {
  decreases (left.rest.size, 0)
  claim if result is some(amount) { amount.rest.size <= left.rest.size }

  if not left.rest.starts_with("*") { return left }
  right = try factor(past(left.rest, "*"), names, state)
  more_factors(Amount { ..right, value: left.value * right.value }, names, state)
}

// factor = "-" factor | operand
pub spec fn factor(text: [u8], names: [Text], state: State) -> Amount? {
  decreases (text.size, 1)
  claim if result is some(amount) { amount.rest.size <= text.size }

  if not text.starts_with("-") { return operand(text, names, state) }
  inner = try factor(past(text, "-"), names, state)
  Amount { ..inner, value: -inner.value }
}

// operand = "(" sum ")" | number | name
pub spec fn operand(text: [u8], names: [Text], state: State) -> Amount? {
  decreases (text.size, 0)
  claim if result is some(amount) { amount.rest.size <= text.size }

  if text.starts_with("(") {
    inner = try sum(past(text, "("), names, state)
    return Amount { ..inner, rest: try past_symbol(inner.rest, ")") }
  }

  word = first_word(text)
  value = if is_number(word) {
    value_of_digits(word, 10)
  } else {
    state.at(try position(word, names))
  }

  Amount { value, rest: past(text, word) }
}

// Whether a guard, or a part of one, holds in a state, and the text that follows it.
pub spec data Truth { holds: Bool, rest: List<u8> }

// guard = clause { "and" clause }
//
// `so_far` says whether the clauses before this text hold.
pub spec fn guard(so_far: Bool, text: [u8], names: [Text], state: State) -> Truth? {
  decreases text.size
  claim if result is some(truth) { truth.rest.size <= text.size }

  first = try clause(text, names, state)
  holds = so_far and first.holds
  if first_word(first.rest) != "and" { return Truth { holds, rest: first.rest } }
  guard(holds, past(first.rest, "and"), names, state)
}

// clause = "true" | chain
pub spec fn clause(text: [u8], names: [Text], state: State) -> Truth? {
  claim if result is some(truth) { truth.rest.size <= text.size }

  if first_word(text) == "true" { return Truth { holds: true, rest: past(text, "true") } }
  chain(text, names, state)
}

// chain = sum sign sum { sign sum }
//
// "==" has to be its chain's only sign, since C would compare the truth of another with it.
pub spec fn chain(text: [u8], names: [Text], state: State) -> Truth? {
  left = try sum(text, names, state)
  if first_sign(left.rest) is none { return none }
  more_links(true, left, names, state, is_first: true)
}

pub spec fn more_links(
  so_far: Bool,
  left: Amount,
  names: [Text],
  state: State,
  is_first: Bool,
) -> Truth? {
  decreases left.rest.size
  claim if result is some(truth) { truth.rest.size <= left.rest.size }

  sign = first_sign(left.rest) else return Truth { holds: so_far, rest: left.rest }
  right = try sum(past(left.rest, sign), names, state)
  if sign == "==" and not (is_first and first_sign(right.rest) is none) { return none }
  holds = so_far and is_related(left.value, sign, right.value)
  more_links(holds, right, names, state, is_first: false)
}

pub spec fn first_sign(text: [u8]) -> [u8]? {
  claim if result is some(sign) { 0 < sign.size <= text.size }

  if text.starts_with("<=") { return "<=".bytes }
  if text.starts_with(">=") { return ">=".bytes }
  if text.starts_with("==") { return "==".bytes }
  if text.first() is some('<' | '=' | '>') { text[..1] } else { none }
}

pub spec fn is_related(left: Int, sign: [u8], right: Int) -> Bool {
  sign.has(if left < right { '<' } else if left > right { '>' } else { '=' })
}

// The values that an update leaves in the variables, and the text that follows it.
pub spec data Change { values: List<Int>, rest: List<u8> }

// update = "skip" | assignments
pub spec fn update(text: [u8], names: [Text], state: State) -> Change? {
  claim if result is some(change) { change.rest.size <= text.size }

  unchanged = range_list(0, names.size).map(at => state.at(at))
  if first_word(text) == "skip" {
    return Change { values: unchanged, rest: past(text, "skip") }
  }

  assignments(unchanged, [], text, names, state)
}

// assignments = name "'" "=" sum [ "," assignments ]
//
// The mark touches its name, no name comes twice, and every sum is of the values before the update.
pub spec fn assignments(
  so_far: [Int],
  assigned: [Int],
  text: [u8],
  names: [Text],
  state: State,
) -> Change? {
  decreases text.size
  claim if result is some(change) { change.rest.size <= text.size }

  name = first_word(text)
  target = try position(name, names)
  if assigned.has(target) or target >= so_far.size { return none }
  right = try sum(try past_symbol(try past_symbol(text[name.size..], "'"), "="), names, state)
  values = so_far.with_item_at(target, right.value)
  if not right.rest.starts_with(",") { return Change { values, rest: right.rest } }
  assignments(values, assigned + [target], past(right.rest, ","), names, state)
}

// The names that are declared, and the text that follows them.
pub spec data Declaration { names: List<List<u8>>, rest: List<u8> }

// declaration = name [ "," declaration ]
pub spec fn declaration(so_far: [List<u8>], text: [u8]) -> Declaration? {
  decreases text.size

  name = first_word(text)
  if not is_name(name) or is_keyword(name) or so_far.has(name) { return none }
  rest = past(text, name)
  if not rest.starts_with(",") { return Declaration { names: so_far + [name], rest } }
  declaration(so_far + [name], past(rest, ","))
}

spec fn is_keyword(word: [u8]) -> Bool {
  word == "variables"
    or word == "while"
    or word == "when"
    or word == "and"
    or word == "or"
    or word == "true"
    or word == "skip"
}

// Whether a branch can run in a state, and the state that it would lead to.
pub spec data Move { can_run: Bool, after: State }

// A branch's move, and the text that follows it.
pub spec data Choice { move: Move, rest: List<u8> }

// branch = "when" guard ":" update
//
// `is_allowed` says whether the `while` line holds.
pub spec fn branch(is_allowed: Bool, text: [u8], names: [Text], state: State) -> Choice? {
  claim if result is some(choice) { choice.rest.size < text.size }

  if first_word(text) != "when" { return none }
  condition = try guard(true, past(text, "when"), names, state)
  change = try update(try past_symbol(condition.rest, ":"), names, state)
  move = Move { can_run: is_allowed and condition.holds, after: State { values: change.values } }
  Choice { move, rest: change.rest }
}

// branches = branch [ branches ], to the end of the text
pub spec fn branches(
  so_far: [Move],
  is_allowed: Bool,
  text: [u8],
  names: [Text],
  state: State,
) -> [Move]? {
  decreases text.size

  first = try branch(is_allowed, text, names, state)
  moves = so_far + [first.move]
  if first.rest.is_empty() { moves } else { branches(moves, is_allowed, first.rest, names, state) }
}

// body = [ "while" guard ] branches
pub spec fn body(text: [u8], names: [Text], state: State) -> [Move]? {
  if first_word(text) != "while" { return branches([], true, text, names, state) }
  condition = try guard(true, past(text, "while"), names, state)
  branches([], condition.holds, condition.rest, names, state)
}

pub spec fn move_of(parsed: Branch, state: State) -> Move {
  Move { can_run: parsed.can_run(state), after: parsed.after(state) }
}

pub spec fn moves_of(parsed: [Branch], state: State) -> [Move] {
  parsed.map(each => move_of(each, state))
}

// A `#` comes before this position, on its line.
pub spec fn is_in_comment(whole_text: [u8], at: Int) -> Bool {
  decreases at

  0 < at <= whole_text.size
    and whole_text[at - 1] != '\n'
    and (whole_text[at - 1] == '#' or is_in_comment(whole_text, at - 1))
}

// What starts here could make a person see another loop than the one that the grammar gives.
pub spec fn misleads_at(whole_text: [u8], at: Int) -> Bool {
  if is_in_comment(whole_text, at) {
    is_control_at(whole_text, at)
  } else {
    differs_in_c_at(whole_text, at)
  }
}

// U+0000 to U+001F, or U+007F to U+009F, but for a tab or a line break. A terminal may act on it.
spec fn is_control_at(whole_text: [u8], at: Int) -> Bool {
  match (whole_text.get(at), whole_text.get(at + 1)) {
    (some('\t'..='\r'), _) | (some(0xc2), some(0x85)) => false
    (some(0x00..=0x1f | 0x7f), _) | (some(0xc2), some(0x80..=0x9f)) => true
    else => false
  }
}

// In C, `--` counts down and 010 is eight. The 0 in x01 or 1.05 doesn't start a number.
spec fn differs_in_c_at(whole_text: [u8], at: Int) -> Bool {
  match (whole_text.get(at), whole_text.get(at + 1)) {
    (some('-'), some('-')) => true
    (some('0'), some('0'..='9')) =>
      not (whole_text.get(at - 1) is some(before) and (word_bytes.has(before) or before == '.'))
    else => false
  }
}

// loop = "variables" declaration body
//
// The whole text follows the format, and the loop has its variables and branches, in their order.
// In every state, each branch can run just when the text says, and leads where the text says.
// Nothing in the text misleads.
pub spec fn describes(whole_text: [u8], subject: Loop) -> Bool {
  text = from_token(whole_text)
  first_word(text) == "variables"
    and (every at in 0..whole_text.size { not misleads_at(whole_text, at) })
    and declaration([], past(text, "variables")) is some(declared)
    and declared.names == subject.variables.map(name => name.bytes)
    and every state: State {
      body(declared.rest, subject.variables, state) == moves_of(subject.branches, state)
    }
}
