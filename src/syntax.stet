// Reads and writes the linear expressions that loops and certificates are made of.
import big { Integer }
import scan { Scanner }
import system
import ./linear { Linear, whole }

const digits = ascii_set("0123456789")
const name_bytes = ascii_set_where(c => c is 'a'..='z' | 'A'..='Z' | '0'..='9' | '_')

pub fn scanner(text: Str) -> Scanner {
  check_comments(text)
  scan.new(text, scan.Comments { line: "#" })
}

// A comment runs to the next LF, but some editors also start a new line at these characters. What
// follows one would look like a branch to some readers, and like more comment to others.
fn check_comments(text: Str) {
  var input = scan.new(text)
  while not input.is_at_end() {
    _ = input.eat_until('#')
    _ = input.eat_chars_while(c => c is not '\n'..='\r' | '\u{85}' | '\u{2028}' | '\u{2029}')
    line_end = input.offset()
    if not input.eat_until('\n').is_blank() {
      fail input.error_at(line_end, "a comment's line must end with LF or CR LF")
    }
  }
}

// Where the next token starts, for an error about it.
pub fn next_offset(edit input: Scanner) -> Size {
  _ = input.skip_to_token()
  input.offset()
}

pub fn eat_keyword(edit input: Scanner, keyword: Str) -> Bool {
  input.eat_keyword(keyword, name_bytes)
}

pub fn expect_keyword(edit input: Scanner, keyword: Str) {
  if not eat_keyword(edit input, keyword) { fail input.error("expected `{keyword}`") }
}

pub fn is_at_number(edit input: Scanner) -> Bool {
  input.skip_to_token() is some(byte) and byte.is_digit()
}

pub fn read_name(edit input: Scanner) -> Text {
  if is_at_number(edit input) { fail input.error("expected a name") }
  name = input.eat_word(name_bytes)
  if name.is_empty() { fail input.error("expected a name") }
  name
}

// Reads one of the names, and returns its position among them.
pub fn read_known_name(edit input: Scanner, names: [Text]) -> Size {
  start = next_offset(edit input)
  name = read_name(edit input)
  names.find(name) else fail input.error_at(start, "`{name}` isn't declared")
}

// Reads a whole number with no sign.
pub fn read_number(edit input: Scanner) -> Integer {
  number = Integer.parse_decimal(input.eat_word(digits), system.no_limit)
    else fail input.error("expected a number")
  if input.peek_byte() is some(byte) {
    if byte == '.' { fail input.error("numbers must be whole") }
    if name_bytes.has(byte) { fail input.error("write a product with `*`, as in 2*x") }
  }

  number
}

pub fn read_expression(edit input: Scanner, names: [Text]) -> Linear {
  read_sum(edit input, names) catch TooDeep(_) { fail input.error("too many nested parentheses") }
}

fn read_sum(edit input: Scanner, names: [Text]) -> Linear {
  max_depth 1000  // This keeps a damaged file from overflowing the stack.

  var total = read_product(edit input, names)
  loop {
    if input.eat_token("+") {
      total = total.plus(read_product(edit input, names))
    } else if input.eat_token("-") {
      total = total.minus(read_product(edit input, names))
    } else {
      return total
    }
  }
}

fn read_product(edit input: Scanner, names: [Text]) -> Linear {
  start = next_offset(edit input)
  var product = read_factor(edit input, names)
  while input.eat_token("*") {
    factor = read_factor(edit input, names)
    if factor.is_constant() {
      product = product.times(factor.constant)
    } else if product.is_constant() {
      product = factor.times(product.constant)
    } else {
      fail input.error_at(start, "a product of variables isn't linear")
    }
  }

  if input.skip_to_token() is some('/' | '%') { fail input.error("division isn't linear") }
  product
}

fn read_factor(edit input: Scanner, names: [Text]) -> Linear {
  var sign = 1
  while input.eat_token("-") { sign = -sign }
  read_operand(edit input, names).times(whole(sign))
}

fn read_operand(edit input: Scanner, names: [Text]) -> Linear {
  if input.eat_token("(") {
    inner = read_sum(edit input, names)
    input.expect_token(")")
    return inner
  }

  if is_at_number(edit input) { return linear.constant(read_number(edit input)) }
  if input.peek_byte() is some(byte) and name_bytes.has(byte) {
    return linear.variable(read_known_name(edit input, names))
  }

  fail input.error("expected a number, a name or `(`")
}

// Writes what's added before what's subtracted, as in `n - i` or `9 - i`.
pub fn expression_text(expression: Linear, names: [Text]) -> Text {
  var terms = List<(Bool, Text)>()
  for at, factor in expression.coefficients {
    if not factor.is_zero() {
      terms.push((factor.negative, multiple_text(factor.abs(), names[at])))
    }
  }

  if not expression.constant.is_zero() {
    terms.push((expression.constant.negative, "{expression.constant.abs()}"))
  }

  if terms.is_empty() { return "0" }
  terms.sort_by(((is_subtracted, _)) => is_subtracted)
  var text = ""
  for at, (is_subtracted, term) in terms {
    if at > 0 {
      text.add(if is_subtracted { " - " } else { " + " })
    } else if is_subtracted {
      text.add("-")
    }

    text.add(term)
  }

  text
}

pub fn multiple_text(factor: Integer, name: Str) -> Text {
  if factor == whole(1) { name } else { "{factor}*{name}" }
}
