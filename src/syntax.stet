// Reads and writes the linear expressions that loops and certificates are made of.
import big { Integer }
import scan { Scanner }
import ./grammar { Amount }
import ./linear { Linear, State, whole }
import ./tokens { eat_token, expect_token, next_byte, next_offset, unread }

// An expression that has just been read, in the grammar's terms.
pub spec fn amount(expression: Linear, input: Scanner, state: State) -> Amount {
  Amount { value: expression.value(state), rest: unread(input) }
}

pub fn read_expression(edit input: Scanner, names: [Text]) -> Linear {
  claim if succeeds {
    every state: State {
      grammar.sum(unread(old input), names, state) == amount(result, input, state)
    }
  }

  read_sum(edit input, names) catch TooDeep(_) { fail input.error("too many nested parentheses") }
}

fn read_sum(edit input: Scanner, names: [Text]) -> Linear {
  max_depth 1000  // This keeps a damaged file from overflowing the stack.
  claim if succeeds {
    every state: State {
      grammar.sum(unread(old input), names, state) == amount(result, input, state)
    }
  }

  var total = read_product(edit input, names)
  loop {
    invariant every state: State {
      grammar.sum(unread(old input), names, state)
        == grammar.more_terms(amount(total, input, state), names, state)
    }

    if eat_token(edit input, "+") {
      total = total.plus(read_product(edit input, names))
    } else if eat_token(edit input, "-") {
      total = total.minus(read_product(edit input, names))
    } else {
      return total
    }
  }
}

fn read_product(edit input: Scanner, names: [Text]) -> Linear {
  claim if succeeds {
    every state: State {
      grammar.product(unread(old input), names, state) == amount(result, input, state)
    }
  }

  start = next_offset(edit input)
  var product = read_factor(edit input, names)
  while eat_token(edit input, "*") {
    invariant every state: State {
      grammar.product(unread(old input), names, state)
        == grammar.more_factors(amount(product, input, state), names, state)
    }

    factor = read_factor(edit input, names)
    if factor.is_constant() {
      product = product.times(factor.constant)
    } else if product.is_constant() {
      product = factor.times(product.constant)
    } else {
      fail input.error_at(start, "a product of variables isn't linear")
    }
  }

  if next_byte(edit input) is some('/' | '%') { fail input.error("division isn't linear") }
  product
}

fn read_factor(edit input: Scanner, names: [Text]) -> Linear {
  claim if succeeds {
    every state: State {
      grammar.factor(unread(old input), names, state) == amount(result, input, state)
    }
  }

  var sign = 1
  while eat_token(edit input, "-") {
    invariant every state: State {
      if grammar.factor(unread(input), names, state) is some(inner) {
        grammar.factor(unread(old input), names, state)
          == Amount { ..inner, value: sign * inner.value }
      }
    }

    sign = -sign
  }

  read_operand(edit input, names).times(whole(sign))
}

fn read_operand(edit input: Scanner, names: [Text]) -> Linear {
  claim if succeeds {
    every state: State {
      grammar.operand(unread(old input), names, state) == amount(result, input, state)
    }
  }

  if eat_token(edit input, "(") {
    inner = read_sum(edit input, names)
    expect_token(edit input, ")")
    return inner
  }

  if tokens.is_at_number(edit input) { return linear.constant(tokens.read_number(edit input)) }
  if tokens.is_at_word(edit input) {
    return linear.variable(tokens.read_known_name(edit input, names))
  }

  fail input.error("expected a number, a name or `(`")
}

// Writes what's added before what's subtracted, as in `n - i` or `9 - i`.
pub fn expression_text(expression: Linear, names: [Text]) -> Text {
  var terms = List<(Bool, Text)>()
  for at, factor in expression.coefficients {
    if not factor.is_zero() {
      terms.push((factor.negative, multiple_text(factor.abs(), names[at])))
    }
  }

  if not expression.constant.is_zero() {
    terms.push((expression.constant.negative, "{expression.constant.abs()}"))
  }

  if terms.is_empty() { return "0" }
  terms.sort_by(((is_subtracted, _)) => is_subtracted)
  var text = ""
  for at, (is_subtracted, term) in terms {
    if at > 0 {
      text.add(if is_subtracted { " - " } else { " + " })
    } else if is_subtracted {
      text.add("-")
    }

    text.add(term)
  }

  text
}

pub fn multiple_text(factor: Integer, name: Str) -> Text {
  if factor == whole(1) { name } else { "{factor}*{name}" }
}
