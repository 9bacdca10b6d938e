// Reads a loop. README.md describes the format.
import scan { Scanner }
import ./grammar { Change, Truth }
import ./linear { Linear, State, whole }
import ./loops { Branch, Loop, all_hold }
import ./misleading
import ./syntax { read_expression }
import ./tokens {
  eat_keyword, eat_token, expect_keyword, expect_token, next_byte, next_offset, unread,
}

const keywords: List<Text> = ["variables", "while", "when", "and", "or", "true", "skip"]

// A symbol comes before any other that it begins with, since they're tried in order.
table Comparison | symbol: Str {
  at_most        | "<="
  less           | "<"
  at_least       | ">="
  greater        | ">"
  doubled_equal  | "=="
  equal          | "="
}

pub fn parse(text: Str) -> Loop {
  claim if succeeds { grammar.describes(text, result) }

  misleading.refuse_in_loop(text)
  var input = tokens.scanner(text)
  variables = read_variables(edit input)
  spec body = unread(input)
  shared_guard = if eat_keyword(edit input, "while") {
    read_guard(edit input, variables)
  } else {
    []
  }

  var branches = List<Branch>()
  loop {
    invariant every state: State {
      grammar.body(body, variables, state) == grammar.branches(
        grammar.moves_of(branches, state),
        all_hold(shared_guard, state),
        unread(input),
        variables,
        state,
      )
    }

    spec earlier = branches
    branches.push(read_branch(edit input, variables, shared_guard))
    prove every state: State {
      grammar.moves_of(branches, state)
        == grammar.moves_of(earlier, state) + [grammar.move_of(branches[earlier.size], state)]
    }

    if next_byte(edit input) is none { return Loop { variables, branches } }
  }
}

fn read_variables(edit input: Scanner) -> List<Text> {
  spec declared = grammar.declaration([], grammar.past(unread(old input), "variables"))
  claim if succeeds {
    grammar.first_word(unread(old input)) == "variables"
      and declared
        == grammar.Declaration { names: result.map(name => name.bytes), rest: unread(input) }
  }

  expect_keyword(edit input, "variables")
  var variables = List<Text>()
  loop {
    invariant declared == grammar.declaration(variables.map(each => each.bytes), unread(input))

    start = next_offset(edit input)
    name = tokens.read_name(edit input)
    if keywords.has(name) { fail input.error_at(start, "`{name}` can't name a variable") }
    if variables.has(name) { fail input.error_at(start, "`{name}` is declared twice") }
    variables.push(name)
    if not eat_token(edit input, ",") { return variables }
  }
}

fn read_branch(edit input: Scanner, variables: [Text], shared_guard: [Linear]) -> Branch {
  claim if succeeds {
    every state: State {
      grammar.branch(all_hold(shared_guard, state), unread(old input), variables, state)
        == grammar.Choice { move: grammar.move_of(result, state), rest: unread(input) }
    }
  }

  expect_keyword(edit input, "when")
  guard = shared_guard + read_guard(edit input, variables)
  expect_token(edit input, ":")
  Branch { guard, changes: read_update(edit input, variables) }
}

// Conditions that have just been read, in the grammar's terms.
spec fn truth(conditions: [Linear], input: Scanner, state: State) -> Truth {
  Truth { holds: all_hold(conditions, state), rest: unread(input) }
}

fn read_guard(edit input: Scanner, variables: [Text]) -> List<Linear> {
  claim if succeeds {
    every state: State {
      grammar.guard(true, unread(old input), variables, state) == truth(result, input, state)
    }
  }

  var guard = List<Linear>()
  loop {
    invariant every state: State {
      grammar.guard(true, unread(old input), variables, state)
        == grammar.guard(all_hold(guard, state), unread(input), variables, state)
    }

    if not eat_keyword(edit input, "true") { guard.append(read_chain(edit input, variables)) }
    start = next_offset(edit input)
    if eat_keyword(edit input, "or") {
      fail input.error_at(start, "in place of `or`, write a branch for each case")
    }

    if not eat_keyword(edit input, "and") { return guard }
  }
}

// Reads one comparison, or a chain such as 0 <= i < n.
fn read_chain(edit input: Scanner, variables: [Text]) -> List<Linear> {
  claim if succeeds {
    every state: State {
      grammar.chain(unread(old input), variables, state) == truth(result, input, state)
    }
  }

  var conditions = List<Linear>(), left = read_expression(edit input, variables)
  while read_comparison(edit input) is some(comparison) {
    invariant every state: State {
      grammar.chain(unread(old input), variables, state)
        == if conditions.is_empty() and grammar.first_sign(unread(input)) is none {
          none
        } else {
          grammar.more_links(
            all_hold(conditions, state),
            syntax.amount(left, input, state),
            variables,
            state,
            is_first: conditions.is_empty(),
          )
        }
    }

    sign_end = input.offset()
    right = read_expression(edit input, variables)
    is_chain = next_byte(edit input) is some('<' | '=' | '>') or not conditions.is_empty()
    if is_chain and comparison == :doubled_equal {
      fail input.error_at(
        sign_end - comparison.symbol.size,
        "`==` can't be in a chain: write `=`, or join the comparisons with `and`",
      )
    }

    conditions.append(conditions_for(left, comparison, right))
    left = right
  }

  if conditions.is_empty() { fail input.error("expected <, <=, =, >= or >") }
  conditions
}

fn read_comparison(edit input: Scanner) -> Comparison? {
  spec text = unread(old input)
  claim if succeeds {
    if result is some(found) {
      grammar.first_sign(text) == found.symbol.bytes
        and unread(input) == grammar.past(text, found.symbol)
    } else {
      grammar.first_sign(text) is none and unread(input) == text
    }
  }

  start = next_offset(edit input)
  if eat_token(edit input, "!=") {
    fail input.error_at(start, "in place of `!=`, write one branch with < and one with >")
  }

  for comparison in Comparison.all {
    if eat_token(edit input, comparison.symbol) { return comparison }
  }

  none
}

spec fn compares(left: Int, comparison: Comparison, right: Int) -> Bool {
  match comparison {
    :at_most => left <= right
    :less => left < right
    :at_least => left >= right
    :greater => left > right
    :equal | :doubled_equal => left == right
  }
}

// Turns a comparison into expressions that are at least 0 exactly when it's true.
fn conditions_for(left: Linear, comparison: Comparison, right: Linear) -> List<Linear> {
  claim every state: State {
    all_hold(result, state) == compares(left.value(state), comparison, right.value(state))
  }

  one = linear.constant(whole(1))
  match comparison {
    :at_most => [right.minus(left)]
    :less => [right.minus(left).minus(one)]
    :at_least => [left.minus(right)]
    :greater => [left.minus(right).minus(one)]
    :equal | :doubled_equal => [left.minus(right), right.minus(left)]
  }
}

// Returns what's added to each variable, which is 0 for one that isn't mentioned.
fn read_update(edit input: Scanner, variables: [Text]) -> List<Linear> {
  claim if succeeds {
    every state: State {
      grammar.update(unread(old input), variables, state)
        == Change { values: linear.moved(result, state).values, rest: unread(input) }
    }
  }

  var changes = List.filled(variables.size, linear.zero()), updated = Set<Int>()
  if eat_keyword(edit input, "skip") { return changes }
  loop {
    invariant changes.size == variables.size
    invariant every state: State {
      grammar.update(unread(old input), variables, state) == grammar.assignments(
        linear.moved(changes, state).values,
        updated.keys(),
        unread(input),
        variables,
        state,
      )
    }

    start = next_offset(edit input)
    target = tokens.read_known_name(edit input, variables)
    name = variables[target]
    if updated.has(target) { fail input.error_at(start, "`{name}` is updated twice") }
    spec assigned = updated.keys()
    prove not assigned.has(target)
    updated.add(target)
    prove updated.keys() == assigned + [target]
    if not (input.eat("'") and eat_token(edit input, "=")) {
      fail input.error_at(start, "expected an update, as in {name}' = {name} + 1")
    }

    spec earlier = changes
    expression = read_expression(edit input, variables)
    changes[target] = expression.minus(linear.variable(target))
    prove every state: State {
      linear.moved(changes, state).values
        == linear.moved(earlier, state).values.with_item_at(target, expression.value(state))
    }

    if not eat_token(edit input, ",") { return changes }
  }
}
