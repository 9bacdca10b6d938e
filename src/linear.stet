// Linear expressions over whole numbers of any size. Variables are known by their positions.
import big { Integer }

// The values of the variables, for claims. These Ints have no limit.
pub spec data State { values: List<Int> }

pub spec fn State.at(self, variable: Int) -> Int {
  if 0 <= variable < @values.size { @values[variable] } else { 0 }
}

pub spec fn state_of(values: [Integer]) -> State {
  State { values: values.map(number => number.value()) }
}

// A constant plus a multiple of each variable. Variables past the end of the list don't appear in
// it, so two Linears may be the same expression without being `==`.
pub data Linear { coefficients: List<Integer>, constant: Integer }

// What the expression is worth in a state. Every claim about a loop rests on this definition.
pub spec fn Linear.value(self, state: State) -> Int {
  @constant.value() + terms_value(@coefficients, state, @coefficients.size)
}

spec fn terms_value(coefficients: [Integer], state: State, count: Int) -> Int {
  decreases count

  if count <= 0 { return 0 }
  terms_value(coefficients, state, count - 1)
    + item_value(coefficients, count - 1) * state.at(count - 1)
}

spec fn item_value(numbers: [Integer], at: Int) -> Int {
  if 0 <= at < numbers.size { numbers[at].value() } else { 0 }
}

// The state in which each variable holds the value of its own expression.
pub spec fn values_of(expressions: [Linear], state: State) -> State {
  State { values: expressions.map(expression => expression.value(state)) }
}

// The state in which each variable has had the value of its own change added to it.
pub spec fn moved(changes: [Linear], state: State) -> State {
  State { values: range_list(0, changes.size).map(at => state.at(at) + changes[at].value(state)) }
}

pub fn whole(number: Int) -> Integer {
  claim result.value() == number

  Integer.from_int(number)
}

pub fn constant(take number: Integer) -> Linear {
  claim every state: State { result.value(state) == (old number).value() }

  Linear { coefficients: [], constant: number }
}

pub fn zero() -> Linear {
  claim every state: State { result.value(state) == 0 }

  constant(whole(0))
}

pub fn variable(position: Size) -> Linear {
  claim every state: State { result.value(state) == state.at(position) }

  Linear { coefficients: List.filled(position, whole(0)) + [whole(1)], constant: whole(0) }
}

// The expressions that leave each of `count` variables as it is.
pub fn identity(count: Size) -> List<Linear> { List.filled_by(count, at => variable(at)) }

pub fn Linear.coefficient(self, position: Size) -> Integer {
  claim result.value() == item_value(@coefficients, position)

  if position < @coefficients.size { @coefficients[position] } else { whole(0) }
}

pub fn Linear.is_constant(self) -> Bool {
  claim if result {
    every state: State { @value(state) == @constant.value() }
  }

  @coefficients.all(coefficient => coefficient.is_zero())
}

// Returns self + factor * other.
pub fn Linear.plus_multiple(self, factor: Integer, other: Linear) -> Linear {
  claim every state: State {
    result.value(state) == @value(state) + factor.value() * other.value(state)
  }

  size = max(@coefficients.size, other.coefficients.size)
  var coefficients = List<Integer>()
  for at in 0..size {
    invariant coefficients.size == at

    coefficients.push(@coefficient(at).add(factor.mul(other.coefficient(at))))
  }

  prove every state: State {
    terms_value(coefficients, state, size)
      == terms_value(@coefficients, state, @coefficients.size)
        + factor.value() * terms_value(other.coefficients, state, other.coefficients.size)
  } by {
    terms_add_up(coefficients, @coefficients, factor.value(), other.coefficients, state, size)

    // Either list may be the shorter one.
    no_terms_past_the_end(@coefficients, state, size)
    no_terms_past_the_end(other.coefficients, state, size)
  }

  Linear { coefficients, constant: @constant.add(factor.mul(other.constant)) }
}

pub fn Linear.plus(self, other: Linear) -> Linear { @plus_multiple(whole(1), other) }

pub fn Linear.minus(self, other: Linear) -> Linear {
  claim every state: State { result.value(state) == @value(state) - other.value(state) }

  @plus_multiple(whole(-1), other)
}

pub fn Linear.times(self, factor: Integer) -> Linear {
  claim every state: State { result.value(state) == factor.value() * @value(state) }

  zero().plus_multiple(factor, self)
}

// Replaces each variable with its expression.
pub fn Linear.substitute(self, expressions: [Linear]) -> Linear {
  require @coefficients.size <= expressions.size
  claim every state: State { result.value(state) == @value(values_of(expressions, state)) }

  var total = constant(@constant)
  for at, factor in @coefficients {
    invariant every state: State {
      total.value(state)
        == @constant.value() + terms_value(@coefficients, values_of(expressions, state), at)
    }

    if not factor.is_zero() { total = total.plus_multiple(factor, expressions[at]) }
  }

  total
}

// How much the expression falls when each variable has its own change added to it.
pub fn Linear.drop_under(self, changes: [Linear]) -> Linear {
  require @coefficients.size <= changes.size
  claim every state: State {
    result.value(state) == @value(state) - @value(moved(changes, state))
  } by {
    terms_move(@coefficients, changes, state, @coefficients.size)
  }

  constant(@constant).minus(@substitute(changes))
}

// The expression before the changes, minus `next` after them.
pub fn Linear.drop_to(self, next: Linear, changes: [Linear]) -> Linear {
  require next.coefficients.size <= changes.size
  claim every state: State {
    result.value(state) == @value(state) - next.value(moved(changes, state))
  }

  drop = next.drop_under(changes)
  if self == next { drop } else { drop.plus(@minus(next)) }
}

pub fn Linear.evaluate(self, values: [Integer]) -> Integer {
  require @coefficients.size <= values.size
  claim result.value() == @value(state_of(values))

  var total = @constant
  for at, factor in @coefficients {
    invariant total.value() == @constant.value() + terms_value(@coefficients, state_of(values), at)

    if not factor.is_zero() { total = total.add(factor.mul(values[at])) }
  }

  total
}

pub proof fn at_least_its_constant(expression: Linear, state: State) {
  require every coefficient in expression.coefficients { coefficient.value() >= 0 }
  require every value in state.values { value >= 0 }
  claim expression.value(state) >= expression.constant.value()
}

proof fn no_terms_past_the_end(coefficients: [Integer], state: State, count: Int) {
  require count >= coefficients.size
  claim terms_value(coefficients, state, count)
    == terms_value(coefficients, state, coefficients.size)
}

proof fn terms_add_up(
  total: [Integer],
  first: [Integer],
  factor: Int,
  second: [Integer],
  state: State,
  count: Int,
) {
  require every at in 0..count {
    item_value(total, at) == item_value(first, at) + factor * item_value(second, at)
  }

  decreases count
  claim terms_value(total, state, count)
    == terms_value(first, state, count) + factor * terms_value(second, state, count)

  if count > 0 { terms_add_up(total, first, factor, second, state, count - 1) }
}

proof fn terms_move(coefficients: [Integer], changes: [Linear], state: State, count: Int) {
  require count <= changes.size
  decreases count
  claim terms_value(coefficients, moved(changes, state), count)
    == terms_value(coefficients, state, count)
      + terms_value(coefficients, values_of(changes, state), count)

  if count > 0 { terms_move(coefficients, changes, state, count - 1) }
}
