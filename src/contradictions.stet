// Works out why some conditions can't all hold, for the pairs that a certificate leaves out. This
// is the checker's own, so it imports none of the solver. The checker still multiplies out whatever
// is found here.
import big { Integer }
import ./certificates { BranchProof, Equation, Lemma }
import ./division { common_divisor }
import ./linear { Linear, whole }

// A sum of multiples of the conditions, and what that comes to in the loop's variables.
type Combination { sum: Linear, total: Linear }

// Returns none only if some fractions meet all the conditions, after each is rounded by itself. So
// it rules out every pair that the solver does.
pub fn find(guard: [Linear]) -> BranchProof? {
  if false_constant(guard) is some(equation) {
    return BranchProof { lemmas: [], argument: :never_runs(equation) }
  }

  lemmas = rounding_lemmas(guard)
  equation = try eliminate(guard + lemmas.map(lemma => lemma.condition))
  BranchProof { lemmas, argument: :never_runs(equation) }
}

// The contradiction in a condition such as -1 >= 0.
pub fn false_constant(guard: [Linear]) -> Equation? {
  at = try guard.find_where(each => each.constant.negative and each.is_constant())
  equation_for(linear.variable(at), guard[at].constant)
}

fn equation_for(sum: Linear, total: Integer) -> Equation {
  Equation { scale: whole(1), sum: Linear { ..sum, constant: total.neg() } }
}

// Farkas' lemma allows fractions, so it's given what rounding adds to each condition, if anything.
pub fn rounding_lemmas(guard: [Linear]) -> List<Lemma> {
  var lemmas = List<Lemma>()
  for at, original in guard {
    scale = common_divisor(whole(0), original.coefficients)
    if scale.compare(whole(1)) <= 0 { continue }
    condition = division.rounded(original)
    remainder = original.constant.sub(scale.mul(condition.constant))
    if remainder.is_zero() { continue }
    sum = linear.variable(at).minus(linear.constant(remainder))
    lemmas.push(Lemma { condition, equation: Equation { scale, sum } })
  }

  lemmas
}

// Each row is a combination of some conditions that are held at 0. It defines its first variable,
// which no later row has. A condition that's then broken is held at 0 too, in place of another if
// need be. Always taking the first of each is Bland's rule, which can't go in circles.
fn eliminate(conditions: [Linear]) -> Equation? {
  var rows = List<Combination>()
  loop {
    at = try first_broken(conditions, rows)
    var broken = Combination { sum: linear.variable(at), total: conditions[at] }
    for row in rows {
      variable = row.first_variable()
      broken.cancel(row, each => each.total.coefficient(variable))
    }

    if not broken.total.is_constant() {
      rows.push(broken)
    } else if broken.sum.coefficients.find_where(multiple => multiple.negative) is some(released) {
      for edit row in rows { row.cancel(broken, each => each.sum.coefficient(released)) }
    } else {
      return equation_for(broken.sum, broken.total.constant)
    }
  }
}

// Finds a condition that's below 0 where each row is 0, and so is each variable that none defines.
fn first_broken(conditions: [Linear], rows: [Combination]) -> Size? {
  width = conditions.map(each => each.coefficients.size).max() else 0
  var numerators = List.filled(width, whole(0)), denominator = whole(1)
  for _, row in reverse rows {
    variable = row.first_variable()
    factor = row.total.coefficients[variable]
    rest = numerator_of(row.total, numerators, denominator)
    if factor.abs() != whole(1) {
      for edit number in numerators { number = number.mul(factor.abs()) }
      denominator = denominator.mul(factor.abs())
    }

    numerators[variable] = rest.mul_int(-factor.sign())
  }

  conditions.find_where(each => numerator_of(each, numerators, denominator).negative)
}

// An expression's value at some fractions, times their denominator.
fn numerator_of(expression: Linear, numerators: [Integer], denominator: Integer) -> Integer {
  expression.evaluate(numerators).add(expression.constant.mul(denominator.sub_int(1)))
}

fn Combination.first_variable(self) -> Size {
  @total.coefficients.find_where(factor => not factor.is_zero()) else panic("a row has a variable")
}

// Makes one coefficient 0, by adding a multiple of `other` to a positive multiple of this.
fn Combination.cancel(edit self, other: Combination, coefficient: fn(Combination) -> Integer) {
  own = coefficient(self)
  if own.is_zero() { return }
  theirs = coefficient(other)
  (scale, multiple) = (theirs.abs(), own.mul_int(-theirs.sign()))
  @sum = @sum.times(scale).plus_multiple(multiple, other.sum)
  @total = @total.times(scale).plus_multiple(multiple, other.total)

  // Without this, the numbers would double in length at each step.
  divisor = common_divisor(whole(0), @sum.coefficients)
  if divisor == whole(1) { return }
  @sum = division.divided(@sum, divisor)
  @total = division.divided(@total, divisor)
}
