// Farkas' lemma: conditions that can hold imply that a quantity is at least 0 exactly when it's a
// sum of multiples of them and a constant, none negative. Matching the two sides variable by
// variable gives linear equations in the multiples, and in the quantity's own coefficients if those
// are unknown too.
import big { Integer }
import ./certificates { Equation }
import ./division { floor_div, rounded }
import ./linear { Linear, whole }
import ./loops { Branch }
import ./parts { Catalog, Part }
import ./simplex

// A linear program that's being built. Its unknowns are fractions that are at least 0.
type Program { costs: List<u8> = [], conditions: List<Linear> = [] }

// An expression in the loop's variables, whose numbers are expressions in a Program's unknowns.
type Template { coefficients: List<Linear>, constant: Linear }

fn Program.new_unknown(edit self, cost: u8) -> Linear {
  @costs.push(cost)
  linear.variable(@costs.size - 1)
}

// The sum of `unknowns[i] * expressions[i]`.
fn weighted_sum(unknowns: [Linear], expressions: [Linear], width: Size) -> Template {
  var total = Template { coefficients: List.filled(width, linear.zero()), constant: linear.zero() }
  for at, expression in expressions {
    total.constant = total.constant.plus_multiple(expression.constant, unknowns[at])
    for variable, factor in expression.coefficients {
      if factor.is_zero() { continue }
      total.coefficients[variable] =
        total.coefficients[variable].plus_multiple(factor, unknowns[at])
    }
  }

  total
}

// Adds an unknown multiple of each condition, and equations that give their sum the same
// coefficients as the quantity. Returns the constant that's left over, which bounds the quantity.
fn Program.bound_below(edit self, conditions: [Linear], quantity: Template) -> Linear {
  first = @costs.size
  @costs.grow_by(conditions.size, 0)
  for at, coefficient in quantity.coefficients {
    difference = coefficient.minus(sum_from(first, conditions.map(each => each.coefficient(at))))
    @conditions.extend([difference, difference.times(whole(-1))])
  }

  quantity.constant.minus(sum_from(first, conditions.map(each => each.constant)))
}

// The sum of the unknowns from position `first` on, each times its own factor.
fn sum_from(first: Size, factors: [Integer]) -> Linear {
  last = factors.find_last_where(factor => not factor.is_zero()) else return linear.zero()
  Linear { coefficients: List.filled(first, whole(0)) + factors[..last + 1], constant: whole(0) }
}

// Returns an equation that bounds the quantity by `least`, or else as near to that as any can.
// Returns none if the conditions let the quantity fall without limit.
pub fn best_bound(conditions: [Linear], quantity: Linear, least: u8) -> Equation? {
  width =
    max(quantity.coefficients.size, conditions.map(each => each.coefficients.size).max() else 0)
  var program = Program {}
  known = weighted_sum([linear.constant(whole(1))], [quantity], width)
  bound = program.bound_below(conditions, known)
  missing = program.new_unknown(1)
  program.conditions.push(bound.plus(missing).minus(linear.constant(whole(least))))

  found = try simplex.minimize(program.costs, program.conditions)
  multiples = Linear { coefficients: found.numerators[..conditions.size], constant: whole(0) }
  left_over = quantity.times(found.denominator).minus(multiples.substitute(conditions))
  Equation { scale: found.denominator, sum: Linear { ..multiples, constant: left_over.constant } }
}

// The least whole number that the equation allows its quantity to be.
fn least_value(equation: Equation) -> Integer {
  floor_div(equation.sum.constant.neg(), equation.scale).neg()
}

// The least constant, not negative, that lifts a score to at least 0 under each of these bounds.
pub fn lift_for(bounds: [Equation]) -> Linear {
  var lift = whole(0)
  for bound in bounds {
    needed = least_value(bound).neg()
    if needed.compare(lift) > 0 { lift = needed }
  }

  linear.constant(lift)
}

pub fn show_at_least(conditions: [Linear], quantity: Linear, least: u8) -> Equation? {
  equation = try best_bound(conditions, quantity, least)
  if least_value(equation).compare(whole(least)) >= 0 { equation } else { none }
}

// Solves for a score that's bounded below and falls in each `lowering` branch, and doesn't rise in
// any of the `others`. It prefers small coefficients, and leaves the constant at 0. The lemma only
// finds every such score if each guard can hold.
pub fn find_score(width: Size, lowering: [Branch], others: [Branch]) -> Linear? {
  var program = Program {}
  coefficients = List.filled_by(width, _ => program.new_coefficient())
  score = Template { coefficients, constant: linear.zero() }
  for branch in lowering {
    // Any bound will do, since a constant can lift it.
    _ = program.bound_below(branch.guard, score)
    program.require_drop(score, branch, 1)
  }

  for branch in others { program.require_drop(score, branch, 0) }

  program.cheapest_score(coefficients)
}

// A coefficient may be negative, so it's the difference of two unknowns.
fn Program.new_coefficient(edit self) -> Linear {
  positive_part = @new_unknown(1)
  positive_part.minus(@new_unknown(1))
}

fn Program.cheapest_score(self, coefficients: [Linear]) -> Linear? {
  found = try simplex.minimize(@costs, @conditions)
  numbers = coefficients.map(each => each.evaluate(found.numerators))
  rounded(Linear { coefficients: numbers, constant: whole(0) })
}

fn Program.require_drop(edit self, score: Template, branch: Branch, least: u8) {
  width = score.coefficients.size
  falls = branch.changes.map(change => change.times(whole(-1)))
  bound = @bound_below(branch.guard, weighted_sum(score.coefficients, falls, width))
  @conditions.push(bound.minus(linear.constant(whole(least))))
}

// Does as `find_score` does for the branches at these positions, though it may break a tie another
// way. That has equations for every variable in every branch, and this for each part once.
pub fn find_score_by_parts(
  width: Size,
  catalog: Catalog,
  lowering: [Int],
  others: [Int],
) -> Linear? {
  var program = Program {}
  score = List.filled_by(width, variable => {
    is_guarded = lowering.all(at => catalog.outlines[at].guarded.has(variable))
    if is_guarded { program.new_coefficient() } else { linear.zero() }
  })

  for part in Set.of(lowering.flat_map(at => catalog.outlines[at].bound_parts)) {
    _ = program.bound_part(catalog.parts.key_at(part), score)
  }

  // The multiples that give a part its best bound do so in every branch that has it.
  var bounds = Map<Int, Linear>()
  for count, at in lowering + others {
    outline = catalog.outlines[at]
    least = if count < lowering.size { 1 } else { 0 }
    var surplus = outline.steady_drop.substitute(score).minus(linear.constant(whole(least)))
    for part in outline.drop_parts {
      surplus = surplus.plus(
        bounds.get_or_insert_by(part, () => program.bound_part(catalog.parts.key_at(part), score))
      )
    }

    program.conditions.push(surplus)
  }

  program.cheapest_score(score)
}

fn Program.bound_part(edit self, part: Part, score: [Linear]) -> Linear {
  coefficients = part.slopes.map(slope => slope.substitute(score))
  if coefficients.all(each => each.is_constant()) { return linear.zero() }
  @bound_below(part.conditions, Template { coefficients, constant: linear.zero() })
}
