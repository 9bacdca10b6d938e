// Finds whole numbers that meet linear conditions. Equations are solved exactly, by changing the
// variables as Euclid's algorithm does, and what's left is searched by branch and bound.
import big { Integer }
import ./budgets { Budget }
import ./division { floor_div, rounded }
import ./linear { Linear, whole }
import ./simplex

pub type Outcome = found(List<Integer>) | impossible | gave_up

// Conditions on some parameters, and each original variable as an expression in those. Whole
// parameters give whole variables, and the other way around.
type Region { conditions: List<Linear>, variables: List<Linear> }

// An unbounded region can be split without end, so this examines at most `max_regions`.
pub fn find(width: Size, conditions: [Linear], max_regions: Int, edit budget: Budget) -> Outcome {
  var waiting = Deque<Region>()
  waiting.push_back(Region { conditions: copy conditions, variables: linear.identity(width) })
  for _ in 0..max_regions {
    var region = waiting.pop_front() else break
    if budget.is_spent() { return :gave_up }
    budget.spend_on(region.conditions)
    region.solve_equations()
    point = smallest_fractions(width, region.conditions) else continue

    whole_parts = point.numerators.map(number => floor_div(number, point.denominator))
    split = List
        .filled_by(width, at => at)
        .first_where(at => whole_parts[at].mul(point.denominator) != point.numerators[at])
      else return :found(region.variables.map(variable => variable.evaluate(whole_parts)))

    above = linear.variable(split).minus(linear.constant(whole_parts[split]))
    for side in [above.times(whole(-1)), above.minus(linear.constant(whole(1)))] {
      waiting.push_back(Region { ..region, conditions: region.conditions + [side] })
    }
  }

  if waiting.is_empty() { :impossible } else { :gave_up }
}

// Unlike the simplex's own, these fractions may be negative.
fn smallest_fractions(width: Size, conditions: [Linear]) -> simplex.Solution? {
  signed = List.filled_by(width, at => linear.variable(at).minus(linear.variable(width + at)))
  found = try simplex.minimize(
    List.filled(2 * width, u8(1)),
    conditions.map(each => each.substitute(signed)),
  )
  simplex.Solution { ..found, numerators: signed.map(each => each.evaluate(found.numerators)) }
}

fn Region.solve_equations(edit self) {
  while @tighten() is some(equation) { @eliminate(equation) }
}

// Rounds the conditions, and keeps the strictest of each direction. If two opposite ones leave just
// one value between them, returns an expression that has to be 0.
fn Region.tighten(edit self) -> Linear? {
  var strictest = Map<List<Integer>, Integer>()
  for original in @conditions {
    condition = rounded(original)
    if condition.is_constant() and not condition.constant.negative { continue }
    direction = List.filled_by(@variables.size, at => condition.coefficient(at))
    edit constant = strictest.get_or_insert(direction, condition.constant)
    if condition.constant.compare(constant) < 0 { constant = condition.constant }
  }

  @conditions = strictest.map((coefficients, constant) => Linear { coefficients, constant })
  @conditions.first_where(condition => {
    opposite = condition.coefficients.map(number => number.neg())
    strictest.get(opposite) is some(constant) and constant == condition.constant.neg()
  })
}

// Leaves one parameter fewer. The equation is rounded, so the common divisor of its coefficients is
// 1, and taking remainders by the smallest brings one of them down to 1 or -1.
fn Region.eliminate(edit self, take equation: Linear) {
  loop {
    at = smallest_term(equation)
    smallest = equation.coefficients[at]
    if smallest.abs() == whole(1) { return @shift(at, equation.times(smallest.neg())) }

    var quotients = equation.coefficients.map(number => floor_div(number, smallest).neg())
    quotients[at] = whole(0)
    change = Linear { coefficients: quotients, constant: whole(0) }
    @shift(at, change)
    equation = shifted(equation, at, change)
  }
}

// The position of the smallest coefficient that isn't 0.
fn smallest_term(equation: Linear) -> Size {
  var best: Size? = none
  for at, number in equation.coefficients {
    if number.is_zero() { continue }
    if best is some(other)
        and equation.coefficients[other].magnitude.compare(number.magnitude) <= 0 {
      continue
    }

    best = at
  }

  best else panic("an equation has a variable")
}

fn Region.shift(edit self, parameter: Size, change: Linear) {
  for edit condition in @conditions { condition = shifted(condition, parameter, change) }
  for edit variable in @variables { variable = shifted(variable, parameter, change) }
}

// Replaces the parameter with itself plus `change`.
fn shifted(expression: Linear, parameter: Size, change: Linear) -> Linear {
  expression.plus_multiple(expression.coefficient(parameter), change)
}
