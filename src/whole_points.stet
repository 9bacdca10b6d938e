// Finds whole numbers that meet linear conditions. Equations are solved exactly, by changing the
// variables as Euclid's algorithm does, and what's left is searched by branch and bound.
import big { Integer }
import ./budgets { WordBudget }
import ./division { floor_div, rounded }
import ./linear { Linear, whole }
import ./simplex

pub type Outcome = found(List<Integer>) | impossible | gave_up

// Conditions on some parameters, and each original variable as an expression in those. Whole
// parameters give whole variables, and the other way around.
type Region { conditions: List<Linear>, variables: List<Linear> }

// Splitting on a variable suits a small region, but can creep along a slanted one for thousands of
// steps. Splitting off a face makes a condition into an equation, which is then solved exactly.
type Split = variable | face

// An unbounded region can be split without end, so each way examines at most `max_regions`.
pub fn find(
  width: Size,
  conditions: [Linear],
  max_regions: Int,
  edit budget: WordBudget,
) -> Outcome {
  outcome = search(Region(width, conditions), :variable, max_regions, edit budget)
  if outcome is not :gave_up { return outcome }
  search(Region(width, conditions), :face, max_regions, edit budget)
}

// Whether the conditions are seen to be impossible without any splitting.
pub fn is_plainly_impossible(width: Size, conditions: [Linear], edit budget: WordBudget) -> Bool {
  search(Region(width, conditions), :variable, 1, edit budget) is :impossible
}

fn Region.new(width: Size, conditions: [Linear]) -> Region {
  Region { conditions, variables: linear.identity(width) }
}

fn search(take start: Region, split: Split, max_regions: Int, edit budget: WordBudget) -> Outcome {
  width = start.variables.size
  var waiting = Deque<Region>()
  waiting.push_back(start)
  for _ in 0..max_regions {
    var region = waiting.pop_front() else break
    if budget.is_spent() { return :gave_up }
    budget.spend_on(region.conditions)
    region.solve_equations()
    point = smallest_fractions(width, region.conditions) else continue

    whole_parts = point.numerators.map(number => floor_div(number, point.denominator))
    fraction = List
        .filled_by(width, at => at)
        .first_where(at => whole_parts[at].mul(point.denominator) != point.numerators[at])
      else return :found(region.variables.map(variable => variable.evaluate(whole_parts)))

    match split {
      :variable => {
        excess = linear.variable(fraction).minus(linear.constant(whole_parts[fraction]))
        (below, above) = region.split_at(excess)
        waiting.push_back(below)
        waiting.push_back(above)
      }
      :face => {
        (face, inside) = region.split_at(region.condition_through(point))
        waiting.push_front(face)  // It has one parameter fewer, so it's soon settled.
        waiting.push_back(inside)
      }
    }
  }

  if waiting.is_empty() { :impossible } else { :gave_up }
}

// The part where the expression is at most 0, and the part where it's at least 1.
fn Region.split_at(self, expression: Linear) -> (Region, Region) {
  (
    Region { ..self, conditions: @conditions + [expression.times(whole(-1))] },
    Region { ..self, conditions: @conditions + [expression.minus(linear.constant(whole(1)))] },
  )
}

// A condition that's exactly 0 at the region's smallest fractions.
fn Region.condition_through(self, point: simplex.Solution) -> Linear {
  @conditions.first_where(condition => point.numerator_of(condition).is_zero())
    else panic("only a condition keeps the smallest fractions from 0")
}

// Unlike the simplex's own, these fractions may be negative.
pub fn smallest_fractions(width: Size, conditions: [Linear]) -> simplex.Solution? {
  signed = List.filled_by(width, at => linear.variable(at).minus(linear.variable(width + at)))
  found = try simplex.minimize(
    List.filled(2 * width, u8(1)),
    conditions.map(each => each.substitute(signed)),
  )
  simplex.Solution { ..found, numerators: signed.map(each => each.evaluate(found.numerators)) }
}

fn Region.solve_equations(edit self) {
  while @tighten() is some(equation) { @eliminate(equation) }
}

// Rounds the conditions, and keeps the strictest of each direction. If two opposite ones leave just
// one value between them, returns an expression that has to be 0.
fn Region.tighten(edit self) -> Linear? {
  var strictest = Map<List<Integer>, Integer>()
  for original in @conditions {
    condition = rounded(original)
    if condition.is_constant() and not condition.constant.negative { continue }
    direction = List.filled_by(@variables.size, at => condition.coefficient(at))
    edit constant = strictest.get_or_insert(direction, condition.constant)
    if condition.constant.compare(constant) < 0 { constant = condition.constant }
  }

  @conditions = strictest.map((coefficients, constant) => Linear { coefficients, constant })
  @conditions.first_where(condition => {
    opposite = condition.coefficients.map(number => number.neg())
    strictest.get(opposite) is some(constant) and constant == condition.constant.neg()
  })
}

// Leaves one parameter fewer. The equation is rounded, so the common divisor of its coefficients is
// 1, and taking remainders by the smallest brings one of them down to 1 or -1.
fn Region.eliminate(edit self, take equation: Linear) {
  loop {
    at = smallest_term(equation)
    smallest = equation.coefficients[at]
    if smallest.abs() == whole(1) { return @shift(at, equation.times(smallest.neg())) }

    var quotients = equation.coefficients.map(number => floor_div(number, smallest).neg())
    quotients[at] = whole(0)
    change = Linear { coefficients: quotients, constant: whole(0) }
    @shift(at, change)
    equation = shifted(equation, at, change)
  }
}

// The position of the smallest coefficient that isn't 0.
fn smallest_term(equation: Linear) -> Size {
  var best: Size? = none
  for at, number in equation.coefficients {
    if number.is_zero() { continue }
    if best is some(other)
        and equation.coefficients[other].magnitude.compare(number.magnitude) <= 0 {
      continue
    }

    best = at
  }

  best else panic("an equation has a variable")
}

fn Region.shift(edit self, parameter: Size, change: Linear) {
  for edit condition in @conditions { condition = shifted(condition, parameter, change) }
  for edit variable in @variables { variable = shifted(variable, parameter, change) }
}

// Replaces the parameter with itself plus `change`.
fn shifted(expression: Linear, parameter: Size, change: Linear) -> Linear {
  expression.plus_multiple(expression.coefficient(parameter), change)
}
