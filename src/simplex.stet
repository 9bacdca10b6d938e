// Exact linear programming, by the dual simplex method.
//
// No cost is negative, so setting every unknown to 0 is as cheap as can be. Each pivot mends one
// broken condition at the least added cost, until none is broken or one can't be mended.
import big { Integer }
import ./division { common_divisor, floor_div, gcd }
import ./linear { Linear, whole }

// Fractions in their lowest terms, over one positive denominator.
pub data Solution { numerators: List<Integer>, denominator: Integer }

// An expression's value at these fractions, times their denominator.
pub fn Solution.numerator_of(self, expression: Linear) -> Integer {
  Linear { ..expression, constant: expression.constant.mul(@denominator) }.evaluate(@numerators)
}

// `denominator` times the unknown `label` equals the expression, whose variables are the tableau's
// columns. The caller's unknowns have the first labels, and each condition's surplus has one after.
type Row { label: Size, denominator: Integer, expression: Linear }

// The unknowns that label the columns are 0. `cost` is only kept up to a positive factor.
type Tableau { columns: List<Size>, rows: List<Row>, cost: Row }

// Finds the cheapest fractions, one for each cost, that are at least 0 and make every condition at
// least 0. Returns none if there are no such fractions.
pub fn minimize(costs: [u8], conditions: [Linear]) -> Solution? {
  require conditions.all(condition => condition.coefficients.size <= costs.size)

  solve(Tableau(costs, conditions), greedy_pivots: 10 * (costs.size + conditions.size))
}

// Mending the most broken row first is quicker, but can go in circles. So after that many pivots
// this follows Bland's rule, which always takes the lowest label, and can't.
fn solve(take tableau: Tableau, greedy_pivots: Int) -> Solution? {
  var pivots = 0
  while tableau.broken_row(pivots < greedy_pivots) is some(row) {
    tableau.pivot(row, try tableau.cheapest_column(row))
    pivots += 1
  }

  tableau.solution()
}

fn Row.new(label: Size, expression: Linear, width: Size) -> Row {
  coefficients = List.filled_by(width, at => expression.coefficient(at))
  Row {
    label,
    denominator: whole(1),
    expression: Linear { coefficients, constant: expression.constant },
  }
}

fn Tableau.new(costs: [u8], conditions: [Linear]) -> Tableau {
  width = costs.size
  cost = Linear { coefficients: costs.map(each => whole(each)), constant: whole(0) }
  Tableau {
    columns: List.filled_by(width, at => at),
    rows: List.filled_by(conditions.size, at => Row(width + at, conditions[at], width)),
    cost: Row(width + conditions.size, cost, width),
  }
}

fn Tableau.broken_row(self, is_greedy: Bool) -> Size? {
  var best: Size? = none
  for at, row in @rows {
    if not row.expression.constant.negative { continue }
    if best is some(other) {
      is_better = if is_greedy {
        row.is_below(@rows[other])
      } else {
        row.label < @rows[other].label
      }

      if not is_better { continue }
    }

    best = at
  }

  best
}

fn Row.is_below(self, other: Row) -> Bool {
  @expression.constant.mul(other.denominator).compare(other.expression.constant.mul(@denominator))
    < 0
}

// Of the columns that would raise this row, returns the one that adds the least cost in doing so.
fn Tableau.cheapest_column(self, row: Size) -> Size? {
  gains = @rows[row].expression.coefficients
  costs = @cost.expression.coefficients
  var best: Size? = none
  for at, gain in gains {
    if gain.sign() <= 0 { continue }
    if best is some(other) {
      order = costs[at].mul(gains[other]).compare(costs[other].mul(gain))
      if order > 0 or (order == 0 and @columns[other] < @columns[at]) { continue }
    }

    best = at
  }

  best
}

// Solves the row for the column's unknown, and puts that in everywhere else.
fn Tableau.pivot(edit self, row: Size, column: Size) {
  broken = @rows[row]
  var expression = broken.expression.times(whole(-1))
  expression.coefficients[column] = broken.denominator
  solved = Row {
    label: @columns[column],
    denominator: broken.expression.coefficients[column],
    expression,
  }

  @columns[column] = broken.label

  for at, edit other in @rows {
    if at != row { other.replace_column(column, solved) }
  }

  @cost.replace_column(column, solved)
  @rows[row] = solved
}

fn Row.replace_column(edit self, column: Size, solved: Row) {
  if @expression.coefficients[column].is_zero() { return }
  factor = replace(edit @expression.coefficients[column], whole(0))
  if solved.denominator != whole(1) { @change_each(number => number.mul(solved.denominator)) }
  for at, term in solved.expression.coefficients {
    if not term.is_zero() {
      @expression.coefficients[at] = @expression.coefficients[at].add(factor.mul(term))
    }
  }

  @expression.constant = @expression.constant.add(factor.mul(solved.expression.constant))

  divisor = common_divisor(gcd(@denominator, @expression.constant), @expression.coefficients)
  if divisor != whole(1) { @change_each(number => floor_div(number, divisor)) }
}

// Scales both sides of the row. Most of its numbers are 0, and those are skipped.
fn Row.change_each(edit self, scale: fn(Integer) -> Integer) {
  @denominator = scale(@denominator)
  @expression.constant = scale(@expression.constant)
  for edit number in @expression.coefficients {
    if not number.is_zero() { number = scale(number) }
  }
}

fn Tableau.solution(self) -> Solution {
  var denominator = whole(1)
  for row in @rows {
    if row.label >= @columns.size { continue }
    needed = floor_div(row.denominator, gcd(row.denominator, row.expression.constant))
    denominator = denominator.mul(floor_div(needed, gcd(needed, denominator)))
  }

  var numerators = List.filled(@columns.size, whole(0))
  for row in @rows {
    if row.label >= @columns.size { continue }
    numerators[row.label] = floor_div(row.expression.constant.mul(denominator), row.denominator)
  }

  Solution { numerators, denominator }
}
