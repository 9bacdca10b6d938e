// Solves linear equations without constants, in unknowns of which some may not be negative.
//
// This is the dual simplex method again, but for thousands of unknowns of which each equation has
// only a few. So rows keep just the terms that they have, and an equation can be added without
// starting again. An unknown of either sign is solved for once, and then stays out of the pivots.
import big { Integer }
import ./budgets { PairBudget, weight }
import ./division { floor_div, gcd }
import ./linear { whole }

// This unknown stands for the constant 1.
const unit = 0

// A multiple of each of some unknowns. None of the factors is 0.
pub type Sum { factors: Map<Int, Integer> = Map() }

pub fn Sum.new() -> Sum { Sum {} }

pub fn Sum.add(edit self, unknown: Int, factor: Integer) {
  if factor.is_zero() { return }
  edit total = @factors.get_or_insert(unknown, whole(0))
  total = total.add(factor)
  if total.is_zero() { @factors.swap_remove(unknown) }
}

fn Sum.sign(self, unknown: Int) -> Int { @factors.get(unknown)?.sign() else 0 }

// Says that the sum is 0, which gives the value of one of its unknowns.
type Row { unknown: Int, sum: Sum }

// The first three are for an unknown of either sign. Any unknown without a row is 0.
type Role = unused | free | defined(rank: Int) | column | basic(row: Size)

// A definition may use those after it, and its rank is its position plus `first_rank`. Besides its
// own unknown, each of `rows` has only columns and the unit. The cost is the sum of the unknowns
// that can't be negative, up to a positive factor.
pub type Cone {
  roles: List<Role> = [:column],
  definitions: Deque<Row> = Deque(),
  first_rank: Int = 0,
  rows: List<Row> = [],
  cost: Sum = Sum {},
  is_impossible: Bool = false,
}

pub fn Cone.new() -> Cone { Cone {} }

pub fn Cone.new_signed(edit self) -> Int {
  @roles.push(:unused)
  @roles.size - 1
}

pub fn Cone.new_unsigned(edit self) -> Int {
  @cost.add(@roles.size, whole(1))
  @roles.push(:column)
  @roles.size - 1
}

// The work of making a copy.
pub fn Cone.term_count(self) -> Int {
  @roles.size
    + @definitions.map(row => row.sum.factors.size).sum()
    + @rows.sum(row => row.sum.factors.size)
}

// Any multiple of a solution is another, so the unknown may as well be 1. Call this just once.
pub fn Cone.require_positive(edit self, unknown: Int, edit budget: PairBudget) {
  @require_zero(
    Sum { factors: Map.of_pairs([(unknown, whole(1)), (unit, whole(-1))]) },
    edit budget,
  )
}

pub fn Cone.require_zero(edit self, take sum: Sum, edit budget: PairBudget) {
  budget.charge(1 + sum.factors.size)

  // No definition depends on an unused unknown, so its own can go first, and stay short.
  if @find_in(sum, :unused) is some(unknown) {
    for other, _ in sum.factors {
      if @roles[other] is :unused { @roles[other] = :free }
    }

    @first_rank -= 1
    @roles[unknown] = :defined(@first_rank)
    return @definitions.push_front(Row { unknown, sum })
  }

  while @first_definition(sum) is some(at) {
    budget.charge(sum.factors.size / 16)
    sum.eliminate(@definitions[at], edit budget)
  }

  if @find_in(sum, :free) is some(unknown) {
    @roles[unknown] = :defined(@first_rank + @definitions.size)
    return @definitions.push_back(Row { unknown, sum })
  }

  for unknown in sum.factors.keys() {
    if @roles[unknown] is :basic(row) { sum.eliminate(@rows[row], edit budget) }
  }

  if sum.factors.is_empty() { return }
  @rows.push(Row { unknown: unit, sum })
  @pivot(@rows.size - 1, edit budget)
}

fn Cone.find_in(self, sum: Sum, role: Role) -> Int? {
  for unknown, _ in sum.factors {
    if @roles[unknown] == role { return unknown }
  }

  none
}

fn Cone.first_definition(self, sum: Sum) -> Int? {
  var first = @definitions.size
  for unknown, _ in sum.factors {
    if @roles[unknown] is :defined(rank) { first = min(first, rank - @first_rank) }
  }

  if first < @definitions.size { first } else { none }
}

// Returns a whole number for each unknown, or none if no numbers meet the requirements. It follows
// Bland's rule, which always takes the lowest unknown, and so can't go in circles.
pub fn Cone.solve(edit self, edit budget: PairBudget) -> List<Integer>? {
  while not @is_impossible {
    lowest = @rows.filter_map(row => if row.is_negative() { row.unknown } else { none }).min()
      else return @values(edit budget)
    :basic(broken) = replace(edit @roles[lowest], :column) else panic("a row's unknown is basic")
    @pivot(broken, edit budget)
  }

  none
}

fn Row.is_negative(self) -> Bool { @sum.sign(unit) == @sum.sign(@unknown) }

// Solves the row for another unknown, and puts that in everywhere else.
fn Cone.pivot(edit self, row: Size, edit budget: PairBudget) {
  budget.charge(@rows.size)
  unknown = @cheapest_column(@rows[row].sum, edit budget) else {
    @is_impossible = true
    return
  }

  solved = Row { unknown, sum: replace(edit @rows[row].sum, Sum()) }
  for edit other in @rows { other.sum.eliminate(solved, edit budget) }
  @cost.eliminate(solved, edit budget)
  @rows[row] = solved
  @roles[unknown] = :basic(row)
}

// Of the unknowns that can cancel the sum's constant, returns the one that adds the least cost. If
// there's no constant, those of either one sign will do.
fn Cone.cheapest_column(self, sum: Sum, edit budget: PairBudget) -> Int? {
  sign = if sum.factors.has(unit) { -sum.sign(unit) } else { sum.factors.value_at(0).sign() }
  var best: Int? = none
  for unknown, gain in sum.factors {
    if gain.sign() != sign { continue }
    budget.charge(2 * weight(gain))
    if best is some(other) {
      order = sign * @cost_of(unknown).mul(sum.factors[other]).compare(@cost_of(other).mul(gain))
      if order > 0 or (order == 0 and other < unknown) { continue }
    }

    best = unknown
  }

  best
}

fn Cone.cost_of(self, unknown: Int) -> Integer { @cost.factors.get(unknown) else whole(0) }

// Cancels the row's unknown, which scales the sum by some positive factor.
fn Sum.eliminate(edit self, row: Row, edit budget: PairBudget) {
  own = @factors.get(row.unknown) else return
  other = row.sum.factors[row.unknown]
  shared = gcd(own, other)
  scale = floor_div(other.abs(), shared)
  multiple = floor_div(own, shared).mul_int(-other.sign())
  if scale != whole(1) {
    for _, edit factor in @factors {
      factor = factor.mul(scale)
      budget.charge(weight(factor))
    }
  }

  for unknown, factor in row.sum.factors {
    term = factor.mul(multiple)
    budget.charge(2 * weight(term))
    @add(unknown, term)
  }

  @reduce(edit budget)
}

fn Sum.reduce(edit self, edit budget: PairBudget) {
  var divisor = whole(0)
  for _, factor in @factors {
    budget.charge(4 * weight(factor))
    divisor = gcd(divisor, factor)
    if divisor == whole(1) { return }
  }

  for _, edit factor in @factors { factor = floor_div(factor, divisor) }
}

fn Cone.values(self, edit budget: PairBudget) -> List<Integer> {
  var values = List.filled(@roles.size, whole(0))
  values[unit] = whole(1)
  for row in @rows { row.work_out(edit values, edit budget) }
  for at in reverse 0..@definitions.size { @definitions[at].work_out(edit values, edit budget) }
  values
}

// Sets the row's unknown from the others. If it would be a fraction, they're all scaled up.
fn Row.work_out(self, edit values: [Integer], edit budget: PairBudget) {
  var rest = whole(0)
  for unknown, factor in @sum.factors {
    if not values[unknown].is_zero() { rest = rest.add(factor.mul(values[unknown])) }
  }

  budget.charge((1 + @sum.factors.size / 4) * weight(rest))
  if rest.is_zero() { return }
  own = @sum.factors[@unknown]
  shared = gcd(rest, own)
  scale = floor_div(own.abs(), shared)
  if scale != whole(1) {
    for edit value in values {
      value = value.mul(scale)
      budget.charge(weight(value))
    }
  }

  values[@unknown] = floor_div(rest, shared).mul_int(-own.sign())
}
