// Uses Farkas' lemma to solve for a score, with an expression for each branch, that one of some
// pairs lowers and none raises.
import big { Integer }
import random
import ./budgets { PairBudget }
import ./cones { Cone, Sum }
import ./division { common_divisor, floor_div }
import ./linear { Linear, whole }
import ./pairs { Pair, Score }

// A branch's unknowns are its coefficient for each variable, and then its constant.
type Program { width: Size, cone: Cone = Cone(), unknowns: Map<Int, List<Int>> = Map() }

// As in the search for shared scores, a pair is only added when an answer fails on it.
pub fn find(width: Size, group: [Pair], edit budget: PairBudget) -> Score? {
  var rng = random.new(0), obstacles = Program { width }, unchecked = Deque<Int>()
  for at in rng.sample(List.filled_by(group.size, at => at), group.size) { unchecked.push_back(at) }
  for lowering in rarest_first(group) {
    budget.charge(2 * obstacles.cone.term_count())
    var trial = copy obstacles
    trial.require_fall(group[lowering], edit budget)
    while trial.solve(edit budget) is some(score) {
      raising = take_raising(edit unchecked, group, score, edit budget) else return score
      _ = trial.forbid_rise(group[raising], edit budget)
      _ = obstacles.forbid_rise(group[raising], edit budget)
    }
  }

  none
}

// The positions of the pairs, in the order to try them. Most of a program's pairs only test its
// program counter, and it takes one that tests something else to bound a score.
fn rarest_first(group: [Pair]) -> List<Int> {
  var counts = Map<List<Integer>, Int>()
  for pair in group {
    for condition in pair.guard { counts.increment(condition.coefficients) }
  }

  rarities =
    group.map(pair => pair.guard.map(each => counts[each.coefficients]).min() else Int.max_value())
  List.filled_by(group.size, at => at).sorted_by(at => rarities[at])
}

// Removes the position of a pair that raises the score. Those that pass go to the back of the line.
fn take_raising(
  edit positions: Deque<Int>,
  group: [Pair],
  score: Score,
  edit budget: PairBudget,
) -> Int? {
  for _ in 0..positions.size {
    at = try positions.pop_front()
    if not group[at].drops_by(score, 0, edit budget) { return at }
    positions.push_back(at)
  }

  none
}

fn Program.require_fall(edit self, pair: Pair, edit budget: PairBudget) {
  least_drop = @forbid_rise(pair, edit budget)

  // Any bound will do, since a constant can lift it.
  slope = @expression_of(pair.first)[..@width]
  @equate(slope, pair.guard, edit budget)
  @cone.require_positive(least_drop, edit budget)
}

// Returns an unknown that the score falls by at least.
fn Program.forbid_rise(edit self, pair: Pair, edit budget: PairBudget) -> Int {
  var drop = @expression_of(pair.first)
  for at, unknown in @unknowns_of(pair.second) {
    drop[at].add(unknown, whole(-1))
    if at < @width { @subtract(edit drop, unknown, pair.changes[at]) }
  }

  least_drop = @cone.new_unsigned()
  drop[@width].add(least_drop, whole(-1))
  @equate(drop, pair.guard, edit budget)
  least_drop
}

// Says that the quantity is a sum of multiples of the conditions, none negative.
fn Program.equate(
  edit self,
  take quantity: List<Sum>,
  conditions: [Linear],
  edit budget: PairBudget,
) {
  for condition in conditions {
    if condition.is_constant() { continue }
    multiple = @cone.new_unsigned()
    @subtract(edit quantity, multiple, condition)
  }

  for sum in take quantity { @cone.require_zero(sum, edit budget) }
}

// A quantity has a Sum for each variable's coefficient, and one for its constant if that matters.
fn Program.subtract(self, edit quantity: [Sum], multiple: Int, expression: Linear) {
  for at, factor in expression.coefficients { quantity[at].add(multiple, factor.neg()) }
  if quantity.size > @width { quantity[@width].add(multiple, expression.constant.neg()) }
}

fn Program.unknowns_of(edit self, branch: Int) -> List<Int> {
  if not @unknowns.has(branch) {
    @unknowns[branch] = List.filled_by(@width + 1, _ => @cone.new_signed())
  }

  @unknowns[branch]
}

fn Program.expression_of(edit self, branch: Int) -> List<Sum> {
  @unknowns_of(branch).map(unknown => {
    var sum = Sum()
    sum.add(unknown, whole(1))
    sum
  })
}

fn Program.solve(edit self, edit budget: PairBudget) -> Score? {
  values = try @cone.solve(edit budget)
  var divisor = whole(0), score = Score {}
  for _, own in @unknowns {
    divisor = common_divisor(divisor, own.map(unknown => values[unknown]))
  }

  for branch, own in @unknowns {
    budget.charge(own.sum(unknown => 2 * budgets.weight(values[unknown])))
    numbers = own.map(unknown => floor_div(values[unknown], divisor))
    score.of_branch[branch] = Linear { coefficients: numbers[..@width], constant: numbers[@width] }
  }

  score
}
