// A pass by one branch that another can follow, and what a score does in it.
import ./budgets { PairBudget }
import ./certificates { Equation }
import ./farkas
import ./linear { Linear }

// The positions of the two branches, and the pass itself. Its guard has the conditions of both, and
// what rounding adds to those. Some fractions meet it.
pub data Pair { first: Size, second: Size, guard: List<Linear>, changes: Frozen<List<Linear>> }

// An expression for each of some branches, by its position. It's 0 for the others.
pub data Score { of_branch: Map<Int, Linear> = Map() }

pub fn Score.at(self, branch: Int) -> Linear { @of_branch.get(branch) else linear.zero() }

pub fn Pair.drop_in(self, score: Score, edit budget: PairBudget) -> Linear {
  (before, after) = (score.at(@first), score.at(@second))
  budget.charge_for_substituting([after], @changes)
  before.drop_to(after, @changes)
}

pub fn Pair.drops_by(self, score: Score, least: u8, edit budget: PairBudget) -> Bool {
  drop = @drop_in(score, edit budget)
  if drop.is_constant() { return drop.constant.compare(linear.whole(least)) >= 0 }
  budget.charge_for_bounding(@guard, drop)
  farkas.show_at_least(@guard, drop, least) is not none
}

// If the score falls in this pair and is bounded there, returns the equation for that bound.
pub fn Pair.falling_bound(self, score: Score, edit budget: PairBudget) -> Equation? {
  if not @drops_by(score, 1, edit budget) { return none }
  before = score.at(@first)
  budget.charge_for_bounding(@guard, before)
  farkas.best_bound(@guard, before, 0)
}

// The branches that begin these pairs, once each.
pub fn branches_of(group: [Pair]) -> List<Int> { Set.of(group.map(pair => Int(pair.first))).keys() }
