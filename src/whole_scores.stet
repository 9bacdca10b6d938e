// Solves for the scores that Farkas' lemma misses because it allows fractions.
//
// The checker rounds a bound up, so it lets a score rise by less than 1 at a corner of a pair's
// conditions that isn't whole. A multiple of such a score may not do, so this solves for whole
// numbers. It adds a condition on them for each corner or direction where an answer fails.
import big { Integer }
import ./budgets { PairBudget }
import ./division { rounded }
import ./farkas
import ./linear { Linear, whole }
import ./pair_scores
import ./pairs { Pair, Score }
import ./simplex { Solution }
import ./whole_points { smallest_fractions }

// For each of the branches in turn, the unknowns are its coefficients and then its constant.
type Unknowns { width: Size, branches: List<Int> }

// Finds a score that one of the pairs lowers and none raises, given that the lemma found none.
pub fn find(width: Size, group: [Pair], edit budget: PairBudget) -> Score? {
  if is_plainly_hopeless(width, group, edit budget) { return none }
  unknowns = Unknowns { width, branches: pairs.branches_of(group) }
  var obstacles = List<Linear>()
  for lowering in group {
    var conditions = copy obstacles
    while unknowns.solve(conditions, edit budget) is some(score) {
      if not lowering.drops_by(score, 1, edit budget) {
        conditions.push(unknowns.drop_condition(lowering, score, 1, edit budget))
      } else if lowering.falling_bound(score, edit budget) is none {
        direction = lowest(width, lowering.guard, score.at(lowering.first), edit budget)
        conditions.push(unknowns.value_at(lowering.first, direction))
      } else {
        raising =
          group.first_where(pair => not pair.drops_by(score, 0, edit budget)) else return score
        obstacle = unknowns.drop_condition(raising, score, 0, edit budget)
        conditions.push(obstacle)
        obstacles.push(obstacle)
      }
    }
  }

  none
}

// The lemma misses nothing where all the corners are whole, and it's far quicker. So it's tried on
// such a part of each pair.
fn is_plainly_hopeless(width: Size, group: [Pair], edit budget: PairBudget) -> Bool {
  var parts = copy group, is_narrowed = false
  for edit pair in parts {
    if has_whole_corners(width, pair.guard) { continue }
    :found(corner) =
      whole_point(width, pair.guard, budgets.max_regions(1), edit budget) else return false
    pair.guard = pair.guard.map(each => each.minus(linear.constant(each.evaluate(corner))))
    is_narrowed = true
  }

  not is_narrowed or pair_scores.find(width, parts, edit budget) is none
}

// Whether it's plain that rounded conditions have only whole corners. That's so if each bounds one
// variable or the difference of two. So it is too with another that has a variable to itself, with
// a coefficient of 1 or -1, since a change of variables makes it a bound on that one.
pub fn has_whole_corners(width: Size, conditions: [Linear]) -> Bool {
  var slopes = Set<List<Integer>>()
  for condition in conditions.map(each => rounded(each)) {
    slope = List.filled_by(width, at => condition.coefficient(at))
    if not slopes.has(slope.map(number => number.neg())) { slopes.add(slope) }
  }

  loop {
    size = slopes.size
    users = List.filled_by(width, at => slopes.count(slope => not slope[at].is_zero()))
    lone = List.filled_by(width, at => at).filter(at => users[at] == 1)
    slopes.retain(slope => lone.all(at => slope[at].abs() != whole(1)))
    if slopes.size == size { break }
  }

  slopes.all(slope => {
    terms = slope.filter(number => not number.is_zero())
    terms.size <= 1 or (terms.size == 2 and terms[0] == terms[1].neg())
  })
}

fn Unknowns.solve(self, conditions: [Linear], edit budget: PairBudget) -> Score? {
  numbers = try whole_numbers(@branches.size * (@width + 1), conditions, edit budget)
  var score = Score {}
  for at, own in numbers.chunks(@width + 1) {
    score.of_branch[@branches[at]] = Linear { coefficients: own[..@width], constant: own[@width] }
  }

  score
}

fn whole_numbers(count: Size, conditions: [Linear], edit budget: PairBudget) -> List<Integer>? {
  // Usually a multiple of the smallest fractions will do.
  budget.charge(budgets.work_per_word(count, conditions) * count * (1 + conditions.size))
  scaled = (try smallest_fractions(count, conditions)).numerators
  if conditions.all(condition => not condition.evaluate(scaled).negative) { return scaled }

  var max_regions = budgets.max_regions(1)
  loop {
    match whole_point(count, conditions, max_regions, edit budget) {
      :found(numbers) => return numbers
      :impossible => return none
      :gave_up => max_regions *= 2
    }
  }
}

fn whole_point(
  width: Size,
  conditions: [Linear],
  max_regions: Int,
  edit budget: PairBudget,
) -> whole_points.Outcome {
  rate = budgets.work_per_word(width, conditions)
  budget.charge(rate * width * conditions.size)
  budget.lend_as_words(
    rate,
    (edit words) => whole_points.find(width, conditions, max_regions, edit words),
  )
}

// The score drops by less than `least` somewhere in the pair. This asks for enough there.
fn Unknowns.drop_condition(
  self,
  pair: Pair,
  score: Score,
  least: u8,
  edit budget: PairBudget,
) -> Linear {
  found = pair.drop_in(score, edit budget)
  var before = lowest(@width, pair.guard, found, edit budget)

  // A whole point is better, since it rules out the score's multiples too.
  if before.denominator.compare(whole(1)) > 0 {
    failing = pair.guard + [linear.constant(whole(Int(least) - 1)).minus(found)]
    if whole_point(@width, failing, budgets.max_regions(1), edit budget) is :found(numerators) {
      before = Solution { numerators, denominator: whole(1) }
    }
  }

  numerators =
    List.filled_by(@width, at => before.numerators[at].add(before.numerator_of(pair.changes[at])))
  after = Solution { ..before, numerators }
  drop = @value_at(pair.first, before).minus(@value_at(pair.second, after))
  if before.denominator.is_zero() { return drop }

  // It has to be above least - 1.
  drop.minus(linear.constant(before.denominator.mul_int(Int(least) - 1).add_int(1)))
}

// A branch's score at a point, times that point's denominator.
fn Unknowns.value_at(self, branch: Int, point: Solution) -> Linear {
  position = @branches.find(branch) else panic("each branch of a group begins one of its pairs")
  earlier = List.filled(position * (@width + 1), whole(0))
  Linear { coefficients: earlier + point.numerators + [point.denominator], constant: whole(0) }
}

// The point where a quantity is least, given that it gets below 1. If it falls without limit, this
// returns a direction in which it does, with a denominator of 0.
fn lowest(
  width: Size,
  conditions: [Linear],
  quantity: Linear,
  edit budget: PairBudget,
) -> Solution {
  budget.charge_for_bounding(conditions, quantity)
  if farkas.best_bound(conditions, quantity, 1) is some(bound) {
    at_bound = linear.constant(bound.sum.constant).minus(quantity.times(bound.scale))
    return smallest_fractions(width, conditions + [at_bound])
      else panic("the best bound is reached")
  }

  slopes = conditions.map(condition => Linear { ..condition, constant: whole(0) })
  falling = Linear { ..quantity, constant: whole(1) }.times(whole(-1))
  direction = smallest_fractions(width, slopes + [falling]) else panic("there's no bound")
  Solution { ..direction, denominator: whole(0) }
}
