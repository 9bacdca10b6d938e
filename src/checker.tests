import ./certificates { Lemma }
import ./loop_text

fn expression(constant: Int, coefficients: [Int]) -> Linear {
  Linear { coefficients: coefficients.map(whole), constant: whole(constant) }
}

fn equation(scale: Int, constant: Int, multiples: [Int]) -> Equation {
  Equation { scale: whole(scale), sum: expression(constant, multiples) }
}

const x = linear.variable(0)

test "an equation bounds a quantity, and may round the bound up" {
  conditions = [expression(-1, [2])]  // 2*x - 1 >= 0
  check_at_least(conditions, x, 1, equation(2, 1, [1]))
  expect check_at_least(conditions, x, 2, equation(2, 1, [1])) fails :small_constant
}

test "each way to cheat in an equation is caught" {
  expect check_at_least([x], x, 1, equation(1, 0, [1])) fails :small_constant
  expect check_at_least([x], x, 1, equation(1, 1, [1])) fails :unequal_sides
  expect check_at_least([x], x, 0, equation(1, 0, [2])) fails :unequal_sides
  expect check_at_least([x], x, 0, equation(1, 0, [0, 1])) fails :no_such_condition
  expect check_at_least([], x, 0, equation(0, 0, [])) fails :bad_scale

  minus_x = expression(0, [-1])
  expect check_at_least([x], minus_x, 0, equation(1, 0, [-1])) fails :negative_multiple
  expect check_at_least([x], minus_x, 1, equation(-1, 0, [1])) fails :bad_scale
}

// Says that x falls by 1, and is 1 more than the first condition.
fn counts_down() -> BranchProof {
  descent = Descent { drops: [equation(1, 1, [])], bound: equation(1, 1, [1]) }
  BranchProof { lemmas: [], argument: :lowers(descent) }
}

test "a ranking has to hold for every branch" {
  countdown = "variables x when x > 0: x' = x - 1"
  ranking = Ranking { scores: [x], proofs: [counts_down()] }
  check_ranking(loop_text.parse(countdown), ranking)
  expect check_ranking(loop_text.parse(countdown), Ranking {
    ..ranking,
    scores: [],
  }) fails :in_branch(0, :no_such_score)

  stuck = loop_text.parse("{countdown} when x > 0: skip")
  expect check_ranking(stuck, ranking) fails :wrong_branch_count
  expect check_ranking(stuck, Ranking {
    ..ranking,
    proofs: [counts_down(), counts_down()],
  }) fails :in_branch(1, :bad_equation(:drop(0), :unequal_sides))
}

test "a score that falls forever is rejected" {
  sinking = loop_text.parse("variables x when x < 0: x' = x - 1")
  expect check_ranking(sinking, Ranking { scores: [x], proofs: [counts_down()] }) fails :in_branch(
    0,
    :bad_equation(:score(0), :unequal_sides),
  )
}

test "a lemma is checked before it's used" {
  lemma = Lemma { condition: expression(-1, [1]), equation: equation(2, -1, [1]) }
  never_runs = BranchProof { lemmas: [lemma], argument: :never_runs(equation(1, 1, [0, 1, 2])) }
  ranking = Ranking { scores: [], proofs: [never_runs] }
  check_ranking(loop_text.parse("variables x when 2*x = 1: skip"), ranking)
  expect check_ranking(loop_text.parse("variables x when 2*x = 0: skip"), ranking) fails :in_branch(
    0,
    :bad_equation(:condition(2), :unequal_sides),
  )
}

fn check_counter(start: [Int], passes: [(Size, Int)]) {
  counter = loop_text.parse("variables x when x < 1: x' = x + 1 when x >= 1: x' = 0")
  cycle = Cycle {
    start: start.map(whole),
    passes: passes.map(((branch, value)) => Pass { branch, values: [whole(value)] }),
  }

  verify(counter, :endless(cycle))
}

test "a cycle has to take real passes, and return" {
  check_counter([0], [(0, 1), (1, 0)])
  expect check_counter([0], []) fails :no_passes
  expect check_counter([0], [(0, 1)]) fails :no_return
  expect check_counter([-1], [(0, 0), (0, 1), (1, 0)]) fails :no_return
  expect check_counter([], [(0, 1), (1, 0)]) fails :wrong_value_count
  expect check_counter([0], [(0, 1), (2, 0)]) fails :in_pass(1, :no_such_branch)
  expect check_counter([0], [(1, 0)]) fails :in_pass(0, :guard_fails)
  expect check_counter([0], [(0, 0)]) fails :in_pass(0, :wrong_values)
}
