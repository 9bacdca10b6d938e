// Decides whether a certificate is right, by multiplying out its equations. It works out only
// those of the pairs that a certificate leaves out, and imports none of the solver.
import big { Integer }
import ./certificates {
  BranchProof, Certificate, Cycle, Descent, Equation, PairProof, PairRanking, Pass, Ranking,
}
import ./contradictions
import ./linear { Linear, State, state_of, whole }
import ./loops { Branch, Loop, all_hold }

// Why a certificate is rejected. Positions count from 0.
pub type Flaw =
  | wrong_branch_count
  | in_branch(branch: Size, BranchFlaw)
  | uneven_scores
  | missing_pair(first: Size, second: Size)
  | in_pair(first: Size, second: Size, BranchFlaw)
  | wrong_value_count
  | no_passes
  | in_pass(pass: Size, PassFlaw)
  | no_return

pub type BranchFlaw = no_such_score | bad_equation(Quantity, EquationFlaw)

// What stands on the left of an equation.
pub type Quantity = zero | condition(Size) | drop(Size) | score(Size)

pub table EquationFlaw | message: Str {
  bad_scale            | "must multiply its left side by at least 1"
  no_such_condition    | "uses a condition that the branch doesn't have"
  negative_multiple    | "subtracts a condition"
  small_constant       | "has too small a constant"
  unequal_sides        | "has sides that aren't equal"
}

pub table PassFlaw | message: Str {
  no_such_branch   | "takes a branch that the loop doesn't have"
  guard_fails      | "takes a branch whose guard is false"
  wrong_values     | "doesn't give the values that are listed"
}

// In going from one state to the next, the score at `level` falls from at least 0, and no earlier
// one rises. Later scores may do anything. The first state is measured by `scores`, and the second
// by `next_scores`.
pub spec fn descends(
  scores: [Linear],
  next_scores: [Linear],
  level: Int,
  before: State,
  after: State,
) -> Bool {
  0 <= level < scores.size
    and next_scores.size == scores.size
    and scores[level].value(before) >= 0
    and next_scores[level].value(after) < scores[level].value(before)
    and every earlier in 0..level {
      next_scores[earlier].value(after) <= scores[earlier].value(before)
    }
}

// The position of the score that the proof says its branch lowers.
pub spec fn level_of(branch_proof: BranchProof) -> Int {
  match branch_proof.argument {
    :never_runs(_) => -1
    :lowers(descent) => descent.drops.size - 1
  }
}

pub spec fn always_descends(
  branch: Branch,
  scores: [Linear],
  next_scores: [Linear],
  level: Int,
) -> Bool {
  every state: State {
    if branch.can_run(state) {
      descends(scores, next_scores, level, state, branch.after(state))
    }
  }
}

pub spec fn ranks(ranking: Ranking, subject: Loop) -> Bool {
  ranking.proofs.size == subject.branches.size and every at, branch in subject.branches {
    always_descends(branch, ranking.scores, ranking.scores, level_of(ranking.proofs[at]))
  }
}

// Whenever the second branch can follow the first, the first's scores descend to the second's.
pub spec fn pair_descends(subject: Loop, scores: [List<Linear>], first: Int, second: Int) -> Bool {
  0 <= first < scores.size
    and 0 <= second < scores.size
    and scores.size == subject.branches.size
    and every before: State {
      after = subject.branches[first].after(before)
      if subject.branches[first].can_run(before) and subject.branches[second].can_run(after) {
        any level in 0..scores[first].size {
          descends(scores[first], scores[second], level, before, after)
        }
      }
    }
}

pub spec fn ranks_pairs(ranking: PairRanking, subject: Loop) -> Bool {
  ranking.scores.size == subject.branches.size
    and (every own in ranking.scores { own.size == ranking.scores[0].size })
    and every first in 0..subject.branches.size {
      every second in 0..subject.branches.size {
        pair_descends(subject, ranking.scores, first, second)
      }
    }
}

// The cycle's state after some of its passes.
pub spec fn state_in(cycle: Cycle, count: Int) -> State {
  state_of(
    if 1 <= count <= cycle.passes.size { cycle.passes[count - 1].values } else { cycle.start }
  )
}

pub spec fn repeats(cycle: Cycle, subject: Loop) -> Bool {
  cycle.passes.size > 0
    and state_in(cycle, cycle.passes.size) == state_in(cycle, 0)
    and every at in 0..cycle.passes.size {
      subject.can_pass(state_in(cycle, at), state_in(cycle, at + 1))
    }
}

pub spec fn certifies(certificate: Certificate, subject: Loop) -> Bool {
  match certificate {
    :stops(ranking) => ranks(ranking, subject)
    :stops_by_pairs(ranking) => ranks_pairs(ranking, subject)
    :endless(cycle) => repeats(cycle, subject)
  }
}

pub fn verify(subject: Loop, certificate: Certificate) {
  claim if succeeds { certifies(certificate, subject) }

  match certificate {
    :stops(ranking) => check_ranking(subject, ranking)
    :stops_by_pairs(ranking) => check_pair_ranking(subject, ranking)
    :endless(cycle) => check_cycle(subject, cycle)
  }
}

fn check_ranking(subject: Loop, ranking: Ranking) {
  claim if succeeds { ranks(ranking, subject) }

  if ranking.proofs.size != subject.branches.size { fail Flaw.wrong_branch_count }
  for at, branch in subject.branches {
    check_branch(branch, ranking.scores, ranking.scores, ranking.proofs[at]) catch flaw {
      fail Flaw.in_branch(at, flaw)
    }
  }
}

fn check_pair_ranking(subject: Loop, ranking: PairRanking) {
  claim if succeeds { ranks_pairs(ranking, subject) }

  count = subject.branches.size
  PairRanking { scores, proofs, .. } = ranking
  if scores.size != count or scores.any(own => own.size != scores[0].size) {
    fail Flaw.uneven_scores
  }

  check_coverage(subject, ranking)
  for listed in proofs {
    check_pair(subject, scores, listed.first, listed.second, listed.shown)
  }
}

spec fn never_follows(first: Branch, second: Branch) -> Bool {
  every state: State {
    not (first.can_run(state) and second.can_run(first.after(state)))
  }
}

spec fn covers(proofs: [PairProof], subject: Loop, first: Int, second: Int) -> Bool {
  0 <= first < subject.branches.size
    and 0 <= second < subject.branches.size
    and (never_follows(subject.branches[first], subject.branches[second])
      or any listed in proofs { listed.first == first and listed.second == second })
}

fn check_coverage(subject: Loop, ranking: PairRanking) {
  // No pair that can run is left out, whatever the certificate says.
  claim if succeeds {
    every first in 0..subject.branches.size {
      every second in 0..subject.branches.size { covers(ranking.proofs, subject, first, second) }
    }
  }

  var next = 0
  for first, branch in subject.branches {
    for second, follower in subject.branches {
      if ranking.proofs.get(next) is some(listed)
          and listed.first == first
          and listed.second == second {
        next += 1
      } else if not (ranking.others_never_run and is_ruled_out(branch, follower)) {
        fail Flaw.missing_pair(first, second)
      }
    }
  }
}

fn is_ruled_out(first: Branch, second: Branch) -> Bool {
  claim if result { never_follows(first, second) }

  pair = first.leading_to(second)
  shown = contradictions.find(pair.guard) else return false
  check_branch(pair, [], [], shown) catch _ { panic("the checker's own contradiction was wrong") }
  true
}

fn check_pair(
  subject: Loop,
  scores: [List<Linear>],
  first: Size,
  second: Size,
  shown: BranchProof,
) {
  require scores.size == subject.branches.size
  claim if succeeds { pair_descends(subject, scores, first, second) }

  pair = subject.branches[first].leading_to(subject.branches[second])
  check_branch(pair, scores[first], scores[second], shown) catch flaw {
    fail Flaw.in_pair(first, second, flaw)
  }
}

fn check_branch(
  branch: Branch,
  scores: [Linear],
  next_scores: [Linear],
  branch_proof: BranchProof,
) {
  require next_scores.size == scores.size
  claim if succeeds {
    always_descends(branch, scores, next_scores, level_of(branch_proof))
  }

  var conditions = branch.guard
  for lemma in branch_proof.lemmas {
    invariant every state: State {
      if branch.can_run(state) { all_hold(conditions, state) }
    }

    check_at_least(conditions, lemma.condition, 0, lemma.equation) catch flaw {
      fail BranchFlaw.bad_equation(:condition(conditions.size), flaw)
    }

    conditions.push(lemma.condition)
  }

  match branch_proof.argument {
    :never_runs(equation) => check_at_least(conditions, linear.zero(), 1, equation) catch flaw {
      fail BranchFlaw.bad_equation(:zero, flaw)
    }
    :lowers(descent) => check_descent(conditions, branch.changes, scores, next_scores, descent)
  }
}

fn check_descent(
  conditions: [Linear],
  changes: [Linear],
  scores: [Linear],
  next_scores: [Linear],
  descent: Descent,
) {
  require next_scores.size == scores.size
  claim if succeeds {
    every state: State {
      if all_hold(conditions, state) {
        descends(scores, next_scores, descent.drops.size - 1, state, linear.moved(changes, state))
      }
    }
  }

  level = descent.drops.size - 1
  if level < 0 or level >= scores.size { fail BranchFlaw.no_such_score }
  for at, equation in descent.drops {
    invariant every state: State {
      if all_hold(conditions, state) {
        every done in 0..at {
          scores[done].value(state) - next_scores[done].value(linear.moved(changes, state))
            >= if done == level { 1 } else { 0 }
        }
      }
    }

    drop = scores[at].drop_to(next_scores[at], changes)
    check_at_least(conditions, drop, if at == level { 1 } else { 0 }, equation) catch flaw {
      fail BranchFlaw.bad_equation(:drop(at), flaw)
    }
  }

  check_at_least(conditions, scores[level], 0, descent.bound) catch flaw {
    fail BranchFlaw.bad_equation(:score(level), flaw)
  }
}

// The easy half of Farkas' lemma, and one step more: a whole number above least - 1 is at least
// `least`.
fn check_at_least(conditions: [Linear], quantity: Linear, least: u8, equation: Equation) {
  claim if succeeds {
    every state: State {
      if all_hold(conditions, state) { quantity.value(state) >= least }
    }
  }

  Equation { scale, sum } = equation
  if scale.compare(whole(0)) <= 0 { fail EquationFlaw.bad_scale }
  if sum.coefficients.size > conditions.size { fail EquationFlaw.no_such_condition }
  if sum.coefficients.any(multiple => multiple.negative) { fail EquationFlaw.negative_multiple }
  difference = quantity.times(scale).minus(sum.substitute(conditions))
  if not (difference.is_constant() and difference.constant.is_zero()) {
    fail EquationFlaw.unequal_sides
  }

  if sum.constant.compare(scale.mul(whole(Int(least) - 1))) <= 0 {
    fail EquationFlaw.small_constant
  }

  prove every state: State {
    if all_hold(conditions, state) { quantity.value(state) >= least }
  } by {
    linear.at_least_its_constant(sum, linear.values_of(conditions, state))

    // Dividing by the scale leaves a whole number above least - 1.
    prove scale.value() * quantity.value(state) > scale.value() * (least - 1)
  }
}

fn check_cycle(subject: Loop, cycle: Cycle) {
  claim if succeeds { repeats(cycle, subject) }

  if cycle.start.size != subject.variables.size { fail Flaw.wrong_value_count }
  if cycle.passes.is_empty() { fail Flaw.no_passes }
  var values = cycle.start
  for at, pass in cycle.passes {
    invariant state_of(values) == state_in(cycle, at)
    invariant every done in 0..at {
      subject.can_pass(state_in(cycle, done), state_in(cycle, done + 1))
    }

    check_pass(subject, values, pass) catch flaw { fail Flaw.in_pass(at, flaw) }
    values = pass.values
  }

  if values != cycle.start { fail Flaw.no_return }
}

fn check_pass(subject: Loop, before: [Integer], pass: Pass) {
  claim if succeeds { subject.can_pass(state_of(before), state_of(pass.values)) }

  branch = subject.branches.get(pass.branch) else fail PassFlaw.no_such_branch
  if not branch.allows(before) { fail PassFlaw.guard_fails }
  if branch.apply(before) != pass.values { fail PassFlaw.wrong_values }
}
