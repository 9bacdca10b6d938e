// Decides whether a certificate is right, by multiplying out its equations. It searches for
// nothing, and imports none of the solver.
import big { Integer }
import ./certificates { BranchProof, Certificate, Cycle, Descent, Equation, Pass, Ranking }
import ./linear { Linear, State, state_of, whole }
import ./loops { Branch, Loop, all_hold }

// Why a certificate is rejected. Positions count from 0.
pub type Flaw =
  | wrong_branch_count
  | in_branch(branch: Size, BranchFlaw)
  | wrong_value_count
  | no_passes
  | in_pass(pass: Size, PassFlaw)
  | no_return

pub type BranchFlaw = no_such_score | bad_equation(Quantity, EquationFlaw)

// What stands on the left of an equation.
pub type Quantity = zero | condition(Size) | drop(Size) | score(Size)

pub table EquationFlaw | message: Str {
  bad_scale            | "must multiply its left side by at least 1"
  no_such_condition    | "uses a condition that the branch doesn't have"
  negative_multiple    | "subtracts a condition"
  small_constant       | "has too small a constant"
  unequal_sides        | "has sides that aren't equal"
}

pub table PassFlaw | message: Str {
  no_such_branch   | "takes a branch that the loop doesn't have"
  guard_fails      | "takes a branch whose guard is false"
  wrong_values     | "doesn't give the values that are listed"
}

// In going from one state to the next, the score at `level` falls from at least 0, and no earlier
// one rises. Later scores may do anything.
pub spec fn descends(scores: [Linear], level: Int, before: State, after: State) -> Bool {
  0 <= level < scores.size
    and scores[level].value(before) >= 0
    and scores[level].value(after) < scores[level].value(before)
    and every earlier in 0..level {
      scores[earlier].value(after) <= scores[earlier].value(before)
    }
}

// The position of the score that the proof says its branch lowers.
pub spec fn level_of(branch_proof: BranchProof) -> Int {
  match branch_proof.argument {
    :never_runs(_) => -1
    :lowers(descent) => descent.drops.size - 1
  }
}

pub spec fn always_descends(branch: Branch, scores: [Linear], level: Int) -> Bool {
  every state: State {
    if branch.can_run(state) { descends(scores, level, state, branch.after(state)) }
  }
}

pub spec fn ranks(ranking: Ranking, subject: Loop) -> Bool {
  ranking.proofs.size == subject.branches.size and every at, branch in subject.branches {
    always_descends(branch, ranking.scores, level_of(ranking.proofs[at]))
  }
}

// The cycle's state after some of its passes.
pub spec fn state_in(cycle: Cycle, count: Int) -> State {
  state_of(
    if 1 <= count <= cycle.passes.size { cycle.passes[count - 1].values } else { cycle.start }
  )
}

pub spec fn repeats(cycle: Cycle, subject: Loop) -> Bool {
  cycle.passes.size > 0
    and state_in(cycle, cycle.passes.size) == state_in(cycle, 0)
    and every at in 0..cycle.passes.size {
      subject.can_pass(state_in(cycle, at), state_in(cycle, at + 1))
    }
}

pub spec fn certifies(certificate: Certificate, subject: Loop) -> Bool {
  match certificate {
    :stops(ranking) => ranks(ranking, subject)
    :endless(cycle) => repeats(cycle, subject)
  }
}

pub fn verify(subject: Loop, certificate: Certificate) {
  claim if succeeds { certifies(certificate, subject) }

  match certificate {
    :stops(ranking) => check_ranking(subject, ranking)
    :endless(cycle) => check_cycle(subject, cycle)
  }
}

fn check_ranking(subject: Loop, ranking: Ranking) {
  claim if succeeds { ranks(ranking, subject) }

  if ranking.proofs.size != subject.branches.size { fail Flaw.wrong_branch_count }
  for at, branch in subject.branches {
    check_branch(branch, ranking.scores, ranking.proofs[at]) catch flaw {
      fail Flaw.in_branch(at, flaw)
    }
  }
}

fn check_branch(branch: Branch, scores: [Linear], branch_proof: BranchProof) {
  claim if succeeds { always_descends(branch, scores, level_of(branch_proof)) }

  var conditions = branch.guard
  for lemma in branch_proof.lemmas {
    invariant every state: State {
      if branch.can_run(state) { all_hold(conditions, state) }
    }

    check_at_least(conditions, lemma.condition, 0, lemma.equation) catch flaw {
      fail BranchFlaw.bad_equation(:condition(conditions.size), flaw)
    }

    conditions.push(lemma.condition)
  }

  match branch_proof.argument {
    :never_runs(equation) => check_at_least(conditions, linear.zero(), 1, equation) catch flaw {
      fail BranchFlaw.bad_equation(:zero, flaw)
    }
    :lowers(descent) => check_descent(conditions, branch.changes, scores, descent)
  }
}

fn check_descent(conditions: [Linear], changes: [Linear], scores: [Linear], descent: Descent) {
  claim if succeeds {
    every state: State {
      if all_hold(conditions, state) {
        descends(scores, descent.drops.size - 1, state, linear.moved(changes, state))
      }
    }
  }

  level = descent.drops.size - 1
  if level < 0 or level >= scores.size { fail BranchFlaw.no_such_score }
  for at, equation in descent.drops {
    invariant every state: State {
      if all_hold(conditions, state) {
        every done in 0..at {
          scores[done].value(state) - scores[done].value(linear.moved(changes, state))
            >= if done == level { 1 } else { 0 }
        }
      }
    }

    drop = scores[at].drop_under(changes)
    check_at_least(conditions, drop, if at == level { 1 } else { 0 }, equation) catch flaw {
      fail BranchFlaw.bad_equation(:drop(at), flaw)
    }
  }

  check_at_least(conditions, scores[level], 0, descent.bound) catch flaw {
    fail BranchFlaw.bad_equation(:score(level), flaw)
  }
}

// The easy half of Farkas' lemma, and one step more: a whole number above least - 1 is at least
// `least`.
fn check_at_least(conditions: [Linear], quantity: Linear, least: u8, equation: Equation) {
  claim if succeeds {
    every state: State {
      if all_hold(conditions, state) { quantity.value(state) >= least }
    }
  }

  Equation { scale, sum } = equation
  if scale.compare(whole(0)) <= 0 { fail EquationFlaw.bad_scale }
  if sum.coefficients.size > conditions.size { fail EquationFlaw.no_such_condition }
  if sum.coefficients.any(multiple => multiple.negative) { fail EquationFlaw.negative_multiple }
  difference = quantity.times(scale).minus(sum.substitute(conditions))
  if not (difference.is_constant() and difference.constant.is_zero()) {
    fail EquationFlaw.unequal_sides
  }

  if sum.constant.compare(scale.mul(whole(Int(least) - 1))) <= 0 {
    fail EquationFlaw.small_constant
  }

  prove every state: State {
    if all_hold(conditions, state) { quantity.value(state) >= least }
  } by {
    linear.at_least_its_constant(sum, linear.values_of(conditions, state))

    // Dividing by the scale leaves a whole number above least - 1.
    prove scale.value() * quantity.value(state) > scale.value() * (least - 1)
  }
}

fn check_cycle(subject: Loop, cycle: Cycle) {
  claim if succeeds { repeats(cycle, subject) }

  if cycle.start.size != subject.variables.size { fail Flaw.wrong_value_count }
  if cycle.passes.is_empty() { fail Flaw.no_passes }
  var values = cycle.start
  for at, pass in cycle.passes {
    invariant state_of(values) == state_in(cycle, at)
    invariant every done in 0..at {
      subject.can_pass(state_in(cycle, done), state_in(cycle, done + 1))
    }

    check_pass(subject, values, pass) catch flaw { fail Flaw.in_pass(at, flaw) }
    values = pass.values
  }

  if values != cycle.start { fail Flaw.no_return }
}

fn check_pass(subject: Loop, before: [Integer], pass: Pass) {
  claim if succeeds { subject.can_pass(state_of(before), state_of(pass.values)) }

  branch = subject.branches.get(pass.branch) else fail PassFlaw.no_such_branch
  if not branch.allows(before) { fail PassFlaw.guard_fails }
  if branch.apply(before) != pass.values { fail PassFlaw.wrong_values }
}
