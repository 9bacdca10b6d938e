// Builds up the proof for one branch or pair, a score at a time. The searches for shared scores and
// by pairs both write their certificates in this way.
import ./certificates { Argument, BranchProof, Descent, Equation, Lemma }
import ./contradictions
import ./farkas { show_at_least }
import ./linear { Linear, whole }
import ./loops { Branch }

// A branch or a pair, and what has been shown of it. Its guard ends with the lemmas' conditions.
pub type Case {
  pub readonly branch: Branch,
  lemmas: List<Lemma>,
  drops: List<Equation> = [],
  argument: Argument?,
}

pub fn Case.new(branch: Branch) -> Case {
  lemmas = contradictions.rounding_lemmas(branch.guard)
  guard = branch.guard + lemmas.map(lemma => lemma.condition)
  contradiction = show_at_least(guard, linear.zero(), 1)
  Case {
    branch: Branch { ..branch, guard },
    lemmas,
    argument: contradiction.map(equation => Argument.never_runs(equation)),
  }
}

// Settles a branch that has a condition such as -1 >= 0, without solving anything.
pub fn Case.plainly_impossible(branch: Branch) -> Case? {
  equation = try contradictions.false_constant(branch.guard)
  Case { branch, lemmas: [], argument: :never_runs(equation) }
}

pub fn Case.is_settled(self) -> Bool { @argument is not none }

// `next` is the score that applies after the pass.
pub fn Case.add_score(edit self, score: Linear, next: Linear) {
  fall = score.drop_to(next, @branch.changes)
  if @show(fall, 1) is some(drop) and @show(score, 0) is some(bound) {
    @argument = :lowers(Descent { drops: @drops + [drop], bound })
  } else {
    @drops.push(@show(fall, 0) else panic("no open branch raises a new score"))
  }
}

pub fn Case.finished_proof(self) -> BranchProof {
  BranchProof { lemmas: @lemmas, argument: @argument else panic("no branch is open") }
}

// Some fractions meet an open case's guard, so its conditions say nothing about a constant.
fn Case.show(self, quantity: Linear, least: u8) -> Equation? {
  if not quantity.is_constant() { return show_at_least(@branch.guard, quantity, least) }
  if quantity.constant.compare(whole(least)) < 0 { return none }
  Equation { scale: whole(1), sum: linear.constant(quantity.constant) }
}

pub fn Case.drops_by(self, score: Linear, least: u8) -> Bool {
  @show(score.drop_under(@branch.changes), least) is not none
}

// If the score falls in this branch and is bounded there, returns the equation for that bound.
pub fn Case.falling_bound(self, score: Linear) -> Equation? {
  if @drops_by(score, 1) { farkas.best_bound(@branch.guard, score, 0) } else { none }
}
