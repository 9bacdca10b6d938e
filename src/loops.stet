// What a loop is, and what it means for it to run.
import big { Integer }
import ./linear { Linear, State, state_of }

// A guarded update. It can run when every expression of its guard is at least 0, and then each
// variable has its own change added to it, all at once. A change of 0 has no coefficients, so the
// variables that a branch leaves alone cost little.
pub data Branch { guard: List<Linear>, changes: List<Linear> }

// Each pass takes any one branch that can run. The loop stops when none can.
pub data Loop { variables: List<Text>, branches: List<Branch> }

pub spec fn all_hold(conditions: [Linear], state: State) -> Bool {
  every condition in conditions { condition.value(state) >= 0 }
}

pub spec fn Branch.can_run(self, state: State) -> Bool { all_hold(@guard, state) }

pub spec fn Branch.after(self, state: State) -> State { linear.moved(@changes, state) }

// One pass of the loop can lead from the first state to the second.
pub spec fn Loop.can_pass(self, before: State, after: State) -> Bool {
  any branch in @branches { branch.can_run(before) and after == branch.after(before) }
}

// A number of passes, which has no limit, unlike the Int of an `any` or an `every`.
pub spec data Passes { count: Int }

pub fn Branch.allows(self, values: [Integer]) -> Bool {
  claim result == @can_run(state_of(values))

  for condition in @guard {
    if condition.evaluate(values).sign() < 0 { return false }
  }

  true
}

pub fn Branch.apply(self, values: [Integer]) -> List<Integer> {
  require values.size == @changes.size
  claim state_of(result) == @after(state_of(values))

  List.filled_by(values.size, at => values[at].add(@changes[at].evaluate(values)))
}

// The passes by this branch after which `next` can run. Its guard is this one's conditions, and
// then `next`'s with this one's updates put in.
pub fn Branch.leading_to(self, next: Branch) -> Branch {
  claim result.changes == @changes
  claim every state: State {
    result.can_run(state) == (@can_run(state) and next.can_run(@after(state)))
  }

  later = next.guard.map(condition => condition.minus(condition.drop_under(@changes)))
  Branch { guard: @guard + later, changes: @changes }
}
