// Looks for a repeating state by running the loop. This reaches cycles that are far too long to
// solve for, such as a counter's that wraps at 1,000, but only those that its few starting values
// lead to.
import big { Integer }
import graph { Graph }
import ./budgets { WordBudget, Effort }
import ./certificates { Cycle, Pass }
import ./loops { Loop }
import ./whole_points

type Values = List<Integer>

// The states that have been met, numbered in that order.
type States { list: List<Values> = [], numbers: Map<Values, Int> = Map() }

// Uses only the branches at these positions. It starts from small values that meet each guard, and
// follows every choice breadth first, so that a run that goes on forever doesn't starve the others.
pub fn search(subject: Loop, usable: [Int], effort: Effort) -> Cycle? {
  var budget = WordBudget(effort), states = States {}
  for position in usable {
    guard = subject.branches[position].guard
    if whole_points.find(subject.variables.size, guard, budgets.max_regions(effort), edit budget)
        is :found(start) {
      _ = states.number_of(start)
    }
  }

  var successors = List<List<Int>>()
  while successors.size < states.list.size and not budget.is_spent() {
    before = states.list[successors.size]
    budget.spend_on_numbers(before)
    var next = List<Int>()
    for position in usable {
      branch = subject.branches[position]
      if not branch.allows(before) { continue }
      after = branch.apply(before)
      budget.spend_on_numbers(after)
      next.push(states.number_of(after))
    }

    successors.push(next)
  }

  successors.grow_to(states.list.size, [])
  _ = Graph.of_lists(successors).reverse_toposort() catch ring {
    return cycle_through(subject, ring.nodes.map(number => states.list[number]))
  }

  none
}

fn States.number_of(edit self, values: Values) -> Int {
  number = @numbers.get_or_insert(values, @list.size)
  if number == @list.size { @list.push(values) }
  number
}

// Each state leads to the next, and the last leads to the first.
fn cycle_through(subject: Loop, ring: [Values]) -> Cycle {
  var passes = List<Pass>()
  for at, before in ring {
    values = ring[(at + 1) % ring.size]
    branch = subject.branches.find_where(
      each => each.allows(before) and each.apply(before) == values
    ) else panic("a branch made each edge")
    passes.push(Pass { branch, values })
  }

  Cycle { start: ring[0], passes }
}
