// Solves for a repeating state. For each sequence of branches, shortest first, it asks for whole
// numbers that pass every guard on the way and end where they began. The numbers may be of any
// size.
import big { Integer }
import ./budgets { WordBudget }
import ./certificates { Cycle, Pass }
import ./linear { Linear, whole }
import ./loops { Loop }
import ./whole_points

// If none is found, `longest` is the most passes up to which every sequence was ruled out.
pub type Outcome = found(Cycle) | none_found(longest: Int)

// A sequence of branches, with what it needs of the starting values and what it makes of them.
//
// A cycle can be started at any of its passes, so only the rotation that sorts first is tried. Such
// sequences and their prefixes are repeats of their first `period` branches, as in the FKM
// algorithm for necklaces.
type Path { branches: List<Int>, period: Int, conditions: List<Linear>, values: List<Linear> }

// Uses only the branches at these positions, which are in rising order.
pub fn search(subject: Loop, usable: [Int], effort: budgets.Effort) -> Outcome {
  width = subject.variables.size
  max_regions = budgets.max_regions(effort)
  var budget = WordBudget(effort), longest = 0, has_given_up = false
  var paths: List<Path> = [
    Path { branches: [], period: 1, conditions: [], values: linear.identity(width) },
  ]
  while not paths.is_empty() {
    var longer = List<Path>()
    for path in paths {
      for position in usable {
        next = path.followed_by(subject, position) else continue
        if budget.is_spent() { return :none_found(longest) }
        budget.spend_on(next.values)
        if whole_points.is_plainly_impossible(width, next.conditions, edit budget) { continue }
        if next.branches.size % next.period == 0 {
          match whole_points.find(width, next.round_trip(), max_regions, edit budget) {
            :found(start) => return :found(traced(subject, start, next.branches))
            :gave_up => has_given_up = true
            :impossible => {}
          }
        }

        longer.push(next)
      }
    }

    if budget.is_spent() { break }
    paths = longer
    if not has_given_up { longest += 1 }
  }

  :none_found(longest)
}

// Returns none if another rotation would sort before this one.
fn Path.followed_by(self, subject: Loop, position: Int) -> Path? {
  var period = @period
  if not @branches.is_empty() {
    repeated = @branches[@branches.size - @period]
    if position < repeated { return none }
    if position > repeated { period = @branches.size + 1 }
  }

  branch = subject.branches[position]
  changes = branch.changes.map(change => change.substitute(@values))
  Path {
    branches: @branches + [position],
    period,
    conditions: @conditions + branch.guard.map(condition => condition.substitute(@values)),
    values: List.filled_by(@values.size, at => @values[at].plus(changes[at])),
  }
}

// The conditions for taking this path and ending with the starting values.
fn Path.round_trip(self) -> List<Linear> {
  var conditions = @conditions
  for at, value in @values {
    change = value.minus(linear.variable(at))
    conditions.extend([change, change.times(whole(-1))])
  }

  conditions
}

fn traced(subject: Loop, start: [Integer], branches: [Int]) -> Cycle {
  var values = copy start, passes = List<Pass>()
  for branch in branches {
    values = subject.branches[branch].apply(values)
    passes.push(Pass { branch, values })
  }

  Cycle { start, passes }
}
