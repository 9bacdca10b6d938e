// Searches for a list of scores for each branch, by which branch can follow which. What's found is
// only a proposal.
//
// A constant score settles the pairs that lie on no circle, and leaves groups whose branches all
// lead to one another. Each group gets a score that settles some of its pairs, and is split again.
// Settling a pair only makes the rest easier, so no choice has to be undone.
import graph
import ./budgets { PairBudget }
import ./cases { Case }
import ./certificates { Equation, PairProof, PairRanking }
import ./farkas
import ./linear { Linear, whole }
import ./loops { Loop }
import ./pair_scores
import ./pairs { Pair, Score, branches_of }
import ./whole_scores

// `unranked` has the positions of the branches that are still in doubt.
pub type Outcome = ranked(PairRanking) | unranked(doubtful: List<Int>, Setback)

// Why there's no certificate. In the last case every branch has its scores, and the budget fell
// short only of writing out the pairs.
pub table Setback      | is_out_of_budget: Bool {
  no_scores            | false
  too_costly_to_search | true
  too_costly_to_write  | true
}

// The branches of a group have equally many scores, and `doubtful` has those that are in any group.
type Progress { scores: List<List<Linear>>, doubtful: Set<Int>, waiting: List<List<Pair>> = [] }

// Every list begins with the `shared` scores, which each branch lowers but for the `open` ones.
pub fn search(subject: Loop, shared: [Linear], open: [Int], edit budget: PairBudget) -> Outcome {
  var progress = Progress { scores: List.filled(subject.branches.size, []), doubtful: Set.of(open) }
  {
    progress.start(subject, open, edit budget)
    progress.settle_groups(subject.variables.size, edit budget)
  } catch budgets.Spent(_) {
    return :unranked(progress.in_doubt(), :too_costly_to_search)
  }

  if not progress.doubtful.is_empty() { return :unranked(progress.in_doubt(), :no_scores) }
  ranking = ranking_for(subject, shared, progress.scores, edit budget) catch budgets.Spent(_) {
    return :unranked(open, :too_costly_to_write)
  }

  :ranked(ranking)
}

fn Progress.in_doubt(self) -> List<Int> { @doubtful.keys().sorted() }

fn Progress.start(edit self, subject: Loop, open: [Int], edit budget: PairBudget) {
  // This score falls from an open branch to any other.
  if open.size < subject.branches.size {
    for branch in open { @scores[branch].push(linear.constant(whole(1))) }
  }

  budget.charge_for_pairs_of(open.size)
  var possible = List<Pair>()
  for first in open {
    changes = Frozen.of(subject.branches[first].changes)
    for second in open {
      case = case_for(subject, first, second, edit budget)
      if case.is_settled() { continue }
      budget.charge_for_keeping(case.branch.guard)
      possible.push(Pair { first, second, guard: case.branch.guard, changes })
    }
  }

  @split(open, possible, edit budget)
}

fn case_for(subject: Loop, first: Size, second: Size, edit budget: PairBudget) -> Case {
  pass = subject.branches[first].leading_to(subject.branches[second])
  budget.charge_for_substituting(pass.guard, pass.changes)

  // A program counter rules out nearly every pair in this way.
  if Case.plainly_impossible(pass) is some(case) { return case }
  budget.charge_for_bounding(pass.guard, linear.zero())
  Case(pass)
}

// The search in whole numbers is slow, so it waits until nothing else is left to try.
fn Progress.settle_groups(edit self, width: Size, edit budget: PairBudget) {
  var stuck = List<List<Pair>>()
  loop {
    while @waiting.pop() is some(group) {
      if pair_scores.find(width, group, edit budget) is some(score) {
        @add_score(group, score, edit budget)
      } else {
        stuck.push(group)
      }
    }

    group = stuck.pop() else return
    if whole_scores.find(width, group, edit budget) is some(score) {
      @add_score(group, score, edit budget)
    }
  }
}

// Adds a constant that makes the score at least 0 in every pair that it falls and is bounded in.
fn Progress.add_score(edit self, take group: List<Pair>, score: Score, edit budget: PairBudget) {
  branches = branches_of(group)
  var bounds = List<Equation>(), left = List<Pair>()
  for pair in take group {
    if pair.falling_bound(score, edit budget) is some(bound) {
      bounds.push(bound)
    } else {
      left.push(pair)
    }
  }

  lift = farkas.lift_for(bounds)
  for branch in branches { @scores[branch].push(score.at(branch).plus(lift)) }
  @split(branches, left, edit budget)
}

// Sorts the pairs among these branches into groups. The groups are numbered so that a pair that
// leads from one to another lowers that number, which is then the next score.
fn Progress.split(edit self, branches: [Int], take open: List<Pair>, edit budget: PairBudget) {
  budget.charge(20 * (branches.size + open.size))
  members = graph.strongly_connected_components(
    branches,
    open.map(pair => (Int(pair.first), Int(pair.second))),
  )
  var numbers = Map<Int, Int>()
  for number, group in members {
    for branch in group { numbers[branch] = number }
  }

  if open.any(pair => numbers[pair.first] != numbers[pair.second]) {
    for branch, number in numbers { @scores[branch].push(linear.constant(whole(number))) }
  }

  var groups = List.filled(members.size, List<Pair>())
  for pair in take open {
    number = numbers[pair.first]
    if numbers[pair.second] == number { groups[number].push(pair) }
  }

  for branch, number in numbers {
    if groups[number].is_empty() { @doubtful.swap_remove(branch) }
  }

  for group in take groups {
    if not group.is_empty() { @waiting.push(group) }
  }
}

fn ranking_for(
  subject: Loop,
  shared: [Linear],
  own: [List<Linear>],
  edit budget: PairBudget,
) -> PairRanking {
  budget.charge_for_pairs_of(own.size)
  count = own.map(list => list.size).max() else 0
  var scores = List<List<Linear>>(), proofs = List<PairProof>()
  for list in own {
    padded = shared + list + List.filled(count - list.size, linear.zero())
    budget.charge_for_keeping(padded)
    scores.push(padded)
  }

  for first, before in scores {
    for second, after in scores {
      var case = case_for(subject, first, second, edit budget)
      for level, score in before {
        if case.is_settled() { break }
        budget.charge_for_substituting(after[level..level + 1], case.branch.changes)
        budget.charge_for_bounding(case.branch.guard, score)
        budget.charge_for_bounding(case.branch.guard, after[level])
        case.add_score(score, after[level])
      }

      proofs.push(PairProof { first, second, shown: case.finished_proof() })
    }
  }

  PairRanking { scores, proofs }
}
