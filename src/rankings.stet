// Searches for an ordered list of scores that shows that a loop stops. Each score settles the
// branches that lower it, and the next is sought for the rest. What's found is only a proposal.
import random
import ./cases { Case }
import ./certificates { Ranking }
import ./farkas
import ./linear { Linear }
import ./loops { Branch, Loop }
import ./parts { Catalog }

// `unranked` has the positions of the branches that no score was found for. The others can each be
// taken only so many times, so a cycle is made of these. It also has the scores that the others
// lower.
pub type Outcome = ranked(Ranking) | unranked(open: List<Int>, scores: List<Linear>)

pub fn Outcome.left_open(self) -> List<Int> {
  if self is :unranked(open, _) { open } else { [] }
}

// Branches are known by their positions among the cases. An obstacle is a branch that raised a
// score that was tried, and that later tries have to allow for.
type Search { width: Size, cases: List<Case>, method: Method, obstacles: List<Int> = [] }

pub fn search_plainly(subject: Loop) -> Outcome {
  cases = subject.branches.map(branch => Case(branch))
  var search = Search { width: subject.variables.size, cases, method: :plain }
  search.run()
}

// In many variables this is far quicker, but it may choose other scores.
pub fn search_by_parts(subject: Loop) -> Outcome {
  cases = subject.branches.map(branch => Case(branch))
  var catalog = Catalog()
  for case in cases { catalog.add(case.branch) }
  var search = Search { width: subject.variables.size, cases, method: :by_parts(catalog) }
  search.run()
}

fn Search.run(edit self) -> Outcome {
  var scores = List<Linear>()
  loop {
    open = List.filled_by(@cases.size, at => at).filter(at => not @cases[at].is_settled())
    if open.is_empty() {
      return :ranked(Ranking { scores, proofs: @cases.map(case => case.finished_proof()) })
    }

    slope = @next_score(open) else return :unranked(open, scores)
    score = @lifted(slope, open)
    for at in open { @cases[at].add_score(score, score) }
    scores.push(score)
  }
}

// Adds a constant that makes the score at least 0 in every branch that it falls and is bounded in.
fn Search.lifted(self, score: Linear, open: [Int]) -> Linear {
  score.plus(farkas.lift_for(open.filter_map(at => @cases[at].falling_bound(score))))
}

// Tries for one score that every branch lowers, and else for one that some branch lowers and none
// raises. Setting that branch aside only makes the rest easier, so no choice here has to be undone.
//
// A linear program for all the branches at once is large, and a few of them usually decide it. So
// both searches solve for a few, and add another only when the answer fails on it.
fn Search.next_score(edit self, open: [Int]) -> Linear? {
  // In the loop's own order, each branch may ask just a little more than the last, and they'd all
  // be added. The seed is fixed, so that a loop always gets the same certificate.
  var rng = random.new(0)
  shuffled = rng.sample(open, open.size)
  @score_for_all(shuffled) else @score_for_one(open, shuffled)
}

fn Search.score_for_all(self, take unused: List<Int>) -> Linear? {
  var lowering = List<Int>(), score = linear.zero()
  while unused.find_where(at => @cases[at].falling_bound(score) is none) is some(missed) {
    lowering.push(unused.remove(missed))
    score = try @method.find_score(@width, @cases, lowering, [])
  }

  score
}

// What stood in one branch's way is likely to stand in the next's.
fn Search.score_for_one(edit self, open: [Int], shuffled: [Int]) -> Linear? {
  @obstacles = @method.obstacles_to_keep(@obstacles, @cases)
  for lowering in @method.in_order_to_try(open) {
    while @method.find_score(@width, @cases, [lowering], @obstacles) is some(score) {
      raising = shuffled.first_where(at => not @cases[at].drops_by(score, 0)) else return score
      @obstacles.push(raising)
    }
  }

  none
}

// The two searches differ only in the three functions below. Each of those can affect which scores
// are chosen, and so which certificate is printed.
type Method = plain | by_parts(Catalog)

// A plain linear program has equations for every variable in every branch. By parts, it has them
// just once for each part, however many branches share it.
fn Method.find_score(self, width: Size, cases: [Case], lowering: [Int], others: [Int]) -> Linear? {
  match self {
    :plain => farkas.find_score(width, branches_at(cases, lowering), branches_at(cases, others))
    :by_parts(catalog) => farkas.find_score_by_parts(width, catalog, lowering, others)
  }
}

// The obstacles to the last score that the search for the next begins with. Each makes every plain
// linear program much larger, so that search starts afresh. By parts, one adds little, and keeping
// it is cheaper than finding it again.
fn Method.obstacles_to_keep(self, obstacles: [Int], cases: [Case]) -> List<Int> {
  match self {
    :plain => []
    :by_parts(_) => obstacles.filter(at => not cases[at].is_settled())
  }
}

// An outer loop resets the inner ones' counters, and its score has to come before theirs. So by
// parts, the branches that change the most variables are tried first.
fn Method.in_order_to_try(self, open: [Int]) -> List<Int> {
  match self {
    :plain => open
    :by_parts(catalog) => open.sorted_by(at => catalog.outlines[at].unchanged_count)
  }
}

fn branches_at(cases: [Case], positions: [Int]) -> List<Branch> {
  positions.map(at => cases[at].branch)
}
