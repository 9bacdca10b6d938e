// Searches for an ordered list of scores that shows that a loop stops. Each score settles the
// branches that lower it, and the next is sought for the rest. What's found is only a proposal.
import random
import ./certificates { Argument, BranchProof, Descent, Equation, Lemma, Ranking }
import ./contradictions
import ./farkas { show_at_least }
import ./linear { Linear, whole }
import ./loops { Branch, Loop }
import ./parts { Catalog }

// `unranked` has the positions of the branches that no score was found for. The others can each be
// taken only so many times, so a cycle is made of these. It also has the scores that the others
// lower.
pub type Outcome = ranked(Ranking) | unranked(open: List<Int>, scores: List<Linear>)

pub fn Outcome.left_open(self) -> List<Int> {
  if self is :unranked(open, _) { open } else { [] }
}

// A branch or a pair, and what has been shown of it. Its guard ends with the lemmas' conditions.
pub type Case {
  pub readonly branch: Branch,
  lemmas: List<Lemma>,
  drops: List<Equation> = [],
  argument: Argument?,
}

// How the linear programs are set up. In many variables, they're far smaller `by_parts`.
pub type Method = plain | by_parts

// Branches are known by their positions among the cases. Only a search by parts has a catalog.
type Search { width: Size, cases: List<Case>, catalog: Catalog? = none, obstacles: List<Int> = [] }

pub fn search(subject: Loop, method: Method) -> Outcome {
  cases = subject.branches.map(branch => Case(branch))
  var progress = Search { width: subject.variables.size, cases }
  if method == :by_parts {
    var catalog = Catalog()
    for case in progress.cases { catalog.add(case.branch) }
    progress.catalog = catalog
  }

  progress.run()
}

fn Search.run(edit self) -> Outcome {
  var scores = List<Linear>()
  loop {
    open = List.filled_by(@cases.size, at => at).filter(at => not @cases[at].is_settled())
    if open.is_empty() {
      return :ranked(Ranking { scores, proofs: @cases.map(case => case.finished_proof()) })
    }

    slope = @next_score(open) else return :unranked(open, scores)
    score = @lifted(slope, open)
    for at in open { @cases[at].add_score(score, score) }
    scores.push(score)
  }
}

pub fn Case.new(branch: Branch) -> Case {
  lemmas = contradictions.rounding_lemmas(branch.guard)
  guard = branch.guard + lemmas.map(lemma => lemma.condition)
  contradiction = show_at_least(guard, linear.zero(), 1)
  Case {
    branch: Branch { ..branch, guard },
    lemmas,
    argument: contradiction.map(equation => Argument.never_runs(equation)),
  }
}

// Settles a branch that has a condition such as -1 >= 0, without solving anything.
pub fn Case.plainly_impossible(branch: Branch) -> Case? {
  equation = try contradictions.false_constant(branch.guard)
  Case { branch, lemmas: [], argument: :never_runs(equation) }
}

pub fn Case.is_settled(self) -> Bool { @argument is not none }

// `next` is the score that applies after the pass.
pub fn Case.add_score(edit self, score: Linear, next: Linear) {
  fall = score.drop_to(next, @branch.changes)
  if @show(fall, 1) is some(drop) and @show(score, 0) is some(bound) {
    @argument = :lowers(Descent { drops: @drops + [drop], bound })
  } else {
    @drops.push(@show(fall, 0) else panic("no open branch raises a new score"))
  }
}

pub fn Case.finished_proof(self) -> BranchProof {
  BranchProof { lemmas: @lemmas, argument: @argument else panic("no branch is open") }
}

// Some fractions meet an open case's guard, so its conditions say nothing about a constant.
fn Case.show(self, quantity: Linear, least: u8) -> Equation? {
  if not quantity.is_constant() { return show_at_least(@branch.guard, quantity, least) }
  if quantity.constant.compare(whole(least)) < 0 { return none }
  Equation { scale: whole(1), sum: linear.constant(quantity.constant) }
}

fn Case.drops_by(self, score: Linear, least: u8) -> Bool {
  @show(score.drop_under(@branch.changes), least) is not none
}

// If the score falls in this branch and is bounded there, returns the equation for that bound.
fn Case.falling_bound(self, score: Linear) -> Equation? {
  if @drops_by(score, 1) { farkas.best_bound(@branch.guard, score, 0) } else { none }
}

// Adds a constant that makes the score at least 0 in every branch that it falls and is bounded in.
fn Search.lifted(self, score: Linear, open: [Int]) -> Linear {
  var lift = whole(0)
  for at in open {
    bound = @cases[at].falling_bound(score) else continue
    needed = farkas.least_value(bound).neg()
    if needed.compare(lift) > 0 { lift = needed }
  }

  score.plus(linear.constant(lift))
}

// Tries for one score that every branch lowers, and else for one that some branch lowers and none
// raises. Setting that branch aside only makes the rest easier, so no choice here has to be undone.
//
// A linear program for all the branches at once is large, and a few of them usually decide it. So
// both searches solve for a few, and add another only when the answer fails on it.
fn Search.next_score(edit self, open: [Int]) -> Linear? {
  // In the loop's own order, each branch may ask just a little more than the last, and they'd all
  // be added. The seed is fixed, so that a loop always gets the same certificate.
  var rng = random.new(0)
  shuffled = rng.sample(open, open.size)
  @score_for_all(shuffled) else @score_for_one(open, shuffled)
}

fn Search.score_for_all(self, take unused: List<Int>) -> Linear? {
  var lowering = List<Int>(), score = linear.zero()
  while unused.find_where(at => @cases[at].falling_bound(score) is none) is some(missed) {
    lowering.push(unused.remove(missed))
    score = try @find_score(lowering, [])
  }

  score
}

// What stood in one branch's way is likely to stand in the next's.
fn Search.score_for_one(edit self, open: [Int], shuffled: [Int]) -> Linear? {
  var candidates = copy open
  if @catalog is some(catalog) {
    // By parts, an obstacle is cheap enough to keep for the next score too. An outer loop resets
    // the inner ones' counters, so the branches that change the most variables are tried first.
    @obstacles.retain(at => not @cases[at].is_settled())
    candidates.sort_by_int(at => catalog.outlines[at].unchanged_count)
  } else {
    @obstacles.clear()
  }

  for lowering in candidates {
    while @find_score([lowering], @obstacles) is some(score) {
      raising = shuffled.first_where(at => not @cases[at].drops_by(score, 0)) else return score
      @obstacles.push(raising)
    }
  }

  none
}

fn Search.find_score(self, lowering: [Int], others: [Int]) -> Linear? {
  if @catalog is some(catalog) {
    return farkas.find_score_by_parts(@width, catalog, lowering, others)
  }

  farkas.find_score(@width, @branches_at(lowering), @branches_at(others))
}

fn Search.branches_at(self, positions: [Int]) -> List<Branch> {
  positions.map(at => @cases[at].branch)
}
