// The evidence that passes from the solver to the checker. Nothing here is trusted until it's
// checked.
import big { Integer }
import ./linear { Linear }

// Says that `scale` times some quantity is `sum`, whose variables stand for a branch's conditions.
// Each condition is at least 0, so if no multiple is negative, the sum is at least its constant.
pub data Equation { scale: Integer, sum: Linear }

// A further condition, which follows from the earlier ones because the variables are whole numbers.
pub data Lemma { condition: Linear, equation: Equation }

// The equations that show how a branch lowers a score. The last drop is that score's, and is at
// least 1. Those before it are the earlier scores', and are at least 0. `bound` shows that the
// score was at least 0.
pub data Descent { drops: List<Equation>, bound: Equation }

// `never_runs` shows that the branch's conditions would make 0 at least 1.
pub type Argument = never_runs(Equation) | lowers(Descent)

pub data BranchProof { lemmas: List<Lemma>, argument: Argument }

// An ordered list of scores, and a proof for each of the loop's branches, in their order.
pub data Ranking { scores: List<Linear>, proofs: List<BranchProof> }

// The positions of two branches, and a proof about a pass by the first that the second can follow.
pub data PairProof { first: Size, second: Size, shown: BranchProof }

// Each branch's own list of scores, and a proof for each ordered pair of branches, in their order.
// With `others_never_run`, pairs may be left out, and the checker has to rule those out itself.
pub data PairRanking {
  scores: List<List<Linear>>,
  proofs: List<PairProof>,
  others_never_run: Bool = false,
}

// Leaves out the pairs that never run.
pub fn PairRanking.shorten(edit self) {
  count = @proofs.size
  @proofs.retain(listed => listed.shown.argument is :lowers(_))
  if @proofs.size < count { @others_never_run = true }
}

// The position of the branch that's taken, and the values that it leaves in the variables.
pub data Pass { branch: Size, values: List<Integer> }

// Passes that lead from some values back to the same ones.
pub data Cycle { start: List<Integer>, passes: List<Pass> }

pub type Certificate = stops(Ranking) | stops_by_pairs(PairRanking) | endless(Cycle)
