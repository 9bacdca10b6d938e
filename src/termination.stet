// The proofs that an accepted ranking leaves no way to run forever, and an accepted cycle gives
// one.
import ./certificates { Cycle, PairRanking, Ranking }
import ./checker { descends, level_of, ranks, ranks_pairs, repeats, state_in }
import ./linear { Linear, State }
import ./loops { Loop, Passes }

// Take any infinite sequence of states. Somewhere, the loop can't get from one to the next.
pub proof fn ranked_loops_stop(subject: Loop, ranking: Ranking, states: fn(Int) -> State) {
  require ranks(ranking, subject)
  claim any passes: Passes {
    passes.count >= 0 and not subject.can_pass(states(passes.count), states(passes.count + 1))
  }

  last = Passes { count: end_of_descent(_ => ranking.scores, states, ranking.scores.size, 0, 0) }
  every_pass_descends(subject, ranking, states(last.count), states(last.count + 1))
  prove not subject.can_pass(states(last.count), states(last.count + 1))
}

// The same goes for a ranking by pairs. Each state is measured by the scores of the branch that's
// taken from it.
pub proof fn loops_ranked_by_pairs_stop(
  subject: Loop,
  ranking: PairRanking,
  states: fn(Int) -> State,
) {
  require ranks_pairs(ranking, subject)
  claim any passes: Passes {
    passes.count >= 0 and not subject.can_pass(states(passes.count), states(passes.count + 1))
  }

  count = ranking.scores.first()?.size else 0
  last = Passes {
    count: end_of_descent(
      at => scores_of_pass(subject, ranking, states(at), states(at + 1)),
      states,
      count,
      0,
      0,
    ),
  }

  next = Passes { count: last.count + 1 }
  every_pair_descends(
    subject,
    ranking,
    states(last.count),
    states(next.count),
    states(next.count + 1),
  )

  // No score descends here, so one of these two passes can't be taken.
  prove not subject.can_pass(states(last.count), states(last.count + 1))
    or not subject.can_pass(states(next.count), states(next.count + 1))
}

// After any number of passes around the cycle, the loop can take the next one.
pub proof fn cycles_never_stop(subject: Loop, cycle: Cycle, passes: Passes) {
  require repeats(cycle, subject), passes.count >= 0
  claim subject.can_pass(
    state_in(cycle, passes.count % cycle.passes.size),
    state_in(cycle, (passes.count + 1) % cycle.passes.size),
  )
}

proof fn every_pass_descends(subject: Loop, ranking: Ranking, before: State, after: State) {
  require ranks(ranking, subject)
  claim if subject.can_pass(before, after) {
    any level in 0..ranking.scores.size {
      descends(ranking.scores, ranking.scores, level, before, after)
    }
  }
}

// The scores of the first branch that leads from one state to the other.
spec fn scores_of_pass(
  subject: Loop,
  ranking: PairRanking,
  before: State,
  after: State,
) -> List<Linear> {
  taken = subject.branches.find_where(
    branch => branch.can_run(before) and after == branch.after(before)
  ) else return []
  ranking.scores.get(taken) else []
}

proof fn every_pair_descends(
  subject: Loop,
  ranking: PairRanking,
  before: State,
  between: State,
  after: State,
) {
  require ranks_pairs(ranking, subject)

  spec scores = scores_of_pass(subject, ranking, before, between)
  spec next_scores = scores_of_pass(subject, ranking, between, after)
  claim if subject.can_pass(before, between) and subject.can_pass(between, after) {
    any level in 0..ranking.scores[0].size { descends(scores, next_scores, level, before, between) }
  }
}

// The scores descend in the step from position `at` to the next. Each position has its own list.
spec fn descends_at(
  scores: fn(Int) -> List<Linear>,
  states: fn(Int) -> State,
  level: Int,
  at: Int,
) -> Bool {
  descends(scores(at), scores(at + 1), level, states(at), states(at + 1))
}

// Follows the states from position `from` for as long as each step lowers a score at `level` or
// later, of the first `count`. The later scores run out first, by induction. Each time they do, the
// score at `level` has to fall for the descent to go on, and it can only fall until it's below 0.
spec fn end_of_descent(
  scores: fn(Int) -> List<Linear>,
  states: fn(Int) -> State,
  count: Int,
  level: Int,
  from: Int,
) -> Int {
  decreases (count - level, max(worth(scores(from), level, states(from)) + 1, 0))
  claim result >= from
  claim if level >= 0 {
    every later in level..count { not descends_at(scores, states, later, result) }
  }

  claim every earlier in 0..level {
    worth(scores(result), earlier, states(result)) <= worth(scores(from), earlier, states(from))
  }

  if level < 0 or level >= count { return from }
  pause = end_of_descent(scores, states, count, level + 1, from)
  if not descends_at(scores, states, level, pause) { return pause }
  end_of_descent(scores, states, count, level, pause + 1)
}

spec fn worth(scores: [Linear], level: Int, state: State) -> Int {
  if 0 <= level < scores.size { scores[level].value(state) } else { 0 }
}
