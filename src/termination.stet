// The proofs that an accepted ranking leaves no way to run forever, and an accepted cycle gives
// one.
import ./certificates { Cycle, Ranking }
import ./checker { descends, level_of, ranks, repeats, state_in }
import ./linear { Linear, State }
import ./loops { Loop, Passes }

// Take any infinite sequence of states. Somewhere, the loop can't get from one to the next.
pub proof fn ranked_loops_stop(subject: Loop, ranking: Ranking, states: fn(Int) -> State) {
  require ranks(ranking, subject)
  claim any passes: Passes {
    passes.count >= 0 and not subject.can_pass(states(passes.count), states(passes.count + 1))
  }

  last = Passes { count: end_of_descent(ranking.scores, states, 0, 0) }
  every_pass_descends(subject, ranking, states(last.count), states(last.count + 1))
  prove not subject.can_pass(states(last.count), states(last.count + 1))
}

// After any number of passes around the cycle, the loop can take the next one.
pub proof fn cycles_never_stop(subject: Loop, cycle: Cycle, passes: Passes) {
  require repeats(cycle, subject), passes.count >= 0
  claim subject.can_pass(
    state_in(cycle, passes.count % cycle.passes.size),
    state_in(cycle, (passes.count + 1) % cycle.passes.size),
  )
}

proof fn every_pass_descends(subject: Loop, ranking: Ranking, before: State, after: State) {
  require ranks(ranking, subject)
  claim if subject.can_pass(before, after) {
    any level in 0..ranking.scores.size { descends(ranking.scores, level, before, after) }
  }
}

// Follows the states from position `from` for as long as each step lowers a score at `level` or
// later. The later scores run out first, by induction. Each time they do, the score at `level` has
// to fall for the descent to go on, and it can only fall until it's below 0.
spec fn end_of_descent(scores: [Linear], states: fn(Int) -> State, level: Int, from: Int) -> Int {
  decreases (scores.size - level, height(scores, level, states(from)))
  claim result >= from
  claim if level >= 0 {
    every later in level..scores.size {
      not descends(scores, later, states(result), states(result + 1))
    }
  }

  claim every earlier in 0..min(level, scores.size) {
    scores[earlier].value(states(result)) <= scores[earlier].value(states(from))
  }

  if level < 0 or level >= scores.size { return from }
  pause = end_of_descent(scores, states, level + 1, from)
  if not descends(scores, level, states(pause), states(pause + 1)) { return pause }
  end_of_descent(scores, states, level, pause + 1)
}

spec fn height(scores: [Linear], level: Int, state: State) -> Int {
  if 0 <= level < scores.size { max(scores[level].value(state) + 1, 0) } else { 0 }
}
