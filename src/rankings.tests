import ./checker
import ./loop_text
import ./planted
import ./samples { Sampler }
import ./syntax

// The scores that were found and passed the checker, or else the positions of the branches left.
fn scores_for(branches: Str) -> Text {
  subject = loop_text.parse("variables x, y, z {branches}")
  plain = scores_in(search_plainly(subject), subject)
  expect scores_in(search_by_parts(subject), subject) == plain
  plain
}

fn scores_in(outcome: Outcome, subject: Loop) -> Text {
  match outcome {
    :ranked(ranking) => {
      checker.verify(subject, :stops(ranking))
      ranking.scores.map(score => syntax.expression_text(score, subject.variables)).join(", ")
    }
    :unranked(open, _) => "none for {open}"
  }
}

expect scores_for("when x < 10: x' = x + 1") == "9 - x"
expect scores_for("when x > -5: x' = x - 3") == "x + 4"
expect scores_for("when x > 0: x' = 10 - 2*x") == "none for [0]"
expect scores_for("while x > 0 and y > 0 when x > y: x' = x - y when y > x: y' = y - x") == "x + y"
expect scores_for("when x > 0: x' = x + 1") == "none for [0]"

// A branch that can't run needs no score, and doesn't get in the way of one.
expect scores_for("when x > 0 and x < 0: skip") == ""
expect scores_for("when y > 0 and y < 0: x' = x + 1 when x > 0: x' = x - 1") == "x"

// Where one score fails, an ordered list is tried, whatever the order of the branches.
expect scores_for("when x > 0: x' = x - 1, y' = z when y > 0: y' = y - 1") == "x, y"
expect scores_for("when y > 0: y' = y - 1 when x > 0: x' = x - 1, y' = z") == "x, y"

expect scores_for("when x < z and y < x: y' = y + 1 when x < z and y >= x: x' = x + 1, y' = 0")
  == "z - x, x - y"

expect scores_for(
  "when z > 0: z' = z - 1 when y > 0: y' = y - 1, z' = 2*z when x > 0: x' = x - 1, y' = z"
) == "x, y, z"

// Each of these branches stops by itself, but they can take turns forever.
expect scores_for("when x > 0: x' = x - 1, y' = y + 1 when y > 0: y' = y - 1, x' = x + 1")
  == "none for [0, 1]"

expect scores_for("when x > 0: x' = x - 1 when y > 0: y' = y + 1") == "none for [1]"

// These stop only because the variables are whole numbers.
expect scores_for("when 2*x = 2*y + 1: skip") == ""
expect scores_for("when x > 0 and 2*y >= 1 and 2*z >= 1: x' = x - y - z + 1") == "x"

// How many scores were found and passed the checker.
fn score_count(source: Str) -> Int? {
  subject = loop_text.parse(source)
  is_by_parts = each(false, true)
  outcome = if is_by_parts { search_by_parts(subject) } else { search_plainly(subject) }
  :ranked(ranking) = outcome else return none
  checker.verify(subject, :stops(ranking))
  ranking.scores.size
}

test "a list is found wherever one of up to five scores was planted" (seed: u64) {
  set_time_limit(120s)
  var draw = Sampler(seed)
  width = draw.between(2, 5)
  length = draw.between(2, width)
  expect score_count(planted.ranked(edit draw, width, length).source()) is not none
}

test "a list is found where it takes every branch to decide the first score" (seed: u64) {
  set_time_limit(120s)
  var draw = Sampler(seed)
  width = draw.between(2, 6)
  expect score_count(planted.relayed(edit draw, width).source()) is some(count) and count >= 2
}

test "one score is found wherever one was planted" (seed: u64) {
  set_time_limit(120s)
  var draw = Sampler(seed)
  width = draw.between(1, 5)
  expect score_count(planted.ranked(edit draw, width, 1).source()) == 1
}

test "one score is preferred where a list would also do" (seed: u64) {
  set_time_limit(120s)
  var draw = Sampler(seed)
  width = draw.between(2, 5)
  expect score_count(planted.traded(edit draw, width).source()) == 1
}
