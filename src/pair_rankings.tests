import ./checker
import ./loop_text
import ./rankings

fn outcome_for(branches: Str, edit budget: PairBudget) -> Outcome {
  subject = loop_text.parse("variables p, x, y, z {branches}")
  :unranked(open, shared) =
    rankings.search_plainly(subject) else panic("the branches share their scores")
  outcome = search(subject, shared, open, edit budget)
  if outcome is :ranked(ranking) { checker.verify(subject, :stops_by_pairs(ranking)) }
  outcome
}

fn summary(branches: Str) -> Text {
  var budget = PairBudget(1)
  match outcome_for(branches, edit budget) {
    :ranked(_) => "ranked"
    :unranked(doubtful, :no_scores) => "none for {doubtful}"
    :unranked(_, :too_costly_to_search | :too_costly_to_write) => "out of budget"
  }
}

const inward = "when x > 0: x' = x - 1 when x < 0: x' = x + 1"

// The branches that lower a shared score may come before or after any others.
expect summary("{inward} when y > 0: y' = y - 1, x' = z") == "ranked"
expect summary("when y > 0 and y < 0: skip {inward}") == "ranked"

// Only rounding rules these pairs out, and in the second loop only once the update is put in.
expect summary("while 0 < x < y when 2*p >= 1: x' = x + 1 when 2*p <= 1: x' = x - 1") == "ranked"
expect summary("when x = 1: x' = 2*y") == "ranked"

// A branch that leads from one circle to another lies on neither.
expect summary("when p = 0: x' = x + 1 when p = 0: p' = 1 when p = 1: x' = x - 1")
  == "none for [0, 2]"

// A group that has no score doesn't keep the others from theirs.
expect summary("when x = 0: y' = y + 1 {inward}") == "none for [0]"
expect summary("{inward} when x = 0: y' = y + 1") == "none for [2]"

test "an outer loop is cleared, though its inner loop is in doubt" {
  expect summary("""
    when p = 0 and x < y: p' = 1
    when p = 1 and z > 0: p' = 2
    when p = 2: p' = 1, z' = z + 1
    when p = 1: p' = 0, x' = x + 1
    """)
    == "none for [1, 2]"
}

test "a score that falls around a circle has to be bounded somewhere on it" {
  steps = "when p = 1: p' = 2 when p = 2: p' = 0, x' = x + 1"
  expect summary("when p = 0 and x < y: p' = 1 {steps}") == "ranked"
  expect summary("when p = 0 and x > y: p' = 1 {steps}") == "none for [0, 1, 2]"
}

test "wherever the budget runs out, the search says so" {
  var work = 0, setbacks = List<Setback>()
  loop {
    var budget = PairBudget.of_work(work)
    :unranked(doubtful, setback) = outcome_for(inward, edit budget) else break
    expect setback.is_out_of_budget and not doubtful.is_empty()
    setbacks.push(setback)
    work += 50
  }

  setbacks.dedup()
  expect setbacks == [:too_costly_to_search, :too_costly_to_write]
}

// The drop in z is x - 1, and fractions would let x be 1/2.
test "a score is found that only the rounding of its bound lets through" {
  branches = """
    while x + y >= 1 and x >= y
    when z > 0: z' = z - x + 1, p' = z, y' = y + 1
    when p > 0: z' = z - x + 1, p' = p - 1, x' = x + y
    """
  expect summary(branches) == "ranked"
}

test "pairs that a program counter rules out cost little, however long their guards are" {
  bounds = List.filled_by(20, at => "x + {at}*y + z > -{at * at}").join(" and ")
  steps = List.filled_by(20, at => "when p = {at}: p' = {at + 1}").join(" ")
  var budget = PairBudget.of_work(5_000_000)
  branches = "while {bounds} {steps} when p = 20 and x < 9: p' = 21 when p = 21: p' = 0, x' = x + 1"
  expect outcome_for(branches, edit budget) is :ranked(_)
}
