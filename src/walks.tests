import ./checker
import ./loop_text

// The length of a cycle that was found and passed the checker.
fn cycle_length(branches: Str, effort: Effort = 1) -> Int? {
  subject = loop_text.parse("variables x, y {branches}")
  cycle = try search(subject, List.filled_by(subject.branches.size, at => at), effort)
  checker.verify(subject, :endless(cycle))
  cycle.passes.size
}

expect cycle_length("when x > 5: skip") == 1
expect cycle_length("when x < 999: x' = x + 1 when x = 999: x' = 0") == 1000
expect cycle_length("when x < 99: x' = x + 1 when x >= 99 and y > 6: x' = 0, y' = 7") == 100

// A branch that leads away forever doesn't hide the cycle.
expect cycle_length("when y >= 0: y' = y + 1 when x < 20: x' = x + 1 when x = 20: x' = 0") == 21

// These never repeat, and the second one's numbers grow quickly.
expect cycle_length("when x > 0: x' = x + 1") is none
expect cycle_length("when x > 0: x' = 1000000007*x") is none

test "more effort finds a longer cycle" {
  counter = "when x < 49999: x' = x + 1 when x = 49999: x' = 0"
  expect cycle_length(counter) is none
  expect cycle_length(counter, effort: 2) == 50_000
}
