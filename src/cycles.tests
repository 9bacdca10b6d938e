import ./checker
import ./loop_text
import ./planted
import ./samples { Sampler }

// The start and the branches of a cycle that was found and passed the checker.
fn cycle_for(branches: Str) -> Text {
  subject = loop_text.parse("variables x, y {branches}")
  usable = List.filled_by(subject.branches.size, at => at)
  :found(cycle) = search(subject, usable, 1) else return "none"
  checker.verify(subject, :endless(cycle))
  "{cycle.start.map(number => "{number}").join(", ")} by {cycle.passes.map(pass => pass.branch)}"
}

expect cycle_for("when x > 0: x' = x - y") == "1, 0 by [0]"
expect cycle_for("when x > 0: x' = 3 - x") == "1, 0 by [0, 0]"
expect cycle_for("when true: x' = 1 - y, y' = x") == "0, 0 by [0, 0, 0, 0]"

expect cycle_for("when x > 0: x' = 2*x - 100000000000000000000")
  == "100000000000000000000, 0 by [0]"

expect cycle_for("when x < 5: x' = x + 2 when x >= 5: x' = x - 3") == "2, 0 by [0, 0, 1, 0, 1]"

// Any whole point of this strip repeats at once.
expect cycle_for("when 1 <= 100*x - 61*y <= 2: skip").ends_with("by [0]")

// The first repeats only at x = 10/3, and the second runs forever without repeating.
expect cycle_for("when x > 0: x' = 10 - 2*x") == "none"
expect cycle_for("when x > 0: x' = x + 1") == "none"

test "each cycle of branches is tried in exactly one rotation" {
  subject = loop_text.parse("variables x when true: skip when true: skip when true: skip")
  var paths: List<Path> = [
    Path { branches: [], period: 1, conditions: [], values: linear.identity(1) },
  ]
  for necklace_count in [3, 6, 11, 24, 51, 130] {
    paths = paths.flat_map(path => [0, 1, 2].filter_map(at => path.followed_by(subject, at)))
    expect paths.count(path => path.branches.size % path.period == 0) == necklace_count
  }
}

test "a search that misses a cycle doesn't count that length as covered" (seed: u64) {
  set_time_limit(120s)
  var draw = Sampler(seed)
  length = draw.between(1, 3)
  subject = loop_text.parse(planted.cycling_in_sliver(edit draw, length).source())
  match search(subject, List.filled_by(length, at => at), 1) {
    :found(cycle) => expect checker.verify(subject, :endless(cycle)) succeeds
    :none_found(longest) => expect longest < length
  }
}
