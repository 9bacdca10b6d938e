import ./loop_text
import ./samples { Sampler }
import ./syntax
import ./tokens

const names: List<Text> = ["x", "y"]

fn branches(text: Str) -> List<Branch> { loop_text.parse("variables x, y {text}").branches }

fn bound_for(guard: Str, quantity: Str, least: u8) -> Text {
  var input = tokens.scanner(quantity)
  goal = syntax.read_expression(edit input, names)
  equation = show_at_least(branches("when {guard}: skip")[0].guard, goal, least) else return "none"
  "{equation.scale} * it = {syntax.expression_text(equation.sum, ["c1", "c2"])}"
}

expect bound_for("x > y and y > 0", "x + y", 0) == "1 * it = c1 + 2*c2 + 3"
expect bound_for("2*x >= 1", "x", 1) == "2 * it = c1 + 1"
expect bound_for("x > 0 and x < 0", "0", 1) == "2 * it = c1 + c2 + 2"
expect bound_for("x >= 0", "x", 1) == "none"
expect bound_for("x >= 0", "y", 0) == "none"
expect bound_for("true", "0", 1) == "none"

// The lift that x needs under each of these branches' guards.
fn lift_of_x(text: Str) -> Text {
  bounds = branches(text).filter_map(branch => best_bound(branch.guard, linear.variable(0), 0))
  syntax.expression_text(lift_for(bounds), names)
}

expect lift_of_x("when x >= -2: skip when 2*x >= -9: skip when x > 0: skip") == "4"
expect lift_of_x("when x > 5: skip") == "0"
expect lift_of_x("when true: skip") == "0"

fn score_for(lowering: Str, others: Str = "when true: skip") -> Text {
  score = find_score(2, branches(lowering), branches(others)) else return "none"
  syntax.expression_text(score, names)
}

expect score_for("when x < y: x' = x + 7") == "y - x"
expect score_for("when x > 0 and y > 0: x' = x - 2, y' = y + 3") == "x"
expect score_for("when x > 0 and y > 0: x' = x - 1 when x > 0 and y > 0: y' = y - 1") == "x + y"
expect score_for("when x > 0: x' = x + 1") == "none"
expect score_for("when x < 0: x' = x - 1") == "none"
expect score_for("when x > 0: x' = x - 1", "when y > 0: x' = y") == "none"

// Its conditions and updates come from so few that branches often have a part in common.
fn any_branch(edit draw: Sampler) -> Text {
  variables: List<Text> = ["w", "x", "y", "z"]
  var guard: List<Text> = ["true"], update = List<Text>()
  for name in variables {
    other = draw.one_of(variables)
    tests: List<Text> = [">= 0", ">= 0", "> 1", "< 3", "= 2", ">= {other}"]
    values: List<Text> = [name, name, name, "{name} - 1", "{name} + 1", "0", "2*{name}", other]
    for _ in 0..draw.one_of([0, 1, 1, 1, 2]) { guard.push("{name} {draw.one_of(tests)}") }
    update.push("{name}' = {draw.one_of(values)}")
  }

  "when {guard.join(" and ")}: {update.join(", ")}"
}

test "by parts, a right score is found just where the plain program finds one" (seed: u64) {
  set_time_limit(120s)
  var draw = Sampler(seed), catalog = Catalog()
  count = draw.between(1, 6)
  source = "variables w, x, y, z {List.filled_by(count, _ => any_branch(edit draw)).join(" ")}"
  possible = loop_text.parse(source).branches
    .filter(branch => show_at_least(branch.guard, linear.zero(), 1) is none)
  for branch in possible { catalog.add(branch) }
  positions = List.filled_by(possible.size, at => at)
  for cut in 1..=possible.size {
    found = find_score_by_parts(4, catalog, positions[..cut], positions[cut..])
    expect (found is none) == (find_score(4, possible[..cut], possible[cut..]) is none)
    score = found else continue
    for at, branch in possible {
      drop = score.drop_under(branch.changes)
      expect show_at_least(branch.guard, drop, if at < cut { 1 } else { 0 }) is not none
      expect at >= cut or best_bound(branch.guard, score, 0) is not none
    }
  }
}

test "branches that reset a counter from the same value share its parts" {
  var catalog = Catalog()
  for branch in branches("while x = 9 when y > 0: x' = 0 when y > 5: x' = 0, y' = y - 1") {
    catalog.add(branch)
    expect catalog.parts.size == 3
  }
}
