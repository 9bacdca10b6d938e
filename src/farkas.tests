import ./loop_text
import ./syntax
import ./tokens

const names: List<Text> = ["x", "y"]

fn branches(text: Str) -> List<Branch> { loop_text.parse("variables x, y {text}").branches }

fn bound_for(guard: Str, quantity: Str, least: u8) -> Text {
  var input = tokens.scanner(quantity)
  goal = syntax.read_expression(edit input, names)
  equation = show_at_least(branches("when {guard}: skip")[0].guard, goal, least) else return "none"
  "{equation.scale} * it = {syntax.expression_text(equation.sum, ["c1", "c2"])}"
}

expect bound_for("x > y and y > 0", "x + y", 0) == "1 * it = c1 + 2*c2 + 3"
expect bound_for("2*x >= 1", "x", 1) == "2 * it = c1 + 1"
expect bound_for("x > 0 and x < 0", "0", 1) == "2 * it = c1 + c2 + 2"
expect bound_for("x >= 0", "x", 1) == "none"
expect bound_for("x >= 0", "y", 0) == "none"
expect bound_for("true", "0", 1) == "none"

fn score_for(lowering: Str, others: Str = "when true: skip") -> Text {
  score = find_score(2, branches(lowering), branches(others)) else return "none"
  syntax.expression_text(score, names)
}

expect score_for("when x < y: x' = x + 7") == "y - x"
expect score_for("when x > 0 and y > 0: x' = x - 2, y' = y + 3") == "x"
expect score_for("when x > 0 and y > 0: x' = x - 1 when x > 0 and y > 0: y' = y - 1") == "x + y"
expect score_for("when x > 0: x' = x + 1") == "none"
expect score_for("when x < 0: x' = x - 1") == "none"
expect score_for("when x > 0: x' = x - 1", "when y > 0: x' = y") == "none"
