import ./models
import ./samples { Sampler }

const names: List<Text> = ["x", "y", "z"]

fn parsed(text: Str, variables: [Text] = names) -> Linear {
  var input = tokens.scanner(text)
  expression = read_expression(edit input, variables)
  _ = next_byte(edit input)
  input.expect_end()
  expression
}

fn simplified(text: Str) -> Text {
  expression_text(parsed(text), names) catch e { e.message }
}

expect simplified("x + 2*y - 3") == "x + 2*y - 3"
expect simplified("x - y - z") == "x - y - z"
expect simplified("x - (y - z)") == "x + z - y"
expect simplified("1 + 2*3*(x - -1)*2") == "12*x + 13"
expect simplified("--x - x") == "0"
expect simplified("-x + 9") == "9 - x"
expect simplified("-x - 9") == "-x - 9"
expect simplified("99999999999999999999*x + x") == "100000000000000000000*x"
expect simplified("010*x + 00") == "10*x"
expect simplified("(x - x + 2)*y") == "2*y"
expect simplified("(".repeat(990) + "x" + ")".repeat(990)) == "x"

expect simplified("x*y") == "a product of variables isn't linear"
expect simplified("x / 2") == "division isn't linear"
expect simplified("x % 2") == "division isn't linear"
expect simplified("1.5") == "numbers must be whole"
expect simplified("2x") == "write a product with `*`, as in 2*x"
expect simplified("xy") == "`xy` isn't declared"
expect simplified("x +") == "expected a number, a name or `(`"
expect simplified("(".repeat(5000)) == "too many nested parentheses"

test "an expression reads back as it was written" (coefficients: [Int; 3], constant: Int) {
  expression = Linear { coefficients: coefficients.map(whole), constant: whole(constant) }
  difference = parsed(expression_text(expression, names)).minus(expression)
  expect difference.is_constant() and difference.constant.is_zero()
}

test "an expression is read as the formula that was written" (seed: u64) {
  var draw = Sampler(seed)
  variables = draw.names(draw.between(1, 6))
  formula = draw.formula(variables.size, 6)
  expression = parsed(draw.layout(formula.source(variables), is_certificate: true), variables)
  rewritten = parsed(expression_text(expression, variables), variables)
  for point in models.basis_points(variables.size) {
    expect expression.evaluate(point) == formula.at(point)
    expect rewritten.evaluate(point) == formula.at(point)
  }
}

test "a product is refused exactly when both of its sides vary" (seed: u64) {
  var draw = Sampler(seed)
  sides = [draw.formula(names.size, 3), draw.formula(names.size, 3)]
  points = models.basis_points(names.size)
  both_vary = sides.all(side => points.any(point => side.at(point) != side.at(points[0])))
  text = draw.layout(models.Formula.product(sides[0], sides[1]).source(names), is_certificate: true)
  if both_vary {
    expect simplified(text) == "a product of variables isn't linear"
  } else {
    expect parsed(text) succeeds
  }
}
