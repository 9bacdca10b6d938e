import ./models
import ./samples { Sampler }

// Shows each branch as its guard's expressions and then its update's.
fn described(text: Str) -> Text {
  parsed = parse(text) catch e { return "{e.line}:{e.column}: {e.message}" }
  parsed.branches
    .map(branch => {
      guard = branch.guard.map(each => syntax.expression_text(each, parsed.variables))
      update = List.filled_by(branch.changes.size, at => {
        syntax.expression_text(linear.variable(at).plus(branch.changes[at]), parsed.variables)
      })

      "{guard.join(", ")} -> {update.join(", ")}"
    })
    .join("; ")
}

fn with_x_and_y(text: Str) -> Text { described("variables x, y\n{text}") }

expect with_x_and_y("when x > y: x' = x - y") == "x - y - 1 -> x - y, y"
expect with_x_and_y("when x >= 1 and y <= 2: skip") == "x - 1, 2 - y -> x, y"
expect with_x_and_y("when 0 <= x < y: y' = 0") == "x, y - x - 1 -> x, 0"
expect with_x_and_y("when x = 1 and y == x: skip") == "x - 1, 1 - x, y - x, x - y -> x, y"
expect with_x_and_y("when true: y' = x, x' = y") == " -> y, x"

expect with_x_and_y("while x >= 0 # shared\r\nwhen y >= 0:\n  x' = 1\nwhen true: skip\n")
  == "x, y -> 1, y; x -> x, y"

expect described("") == "1:1: expected `variables`"
expect described("variables x, x") == "1:14: `x` is declared twice"
expect described("variables when x > 0: skip") == "1:11: `when` can't name a variable"
expect described("variables x, 2y when true: skip") == "1:14: expected a name"
expect described("variables é when true: skip") == "1:11: expected a name"
expect with_x_and_y("") == "2:1: expected `when`"
expect with_x_and_y("when z > 0: skip") == "2:6: `z` isn't declared"
expect with_x_and_y("when x: skip") == "2:7: expected <, <=, =, >= or >"
expect with_x_and_y("when x => 0: skip") == "2:9: expected a number, a name or `(`"

expect with_x_and_y("when x != 0: skip")
  == "2:8: in place of `!=`, write one branch with < and one with >"

expect with_x_and_y("when x > 0 or y > 0: skip")
  == "2:12: in place of `or`, write a branch for each case"

expect with_x_and_y("when true: x = 1") == "2:12: expected an update, as in x' = x + 1"
expect with_x_and_y("when true: x' = 1, x' = 2") == "2:20: `x` is updated twice"
expect with_x_and_y("when true: x' = 1 y' = 2") == "2:19: expected `when`"
expect with_x_and_y("when true: x' = 1, y' = x'") == "2:26: expected `when`"

// With the second branch taken for more comment, this loop was once said to stop.
test "a comment can't hide a branch behind an unusual line break" {
  line_break = each("\r", "\u{b}", "\u{c}", "\u{85}", "\u{2028}", "\u{2029}")
  expect with_x_and_y("# first\nwhen x > 0: x' = x - 1 # down{line_break}when x < 0: skip\n")
    == "3:30: a comment's line must end with LF or CR LF"
}

test "a comment may end with any character but a control code that isn't a tab or a line break" {
  code = each(0..0x180)
  character = try Char.of(u32(code))
  is_refused = code is 0..=8 | 0x0e..=0x1f | 0x7f..=0x84 | 0x86..=0x9f
  for ending in ["", "\r\n"] {
    expect with_x_and_y("when true: skip # é{character}{ending}")
      .starts_with(if is_refused { "2:20: a comment can't hold" } else { " -> x, y" })
  }
}

// A hidden line is reported first, and then a misleading form, even if other mistakes come before.
expect with_x_and_y("when x > 010: skip\n# a\rwhen x < 0: skip\n")
  == "3:4: a comment's line must end with LF or CR LF"

expect with_x_and_y("when z > 0: skip\nwhen x > 0: x' = --x\n")
  .starts_with("3:18: in place of `--`")

// These hide nothing.
expect with_x_and_y("when x >= 0: skip\rwhen y >= 0: skip # last\r") == "x -> x, y; y -> x, y"
expect with_x_and_y("# naïve … \r\r\nwhen true: skip #") == " -> x, y"

test "`==` is refused at any place in a chain, whatever the other signs are" {
  sign = each(models.Sign.all.filter(other => other != :doubled_equal)).symbol
  (before, after) = each(("x", "y {sign} 0"), ("x {sign} 0", "y"), ("x {sign} 0", "y == 1"))
  expect with_x_and_y("{each("while", "when")}\n{before} == # here\n{after}")
    .starts_with("3:{before.size + 2}: `==` can't be in a chain")
}

expect with_x_and_y("when true: x' = x--").starts_with("2:18: in place of `--`")
expect with_x_and_y("when x--1 > 0: skip").starts_with("2:7: in place of `--`")
expect with_x_and_y("# 00\nwhen x > -00: skip").starts_with("3:11: write this number in decimal")
expect with_x_and_y("when x > 1.05: skip") == "2:11: numbers must be whole"
expect with_x_and_y("when x >= 1007: x' = - -x, y' = 0 -#\n-1") == "x - 1007 -> x, 1"

test "a loop is read as it was written" (seed: u64) {
  var draw = Sampler(seed)
  (width, rule_count) = (draw.between(1, 6), draw.between(1, 5))
  model = draw.model(width, rule_count)
  subject = parse(draw.layout(model.source()))
  expect subject.variables == model.names
  expect subject.branches.size == rule_count
  for at, branch in subject.branches {
    for point in models.basis_points(width) {
      expect branch.guard.map(condition => condition.evaluate(point)) == model.conditions(at, point)
      expect branch.apply(point) == model.after(at, point)
    }
  }
}

test "a character that isn't in the format is refused wherever it stands" {
  source =
    "variables x, y while 0 <= x < 10 and true when y = 2*(x - 1): x' = -y, y' = 1 when true: skip"
  expect parse(source) succeeds
  stray = each("!\"$%&./;?@[\\]^`\{|}~\u{0}\u{1a}\u{a0}\u{200b}\u{feff}−≤≥≠×’²٣х".char_list())
  for at in 0..=source.size { expect parse("{source[..at]}{stray}{source[at..]}") fails _ }
}

fn coefficient_count(subject: Loop) -> Int {
  subject.branches.sum(
    branch => (branch.guard + branch.changes).sum(each => each.coefficients.size)
  )
}

test "a branch doesn't hold a matrix for the variables that it leaves alone" {
  names = List.filled_by(200, at => "x{at}").join(", ")
  expect coefficient_count(parse("variables {names} when x0 > 0: x0' = x0 - 1")) == 2
}

test "variables that a loop never mentions add no coefficients to it" (seed: u64) {
  var draw = Sampler(seed)
  (width, rule_count) = (draw.between(1, 6), draw.between(1, 5))
  var model = draw.model(width, rule_count)
  before = coefficient_count(parse(model.source()))
  model.names.append(List.filled_by(draw.between(1, 50), at => "unused{at}"))
  expect coefficient_count(parse(model.source())) == before
}
