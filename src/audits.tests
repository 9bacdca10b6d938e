// Checks a printed certificate against a model, as a person would by following README.md. It uses
// none of the program's code, so it sees a slip that the program's writer and reader share.
import big { Integer }
import ./models { Model, Point }

// What each name is worth at one point.
type Values = Map<Text, Integer>

pub fn expect_cycle(model: Model, text: Str) {
  lines = text.lines()
  expect lines.size > 3 and lines[0] == "endless"
  start = listed_point(model, lines[2].trim_prefix("start "))
  var point = start
  for line in lines[3..] {
    (number, listed) = halves(line.trim_prefix("branch "), " gives ")
    rule = (number.to_int() else panic("not a branch: {line}")) - 1
    expect model.conditions(rule, point).all(value => not value.negative)
    point = model.after(rule, point)
    expect listed_point(model, listed) == point
  }

  expect point == start
}

fn listed_point(model: Model, text: Str) -> Point {
  pairs = text.split_text(", ").map(pair => halves(pair, " = "))
  expect pairs.map(pair => pair.0) == model.names
  pairs.map(pair => worth(pair.1, Values()))
}

pub fn expect_ranking(model: Model, text: Str) {
  parts = text.split_text("\n\nbranch ").list()
  expect parts.size == 1 + model.rules.size
  heading = parts[0].lines().filter(line => not line.is_empty())
  expect heading[0] == "stops"
  for rule, part in parts[1..] {
    for point in models.basis_points(model.names.size) {
      expect_branch(model, rule, heading[1..], part.lines(), point)
    }
  }
}

fn expect_branch(model: Model, rule: Size, scores: [Str], lines: [Str], point: Point) {
  (before, after) = (named(model, point), named(model, model.after(rule, point)))
  var quantities = Values(), conditions = Values()
  for line in scores {
    (name, score) = halves(line, " = ")
    quantities[name] = worth(score, before)
    quantities[name.replace("score", "drop")] = worth(score, before).sub(worth(score, after))
  }

  for at, value in model.conditions(rule, point) {
    (name, condition) = halves(lines[at + 1], " = ")
    expect name == "  # c{at + 1}" and worth(halves(condition, " >= 0").0, before) == value
    conditions["c{at + 1}"] = value
  }

  // The least value that an equation has shown for each quantity.
  var bounds = Values()
  for line in lines[1 + conditions.size..] {
    (left, right) = halves(line.trim(), " = ")
    if left.strip_prefix("let ") is some(added) {
      quantities[added] = worth(right, before)
      continue
    }

    expect worth(left, quantities) == worth(right, conditions)
    (scale, name) = halves(if left.has('*') { left } else { "1*{left}" }, "*")
    bounds[name] = least_value(worth(scale, Values()), right)
    if name.starts_with("c") {
      expect shows(bounds, name, 0)
      conditions[name] = worth(name, quantities)
    }
  }

  if lines[0] == "{rule + 1} never runs" {
    expect shows(bounds, "0", 1)
    return
  }

  level = lines[0].trim_prefix("{rule + 1} lowers score").to_int() else panic("no score is lowered")
  expect every earlier in 1..level { shows(bounds, "drop{earlier}", 0) }
  expect shows(bounds, "drop{level}", 1) and shows(bounds, "score{level}", 0)
}

fn shows(bounds: Values, name: Str, least: Int) -> Bool {
  bounds.get(name) is some(bound) and not bound.sub_int(least).negative
}

// A sum of conditions is at least its constant, which is divided by the scale and rounded up.
fn least_value(scale: Integer, sum: Str) -> Integer {
  expect scale.sign() > 0
  var constant = Integer.from_int(0)
  for term in terms(sum) {
    if term.has('c') {
      expect not term.starts_with("-")
    } else {
      constant = constant.add(worth(term, Values()))
    }
  }

  (constant.add(scale).sub_int(1).div_rem_floor(scale) else panic("the scale is 0")).quotient
}

fn terms(sum: Str) -> List<Text> {
  sum.replace(" - ", " + -").split_text(" + ").map(term => term.replace("-", "-1*"))
}

// Works out a sum as it's printed, such as `2*x - y - 3`.
fn worth(sum: Str, values: Values) -> Integer {
  var total = Integer.from_int(0)
  for term in terms(sum) {
    var product = Integer.from_int(1)
    for factor in term.split('*') {
      product = if values.get(factor) is some(value) {
        product.mul(value)
      } else {
        product.mul(Integer.parse_decimal(factor, factor.size) else panic("{factor} has no value"))
      }
    }

    total = total.add(product)
  }

  total
}

fn named(model: Model, point: [Integer]) -> Values {
  var values = Values()
  for at, name in model.names { values[name] = point[at] }
  values
}

fn halves(text: Str, separator: Str) -> (Text, Text) {
  (first, some(second)) = text.cut_text(separator) else panic("no `{separator}` in `{text}`")
  (first, second)
}
