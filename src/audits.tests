// Checks a printed certificate against a model, as a person would by following README.md. It uses
// none of the program's code, so it sees a slip that the program's writer and reader share.
import big { Integer }
import ./models { Model, Point }

// What each name is worth at one point.
type Values = Map<Text, Integer>

pub fn expect_cycle(model: Model, text: Str) {
  lines = text.lines()
  expect lines.size > 3 and lines[0] == "endless"
  start = listed_point(model, lines[2].trim_prefix("start "))
  var point = start
  for line in lines[3..] {
    (number, listed) = halves(line.trim_prefix("branch "), " gives ")
    rule = (number.to_int() else panic("not a branch: {line}")) - 1
    expect model.conditions(rule, point).all(value => not value.negative)
    point = model.after(rule, point)
    expect listed_point(model, listed) == point
  }

  expect point == start
}

fn listed_point(model: Model, text: Str) -> Point {
  pairs = text.split_text(", ").map(pair => halves(pair, " = "))
  expect pairs.map(pair => pair.0) == model.names
  pairs.map(pair => worth(pair.1, Values()))
}

pub fn expect_ranking(model: Model, text: Str) {
  joined = text.replace("stops\n\nbranch 1 has ", "stops\nbranch 1 has ")
  parts = joined.split_text("\n\nbranch ").list()
  heading = parts[0].lines().filter(line => not line.is_empty())
  expect heading[0] == "stops"
  count = model.rules.size
  cases: List<List<Int>> = if text.contains("branch 1 then 1 ") {
    List.filled_by(count * count, at => [at / count, at % count])
  } else {
    List.filled_by(count, at => [at])
  }

  expect parts.size == 1 + cases.size
  for at, rules in cases {
    for point in models.basis_points(model.names.size) {
      expect_case(model, rules, heading[1..], parts[at + 1].lines(), point)
    }
  }
}

// The names and expressions of the scores that are shared, or are this rule's own.
fn scores_of(rule: Int, lines: [Str]) -> Map<Text, Text> {
  own = lines.map(line => halves(line.trim_prefix("branch {rule + 1} has "), " = "))
  Map.of_pairs(own.filter(((name, _)) => name.starts_with("score")))
}

// A case is one rule, or a pair of them.
fn expect_case(model: Model, rules: [Int], scores: [Str], lines: [Str], point: Point) {
  next_point = model.after(rules[0], point)
  (before, after) = (named(model, point), named(model, next_point))
  next_scores = scores_of(rules[rules.size - 1], scores)
  var quantities = Values(), conditions = Values()
  for name, score in scores_of(rules[0], scores) {
    quantities[name] = worth(score, before)
    quantities[name.replace("score", "drop")] =
      worth(score, before).sub(worth(next_scores[name], after))
  }

  later = rules[1..].flat_map(rule => model.conditions(rule, next_point))
  for at, value in model.conditions(rules[0], point) + later {
    (name, condition) = halves(lines[at + 1], " = ")
    expect name == "  # c{at + 1}" and worth(halves(condition, " >= 0").0, before) == value
    conditions["c{at + 1}"] = value
  }

  // The least value that an equation has shown for each quantity.
  var bounds = Values()
  for line in lines[1 + conditions.size..] {
    (left, right) = halves(line.trim(), " = ")
    if left.strip_prefix("let ") is some(added) {
      quantities[added] = worth(right, before)
      continue
    }

    expect worth(left, quantities) == worth(right, conditions)
    (scale, name) = halves(if left.has('*') { left } else { "1*{left}" }, "*")
    bounds[name] = least_value(worth(scale, Values()), right)
    if name.starts_with("c") {
      expect shows(bounds, name, 0)
      conditions[name] = worth(name, quantities)
    }
  }

  title = rules.map(rule => "{rule + 1}").join(" then ")
  if lines[0] == "{title} never runs" {
    expect shows(bounds, "0", 1)
    return
  }

  level = lines[0].trim_prefix("{title} lowers score").to_int() else panic("no score is lowered")
  expect every earlier in 1..level { shows(bounds, "drop{earlier}", 0) }
  expect shows(bounds, "drop{level}", 1) and shows(bounds, "score{level}", 0)
}

fn shows(bounds: Values, name: Str, least: Int) -> Bool {
  bounds.get(name) is some(bound) and not bound.sub_int(least).negative
}

// A sum of conditions is at least its constant, which is divided by the scale and rounded up.
fn least_value(scale: Integer, sum: Str) -> Integer {
  expect scale.sign() > 0
  var constant = Integer.from_int(0)
  for term in terms(sum) {
    if term.has('c') {
      expect not term.starts_with("-")
    } else {
      constant = constant.add(worth(term, Values()))
    }
  }

  (constant.add(scale).sub_int(1).div_rem_floor(scale) else panic("the scale is 0")).quotient
}

fn terms(sum: Str) -> List<Text> {
  sum.replace(" - ", " + -").split_text(" + ").map(term => term.replace("-", "-1*"))
}

// Works out a sum as it's printed, such as `2*x - y - 3`.
fn worth(sum: Str, values: Values) -> Integer {
  var total = Integer.from_int(0)
  for term in terms(sum) {
    var product = Integer.from_int(1)
    for factor in term.split('*') {
      product = if values.get(factor) is some(value) {
        product.mul(value)
      } else {
        product.mul(Integer.parse_decimal(factor, factor.size) else panic("{factor} has no value"))
      }
    }

    total = total.add(product)
  }

  total
}

fn named(model: Model, point: [Integer]) -> Values {
  var values = Values()
  for at, name in model.names { values[name] = point[at] }
  values
}

fn halves(text: Str, separator: Str) -> (Text, Text) {
  (first, some(second)) = text.cut_text(separator) else panic("no `{separator}` in `{text}`")
  (first, second)
}
