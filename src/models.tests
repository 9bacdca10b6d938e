// What README.md says that a loop's text means, for tests to compare the program with. A model is a
// tree, which is written out as text and worked out directly. It uses none of the program's code.
import big { Integer }

// A value for each variable.
pub type Point = List<Integer>

pub type Formula =
  | number(Integer)
  | variable(Size)
  | negated(Formula)
  | parenthesized(Formula)
  | sum(Formula, Formula)
  | difference(Formula, Formula)
  | product(Formula, Formula)

pub fn Formula.at(self, point: [Integer]) -> Integer {
  match self {
    :number(number) => number
    :variable(position) => point[position]
    :negated(inner) => inner.at(point).neg()
    :parenthesized(inner) => inner.at(point)
    :sum(left, right) => left.at(point).add(right.at(point))
    :difference(left, right) => left.at(point).sub(right.at(point))
    :product(left, right) => left.at(point).mul(right.at(point))
  }
}

// Puts one space between tokens, and adds parentheses only where the usual precedence needs them.
pub fn Formula.source(self, names: [Text]) -> Text {
  match self {
    :number(number) => if number.negative { "- {number.abs()}" } else { "{number}" }
    :variable(position) => names[position]
    :negated(inner) => "- {inner.as_factor(names)}"
    :parenthesized(inner) => "( {inner.source(names)} )"
    :sum(left, right) => "{left.source(names)} + {right.as_term(names)}"
    :difference(left, right) => "{left.source(names)} - {right.as_term(names)}"
    :product(left, right) => "{left.as_term(names)} * {right.as_factor(names)}"
  }
}

fn Formula.as_term(self, names: [Text]) -> Text {
  if self is :sum(_, _) | :difference(_, _) { "( {@source(names)} )" } else { @source(names) }
}

fn Formula.as_factor(self, names: [Text]) -> Text {
  if self is :product(_, _) { "( {@source(names)} )" } else { @as_term(names) }
}

pub table Sign  | symbol: Str {
  below         | "<"
  at_most       | "<="
  equal         | "="
  doubled_equal | "=="
  at_least      | ">="
  above         | ">"
}

// Each sign stands between two of the sides. A clause with neither is written `true`.
pub data Clause { sides: List<Formula>, signs: List<Sign> }

// `changes` has the positions of some variables, in any order, and their new values.
pub data Rule { guard: List<Clause>, changes: List<(Size, Formula)> }

// `shared` is the `while` line, which is left out if it's empty.
pub data Model { names: List<Text>, shared: List<Clause> = [], rules: List<Rule> }

pub fn Model.source(self) -> Text {
  var text = "variables {@names.join(" , ")}"
  if not @shared.is_empty() { text.add(" while {@guard_source(@shared)}") }
  for rule in @rules {
    changes = rule.changes.map(((at, value)) => "{@names[at]}' = {value.source(@names)}")
    update = if changes.is_empty() { "skip" } else { changes.join(" , ") }
    text.add(" when {@guard_source(rule.guard)} : {update}")
  }

  text
}

fn Model.guard_source(self, guard: [Clause]) -> Text {
  guard.map(clause => clause.source(@names)).join(" and ")
}

fn Clause.source(self, names: [Text]) -> Text {
  if @sides.is_empty() { return "true" }
  var text = @sides[0].source(names)
  for at, sign in @signs { text.add(" {sign.symbol} {@sides[at + 1].source(names)}") }
  text
}

// The values of a rule's conditions, which a certificate calls c1, c2 and so on.
pub fn Model.conditions(self, rule: Size, point: [Integer]) -> List<Integer> {
  var values = List<Integer>()
  for clause in @shared + @rules[rule].guard {
    for at, sign in clause.signs {
      excess = clause.sides[at].at(point).sub(clause.sides[at + 1].at(point))
      match sign {
        :below => values.push(excess.neg().sub_int(1))
        :at_most => values.push(excess.neg())
        :equal | :doubled_equal => values.extend([excess, excess.neg()])
        :at_least => values.push(excess)
        :above => values.push(excess.sub_int(1))
      }
    }
  }

  values
}

pub fn Model.after(self, rule: Size, point: [Integer]) -> Point {
  var next = copy point
  for (at, value) in @rules[rule].changes { next[at] = value.at(point) }
  next
}

// The origin, and a step along each axis. Linear expressions that agree on these agree everywhere.
pub fn basis_points(width: Size) -> List<Point> {
  List.filled_by(
    width + 1,
    axis => List.filled_by(width, at => Integer.from_int(if at == axis { 1 } else { 0 })),
  )
}
