// What README.md says that a loop's text means, for tests to compare the program with. A model is a
// tree, which is written out as text and worked out directly. It uses none of the program's code.
import big { Integer }

// A value for each variable.
pub type Point = List<Integer>

pub type Formula =
  | number(Integer)
  | variable(Size)
  | negated(Formula)
  | parenthesized(Formula)
  | sum(Formula, Formula)
  | difference(Formula, Formula)
  | product(Formula, Formula)

pub fn Formula.at(self, point: [Integer]) -> Integer {
  match self {
    :number(number) => number
    :variable(position) => point[position]
    :negated(inner) => inner.at(point).neg()
    :parenthesized(inner) => inner.at(point)
    :sum(left, right) => left.at(point).add(right.at(point))
    :difference(left, right) => left.at(point).sub(right.at(point))
    :product(left, right) => left.at(point).mul(right.at(point))
  }
}

// Puts one space between tokens, and adds parentheses only where the usual precedence needs them.
pub fn Formula.source(self, names: [Text]) -> Text {
  match self {
    :number(number) => if number.negative { "- {number.abs()}" } else { "{number}" }
    :variable(position) => names[position]
    :negated(inner) => "- {inner.as_factor(names)}"
    :parenthesized(inner) => "( {inner.source(names)} )"
    :sum(left, right) => "{left.source(names)} + {right.as_term(names)}"
    :difference(left, right) => "{left.source(names)} - {right.as_term(names)}"
    :product(left, right) => "{left.as_term(names)} * {right.as_factor(names)}"
  }
}

fn Formula.as_term(self, names: [Text]) -> Text {
  if self is :sum(_, _) | :difference(_, _) { "( {@source(names)} )" } else { @source(names) }
}

fn Formula.as_factor(self, names: [Text]) -> Text {
  if self is :product(_, _) { "( {@source(names)} )" } else { @as_term(names) }
}

// The origin, and a step along each axis. Linear expressions that agree on these agree everywhere.
pub fn basis_points(width: Size) -> List<Point> {
  List.filled_by(
    width + 1,
    axis => List.filled_by(width, at => Integer.from_int(if at == axis { 1 } else { 0 })),
  )
}
