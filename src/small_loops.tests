// A model of loops in x and y, with numbers so small that it can run them on Ints from every point
// of a box. It uses none of the program's code. models.tests has the model of the whole format.

pub type Small = Int where -2 <= it <= 2
pub type SmallPoint = (Int, Int)

// a*x + b*y + c
pub data Sum { a: Small, b: Small, c: Small }

pub table Relation | symbol: Str {
  above            | ">"
  at_least         | ">="
  below            | "<"
  at_most          | "<="
  equal            | "="
}

pub data Condition { sum: Sum, relation: Relation }

// Each variable has its sum added to it.
pub data SmallBranch { first: Condition, second: Condition?, x_change: Sum, y_change: Sum }
pub data SmallLoop { first: SmallBranch, second: SmallBranch?, third: SmallBranch? }

pub fn Sum.source(self) -> Text { "{@a}*x + {@b}*y + {@c}" }
fn Condition.source(self) -> Text { "{@sum.source()} {@relation.symbol} 0" }

fn SmallBranch.source(self) -> Text {
  guard = @first.source()
    + if @second is some(condition) { " and {condition.source()}" } else { "" }
  "when {guard}: x' = x + {@x_change.source()}, y' = y + {@y_change.source()}"
}

fn SmallLoop.branches(self) -> List<SmallBranch> {
  [some(@first), @second, @third].filter_map(branch => branch)
}

// The branches, to follow a line that declares x and y.
pub fn SmallLoop.source(self) -> Text { @branches().map(branch => branch.source()).join("\n") }

fn Sum.at(self, point: SmallPoint) -> Int { @a * point.0 + @b * point.1 + @c }

fn Condition.holds(self, point: SmallPoint) -> Bool {
  value = @sum.at(point)
  match @relation {
    :above => value > 0
    :at_least => value >= 0
    :below => value < 0
    :at_most => value <= 0
    :equal => value == 0
  }
}

pub fn SmallLoop.successors(self, point: SmallPoint) -> List<SmallPoint> {
  var next = List<SmallPoint>()
  for branch in @branches() {
    if not branch.first.holds(point) { continue }
    if branch.second is some(condition) and not condition.holds(point) { continue }
    next.push((point.0 + branch.x_change.at(point), point.1 + branch.y_change.at(point)))
  }

  next
}

// Throws out the points that lead only out of the box, until none or a cycle is left.
pub fn SmallLoop.cycles_in_box(self) -> Bool {
  var points = List.filled_by(121, at => (at / 11 - 5, at % 11 - 5))
  loop {
    kept = points.filter(point => @successors(point).any(next => points.has(next)))
    if kept.size == points.size { return not kept.is_empty() }
    points = kept
  }
}

// Reads the states out of a cycle's lines, without the certificate's own reader.
pub fn SmallLoop.repeats_as_in(self, text: Str) -> Bool {
  points = text.lines().filter_map(line => {
    (x, y) = (try line.cut_text("x = ").1).cut_text(", y = ")
    (try x.to_int(), try (try y).to_int())
  })

  for at in 1..points.size {
    if not @successors(points[at - 1]).has(points[at]) { return false }
  }

  points.size >= 2 and points.first() == points.last()
}
