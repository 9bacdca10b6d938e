// Loops whose answers are known from how they're made. Each is built on plain counters, and then
// written in variables that mix those together, so that the solver has to find them again.
import big { Integer }
import ./linear { Linear, whole }
import ./models { Clause, Formula, Model, Point, Rule }
import ./samples { Sampler }

// `update` has each counter's new value.
type Branch { guard: List<Linear>, update: List<Linear> }

// The first `score_count` counters are a list of scores, and the rest may do anything.
pub fn ranked(edit draw: Sampler, width: Size, score_count: Size) -> Model {
  var branches = List<Branch>()
  for at in 0..score_count + draw.between(0, 3) {
    branches.push(lowering(edit draw, width, at % score_count))
  }

  if draw.one_in(3) { branches.push(never_running(edit draw, width)) }
  disguised(edit draw, width, branches)
}

// The same scores, in a program whose last counter says which of its points it's at. Some counters
// run backward at each point, so the points can't share their scores.
pub fn ranked_by_pairs(edit draw: Sampler, width: Size, point_count: Size) -> Model {
  mirrors = List.filled_by(point_count, _ => any_mirror(edit draw, width))
  var branches = List<Branch>()
  for from in 0..point_count {
    for to in [(from + 1) % point_count, draw.between(0, point_count - 1)] {
      level = draw.between(0, width - 1)
      step = if to > from and draw.one_in(2) {
        Branch { guard: [], update: linear.identity(width) }
      } else {
        lowering(edit draw, width, level)
      }

      offset = linear.variable(width).minus(linear.constant(whole(from)))
      guard = step.guard.map(each => each.substitute(mirrors[from]))
      update = mirrors[to].map(each => each.substitute(step.update).substitute(mirrors[from]))
      branches.push(Branch {
        guard: guard + [offset, offset.times(whole(-1))],
        update: update + [linear.constant(whole(to))],
      })
    }
  }

  disguised(edit draw, width + 1, branches)
}

// Reflects some of the counters. Doing so twice restores them.
fn any_mirror(edit draw: Sampler, width: Size) -> List<Linear> {
  linear.identity(width).map(counter => if draw.one_in(2) {
    counter
  } else {
    linear.constant(draw.number()).minus(counter)
  })
}

fn lowering(edit draw: Sampler, width: Size, level: Size) -> Branch {
  inside = any_point(edit draw, width)
  other = met_at(edit draw, any_linear(edit draw, width), inside)

  // Only the two conditions together bound the score.
  floor = met_at(edit draw, linear.variable(level).minus(other.times(draw.number().abs())), inside)
  var update = linear.identity(width)
  for at, edit value in update {
    if at == level { value = value.minus(linear.constant(positive(edit draw))) }
    if draw.one_in(3) { continue }
    value = if at <= level {
      value.minus(other.times(draw.number().abs()))
    } else {
      any_linear(edit draw, width)
    }
  }

  Branch { guard: draw.shuffled([floor, other]), update }
}

fn never_running(edit draw: Sampler, width: Size) -> Branch {
  condition = any_linear(edit draw, width)
  Branch {
    guard: [condition, linear.constant(whole(-1)).minus(condition)],
    update: List.filled_by(width, _ => any_linear(edit draw, width)),
  }
}

// Each branch trades one of its own counter for a fixed number of each later one. The counters are
// a list of scores, but a weighted sum of them is also one score.
pub fn traded(edit draw: Sampler, width: Size) -> Model {
  floors = any_point(edit draw, width)
  guard = List.filled_by(width, at => linear.variable(at).minus(linear.constant(floors[at])))
  var branches = List<Branch>()
  for spent in 0..width {
    var update = linear.identity(width)
    update[spent].constant = whole(-1)
    for later in spent + 1..width { update[later].constant = draw.number().abs() }
    branches.push(Branch { guard, update })
  }

  disguised(edit draw, width, branches)
}

// Each branch passes some of its counter to the next, and the last one moves all but 1 of the total
// back to the first. So the first score has to be the total, which the branches only show together.
pub fn relayed(edit draw: Sampler, width: Size) -> Model {
  guard = linear.identity(width)
  var branches = List<Branch>()
  for at in 1..width {
    amount = positive(edit draw)
    var update = linear.identity(width)
    update[at - 1].constant = amount.neg()
    update[at].constant = amount
    branches.push(Branch { guard, update })
  }

  var restart = List.filled(width, linear.zero())
  restart[0] = Linear { coefficients: List.filled(width, whole(1)), constant: whole(-1) }
  branches.push(Branch { guard, update: restart })
  disguised(edit draw, width, branches)
}

// Each branch leads from one of `length` points to the next, and the last leads back to the first.
pub fn cycling(edit draw: Sampler, width: Size, length: Size) -> Model {
  points = List.filled_by(length, _ => any_point(edit draw, width))
  var branches = List<Branch>()
  for at, point in points {
    var update = linear.identity(width)
    for counter, edit value in update {
      if draw.one_in(2) { value = any_linear(edit draw, width) }
      miss = points[(at + 1) % length][counter].sub(value.evaluate(point))
      value = value.plus(linear.constant(miss))
    }

    branches.push(Branch {
      guard: [met_at(edit draw, any_linear(edit draw, width), point)],
      update,
    })
  }

  disguised(edit draw, width, branches)
}

// Nothing changes while each counter is in its own range, which may be narrow or have no top.
pub fn resting_in_strips(edit draw: Sampler, width: Size) -> Model {
  inside = any_point(edit draw, width)
  var guard = List<Linear>()
  for counter in linear.identity(draw.between(1, width)) {
    guard.push(met_at(edit draw, counter, inside))
    if not draw.one_in(3) {
      guard.push(met_at(edit draw, counter.times(whole(-1)), inside))
    }
  }

  disguised(edit draw, width, [Branch { guard, update: linear.identity(width) }])
}

// Nothing changes in a wedge, which has a side for each counter.
pub fn resting_in_wedge(edit draw: Sampler, width: Size) -> Model {
  var guard = List<Linear>()
  for at in 0..width {
    guard.push(any_linear(edit draw, at).plus(linear.variable(at).times(positive(edit draw))))
  }

  disguised(edit draw, width, [Branch { guard, update: linear.identity(width) }])
}

// The first two counters stay in a small triangle, which mixing them stretches into a sliver whose
// whole points are hard to find. The third goes around `length` values.
pub fn cycling_in_sliver(edit draw: Sampler, length: Size) -> Model {
  inside = any_point(edit draw, 3)
  var sides = List<Linear>(), branches = List<Branch>()
  for slopes in [[40, 40], [-40, 10], [10, -40]] {
    coefficients = slopes.map(slope => whole(slope + draw.between(-9, 9)))
    side = met_at(edit draw, Linear { coefficients, constant: whole(0) }, inside)
    sides.push(side.plus(linear.constant(whole(20))))
  }

  for step in 0..length {
    offset = linear.variable(2).minus(linear.constant(whole(step)))
    var update = linear.identity(3)
    update[2] = linear.constant(whole((step + 1) % length))
    branches.push(Branch { guard: sides + [offset, offset.times(whole(-1))], update })
  }

  disguised(edit draw, 3, branches)
}

// The first counter falls by just `margin` where the second is at its floor, and by more above
// that. So the loop stops if the margin is 1, and is endless if it's 0.
pub fn on_the_edge(edit draw: Sampler, width: Size, margin: Int) -> Model {
  guard = List.filled_by(2, at => linear.variable(at).minus(linear.constant(draw.number())))
  var update = linear.identity(width)
  update[0] =
    update[0].minus(guard[1].times(positive(edit draw))).minus(linear.constant(whole(margin)))
  disguised(edit draw, width, [Branch { guard, update }])
}

fn positive(edit draw: Sampler) -> Integer { draw.number().abs().add_int(1) }

fn any_point(edit draw: Sampler, width: Size) -> Point { List.filled_by(width, _ => draw.number()) }

fn any_linear(edit draw: Sampler, width: Size) -> Linear {
  Linear { coefficients: any_point(edit draw, width), constant: draw.number() }
}

// Shifts a condition so that the point meets it, with little or nothing to spare.
fn met_at(edit draw: Sampler, condition: Linear, point: [Integer]) -> Linear {
  condition.minus(linear.constant(condition.evaluate(point).sub_int(draw.between(0, 2))))
}

// Adds multiples of the counters to one another. That can be undone in whole numbers, so the loop
// has the same runs as before.
fn disguised(edit draw: Sampler, width: Size, branches: [Branch]) -> Model {
  var counters = linear.identity(width), variables = linear.identity(width)
  for _ in 0..draw.between(0, 2 * width) {
    (target, source) = (draw.between(0, width - 1), draw.between(0, width - 1))
    if target == source { continue }
    factor = draw.number()
    variables[target] = variables[target].plus_multiple(factor, variables[source])
    for edit counter in counters {
      counter =
        counter.minus(linear.variable(source).times(factor.mul(counter.coefficient(target))))
    }
  }

  var model = Model { names: draw.names(width), rules: [] }
  for branch in draw.shuffled(branches) {
    update = variables.map(variable => variable.substitute(branch.update).substitute(counters))
    model.rules.push(Rule {
      guard: branch.guard.map(condition => clause_for(edit draw, condition.substitute(counters))),
      changes: List.filled_by(width, at => (at, formula_for(update[at]))),
    })
  }

  model
}

// The same whole numbers meet the clause and the condition, but more fractions may meet the clause.
fn clause_for(edit draw: Sampler, condition: Linear) -> Clause {
  scale = if draw.one_in(4) { positive(edit draw) } else { whole(1) }
  low = draw.formula(condition.coefficients.size, 2)
  high =
    Formula.sum(low, formula_for(condition.times(scale).plus(linear.constant(scale.sub_int(1)))))
  beyond = Formula.sum(high, :number(whole(1)))
  match draw.between(1, 4) {
    1 => Clause { sides: [low, high], signs: [:at_most] }
    2 => Clause { sides: [high, low], signs: [:at_least] }
    3 => Clause { sides: [low, beyond], signs: [:below] }
    else => Clause { sides: [beyond, low], signs: [:above] }
  }
}

fn formula_for(expression: Linear) -> Formula {
  var formula = Formula.number(expression.constant)
  for at, factor in expression.coefficients {
    if not factor.is_zero() {
      formula = :sum(formula, :product(:number(factor), :variable(at)))
    }
  }

  formula
}
