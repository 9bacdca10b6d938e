// Splits what a score has to do in a branch into parts that have no variable in common. A quantity
// is least where each of its parts is, so Farkas' lemma can take them one at a time. In a loop with
// many variables, most parts come up in many branches, and a linear program needs each just once.
import big { Integer }
import graph
import ./linear { Linear, whole }
import ./loops { Branch }

// A quantity that has to be bounded below under some conditions. The part numbers its variables
// from 0, and `slopes` has the quantity's coefficient for each, as an expression in the score's.
pub data Part { conditions: List<Linear>, slopes: List<Linear> }

// A score is bounded in a branch if it has only `guarded` variables, and the `bound_parts` are
// bounded. Its drop is the sum of the `drop_parts` and `steady_drop`, which is an expression in the
// score's coefficients. Parts are known by their positions.
pub data Outline {
  guarded: Set<Int> = Set(),
  bound_parts: List<Int> = [],
  drop_parts: List<Int> = [],
  steady_drop: Linear,
  unchanged_count: Int,  // how many variables the branch leaves alone
}

// Some variables, and the conditions on them, which number those variables from 0.
type Group { variables: List<Int> = [], conditions: List<Linear> = [] }

// An outline for each branch, in the order that they were added.
pub type Catalog {
  pub readonly parts: Set<Part> = Set(),
  pub readonly outlines: List<Outline> = [],
}

pub fn Catalog.new() -> Catalog { Catalog {} }

pub fn Catalog.add(edit self, branch: Branch) {
  var outline = Outline {
    steady_drop: drop_in(branch, change => change.constant),
    unchanged_count: branch.changes.count(each => each.is_constant() and each.constant.is_zero()),
  }

  used = Set.of(branch.changes.flat_map(variables_of))
  for _, group in split(branch.guard, copy used) {
    Group { variables, conditions } = group
    if not conditions.is_empty() {
      // Whether there's a bound doesn't depend on the conditions' constants.
      directions = Set.of(conditions.map(each => Linear { ..each, constant: whole(0) })).keys()
      slopes = variables.map(at => linear.variable(at))
      outline.guarded.extend(variables)
      outline.bound_parts.push(@position_of(Part { conditions: directions, slopes }))
    }

    if variables.any(at => used.has(at)) {
      slopes = variables.map(at => drop_in(branch, change => change.coefficient(at)))
      outline.drop_parts.push(@position_of(Part { conditions, slopes }))
    }
  }

  @outlines.push(outline)
}

fn Catalog.position_of(edit self, part: Part) -> Int {
  @parts.add(part)
  @parts.position(part) else panic("it was just added")
}

// One of the drop's numbers, as an expression in the score's coefficients.
fn drop_in(branch: Branch, number_of: fn(Linear) -> Integer) -> Linear {
  Linear { coefficients: branch.changes.map(change => number_of(change).neg()), constant: whole(0) }
}

fn variables_of(expression: Linear) -> List<Int> {
  List
    .filled_by(expression.coefficients.size, at => at)
    .filter(at => not expression.coefficients[at].is_zero())
}

// Groups the guard's variables and some others, so that no condition spans two groups. A group's
// key is its first variable.
fn split(guard: [Linear], take variables: Set<Int>) -> Map<Int, Group> {
  var links = graph.UnionFind(), groups = Map<Int, Group>()
  mentioned = guard.map(variables_of)
  for own in mentioned {
    variables.extend(own)
    for at in own { _ = links.union(own[0], at) }
  }

  for at in variables.keys().sorted() {
    groups.get_or_insert(links.find(at), Group {}).variables.push(at)
  }

  for position, condition in guard {
    first = mentioned[position].first() else continue
    edit group = groups[links.find(first)]
    coefficients = group.variables.map(at => condition.coefficient(at))
    group.conditions.push(Linear { coefficients, constant: condition.constant })
  }

  groups
}
