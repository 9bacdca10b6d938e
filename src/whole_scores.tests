import ./cases { Case }
import ./loop_text
import ./samples { Sampler }

fn guard_of(text: Str) -> List<Linear> {
  loop_text.parse("variables x, y, z when {text}: skip").branches[0].guard
}

expect has_whole_corners(3, guard_of("0 < x < y and 2*y <= 2*z + 1 and z = 5"))
expect has_whole_corners(3, guard_of("x > 0 and 3*x + y > 0 and z = 2*x + 5*y"))
expect not has_whole_corners(3, guard_of("x + y >= 1 and x >= y"))
expect not has_whole_corners(3, guard_of("x >= 1 and 2*y >= x"))

// A pass in a slanted wedge of x and y, which changes z by about as much as x is past the corner.
fn any_pair(edit draw: Sampler) -> Pair {
  numbers = List.filled_by(5, _ => draw.between(0, 2))
  guard = "x + {numbers[0] + 1}*y >= {numbers[1]} and x >= y and z >= 0"
  update = "z' = z - {numbers[2]}*x + {numbers[3] - 1}, y' = y + {numbers[4] - 1}"
  branch = Case(loop_text.parse("variables x, y, z when {guard}: {update}").branches[0]).branch
  Pair { first: 0, second: 0, guard: branch.guard, changes: Frozen.of(branch.changes) }
}

fn settles_one(score: Score, group: [Pair]) -> Bool {
  var budget = PairBudget(1)
  group.all(pair => pair.drops_by(score, 0, edit budget))
    and group.any(pair => pair.falling_bound(score, edit budget) is not none)
}

test "the two searches together do as well as trying every small score" (seed: u64) {
  set_time_limit(120s)
  var draw = Sampler(seed), budget = PairBudget(1)
  group = List.filled_by(3, _ => any_pair(edit draw))
  if (pair_scores.find(3, group, edit budget) else find(3, group, edit budget)) is some(score) {
    expect settles_one(score, group)
    return
  }

  for at in 0..125 {
    coefficients = [at % 5 - 2, at / 5 % 5 - 2, at / 25 - 2].map(whole)
    small = Score { of_branch: Map.of_pairs([(0, Linear { coefficients, constant: whole(0) })]) }
    expect not settles_one(small, group)
  }
}
