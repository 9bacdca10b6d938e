import ./cases { Case }
import ./certificates { Ranking }
import ./checker
import ./loop_text
import ./loops { Branch, Loop }
import ./samples { Sampler }

// Whatever is found has to pass the checker.
fn is_ruled_out(branch: Branch) -> Bool {
  shown = find(branch.guard) else return false
  subject = Loop { variables: [], branches: [branch] }
  checker.verify(subject, :stops(Ranking { scores: [], proofs: [shown] }))
  true
}

fn rules_out(guard: Str) -> Bool {
  is_ruled_out(loop_text.parse("variables x, y, z when {guard}: skip").branches[0])
}

expect rules_out("x > 0 and 0 > 1")
expect rules_out("x = 3 and x + 1 = 7")
expect rules_out("x < y < z <= x + 1")
expect not rules_out("x < y < z <= x + 2")
expect not rules_out("true")
expect not rules_out("0 >= 0 and x = 0")

// Only rounding rules these out.
expect rules_out("2*x = 1")
expect rules_out("2*x >= 1 and 2*y >= 1 and x + y <= 1")

// No whole numbers meet this, but rounding each condition by itself doesn't show that.
expect not rules_out("x = y and x + y = 1")

// Equalities make the ties in which a careless choice of pivot goes in circles.
fn any_guard(edit draw: Sampler, width: Size) -> List<Linear> {
  var guard = List<Linear>()
  for _ in 0..draw.between(0, 3 * width) {
    size = draw.between(1, width)
    coefficients = List.filled_by(size, _ => draw.number())
    condition = Linear {
      coefficients,
      constant: if draw.one_in(2) { whole(0) } else { draw.number() },
    }

    if draw.one_in(8) { guard.push(condition.times(whole(-1))) }
    guard.push(condition)
  }

  guard
}

test "the checker rules out just the conditions that the solver does" (seed: u64) {
  set_time_limit(120s)
  var draw = Sampler(seed)
  for width in 1..=6 {
    branch = Branch { guard: any_guard(edit draw, width), changes: [] }
    expect is_ruled_out(branch) == Case(branch).is_settled()
  }
}
