import ./loop_text

fn outcome_for(guard: Str) -> Outcome {
  branch = loop_text.parse("variables x, y when {guard}: skip").branches[0]
  var budget = WordBudget(5)
  outcome = find(2, branch.guard, 1000, edit budget)
  if outcome is :found(values) { expect branch.allows(values) }
  outcome
}

expect outcome_for("true") == :found([whole(0), whole(0)])
expect outcome_for("x < -7 and 3*y > 10") == :found([whole(-8), whole(4)])
expect outcome_for("1000003*x - 999983*y = 1 and x > 0") is :found(_)
expect outcome_for("6*x + 9*y = 10") == :impossible
expect outcome_for("x + y = 1 and x = y") == :impossible

// Pugh's example for the Omega test, which has fractions in it but no whole numbers.
expect outcome_for("27 <= 11*x + 13*y <= 45 and -10 <= 7*x - 9*y <= 4") == :impossible

type Small = Int where -6 <= it <= 6

// Says that a*x + b*y + c is 0, or is at least 0.
type Rule { a: Small, b: Small, c: Small, is_equation: Bool }

fn Rule.holds(self, x: Int, y: Int) -> Bool {
  value = @a * x + @b * y + @c
  value == 0 or (value > 0 and not @is_equation)
}

test "agrees with trying every point of a box" (rules: List<Rule>) {
  var guard = "-5 <= x <= 5 and -5 <= y <= 5", has_point = false
  for rule in rules {
    guard.add(
      " and {rule.a}*x + {rule.b}*y + {rule.c} {if rule.is_equation { "=" } else { ">=" }} 0"
    )
  }

  for x in -5..=5 {
    for y in -5..=5 {
      if rules.all(rule => rule.holds(x, y)) { has_point = true }
    }
  }

  if has_point {
    expect outcome_for(guard) is :found(_)
  } else {
    expect outcome_for(guard) == :impossible
  }
}
