import ./linear { Linear }
import ./samples { Sampler }
import ./simplex

// The plain simplex is given a second unknown for the negative part of each signed one.
fn is_solvable(equations: [Linear], is_signed: [Bool]) -> Bool {
  width = is_signed.size
  parts = List.filled_by(width, at => {
    linear.variable(at)
      .minus(if is_signed[at] { linear.variable(width + at) } else { linear.zero() })
  })

  var conditions: List<Linear> = [parts[0].minus(linear.constant(whole(1)))]
  for equation in equations {
    conditions.extend([equation.substitute(parts), equation.substitute(parts).times(whole(-1))])
  }

  simplex.minimize(List.filled(2 * width, u8(1)), conditions) is not none
}

test "after each equation, it agrees with the plain simplex" (seed: u64) {
  set_time_limit(120s)
  var draw = Sampler(seed), cone = Cone(), budget = PairBudget(1), equations = List<Linear>()
  width = draw.between(1, 12)
  is_signed = List.filled_by(width, _ => draw.one_in(3))
  unknowns =
    is_signed.map(has_sign => if has_sign { cone.new_signed() } else { cone.new_unsigned() })
  positive_from = draw.between(0, width / 2)
  for count in 0..width {
    if count == positive_from { cone.require_positive(unknowns[0], edit budget) }
    coefficients = List.filled_by(width, _ => if draw.one_in(2) { draw.number() } else { whole(0) })
    var sum = Sum()
    for at, factor in coefficients { sum.add(unknowns[at], factor) }
    cone.require_zero(sum, edit budget)
    equations.push(Linear { coefficients, constant: whole(0) })
    if count < positive_from { continue }

    values = cone.solve(edit budget) else {
      expect not is_solvable(equations, is_signed)
      return
    }

    point = unknowns.map(unknown => values[unknown])
    expect point[0].sign() > 0 and equations.all(equation => equation.evaluate(point).is_zero())
    expect every at in 0..width { is_signed[at] or not point[at].negative }
  }
}
