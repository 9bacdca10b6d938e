// Division and common divisors, which it takes to find an equation, but not to check one.
import big { Integer }
import ./linear { Linear, whole }

pub fn floor_div(number: Integer, divisor: Integer) -> Integer {
  (number.div_rem_floor(divisor) else panic("divided by 0")).quotient
}

pub fn gcd(a: Integer, b: Integer) -> Integer { a.magnitude.gcd(b.magnitude).to_integer() }

// The greatest divisor of `first` and all the others. It's 0 only if they all are.
pub fn common_divisor(first: Integer, others: [Integer]) -> Integer {
  one = whole(1).magnitude
  var divisor = first.magnitude
  for number in others {
    if divisor == one { break }
    if not number.is_zero() { divisor = divisor.gcd(number.magnitude) }
  }

  divisor.to_integer()
}

// Divides a condition by the common divisor of its coefficients, and rounds its constant down. The
// same whole numbers meet it, but fewer fractions do: 2*x - 1 >= 0 becomes x - 1 >= 0.
pub fn rounded(condition: Linear) -> Linear {
  divisor = common_divisor(whole(0), condition.coefficients)
  if divisor.is_zero() { condition } else { divided(condition, divisor) }
}

// Divides each of the expression's numbers, and rounds down.
pub fn divided(expression: Linear, divisor: Integer) -> Linear {
  Linear {
    coefficients: expression.coefficients.map(number => floor_div(number, divisor)),
    constant: floor_div(expression.constant, divisor),
  }
}

expect floor_div(whole(-7), whole(2)) == whole(-4)
expect common_divisor(whole(0), [whole(-12), whole(0), whole(18)]) == whole(6)
