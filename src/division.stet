// Division and common divisors, which the solver needs and the checker doesn't.
import big { Integer }
import ./linear { whole }

pub fn floor_div(number: Integer, divisor: Integer) -> Integer {
  (number.div_rem_floor(divisor) else panic("divided by 0")).quotient
}

pub fn gcd(a: Integer, b: Integer) -> Integer { a.magnitude.gcd(b.magnitude).to_integer() }

// The greatest divisor of `first` and all the others. It's 0 only if they all are.
pub fn common_divisor(first: Integer, others: [Integer]) -> Integer {
  one = whole(1).magnitude
  var divisor = first.magnitude
  for number in others {
    if divisor == one { break }
    if not number.is_zero() { divisor = divisor.gcd(number.magnitude) }
  }

  divisor.to_integer()
}

expect floor_div(whole(-7), whole(2)) == whole(-4)
expect common_divisor(whole(0), [whole(-12), whole(0), whole(18)]) == whole(6)
