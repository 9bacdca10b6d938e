// An expression in up to three variables, with numbers that a plain Int can work with.
type Sample { coefficients: [i8; 3], size: Width, constant: i8 }
type Width = Int where 0 <= it <= 3

fn Sample.linear(self) -> Linear {
  Linear {
    coefficients: @coefficients[..@size].map(number => whole(number)),
    constant: whole(@constant),
  }
}

fn Sample.plain_value(self, values: [Int]) -> Int {
  var total = Int(@constant)
  for at in 0..@size { total += @coefficients[at] * values[at] }
  total
}

test "arithmetic agrees with plain Ints" (a: Sample, b: Sample, factor: i8, point: [i8; 3]) {
  plain = point.map(number => Int(number))
  values = plain.map(whole)
  expect a.linear().plus_multiple(whole(factor), b.linear()).evaluate(values)
    == whole(a.plain_value(plain) + factor * b.plain_value(plain))
  expect a.linear().substitute([b.linear(), variable(0), variable(2)]).evaluate(values)
    == whole(a.plain_value([b.plain_value(plain), plain[0], plain[2]]))
}

test "numbers don't overflow" {
  huge = whole(10).pow(30)
  expect variable(0).times(huge).evaluate([huge]) == whole(10).pow(60)
}

expect variable(1).minus(variable(1)).is_constant()
expect not variable(1).minus(variable(0)).is_constant()
