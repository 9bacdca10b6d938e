fn condition(constant: Int, coefficients: [Int]) -> Linear {
  Linear { coefficients: coefficients.map(whole), constant: whole(constant) }
}

fn solution(numerators: [Int], denominator: Int) -> Solution {
  Solution { numerators: numerators.map(whole), denominator: whole(denominator) }
}

expect minimize([1, 1], []) == solution([0, 0], 1)
expect minimize([1, 1], [condition(-1, [2]), condition(-1, [0, 3])]) == solution([3, 2], 6)
expect minimize([1], [condition(-2, [1]), condition(1, [-1])]) is none
expect minimize([], [condition(-1, [])]) is none

type Small = Int where -4 <= it <= 4
type Cost = u8 where it <= 3

// Says that a*x + b*y + c is at least 0.
type Edge { a: Small, b: Small, c: Small }

// The cheapest point is a corner, so this tries every one. It returns the cost as a fraction.
fn cheapest_corner(costs: [Cost; 2], given: [Edge]) -> (Int, Int)? {
  var edges = copy given, best: (Int, Int)? = none
  edges.extend([Edge { a: 1, b: 0, c: 0 }, Edge { a: 0, b: 1, c: 0 }])
  for p in edges {
    for q in edges {
      (x, y, below) = (p.b * q.c - q.b * p.c, q.a * p.c - p.a * q.c, p.a * q.b - q.a * p.b)
      if below <= 0 or edges.any(edge => edge.a * x + edge.b * y + edge.c * below < 0) { continue }
      cost = costs[0] * x + costs[1] * y
      if best is some((least, under)) and least * below <= cost * under { continue }
      best = (cost, below)
    }
  }

  best
}

test "agrees with trying every corner" (costs: [Cost; 2], edges: List<Edge>, is_greedy: Bool) {
  tableau = Tableau([costs[0], costs[1]], edges.map(edge => condition(edge.c, [edge.a, edge.b])))
  found = solve(tableau, greedy_pivots: if is_greedy { 100 } else { 0 })
  (least, under) = cheapest_corner(costs, edges) else {
    expect found is none
    return
  }

  point = found else panic("there is a solution")
  [x, y, below] = (point.numerators + [point.denominator]).filter_map(number => number.to_int())
    else panic("the numbers are small")
  expect x >= 0 and y >= 0 and below > 0 and x.gcd(y).gcd(below) == 1
  expect edges.all(edge => edge.a * x + edge.b * y + edge.c * below >= 0)
  expect (costs[0] * x + costs[1] * y) * under == least * below
}
