// Compares the score search with trying every small score, on loops in which nothing was planted.
// Each guard is a box, which may be open on any side, so a sum's least value in it is plain to see.
import ./loop_text
import ./rankings
import ./samples { Sampler }

const names: List<Text> = ["x", "y", "z"]

// The coefficients of x, y and z, and then a constant.
type Sum = List<Int>

type Range { low: Int?, high: Int? }
type Rule { ranges: List<Range>, changes: List<Sum> }

const small_scores: List<Sum> =
  List.filled_by(125, at => [at % 5 - 2, at / 5 % 5 - 2, at / 25 - 2, 0])

fn any_rule(edit draw: Sampler) -> Rule {
  var rule = Rule { ranges: [], changes: [] }
  for _ in names {
    low = draw.between(-2, 2)
    rule.ranges.push(Range {
      low: if draw.one_in(3) { none } else { low },
      high: if draw.one_in(3) { low + draw.between(0, 2) } else { none },
    })

    rule.changes.push(List.filled_by(4, at => if draw.one_in(if at < 3 { 8 } else { 1 }) {
      draw.between(-2, 1)
    } else {
      0
    }))
  }

  rule
}

fn Rule.source(self) -> Text {
  var guard = "true", update = List<Text>()
  for at, name in names {
    if @ranges[at].low is some(low) { guard.add(" and {name} >= {low}") }
    if @ranges[at].high is some(high) { guard.add(" and {name} <= {high}") }
    sum = @changes[at]
    update.push("{name}' = {name} + {sum[0]}*x + {sum[1]}*y + {sum[2]}*z + {sum[3]}")
  }

  "when {guard}: {update.join(", ")}"
}

// Returns none if the sum has no least value in the rule's box.
fn Rule.least(self, sum: [Int]) -> Int? {
  var least = sum[3]
  for at, range in @ranges {
    if sum[at] > 0 { least += sum[at] * (try range.low) }
    if sum[at] < 0 { least += sum[at] * (try range.high) }
  }

  least
}

fn Rule.drops_by(self, score: [Int], amount: Int) -> Bool {
  var drop = [0; 4]
  for variable, change in @changes {
    for at, number in change { drop[at] -= score[variable] * number }
  }

  @least(drop) is some(least) and least >= amount
}

fn Rule.lowers(self, score: [Int]) -> Bool { @least(score) is not none and @drops_by(score, 1) }

// Sets aside a rule while some small score falls in it and rises in none that's left.
fn left_by_small_scores(rules: [Rule]) -> List<Int> {
  var open = List.filled_by(rules.size, at => at)
  while small_scores.first_where(
    each => open.all(at => rules[at].drops_by(each, 0)) and open.any(at => rules[at].lowers(each))
  ) is some(score) {
    open.retain(at => not rules[at].lowers(score))
  }

  open
}

test "the search does as well as trying every small score" (seed: u64) {
  set_time_limit(120s)
  var draw = Sampler(seed)
  count = draw.between(1, 5)
  rules = List.filled_by(count, _ => any_rule(edit draw))
  source = "variables x, y, z {rules.map(rule => rule.source()).join(" ")}"
  left = left_by_small_scores(rules)
  has_one_score = small_scores.any(score => rules.all(rule => rule.lowers(score)))
  subject = loop_text.parse(source)
  for outcome in [rankings.search_plainly(subject), rankings.search_by_parts(subject)] {
    if has_one_score {
      expect outcome is :ranked(ranking) and ranking.scores.size == 1
    } else if left.is_empty() {
      expect outcome is :ranked(_)
    } else if outcome is :unranked(open, _) {
      expect open.all(at => left.has(at))
    }
  }
}
