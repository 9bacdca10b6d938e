// These tests go from a loop's text to its verdict. Small loops are compared with running them
// (small_loops.tests). Larger ones have their answers planted (planted.tests).
import ./audits
import ./loop_text
import ./models
import ./planted
import ./samples { Sampler }
import ./small_loops { SmallLoop, Sum }

fn parsed(small: SmallLoop) -> Loop { loop_text.parse("variables x, y\n{small.source()}") }

test "a verdict agrees with running the loop" (small: SmallLoop) {
  set_time_limit(120s)
  report = solve(parsed(small), 1)
  if report.verdict == :endless {
    expect small.repeats_as_in(report.text)
  } else {
    expect not small.cycles_in_box()
  }
}

test "a loop in many variables gets any verdict that the plain search leads to" (small: SmallLoop) {
  set_time_limit(120s)
  unused = List.filled_by(few_variables, at => "unused{at}").join(", ")
  subject = loop_text.parse("variables x, y, {unused} {small.source()}")
  if follow_up(subject, rankings.search_plainly(subject), 1) is :proposal(certificate) {
    expect solve(subject, 1).verdict == certified(subject, certificate).verdict
  }
}

test "a certificate passes for a changed loop only if it's still true" (
  small: SmallLoop,
  change: Sum,
  in_guard: Bool,
) {
  set_time_limit(120s)
  text = solve(parsed(small), 1).text
  var changed = small
  if in_guard { changed.first.first.sum = change } else { changed.first.x_change = change }
  match verdicts.judge(parsed(changed), text).verdict {
    :stops => expect not changed.cycles_in_box()
    :endless => expect changed.repeats_as_in(text)
    :rejected => {}
    :unknown => panic("the checker always decides")
  }
}

// The scores are u and then v, but the solver only sees x and y.
test "a list of scores is found wherever one was planted" (
  tilt: i8,
  floor: i8,
  reset: Sum,
  is_swapped: Bool,
) {
  (u, v) = ("(x + {tilt}*y)", "y")
  outer = "when {u} > {floor}: y' = {reset.source()}, x' = {u} - 1 - {tilt}*({reset.source()})"
  inner = "when {v} > {floor}: y' = y - 2, x' = x + 2*{tilt}"
  branches = if is_swapped { "{inner} {outer}" } else { "{outer} {inner}" }
  expect solve(loop_text.parse("variables x, y {branches}"), 1).verdict == :stops
}

test "a variable may share its name with a word of the certificate" {
  name = each("branch", "let", "c1", "score1", "score2", "drop1", "start", "gives", "stops")
  for (step, verdict) in [(1, verdicts.Verdict.stops), (0, :endless)] {
    subject = loop_text.parse("variables {name} when 2*{name} > 0: {name}' = {name} - {step}")
    expect solve(subject, 1).verdict == verdict
  }
}

// Solves the loop in one layout, and checks the certificate against another, and then by hand.
fn audited_verdict(edit draw: Sampler, model: models.Model) -> verdicts.Verdict {
  source = model.source()
  report = solve(loop_text.parse(draw.layout(source)), 1)
  if report.verdict == :unknown { return :unknown }
  expect verdicts.judge(loop_text.parse(source), report.text).verdict == report.verdict
  if report.verdict == :stops {
    audits.expect_ranking(model, report.text)
  } else {
    audits.expect_cycle(model, report.text)
  }

  report.verdict
}

test "a loop with planted scores gets a certificate that holds as printed" (seed: u64) {
  set_time_limit(120s)
  var draw = Sampler(seed)
  width = draw.between(1, 5)
  length = draw.between(1, width)
  expect audited_verdict(edit draw, planted.ranked(edit draw, width, length)) == :stops
}

test "a program with scores planted at each point gets a certificate that holds as printed" (
  seed: u64,
) {
  set_time_limit(120s)
  var draw = Sampler(seed)
  (width, point_count) = (draw.between(1, 3), draw.between(2, 3))
  expect audited_verdict(edit draw, planted.ranked_by_pairs(edit draw, width, point_count))
    == :stops
}

test "a variable may share its name with a word of a certificate by pairs" {
  name = each("branch", "has", "then", "never", "lowers", "score2", "other", "pairs", "run")
  source = "variables x when x > 0: x' = x - 1 when x < 0: x' = x + 1".replace("x", name)
  expect solve(loop_text.parse(source), 1, is_short: each(false, true)).verdict == :stops
}

test "a loop with a planted cycle gets values that return as printed" (seed: u64) {
  set_time_limit(120s)
  var draw = Sampler(seed)
  (width, length) = (draw.between(1, 5), draw.between(1, 3))
  expect audited_verdict(edit draw, planted.cycling(edit draw, width, length)) == :endless
}

test "the search doesn't give up on a fixed sample of planted cycles" {
  var draw = Sampler(u64(each(0..200)))
  (width, length) = (draw.between(1, 5), draw.between(1, 3))
  expect audited_verdict(edit draw, planted.cycling(edit draw, width, length)) == :endless
}

test "a state that repeats in a strip or a wedge is found, however slanted that is" (seed: u64) {
  set_time_limit(120s)
  var draw = Sampler(seed)
  width = draw.between(2, 4)
  expect audited_verdict(edit draw, planted.resting_in_strips(edit draw, width)) == :endless
  expect audited_verdict(edit draw, planted.resting_in_wedge(edit draw, width)) == :endless
}

test "a short cycle whose guards make a narrow wedge is found" {
  set_time_limit(120s)
  subject = loop_text.parse("""
    variables x, y, z
    when 34*x + 18*y + 4*z + 12 >= 0:
      x' = -75*x - 8*y - 45, y' = 684*x + 73*y + 401, z' = z - 2451*x - 258*y - 1435
    when 74*x + 62*y + 15*z + 1 < 0:
      x' = 73*x + 180*y + 48*z - 63, y' = 571 - 648*x - 1619*y - 432*z,
      z' = 2322*x + 5805*y + 1549*z - 2048
    """)
  expect solve(subject, 1).verdict == :endless
  expect solve(subject, 10).verdict == :endless
}

test "a difference of 1 decides the verdict, however large the numbers are" (seed: u64) {
  set_time_limit(120s)
  for (margin, verdict) in [(1, verdicts.Verdict.stops), (0, :endless)] {
    var draw = Sampler(seed)
    width = draw.between(2, 5)
    expect audited_verdict(edit draw, planted.on_the_edge(edit draw, width, margin)) == verdict
  }
}

test "whatever is certified of a loop that uses the whole format holds as printed" (seed: u64) {
  set_time_limit(120s)
  var draw = Sampler(seed)
  (width, rule_count) = (draw.between(1, 5), draw.between(1, 3))
  _ = audited_verdict(edit draw, draw.model(width, rule_count))
}

// What --short should make of a report, worked out from its text alone.
fn without_impossible_pairs(text: Str) -> Text {
  kept = text.split_text("\n\n")
    .filter(part => not (part.contains(" then ") and part.contains(" never runs\n")))
    .join("\n\n")
  if kept == text { kept } else { "{kept}\n\nother pairs never run" }
}

fn expect_shortened(subject: Loop) {
  full = solve(subject, 1)
  expect solve(subject, 1, is_short: true)
    == Report { ..full, text: without_impossible_pairs(full.text) }
}

test "a short report lacks just the pairs that never run, and has the same verdict" (seed: u64) {
  set_time_limit(120s)
  var draw = Sampler(seed)
  (width, point_count) = (draw.between(1, 2), draw.between(2, 3))
  expect_shortened(loop_text.parse(planted.ranked_by_pairs(edit draw, width, point_count).source()))
}

test "a pair is left out even if it takes rounding, or three conditions, to rule it out" {
  branches = each(
    "while 0 < x < y when 2*z >= 1: x' = x + 1 when 2*z <= 1: x' = x - 1",
    "when 0 < y < x: x' = x - 1 when x < 0: x' = x + 1",
  )
  subject = loop_text.parse("variables x, y, z {branches}")
  expect solve(subject, 1).text.contains("branch 1 then 2 never runs")
  expect_shortened(subject)
}

test "the closing line alone passes only if no pass can follow another" (small: SmallLoop) {
  if verdicts.judge(parsed(small), "stops other pairs never run").verdict == :rejected { return }
  for at in 0..121 {
    expect small.successors((at / 11 - 5, at % 11 - 5))
      .all(next => small.successors(next).is_empty())
  }
}
