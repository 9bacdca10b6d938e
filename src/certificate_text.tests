import ./checker
import ./loop_text

const sample_loop = """
  variables x, y
  when 2*x >= 1: x' = x - 1, y' = 5
  when y > 0: y' = y - 1
  when x > y and y > x: skip
  """

const sample_ranking = """
  stops

  score1 = x
  score2 = y

  branch 1 lowers score1
    # c1 = 2*x - 1 >= 0
    let c2 = x - 1
    2*c2 = c1 - 1
    drop1 = 1
    score1 = c2 + 1

  branch 2 lowers score2
    # c1 = y - 1 >= 0
    drop1 = 0
    drop2 = 1
    3*score2 = 3*c1 + 3

  branch 3 never runs
    # c1 = x - y - 1 >= 0
    # c2 = y - x - 1 >= 0
    0 = c1 + c2 + 2
  """

const pair_loop = "variables x when x > 0: x' = -2*x when x < -2: x' = x + 1"

const sample_pairs = """
  stops

  branch 1 has score1 = 1
  branch 1 has score2 = 0
  branch 2 has score1 = 0
  branch 2 has score2 = -x

  branch 1 then 1 never runs
    # c1 = x - 1 >= 0
    # c2 = -2*x - 1 >= 0
    let c3 = -x - 1
    2*c3 = c2 - 1
    0 = c1 + c3 + 2

  branch 1 then 2 lowers score1
    # c1 = x - 1 >= 0
    # c2 = 2*x - 3 >= 0
    drop1 = 1
    score1 = 1

  branch 2 then 1 never runs
    # c1 = -x - 3 >= 0
    # c2 = x >= 0
    0 = c1 + c2 + 3

  branch 2 then 2 lowers score2
    # c1 = -x - 3 >= 0
    # c2 = -x - 4 >= 0
    drop1 = 0
    drop2 = 1
    score2 = c1 + 3
  """

const swap_loop = "variables x, y when x + y < 0: x' = y, y' = x"

const sample_cycle = """
  endless

  start x = -3, y = 1
  branch 1 gives x = 1, y = -3
  branch 1 gives x = -3, y = 1
  """

test "a certificate is read, checked and written as it was" {
  (source, text) =
    each((sample_loop, sample_ranking), (pair_loop, sample_pairs), (swap_loop, sample_cycle))
  subject = loop_text.parse(source)
  certificate = parse(subject, text)
  checker.verify(subject, certificate)
  expect write(subject, certificate) == text
}

fn complaint(source: Str, text: Str) -> Text {
  _ = parse(loop_text.parse(source), text) catch e { return e.message }
  "none"
}

fn complaint_after(was: Str, now: Str) -> Text {
  complaint(sample_loop, sample_ranking.replace(was, now))
}

expect complaint(sample_loop, "unknown") == "expected `stops` or `endless`"
expect complaint_after("branch 3", "branch 4") == "the loop has no branch 4"
expect complaint_after("branch 3", "branch 2") == "the branches must be listed in order, once each"
expect complaint_after("lowers score2", "lowers score3") == "`score3` isn't declared"
expect complaint_after("drop1 = 0", "") == "expected `drop1`"
expect complaint_after("2*c2 = c1 - 1", "c2 = c2") == "`c2` isn't declared"
expect complaint_after("never runs", "stops") == "expected `lowers` or `never runs`"
expect complaint(swap_loop, "{sample_cycle} and more") == "expected `branch`"
expect complaint(swap_loop, "endless start x = 0.5, y = 1") == "numbers must be whole"
expect complaint(swap_loop, "endless start y = 0, x = 1") == "expected `x`"

fn pair_complaint(was: Str, now: Str) -> Text {
  complaint(pair_loop, sample_pairs.replace(was, now))
}

test "scores and pairs come in order, once each" {
  misplaced = "the scores must come first, in the order of their branches"
  expect pair_complaint("2 has score2", "1 has score3") == misplaced
  expect complaint(pair_loop, "{sample_pairs} branch 2 has score3 = 0") == misplaced
  expect pair_complaint("1 has score2", "1 has score1") == "expected `score2`"
  expect pair_complaint("2 then 1", each("1 then 1", "1 then 2"))
    == "the pairs must be listed in order, once each"
  expect pair_complaint("2 then 2", "2 then 3") == "the loop has no branch 3"
  expect pair_complaint("lowers score2", "lowers score3") == "`score3` isn't declared"
}

test "the two forms can't be mixed" {
  expect pair_complaint("2 then 2", "2") == "expected `then`"
  expect pair_complaint("stops", "stops score1 = x") == "expected `lowers` or `never runs`"
  expect pair_complaint("branch 2 has score1", "score1") == "expected `branch`"
  expect complaint_after("branch 3", "branch 3 then 1") == "expected `lowers` or `never runs`"
}

test "the closing line is read in any layout, and written after a blank line" {
  subject = loop_text.parse(pair_loop)
  ending = each(" other pairs never run", "\r\nother # few\n pairs\tnever\nrun # the end\n\n")
  expect write(subject, parse(subject, sample_pairs + ending))
    == "{sample_pairs}\n\nother pairs never run"
}

test "the closing line comes whole, once and last, and only in a certificate by pairs" {
  line = "other pairs never run"
  misplaced = "only comments may follow `{line}`"
  expect complaint(pair_loop, "{sample_pairs} {line} {line}") == misplaced
  expect pair_complaint("branch 2 then 2", "{line} branch 2 then 2") == misplaced
  expect complaint_after("stops", "stops {line}") == misplaced
  for ending in ["other", "other pairs never", "other pairs never runs"] {
    expect complaint(pair_loop, "{sample_pairs} {ending}") == "expected `branch`"
  }

  expect complaint(sample_loop, "{sample_ranking} {line}") == "expected `branch`"
  expect complaint(sample_loop, "stops branch 1 never runs 0 = 1 {line}") == "expected `branch`"
  expect complaint(swap_loop, "{sample_cycle} {line}") == "expected `branch`"
}

test "a certificate with no pair to leave out gets no closing line" {
  subject = loop_text.parse("variables x when x > 0: x' = x - 1")
  text = "stops branch 1 has score1 = x branch 1 then 1 lowers score1 drop1 = 1 score1 = c1 + 1"
  :stops_by_pairs(full) = parse(subject, text) else panic("the certificate is by pairs")
  var short = copy full
  short.shorten()
  expect write(subject, :stops_by_pairs(short)) == write(subject, :stops_by_pairs(full))
}
