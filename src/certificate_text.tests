import ./checker
import ./loop_text

const sample_loop = """
  variables x, y
  when 2*x >= 1: x' = x - 1, y' = 5
  when y > 0: y' = y - 1
  when x > y and y > x: skip
  """

const sample_ranking = """
  stops

  score1 = x
  score2 = y

  branch 1 lowers score1
    # c1 = 2*x - 1 >= 0
    let c2 = x - 1
    2*c2 = c1 - 1
    drop1 = 1
    score1 = c2 + 1

  branch 2 lowers score2
    # c1 = y - 1 >= 0
    drop1 = 0
    drop2 = 1
    3*score2 = 3*c1 + 3

  branch 3 never runs
    # c1 = x - y - 1 >= 0
    # c2 = y - x - 1 >= 0
    0 = c1 + c2 + 2
  """

const swap_loop = "variables x, y when x + y < 0: x' = y, y' = x"

const sample_cycle = """
  endless

  start x = -3, y = 1
  branch 1 gives x = 1, y = -3
  branch 1 gives x = -3, y = 1
  """

test "a certificate is read, checked and written as it was" {
  (source, text) = each((sample_loop, sample_ranking), (swap_loop, sample_cycle))
  subject = loop_text.parse(source)
  certificate = parse(subject, text)
  checker.verify(subject, certificate)
  expect write(subject, certificate) == text
}

fn complaint(source: Str, text: Str) -> Text {
  _ = parse(loop_text.parse(source), text) catch e { return e.message }
  "none"
}

fn complaint_after(was: Str, now: Str) -> Text {
  complaint(sample_loop, sample_ranking.replace(was, now))
}

expect complaint(sample_loop, "unknown") == "expected `stops` or `endless`"
expect complaint_after("branch 3", "branch 4") == "the loop has no branch 4"
expect complaint_after("branch 3", "branch 2") == "the branches must be listed in order, once each"
expect complaint_after("lowers score2", "lowers score3") == "`score3` isn't declared"
expect complaint_after("drop1 = 0", "") == "expected `drop1`"
expect complaint_after("2*c2 = c1 - 1", "c2 = c2") == "`c2` isn't declared"
expect complaint_after("never runs", "stops") == "expected `lowers` or `never runs`"
expect complaint(swap_loop, "{sample_cycle} and more") == "expected `branch`"
expect complaint(swap_loop, "endless start x = 0.5, y = 1") == "numbers must be whole"
expect complaint(swap_loop, "endless start y = 0, x = 1") == "expected `x`"
