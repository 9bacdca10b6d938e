// What `check` accepts and rejects, in certificates that have no closing line.
import server/scenarios { CommandResult }
import ./commands { accepted, accepted_cycle, checked, proved, rejected, with_tool }
import ./known_loops {
  countdown, countdown_certificate, flip, flip_certificate, inward, inward_certificate, overshoot,
  overshoot_certificate, steps,
}

with scenarios

// Shared scores and cycles

test "check accepts a right certificate of either kind" {
  with_tool(() => {
    expect checked(countdown, countdown_certificate) == accepted()
    expect checked(flip, flip_certificate) == accepted_cycle("2 passes")
  })
}

test "a cycle needn't be the one that prove prints" {
  cycle = "endless\n\nstart x = 2\nbranch 1 gives x = -1\nbranch 2 gives x = 2\n"
  with_tool(() => {
    expect checked(overshoot, cycle) == accepted_cycle("2 passes")
  })
}

test "check says what's wrong with a certificate" {
  with_tool(() => {
    expect checked(flip, countdown_certificate)
      == rejected("in branch 1, the equation for drop1 has sides that aren't equal")
    expect checked(countdown, flip_certificate)
      == rejected("pass 1 doesn't give the values that are listed")
    expect checked(countdown, countdown_certificate.replace("c1 + 1", "c1"))
      == rejected("in branch 1, the equation for score1 has sides that aren't equal")
    expect checked(flip, "endless start x = 1") == rejected("a cycle needs at least one pass")
    expect checked(flip, "endless start x = 1 branch 1 gives x = 2")
      == rejected("the last values aren't the starting ones")
    expect checked(flip, "endless start x = +1") == rejected("line 1, column 19: expected a number")
    expect checked(countdown, "stops") == rejected("the certificate doesn't cover every branch")
    expect checked(countdown, "") == rejected("line 1, column 1: expected `stops` or `endless`")
  })
}

// Certificates by pairs

test "check accepts a certificate by pairs, with one score, two or none" {
  certificate = """
    stops

    branch 1 has score1 = n - i
    branch 1 has score2 = 0
    branch 2 has score1 = n - i - 1
    branch 2 has score2 = 2
    branch 3 has score1 = n - i - 1
    branch 3 has score2 = 1

    branch 1 then 1 never runs
      0 = c5 + 1
    branch 1 then 2 lowers score1
      drop1 = 1
      score1 = c3 + 1
    branch 1 then 3 never runs
      0 = c4 + 1
    branch 2 then 1 never runs
      0 = c4 + 2
    branch 2 then 2 never runs
      0 = c4 + 1
    branch 2 then 3 lowers score2
      drop1 = 0
      drop2 = 1
      score2 = 2
    branch 3 then 1 lowers score2
      drop1 = 0
      drop2 = 1
      score2 = 1
    branch 3 then 2 never runs
      0 = c3 + 1
    branch 3 then 3 never runs
      0 = c3 + 2
    """
  with_tool(() => {
    expect checked(inward, inward_certificate) == accepted()
    expect checked(steps, certificate) == accepted()
    unscored = "stops\n\nbranch 1 then 1 never runs\n  0 = c1 + c2 + 2\n"
    expect checked("variables x\nwhen x > 0: x' = -x\n", unscored) == accepted()
  })
}

test "a pair may round its conditions, which include the while line's twice" {
  source = """
    variables d, x, n
    while 0 < x < n
    when 2*d >= 1: x' = x + 1
    when 2*d <= 1: x' = x - 1
    """
  certificate = """
    stops

    branch 1 has score1 = n - x
    branch 2 has score1 = x

    branch 1 then 1 lowers score1
      drop1 = 1
      score1 = c5 + 2
    branch 1 then 2 never runs
      let c7 = d - 1
      2*c7 = c3 - 1
      0 = c6 + 2*c7 + 1
    branch 2 then 1 never runs
      let c7 = d - 1
      2*c7 = c6 - 1
      0 = c3 + 2*c7 + 1
    branch 2 then 2 lowers score1
      drop1 = 1
      score1 = c4 + 2
    """
  with_tool(() => { expect checked(source, certificate) == accepted() })
}

test "a pair that can run is neither ruled out nor left out" {
  ruled_out = """
    stops

    branch 1 has score1 = x
    branch 2 has score1 = -x

    branch 1 then 1 lowers score1
      drop1 = 3
      score1 = c1 + 1

    branch 1 then 2 never runs
      0 = c1 + c2 + 1

    branch 2 then 1 never runs
      0 = c1 + c2 + 1

    branch 2 then 2 lowers score1
      drop1 = 3
      score1 = c1 + 1
    """
  left_out = ruled_out.split_text("\n\n").filter(part => not part.contains("never")).join("\n\n")
  with_tool(() => {
    expect checked(overshoot, ruled_out)
      == rejected("in branch 1 then 2, the equation for 0 has sides that aren't equal")
    expect checked(overshoot, left_out) == rejected("the certificate doesn't cover branch 1 then 2")
    expect proved(overshoot) == CommandResult { exit_code: 1, stdout: overshoot_certificate }
  })
}

test "a pair's drop ends at the second branch's score, after one pass" {
  source = """
    variables x
    when x = 0: x' = x + 1
    when x = 1: x' = x - 1
    """
  certificate = """
    stops

    branch 1 has score1 = -x
    branch 2 has score1 = x

    branch 1 then 1 never runs
      0 = c1 + c4 + 1
    branch 1 then 2 lowers score1
      drop1 = 1
      score1 = c2
    branch 2 then 1 lowers score1
      drop1 = 1
      score1 = c1 + 1
    branch 2 then 2 never runs
      0 = c2 + c3 + 1
    """
  with_tool(() => {
    expect checked(source, certificate)
      == rejected("in branch 1 then 2, the equation for drop1 has sides that aren't equal")
  })
}

test "check names the first pair that's left out, and counts each branch's scores" {
  with_tool(() => {
    for pair in ["branch 1 then 1", "branch 1 then 2", "branch 2 then 1", "branch 2 then 2"] {
      expect checked(inward, inward_certificate.cut_text(pair).0)
        == rejected("the certificate doesn't cover {pair}")
    }

    uneven = inward_certificate.replace("score1 = -x", "score1 = -x branch 2 has score2 = 0")
    expect checked(inward, uneven) == rejected("every branch must have equally many scores")
  })
}
