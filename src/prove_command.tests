// What `prove` prints, without `--short`.
import server/scenarios { CommandResult }
import ./commands { accepted, accepted_cycle, checked, proved, with_tool }
import ./known_loops { countdown, countdown_certificate, flip, flip_certificate, inward }

with scenarios

// Certificates

test "prove prints a certificate" {
  with_tool(() => {
    expect proved(countdown) == CommandResult { stdout: countdown_certificate }
    expect proved(flip) == CommandResult { exit_code: 1, stdout: flip_certificate }
  })
}

test "a condition that only holds for whole numbers is added with `let`" {
  stdout = """
    stops

    score1 = x

    branch 1 lowers score1
      # c1 = x - 1 >= 0
      # c2 = 2*y - 1 >= 0
      let c3 = y - 1
      2*c3 = c2 - 1
      drop1 = 2*c3 + 1
      score1 = c1 + 1

    """
  with_tool(() => {
    expect proved("variables x, y\nwhen x > 0 and 2*y >= 1: x' = x - 2*y + 1\n")
      == CommandResult { stdout }
  })
}

test "a ninth variable starts the search by parts, which tries an outer loop first" {
  branches = """
    when a > 0: a' = a - 1
    when b > 0: b' = b - 1, c' = d
    when c > 0: c' = c - 1
    """
  plain = """
    stops

    score1 = a
    score2 = b
    score3 = c

    branch 1 lowers score1
      # c1 = a - 1 >= 0
      drop1 = 1
      score1 = c1 + 1

    branch 2 lowers score2
      # c1 = b - 1 >= 0
      drop1 = 0
      drop2 = 1
      score2 = c1 + 1
    """
  by_parts = """
    stops

    score1 = b
    score2 = a
    score3 = c

    branch 1 lowers score2
      # c1 = a - 1 >= 0
      drop1 = 0
      drop2 = 1
      score2 = c1 + 1

    branch 2 lowers score1
      # c1 = b - 1 >= 0
      drop1 = 1
      score1 = c1 + 1
    """
  ending = """
    branch 3 lowers score3
      # c1 = c - 1 >= 0
      drop1 = 0
      drop2 = 0
      drop3 = 1
      score3 = c1 + 1
    """
  with_tool(() => {
    expect proved("variables a, b, c, d, e, f, g, h\n{branches}")
      == CommandResult { stdout: "{plain}\n\n{ending}\n" }
    expect proved("variables a, b, c, d, e, f, g, h, i\n{branches}")
      == CommandResult { stdout: "{by_parts}\n\n{ending}\n" }
  })
}

test "prove gives each branch its own scores where they can't share any" {
  flag = "variables d, x, n while 0 < x < n when d > 0: x' = x + 1 when d <= 0: x' = x - 1"
  nested = """
    variables p, i, j, n
    when p = 0 and i < n: p' = 1
    when p = 1: p' = 2, j' = 0
    when p = 2 and j < i: p' = 3
    when p = 3: p' = 2, j' = j + 1
    when p = 2 and j >= i: p' = 0, i' = i + 1
    """
  with_tool(() => {
    for source in [inward, flag, nested] {
      report = proved(source)
      expect report.exit_code == 0 and report.stdout.starts_with("stops\n\nbranch 1 has score1 = ")
      expect checked(source, report.stdout) == accepted()
    }
  })
}

test "a long cycle is printed in full, and checks" {
  with_tool(() => {
    clock = "variables s when s < 3599: s' = s + 1 when s = 3599: s' = 0"
    report = proved(clock)
    expect report.exit_code == 1
    expect checked(clock, report.stdout) == accepted_cycle("3,600 passes")
  })
}

// Unknown

test "a loop that has no score and no cycle is unknown, whether it stops or not" {
  (source, longest) =
    each(("when x > 0: x' = x + 1", 254), ("when x > 0: x' = x + y, y' = y - 1", 220))
  stdout = """
    unknown

    No score was found for branch 1.
    No repeating state was found, in cycles of up to {longest} passes or in sample runs.
    This shows neither that the loop stops nor that it's endless.

    """
  with_tool(() => {
    expect proved("variables x, y {source}") == CommandResult { exit_code: 3, stdout }
  })
}

test "unknown names only the branches that are in doubt" {
  source = """
    variables p, x, y
    when p = 0 and x < y: x' = x + 1
    when p = 0 and x >= y: p' = 1
    when p = 1: x' = x - 1
    """
  stdout = """
    unknown

    No score was found for branch 3.
    No repeating state was found, in cycles of up to 98 passes or in sample runs.
    This shows neither that the loop stops nor that it's endless.

    """
  with_tool(() => {
    expect proved(source) == CommandResult { exit_code: 3, stdout }
  })
}

test "a search that gives up rules out no cycles, and more effort takes it further" {
  set_time_limit(120s)
  sliver = """
    variables x, y
    when 940*x + 1101*y >= 6 and 804*x + 943*y <= 8 and x + y <= 6: skip
    """
  stdout = """
    unknown

    No score was found for branch 1.
    No repeating state was found, but the search gave up even on cycles of 1 pass.
    This shows neither that the loop stops nor that it's endless.

    """
  with_tool(() => {
    expect proved(sliver, "--effort 10").exit_code == 1
    expect proved(sliver) == CommandResult { exit_code: 3, stdout }
  })
}
