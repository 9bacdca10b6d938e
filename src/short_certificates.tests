// `prove --short`, and what `check` makes of the line `other pairs never run`.
import server/scenarios { CommandResult, run_command }
import ./commands { accepted, checked, proved, rejected, with_tool }
import ./known_loops {
  countdown_certificate, flip, inward, inward_certificate, overshoot, overshoot_certificate, steps,
}

with scenarios

const short_certificate = """
  stops

  branch 1 has score1 = 2*n - p - 2*i
  branch 1 has score2 = 0
  branch 1 has score3 = 0
  branch 2 has score1 = 2*n - p - 2*i
  branch 2 has score2 = 1
  branch 2 has score3 = 1
  branch 3 has score1 = 2*n - p - 2*i
  branch 3 has score2 = 1
  branch 3 has score3 = 0

  branch 1 then 2 lowers score1
    # c1 = p >= 0
    # c2 = -p >= 0
    # c3 = n - i - 1 >= 0
    # c4 = 0 >= 0
    # c5 = 0 >= 0
    drop1 = c2 + 1
    score1 = c2 + 2*c3 + 2

  branch 2 then 3 lowers score3
    # c1 = p - 1 >= 0
    # c2 = 1 - p >= 0
    # c3 = 0 >= 0
    # c4 = 0 >= 0
    drop1 = c2 + 1
    drop2 = 0
    drop3 = 1
    score3 = 1

  branch 3 then 1 lowers score2
    # c1 = p - 2 >= 0
    # c2 = 2 - p >= 0
    # c3 = 0 >= 0
    # c4 = 0 >= 0
    # c5 = n - i - 2 >= 0
    drop1 = c2
    drop2 = 1
    score2 = 1

  other pairs never run

  """

const only_the_line = "stops\n\nother pairs never run\n"

// Printing

test "--short prints one line in place of the pairs that never run" {
  with_tool(() => {
    for options in ["--short", "--short --effort 2", "--effort 2 --short"] {
      expect proved(steps, options) == CommandResult { stdout: short_certificate }
    }

    expect run_command("prove --short -", input: "variables x, y when x = 1: x' = 2*y")
      == CommandResult { stdout: only_the_line }
  })
}

test "--short changes nothing in shared scores, a cycle or an unknown" {
  source = "variables x\nwhen x > 0: x' = x - 1\nwhen x > 0 and x < 0: skip\n"
  stdout = countdown_certificate + """

    branch 2 never runs
      # c1 = x - 1 >= 0
      # c2 = -x - 1 >= 0
      0 = c1 + c2 + 2

    """
  outward = "variables x when x > 0: x' = x + 1 when x < 0: x' = x - 1"
  with_tool(() => {
    expect proved(source, "--short") == CommandResult { stdout }
    expect proved(overshoot, "--short --effort 2")
      == CommandResult { exit_code: 1, stdout: overshoot_certificate }
    unknown = proved(outward)
    expect unknown.exit_code == 3 and proved(outward, "--short") == unknown
  })
}

test "--short prints no closing line if every pair can run" {
  source = "variables x, y when y >= -1 and x + 3*y > -2: x' = 1, y' = -3*x"
  with_tool(() => {
    full = proved(source)
    expect full.stdout.contains("branch 1 then 1 lowers")
    expect proved(source, "--short") == full
  })
}

// Checking

test "a certificate that ends with the line may list some pairs, all or none" {
  entry = """
    branch 2 then 2 never runs
      # c1 = p - 1 >= 0
      # c2 = 1 - p >= 0
      # c3 = 1 >= 0
      # c4 = -1 >= 0
      0 = c4 + 1
    """
  longer = short_certificate.replace("branch 2 then 3", "{entry}\n\nbranch 2 then 3")
  with_tool(() => {
    expect checked(steps, short_certificate) == accepted()
    expect checked(steps, "{longer}# the end\n") == accepted()
    expect checked(inward, "{inward_certificate}\n\nother pairs never run") == accepted()
    expect checked("variables p\nwhen p = 0: p' = 1\n", only_the_line) == accepted()
  })
}

test "a short certificate needs its line, and right equations" {
  with_tool(() => {
    expect checked(steps, short_certificate.replace("\nother pairs never run\n", ""))
      == rejected("the certificate doesn't cover branch 1 then 1")
    expect checked(steps, short_certificate.replace("c2 + 1\n  drop2", "c2 + 1 + 5\n  drop2"))
      == rejected("in branch 2 then 3, the equation for drop1 has sides that aren't equal")
    expect checked(
      "variables p when p = 0: p' = 1",
      "stops branch 1 then 1 never runs 0 = 1 other pairs never run",
    ) == rejected("in branch 1 then 1, the equation for 0 has sides that aren't equal")
  })
}

test "the line doesn't cover a pair that can run" {
  forged = """
    stops
    branch 1 has score1 = x
    branch 2 has score1 = -x
    branch 1 then 1 lowers score1 drop1 = 3 score1 = c1 + 1
    branch 2 then 2 lowers score1 drop1 = 3 score1 = c1 + 1
    other pairs never run
    """
  with_tool(() => {
    expect checked(flip, only_the_line) == rejected("the certificate doesn't cover branch 1 then 1")
    for text in [forged, forged.replace("drop1 = 3", "drop1 = 4")] {
      expect checked(overshoot, text) == rejected("the certificate doesn't cover branch 1 then 2")
    }

    for pair in ["branch 1 then 2", "branch 2 then 3", "branch 3 then 1"] {
      kept = short_certificate.split_text("\n\n").filter(part => not part.starts_with(pair))
      expect checked(steps, kept.join("\n\n")) == rejected("the certificate doesn't cover {pair}")
    }
  })
}
