// These tests run the real main on a simulated machine.
import server/scenarios { CommandResult, run_command }

const countdown = "variables x\nwhen x > 0: x' = x - 1\n"
const flip = "variables x\nwhen x > 0: x' = 3 - x\n"

const countdown_certificate = """
  stops

  score1 = x

  branch 1 lowers score1
    # c1 = x - 1 >= 0
    drop1 = 1
    score1 = c1 + 1

  """

const flip_certificate = """
  endless

  start x = 1
  branch 1 gives x = 2
  branch 1 gives x = 1

  """

fn with_tool(scene: fn()) {
  scenarios.run(main, autostart: false, files: [("countdown", countdown), ("flip", flip)], scene)
}

fn rejected(reason: Str) -> CommandResult {
  CommandResult { exit_code: 4, stdout: "rejected: {reason}\n" }
}

fn refused(reason: Str) -> CommandResult {
  CommandResult { exit_code: 2, stderr: "loopstop: {reason}\n" }
}

test "prove prints a certificate" with scenarios {
  with_tool(() => {
    expect run_command("prove countdown") == CommandResult { stdout: countdown_certificate }
    expect run_command("prove flip") == CommandResult { exit_code: 1, stdout: flip_certificate }
  })
}

test "a loop that has no score and no cycle is unknown, whether it stops or not" with scenarios {
  (source, longest) =
    each(("when x > 0: x' = x + 1", 254), ("when x > 0: x' = x + y, y' = y - 1", 220))
  stdout = """
    unknown

    No score was found for branch 1.
    No repeating state was found, in cycles of up to {longest} passes or in sample runs.
    This shows neither that the loop stops nor that it's endless.

    """
  with_tool(() => {
    expect run_command("prove -", input: "variables x, y {source}")
      == CommandResult { exit_code: 3, stdout }
  })
}

test "a search that gives up rules out no cycles, and more effort takes it further" with scenarios {
  set_time_limit(120s)
  sliver = """
    variables x, y
    when 940*x + 1101*y >= 6 and 804*x + 943*y <= 8 and x + y <= 6: skip
    """
  stdout = """
    unknown

    No score was found for branch 1.
    No repeating state was found, but the search gave up even on cycles of 1 pass.
    This shows neither that the loop stops nor that it's endless.

    """
  with_tool(() => {
    expect run_command("prove - --effort 10", input: sliver).exit_code == 1
    expect run_command("prove -", input: sliver) == CommandResult { exit_code: 3, stdout }
  })
}

test "a long cycle is printed in full, and checks" with scenarios {
  with_tool(() => {
    scenarios.write_file("clock", "variables s when s < 3599: s' = s + 1 when s = 3599: s' = 0")
    proved = run_command("prove clock")
    expect proved.exit_code == 1
    expect run_command("check clock -", input: proved.stdout)
      == CommandResult { exit_code: 1, stdout: "endless: the values return after 3,600 passes\n" }
  })
}

test "check accepts a right certificate of either kind" with scenarios {
  with_tool(() => {
    expect run_command("check countdown -", input: countdown_certificate)
      == CommandResult { stdout: "stops: the certificate checks exactly for every branch\n" }
    expect run_command("check flip -", input: flip_certificate)
      == CommandResult { exit_code: 1, stdout: "endless: the values return after 2 passes\n" }
  })
}

test "check says what's wrong with a certificate" with scenarios {
  with_tool(() => {
    expect run_command("check flip -", input: countdown_certificate)
      == rejected("in branch 1, the equation for drop1 has sides that aren't equal")
    expect run_command("check countdown -", input: flip_certificate)
      == rejected("pass 1 doesn't give the values that are listed")
    expect run_command("check countdown -", input: countdown_certificate.replace("c1 + 1", "c1"))
      == rejected("in branch 1, the equation for score1 has sides that aren't equal")
    expect run_command("check flip -", input: "endless start x = 1")
      == rejected("a cycle needs at least one pass")
    expect run_command("check flip -", input: "endless start x = 1 branch 1 gives x = 2")
      == rejected("the last values aren't the starting ones")
    expect run_command("check flip -", input: "endless start x = +1")
      == rejected("line 1, column 19: expected a number")
    expect run_command("check countdown -", input: "stops")
      == rejected("the certificate doesn't cover every branch")
    expect run_command("check countdown -", input: "")
      == rejected("line 1, column 1: expected `stops` or `endless`")
  })
}

test "input that can't be read gives no verdict" with scenarios {
  with_tool(() => {
    expect run_command("check countdown missing") == refused("\"missing\": no such file or folder")
    expect run_command("check - flip", input: "\u{feff}variables x\nwhen x*x > 0: skip")
      == refused("-:2:6: a product of variables isn't linear")
    expect run_command("check - -") == refused("only one of the files can be standard input")
    scenarios.write_file("binary", [u8(0xff)])
    expect run_command("check binary flip") == refused("binary: the text isn't UTF-8")
    expect run_command("prove flip --effort 0").exit_code == 2
    expect run_command("").exit_code == 2
  })
}

const inward = "variables x\nwhen x > 0: x' = x - 1\nwhen x < 0: x' = x + 1\n"
const overshoot = "variables x\nwhen x > 0: x' = x - 3\nwhen x < 0: x' = x + 3\n"

const steps = """
  variables p, i, n
  when p = 0 and i < n: p' = 1
  when p = 1: p' = 2
  when p = 2: p' = 0, i' = i + 1
  """

const inward_certificate = """
  stops

  branch 1 has score1 = x
  branch 2 has score1 = -x

  branch 1 then 1 lowers score1
    # c1 = x - 1 >= 0
    # c2 = x - 2 >= 0
    drop1 = 1
    score1 = c1 + 1

  branch 1 then 2 never runs
    # c1 = x - 1 >= 0
    # c2 = -x >= 0
    0 = c1 + c2 + 1

  branch 2 then 1 never runs
    0 = c1 + c2 + 1

  branch 2 then 2 lowers score1
    drop1 = 1
    score1 = c1 + 1
  """

fn accepted() -> CommandResult {
  CommandResult { stdout: "stops: the certificate checks exactly for every branch\n" }
}

fn checked(source: Str, certificate: Str) -> CommandResult {
  scenarios.write_file("a.loop", source)
  run_command("check a.loop -", input: certificate)
}

test "check accepts a certificate by pairs, with one score, two or none" with scenarios {
  certificate = """
    stops

    branch 1 has score1 = n - i
    branch 1 has score2 = 0
    branch 2 has score1 = n - i - 1
    branch 2 has score2 = 2
    branch 3 has score1 = n - i - 1
    branch 3 has score2 = 1

    branch 1 then 1 never runs
      0 = c5 + 1
    branch 1 then 2 lowers score1
      drop1 = 1
      score1 = c3 + 1
    branch 1 then 3 never runs
      0 = c4 + 1
    branch 2 then 1 never runs
      0 = c4 + 2
    branch 2 then 2 never runs
      0 = c4 + 1
    branch 2 then 3 lowers score2
      drop1 = 0
      drop2 = 1
      score2 = 2
    branch 3 then 1 lowers score2
      drop1 = 0
      drop2 = 1
      score2 = 1
    branch 3 then 2 never runs
      0 = c3 + 1
    branch 3 then 3 never runs
      0 = c3 + 2
    """
  with_tool(() => {
    expect checked(inward, inward_certificate) == accepted()
    expect checked(steps, certificate) == accepted()
    unscored = "stops\n\nbranch 1 then 1 never runs\n  0 = c1 + c2 + 2\n"
    expect checked("variables x\nwhen x > 0: x' = -x\n", unscored) == accepted()
  })
}

test "a pair may round its conditions, which include the while line's twice" with scenarios {
  source = """
    variables d, x, n
    while 0 < x < n
    when 2*d >= 1: x' = x + 1
    when 2*d <= 1: x' = x - 1
    """
  certificate = """
    stops

    branch 1 has score1 = n - x
    branch 2 has score1 = x

    branch 1 then 1 lowers score1
      drop1 = 1
      score1 = c5 + 2
    branch 1 then 2 never runs
      let c7 = d - 1
      2*c7 = c3 - 1
      0 = c6 + 2*c7 + 1
    branch 2 then 1 never runs
      let c7 = d - 1
      2*c7 = c6 - 1
      0 = c3 + 2*c7 + 1
    branch 2 then 2 lowers score1
      drop1 = 1
      score1 = c4 + 2
    """
  with_tool(() => { expect checked(source, certificate) == accepted() })
}

test "a pair that can run is neither ruled out nor left out" with scenarios {
  ruled_out = """
    stops

    branch 1 has score1 = x
    branch 2 has score1 = -x

    branch 1 then 1 lowers score1
      drop1 = 3
      score1 = c1 + 1

    branch 1 then 2 never runs
      0 = c1 + c2 + 1

    branch 2 then 1 never runs
      0 = c1 + c2 + 1

    branch 2 then 2 lowers score1
      drop1 = 3
      score1 = c1 + 1
    """
  left_out = ruled_out.split_text("\n\n").filter(part => not part.contains("never")).join("\n\n")
  cycle = "endless\n\nstart x = 1\nbranch 1 gives x = -2\nbranch 2 gives x = 1\n"
  with_tool(() => {
    expect checked(overshoot, ruled_out)
      == rejected("in branch 1 then 2, the equation for 0 has sides that aren't equal")
    expect checked(overshoot, left_out) == rejected("the certificate doesn't cover branch 1 then 2")
    expect run_command("prove -", input: overshoot) == CommandResult { exit_code: 1, stdout: cycle }
  })
}

test "a pair's drop ends at the second branch's score, after one pass" with scenarios {
  source = """
    variables x
    when x = 0: x' = x + 1
    when x = 1: x' = x - 1
    """
  certificate = """
    stops

    branch 1 has score1 = -x
    branch 2 has score1 = x

    branch 1 then 1 never runs
      0 = c1 + c4 + 1
    branch 1 then 2 lowers score1
      drop1 = 1
      score1 = c2
    branch 2 then 1 lowers score1
      drop1 = 1
      score1 = c1 + 1
    branch 2 then 2 never runs
      0 = c2 + c3 + 1
    """
  with_tool(() => {
    expect checked(source, certificate)
      == rejected("in branch 1 then 2, the equation for drop1 has sides that aren't equal")
  })
}

test "check names the first pair that's left out, and counts each branch's scores" with scenarios {
  with_tool(() => {
    for pair in ["branch 1 then 1", "branch 1 then 2", "branch 2 then 1", "branch 2 then 2"] {
      expect checked(inward, inward_certificate.cut_text(pair).0)
        == rejected("the certificate doesn't cover {pair}")
    }

    uneven = inward_certificate.replace("score1 = -x", "score1 = -x branch 2 has score2 = 0")
    expect checked(inward, uneven) == rejected("every branch must have equally many scores")
  })
}

test "prove gives each branch its own scores where they can't share any" with scenarios {
  flag = "variables d, x, n while 0 < x < n when d > 0: x' = x + 1 when d <= 0: x' = x - 1"
  nested = """
    variables p, i, j, n
    when p = 0 and i < n: p' = 1
    when p = 1: p' = 2, j' = 0
    when p = 2 and j < i: p' = 3
    when p = 3: p' = 2, j' = j + 1
    when p = 2 and j >= i: p' = 0, i' = i + 1
    """
  with_tool(() => {
    for source in [inward, flag, nested] {
      proved = run_command("prove -", input: source)
      expect proved.exit_code == 0 and proved.stdout.starts_with("stops\n\nbranch 1 has score1 = ")
      expect checked(source, proved.stdout) == accepted()
    }
  })
}

test "unknown names only the branches that are in doubt" with scenarios {
  source = """
    variables p, x, y
    when p = 0 and x < y: x' = x + 1
    when p = 0 and x >= y: p' = 1
    when p = 1: x' = x - 1
    """
  with_tool(() => {
    proved = run_command("prove -", input: source)
    expect proved.exit_code == 3 and not proved.stdout.contains("--effort")
    expect proved.stdout.lines()[2] == "No score was found for branch 3."
  })
}

const short_certificate = """
  stops

  branch 1 has score1 = 2*n - p - 2*i
  branch 1 has score2 = 0
  branch 1 has score3 = 0
  branch 2 has score1 = 2*n - p - 2*i
  branch 2 has score2 = 1
  branch 2 has score3 = 1
  branch 3 has score1 = 2*n - p - 2*i
  branch 3 has score2 = 1
  branch 3 has score3 = 0

  branch 1 then 2 lowers score1
    # c1 = p >= 0
    # c2 = -p >= 0
    # c3 = n - i - 1 >= 0
    # c4 = 0 >= 0
    # c5 = 0 >= 0
    drop1 = c2 + 1
    score1 = c2 + 2*c3 + 2

  branch 2 then 3 lowers score3
    # c1 = p - 1 >= 0
    # c2 = 1 - p >= 0
    # c3 = 0 >= 0
    # c4 = 0 >= 0
    drop1 = c2 + 1
    drop2 = 0
    drop3 = 1
    score3 = 1

  branch 3 then 1 lowers score2
    # c1 = p - 2 >= 0
    # c2 = 2 - p >= 0
    # c3 = 0 >= 0
    # c4 = 0 >= 0
    # c5 = n - i - 2 >= 0
    drop1 = c2
    drop2 = 1
    score2 = 1

  other pairs never run

  """

const only_the_line = "stops\n\nother pairs never run\n"

test "a certificate that ends with the line may list some pairs, all or none" with scenarios {
  entry = """
    branch 2 then 2 never runs
      # c1 = p - 1 >= 0
      # c2 = 1 - p >= 0
      # c3 = 1 >= 0
      # c4 = -1 >= 0
      0 = c4 + 1
    """
  longer = short_certificate.replace("branch 2 then 3", "{entry}\n\nbranch 2 then 3")
  with_tool(() => {
    expect checked(steps, short_certificate) == accepted()
    expect checked(steps, "{longer}# the end\n") == accepted()
    expect checked(inward, "{inward_certificate}\n\nother pairs never run") == accepted()
    expect checked("variables p\nwhen p = 0: p' = 1\n", only_the_line) == accepted()
  })
}

test "a short certificate needs its line, and right equations" with scenarios {
  with_tool(() => {
    expect checked(steps, short_certificate.replace("\nother pairs never run\n", ""))
      == rejected("the certificate doesn't cover branch 1 then 1")
    expect checked(steps, short_certificate.replace("c2 + 1\n  drop2", "c2 + 1 + 5\n  drop2"))
      == rejected("in branch 2 then 3, the equation for drop1 has sides that aren't equal")
    expect checked(
      "variables p when p = 0: p' = 1",
      "stops branch 1 then 1 never runs 0 = 1 other pairs never run",
    ) == rejected("in branch 1 then 1, the equation for 0 has sides that aren't equal")
  })
}

test "the line doesn't cover a pair that can run" with scenarios {
  forged = """
    stops
    branch 1 has score1 = x
    branch 2 has score1 = -x
    branch 1 then 1 lowers score1 drop1 = 3 score1 = c1 + 1
    branch 2 then 2 lowers score1 drop1 = 3 score1 = c1 + 1
    other pairs never run
    """
  with_tool(() => {
    expect checked(flip, only_the_line) == rejected("the certificate doesn't cover branch 1 then 1")
    for text in [forged, forged.replace("drop1 = 3", "drop1 = 4")] {
      expect checked(overshoot, text) == rejected("the certificate doesn't cover branch 1 then 2")
    }

    for pair in ["branch 1 then 2", "branch 2 then 3", "branch 3 then 1"] {
      kept = short_certificate.split_text("\n\n").filter(part => not part.starts_with(pair))
      expect checked(steps, kept.join("\n\n")) == rejected("the certificate doesn't cover {pair}")
    }
  })
}

test "--short prints one line in place of the pairs that never run" with scenarios {
  with_tool(() => {
    for options in ["--short", "--short --effort 2", "--effort 2 --short"] {
      expect run_command("prove - {options}", input: steps)
        == CommandResult { stdout: short_certificate }
    }

    expect run_command("prove --short -", input: "variables x, y when x = 1: x' = 2*y")
      == CommandResult { stdout: only_the_line }
  })
}

test "--short changes nothing in shared scores, a cycle or an unknown" with scenarios {
  source = "variables x\nwhen x > 0: x' = x - 1\nwhen x > 0 and x < 0: skip\n"
  stdout = countdown_certificate + """

    branch 2 never runs
      # c1 = x - 1 >= 0
      # c2 = -x - 1 >= 0
      0 = c1 + c2 + 2

    """
  cycle = "endless\n\nstart x = 1\nbranch 1 gives x = -2\nbranch 2 gives x = 1\n"
  outward = "variables x when x > 0: x' = x + 1 when x < 0: x' = x - 1"
  with_tool(() => {
    expect run_command("prove - --short", input: source) == CommandResult { stdout }
    expect run_command("prove - --short --effort 2", input: overshoot)
      == CommandResult { exit_code: 1, stdout: cycle }
    unknown = run_command("prove -", input: outward)
    expect unknown.exit_code == 3 and run_command("prove - --short", input: outward) == unknown
  })
}

test "--short prints no closing line if every pair can run" with scenarios {
  source = "variables x, y when y >= -1 and x + 3*y > -2: x' = 1, y' = -3*x"
  with_tool(() => {
    full = run_command("prove -", input: source)
    expect full.stdout.contains("branch 1 then 1 lowers")
    expect run_command("prove - --short", input: source) == full
  })
}

test "the help describes --short" with scenarios {
  with_tool(() => {
    expect run_command(each("--help", "prove --help")).stdout.contains("--short")
  })
}

test "the help says what --effort costs in memory" with scenarios {
  with_tool(() => {
    expect run_command("prove --help").stdout.contains("14 MB of memory")
  })
}

fn expect_refused_by_both(source: Str, reason: Str) {
  expect checked(source, countdown_certificate) == refused("a.loop:{reason}")
  expect run_command("prove a.loop") == refused("a.loop:{reason}")
}

test "a loop that means something else in C is refused" with scenarios {
  (body, reason) = each(
    (
      "when x > 0 == y > 0: skip",
      "2:12: `==` can't be in a chain: write `=`, or join the comparisons with `and`",
    ),
    (
      "when x > 0: x' = --x",
      "2:18: in place of `--`, write x - 1 to count down, or -(-x) to negate twice",
    ),
    (
      "while x < 010\nwhen x > 0: x' = x - 1",
      "2:11: write this number in decimal, without a leading 0",
    ),
  )
  with_tool(() => expect_refused_by_both("variables x, y\n{body}\n", reason))
}

test "a comment can't hide a branch behind a terminal's control code" with scenarios {
  (comment, place, code) = each((" # note\u{1b}E", "2:30", "001B"), ("\n#\u{8}", "3:2", "0008"))
  with_tool(
    () => expect_refused_by_both(
      "variables x\nwhen x > 0: x' = x - 1{comment}when x > 0: skip\n",
      "{place}: a comment can't hold the control character U+{code}: remove it, or write a space",
    )
  )
}

test "comments, certificates and look-alikes may still have those forms" with scenarios {
  source = "# --x,\t010 and x > 0 == y > 0 aren't read here: café\r\nvariables x01, j, p\r\n"
    + "when 0 <= x01 = j < 100 and p == 0: x01' = x01 - -1, j' = -(-j) + 1\r\n"
  lowered = "branch 1 lowers score1\n  drop1 = 1\n  score1 ="
  by_hand = "stops # \u{1b}[1mby hand\n\nscore1 = --x + 010\n\n{lowered} c1 + 11\n"
  with_tool(() => {
    expect checked(source, "stops\n\nscore1 = 99 - j\n\n{lowered} c4\n") == accepted()
    expect checked(countdown, by_hand) == accepted()
  })
}
