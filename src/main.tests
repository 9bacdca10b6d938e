// The command line, and the input that both commands refuse. commands.tests lists the other
// subjects.
import server/scenarios { CommandResult, run_command }
import ./commands { accepted, checked, proved, refused, rejected, with_tool }
import ./known_loops { countdown, countdown_certificate, flip }

with scenarios

fn expect_refused_by_both(source: Str, reason: Str) {
  expect checked(source, countdown_certificate) == refused("a.loop:{reason}")
  expect proved(source) == refused("a.loop:{reason}")
}

// The command line and its files

test "the help describes --short" {
  with_tool(() => {
    expect run_command(each("--help", "prove --help")).stdout.contains("--short")
  })
}

test "the help says what --effort costs in memory" {
  with_tool(() => {
    expect run_command("prove --help").stdout.contains("14 MB of memory")
  })
}

test "a file named - is standard input" {
  with_tool(() => {
    expect run_command("prove -", input: countdown)
      == CommandResult { stdout: countdown_certificate }
    scenarios.write_file("a.proof", countdown_certificate)
    expect run_command("check - a.proof", input: countdown) == accepted()
  })
}

test "input that can't be read gives no verdict" {
  with_tool(() => {
    scenarios.write_file("countdown", countdown)
    scenarios.write_file("flip", flip)
    expect run_command("check countdown missing") == refused("\"missing\": no such file or folder")
    expect run_command("check - flip", input: "\u{feff}variables x\nwhen x*x > 0: skip")
      == refused("-:2:6: a product of variables isn't linear")
    expect run_command("check - -") == refused("only one of the files can be standard input")
    scenarios.write_file("binary", [u8(0xff)])
    expect run_command("check binary flip") == refused("binary: the text isn't UTF-8")
    expect run_command("prove flip --effort 0").exit_code == 2
    expect run_command("").exit_code == 2
  })
}

// Misleading text

test "a loop that means something else in C is refused" {
  (body, reason) = each(
    (
      "when x > 0 == y > 0: skip",
      "2:12: `==` can't be in a chain: write `=`, or join the comparisons with `and`",
    ),
    (
      "when x > 0: x' = --x",
      "2:18: in place of `--`, write x - 1 to count down, or -(-x) to negate twice",
    ),
    (
      "while x < 010\nwhen x > 0: x' = x - 1",
      "2:11: write this number in decimal, without a leading 0",
    ),
  )
  with_tool(() => expect_refused_by_both("variables x, y\n{body}\n", reason))
}

test "a comment can't hide a branch behind a terminal's control code" {
  (comment, place, code) = each((" # note\u{1b}E", "2:30", "001B"), ("\n#\u{8}", "3:2", "0008"))
  with_tool(
    () => expect_refused_by_both(
      "variables x\nwhen x > 0: x' = x - 1{comment}when x > 0: skip\n",
      "{place}: a comment can't hold the control character U+{code}: remove it, or write a space",
    )
  )
}

test "a certificate's comment can't hide a line either" {
  with_tool(() => {
    expect checked(countdown, "stops # a\rscore1 = x\n")
      == rejected("line 1, column 10: a comment's line must end with LF or CR LF")
  })
}

test "comments, certificates and look-alikes may still have those forms" {
  source = "# --x,\t010 and x > 0 == y > 0 aren't read here: café\r\nvariables x01, j, p\r\n"
    + "when 0 <= x01 = j < 100 and p == 0: x01' = x01 - -1, j' = -(-j) + 1\r\n"
  lowered = "branch 1 lowers score1\n  drop1 = 1\n  score1 ="
  by_hand = "stops # \u{1b}[1mby hand\n\nscore1 = --x + 010\n\n{lowered} c1 + 11\n"
  with_tool(() => {
    expect checked(source, "stops\n\nscore1 = 99 - j\n\n{lowered} c4\n") == accepted()
    expect checked(countdown, by_hand) == accepted()
  })
}
