// The command line. It reads the files, and prints a report whose verdict sets the exit code.
import cli
import io
import system
import ./budgets
import ./certificates { Certificate }
import ./grammar
import ./loop_text
import ./loops { Loop }
import ./solver
import ./verdicts { Report }

// Proves that a loop stops, or that it's endless. A file named - is standard input.
// `prove --short` leaves the pairs of branches that never run out of a certificate.
// Exit codes: 0 stops, 1 endless, 2 bad input, 3 unknown, 4 certificate rejected.
type Command =
  | prove(loop_file: cli.FileOrDash, Search)  // search for a certificate, and print it
  | check(loop_file: cli.FileOrDash, certificate: cli.FileOrDash)  // verify a certificate

data Search {
  // search N times as hard for a cycle, and by pairs of branches.
  // Each unit can take about 14 MB of memory, so 100 takes over 1 GB.
  // With hundreds of branches, a unit can take 400 MB
  effort: budgets.Effort = 1,
  is_short: Bool,  // print one line in place of the pairs of branches that never run
}

Command is cli.Cli
Search is cli.Cli { effort as "--effort N", is_short as "--short" }

type BadInput { message: Text }

fn read_text(file: cli.FileOrDash) -> Text {
  // The text is all that was read, but for a byte-order mark.
  claim before io.reader_or_stdin(path) { identical(path, file.path()) }
  claim if succeeds {
    any io.Reader.read_all(input, _) returned all_bytes {
      (any io.reader_or_stdin returned opened { identical(opened, input) })
        and (all_bytes == result.bytes or all_bytes == "\u{feff}".bytes + result.bytes)
    }
  }

  contents = io.reader_or_stdin(file.path()).read_all() catch e { fail BadInput { message: "{e}" } }
  text = contents.into_text() else fail BadInput { message: "{file.text()}: the text isn't UTF-8" }
  text.trim_prefix("\u{feff}")
}

fn read_loop(file: cli.FileOrDash) -> Loop {
  claim if succeeds {
    any read_text(from) returned source {
      identical(from, file) and grammar.describes(source, result)
    }
  }

  text = read_text(file)
  loop_text.parse(text) catch e {
    fail BadInput { message: "{file.text()}:{e.line}:{e.column}: {e.message}" }
  }
}

fn run(command: Command) -> Report {
  // Whatever the command, a verdict of `stops` or `endless` is true of the one loop that was read.
  claim read_loop.calls.size <= 1
  claim before read_loop(from) {
    match command {
      :prove(named, _) | :check(named, _) => identical(from, named)
    }
  }

  claim if succeeds and result.verdict is :stops | :endless {
    any read_loop returned subject {
      any certificate: Certificate { verdicts.supports(certificate, result.verdict, subject) }
    }
  }

  // What `prove` prints with such a verdict is a certificate that the checker accepts.
  claim if succeeds and command is :prove(_, _) and result.verdict != :unknown {
    result.verdict != :rejected and any read_loop returned subject {
      verdicts.judge(subject, result.text).verdict == result.verdict
    }
  }

  // `check` reports on the certificate that it was given, and on no other.
  claim if succeeds and command is :check(_, named) {
    any read_loop returned subject {
      any read_text(from) returned text {
        identical(from, named) and result == verdicts.judge(subject, text)
      }
    }
  }

  match command {
    :prove(loop_file, search) => solver.solve(read_loop(loop_file), search.effort, search.is_short)
    :check(loop_file, certificate) => {
      if loop_file.file() is none and certificate.file() is none {
        fail BadInput { message: "only one of the files can be standard input" }
      }

      verdicts.judge(read_loop(loop_file), read_text(certificate))
    }
  }
}

// The exit codes that README.md promises.
spec fn promised_code(verdict: verdicts.Verdict) -> Int {
  match verdict {
    :stops => 0
    :endless => 1
    :unknown => 3
    :rejected => 4
  }
}

fn main() -> u8 {
  // Unless it answers with help or a usage error, it runs one command, and prints just its report.
  claim run.calls.size + cli.report.calls.size == 1
  claim every cli.report returned code { result == code }
  claim if run failed _ { result == 2 and io.printed() == "" }
  claim every run returned outcome {
    result == promised_code(outcome.verdict) and io.printed() == "{outcome.text}\n"
  }

  command = cli.read<Command>("loopstop") catch e { return cli.report(e) }
  report = run(command) catch e {
    return io.report(2, "loopstop: {system.unquoted_line(e.message)}")
  }

  Console.print(report.text)
  report.verdict.exit_code
}
