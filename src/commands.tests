// Runs the real main on a simulated machine. The tests that do so are in these files:
//
// - main.tests: the command line, and the files and loops that both commands refuse
// - prove_command.tests: what `prove` prints
// - check_command.tests: what `check` accepts and rejects
// - short_certificates.tests: `--short` and its closing line, in both commands
import server/scenarios { CommandResult, run_command }
import ./main

pub fn with_tool(scene: fn()) { scenarios.run(main.main, autostart: false, scene) }

pub fn proved(source: Str, options: Str = "") -> CommandResult {
  scenarios.write_file("a.loop", source)
  run_command("prove a.loop {options}")
}

pub fn checked(source: Str, certificate: Str) -> CommandResult {
  scenarios.write_file("a.loop", source)
  run_command("check a.loop -", input: certificate)
}

pub fn accepted() -> CommandResult {
  CommandResult { stdout: "stops: the certificate checks exactly for every branch\n" }
}

pub fn accepted_cycle(passes: Str) -> CommandResult {
  CommandResult { exit_code: 1, stdout: "endless: the values return after {passes}\n" }
}

pub fn rejected(reason: Str) -> CommandResult {
  CommandResult { exit_code: 4, stdout: "rejected: {reason}\n" }
}

pub fn refused(reason: Str) -> CommandResult {
  CommandResult { exit_code: 2, stderr: "loopstop: {reason}\n" }
}
