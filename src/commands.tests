// Helpers for tests that run the real main on a simulated machine.
import server/scenarios { CommandResult, run_command, write_file }
import ./main

// The machine starts with two files, which are named rules and roster.
pub fn with_files(rules: Str, roster: Str, scene: fn()) {
  scenarios.run(main.main, autostart: false, files: [("rules", rules), ("roster", roster)], scene)
}

pub fn call(lines: [Text], options: Str = "") -> CommandResult {
  write_file("today.jobs", lines.join("\n"))
  run_command("call rules roster today.jobs {options}")
}

pub fn printed(lines: [Text]) -> CommandResult { CommandResult { stdout: "{lines.join("\n")}\n" } }

pub fn refused(message: Str) -> CommandResult {
  CommandResult { exit_code: 1, stderr: "dispatch: {message}\n" }
}
