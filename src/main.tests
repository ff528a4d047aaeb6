// These tests run the real main on a simulated machine.
import server/scenarios { CommandResult, run_command, start_command, write_file }

const hall_rules: Str = embed "../examples/hall.rules"
const hall_recipe: Str = embed "../examples/recipe.txt"

fn with_hall(scene: fn()) {
  scenarios.run(main, autostart: false, files: [("rules", hall_rules)], scene)
}

fn refused(message: Str) -> CommandResult {
  CommandResult { exit_code: 1, stderr: "dispatch: {message}\n" }
}

test "the example's recipe" with scenarios {
  with_hall(() => {
    expect run_command("recipe rules --start 400") == CommandResult { stdout: hall_recipe }
  })
}

test "a refusal names the file and the line, and prints nothing else" with scenarios {
  with_hall(() => {
    expect run_command("recipe rules")
      == refused("rules:15: give the card to rotate from, with --start")

    write_file("rules", "field card: unique number\nfield name: text\nby name\n")
    expect run_command("recipe rules") == refused(
      "rules: the rules must end with a unique field, so that no two workers are left tied. "
        + "Add `by card` as the last rule, with no `when`"
    )
  })
}

test "a file that can't be read exits with 2" with scenarios {
  with_hall(() => {
    expect run_command("recipe x")
      == CommandResult { exit_code: 2, stderr: "dispatch: \"x\": no such file or folder\n" }
  })
}

test "a reader that goes away ends the tool with 141" with scenarios {
  with_hall(() => {
    process = start_command("recipe rules --start 400")
    process.close_output()
    expect process.wait_for_exit(1m) == 141
  })
}
