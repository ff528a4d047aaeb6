// The dispatch command. Only this module reads files or prints.
import cli
import io
import system
import ./call
import ./explain
import ./instructions
import ./jobs { Sheet }
import ./listing
import ./mistakes { Problem }
import ./parse
import ./recipe { Recipe }
import ./roster { Roster }
import ./wording

// Compiles a hiring hall's rules about who goes first into a sortable text key for each worker.
data Options {
  start: Text?,  // today's starting number, for a rule that's `rotating from --start`
  command: Command,
}

type Command =
  // print how to build a key
  | recipe(rules: cli.File)
  // print the workers in order, with their keys
  | roster(rules: cli.File, roster: cli.File, Format)
  // print the rule that decides between two workers, named by the last rule's field
  | why(rules: cli.File, roster: cli.File, one: cli.AnyText, other: cli.AnyText)
  // hand out the day's jobs in the order of calls
  | call(rules: cli.File, roster: cli.File, jobs: cli.File)

data Format {
  csv: Bool,  // print CSV, with the key in the first column
}

Format is cli.Cli
Options is cli.Cli { start as "--start VALUE", command as "COMMAND" }

// The ways that a run can fail. Each one holds the message for the user.
type Failure = refused(Text) | read_failed(Text) | write_failed(Text)

fn refusal(file: cli.File, problem: Problem) -> Failure {
  place: Text = if problem.line is some(line) { "{file.text()}:{line}" } else { file.text() }
  :refused("{place}: {problem.message}")
}

fn read_input(file: cli.File) -> Text {
  io.read_text(file.path()) catch e { fail Failure.read_failed("{e}") }
}

fn load_recipe(file: cli.File, start: Text?) -> Recipe {
  text = read_input(file)
  book = parse.rulebook(text, start) catch problem { fail refusal(file, problem) }
  recipe.compile(book) catch reason { fail refusal(file, wording.of_refusal(reason, book)) }
}

fn load_roster(file: cli.File, take compiled: Recipe) -> Roster {
  text = read_input(file)
  roster.read(text, compiled) catch problem { fail refusal(file, problem) }
}

fn load_sheet(file: cli.File, hall: Roster) -> Sheet {
  text = read_input(file)
  jobs.read(text, hall.compiled.fields) catch problem { fail refusal(file, problem) }
}

fn answer(options: Options) -> Text {
  match options.command {
    :recipe(rules) => instructions.of(load_recipe(rules, options.start))
    :roster(rules, file, format) => {
      hall = load_roster(file, load_recipe(rules, options.start))
      if format.csv { listing.as_csv(hall) } else { listing.as_table(hall) }
    }
    :why(rules, file, one, other) => {
      hall = load_roster(file, load_recipe(rules, options.start))
      explain.between(hall, one.text(), other.text()) catch mistake {
        fail Failure.refused(mistake.message)
      }
    }
    :call(rules, file, jobs_file) => {
      hall = load_roster(file, load_recipe(rules, options.start))
      call.of(hall, load_sheet(jobs_file, hall))
    }
  }
}

fn run(options: Options) {
  output = answer(options)
  io.with_stdout(add => add(output)) catch e {
    fail Failure.write_failed("the output is incomplete: {e.text()}")
  }
}

// Prints the message on standard error, with any control characters escaped, and returns the code.
fn report_error(exit_code: u8, message: Str) -> u8 {
  io.report(exit_code, "dispatch: {system.unquoted_line(message)}")
}

fn main() -> u8 {
  options = cli.read<Options>("dispatch", reject_repeats: true) catch e { return cli.report(e) }
  run(options) catch failure {
    return match failure {
      :refused(message) => report_error(1, message)
      :read_failed(message) => report_error(2, message)
      :write_failed(message) => report_error(3, message)
    }
  }

  0
}
