// These tests run the real main on a simulated machine.
import csv
import server/scenarios { CommandResult, run_command, start_command, write_file }
import ./clerk { Clerk }
import ./commands { refused, with_files }

const hall_rules: Str = embed "../examples/hall.rules"
const hall_roster: Str = embed "../examples/roster.csv"
const hall_recipe: Str = embed "../examples/recipe.txt"
const hall_why: Str = embed "../examples/why.txt"
const hall_jobs: Str = embed "../examples/today.jobs"
const hall_call: Str = embed "../examples/call.txt"
const readme: Str = embed "../README.md"

fn with_example(scene: fn()) { with_files(hall_rules, hall_roster, scene) }

test "the example's recipe" with scenarios {
  with_example(() => {
    expect run_command("recipe rules --start 400") == CommandResult { stdout: hall_recipe }
  })
}

test "the example's call" with scenarios {
  with_example(() => {
    write_file("jobs", hall_jobs)
    expect run_command("call rules roster jobs --start 400") == CommandResult { stdout: hall_call }
  })
}

test "README.md shows the example's jobs and its call" {
  expect readme.contains(hall_jobs) and readme.contains(hall_call)
}

fn check_by_hand(options: Str = "") {
  printed = run_command("recipe rules {options}").stdout
  Clerk(printed).check_keys(run_command("roster rules roster --csv {options}").stdout)
}

test "the example's recipe gives the example's keys" with scenarios {
  with_example(() => check_by_hand("--start 400"))
}

test "the recipe says how choices rank, even if no rule orders by them" with scenarios {
  class = "field class: one of {each("A, B, casual", "B, casual, A")}"
  rules = "field card: unique number\n{class}\nfirst if class < casual\nby card"
  with_files(rules, hall_roster, () => check_by_hand())
}

test "the recipe's choices can be found from their other spellings" with scenarios {
  class = "field class: one of Régulier, yardımcı, Straße, ɔkwan"
  rules = "field card: unique number\n{class}\nby class\nby card"
  rows = "card,class\n1,Ɔkwan\n2,STRASSE\n3,yardimcİ\n4,Re\u{301}gulier\n"
  with_files(rules, rows, () => check_by_hand())
}

test "the recipe says how to spell names that have more than accents" with scenarios {
  rules = "field name: unique text\nlast if name is STRAUSS\nby name rotating from Ø"
  rows = "name\nStrauß\nSmith–Jones\nSøren  Łoś\nO’Neil\nАндрей\nＬｉ\n김민준\n"
  with_files(rules, rows, () => check_by_hand())
}

test "the recipe says what to do with a cell that has only a space" with scenarios {
  fields = "field card: unique number\nfield gang: optional text"
  rules = "{fields}\nby gang, missing last\nby card"
  rows = "card,gang\n7, \n"
  with_files(rules, rows, () => check_by_hand())
}

fn called_cards(start: Int) -> Text {
  rows = csv.rows(run_command("roster rules roster --csv --start {start}").stdout, ',')
  rows[1..].map(row => row[1]).join(" ")
}

test "the example's order, as the starting number rotates" with scenarios {
  with_example(() => {
    registered = "90 63 7 31 58 12 44 219 204"
    expect called_cards(400) == "{registered} 400 1001 377"
    expect called_cards(401) == "{registered} 1001 377 400"
    expect called_cards(each(-1, 377, 1002)) == "{registered} 377 400 1001"
  })
}

test "the keyed roster keeps every column" with scenarios {
  rules = "field card: unique number\nby card descending"
  rows = "card,note\n-1,\"a, b\"\n5,\n"
  with_files(rules, rows, () => {
    expect run_command("roster rules roster").stdout.lines() == [
      "turn  card  note  dispatch_key",
      "   1  5           K-498.994",
      "   2  -1    a, b  K-501.001",
    ]
    expect run_command("roster rules roster --csv").stdout
      == "dispatch_key,card,note\nK-498.994,5,\nK-501.001,-1,\"a, b\"\n"
  })
}

test "a keyed roster keeps its cells as written, and can be keyed again" with scenarios {
  rules = "field name: unique text\nfield hours: number\nby hours\nby name"
  rows = "name,hours\n=A1,+5\n't Hart,-5\n'=x,5\n-,5\n"
  with_files(rules, rows, () => {
    keyed = run_command("roster rules roster --csv").stdout
    expect keyed.contains(",=A1,+5\n")
    write_file("roster", keyed)
    expect run_command("roster rules roster --csv") == CommandResult { stdout: keyed }
  })
}

test "an old key is replaced, however its heading is typed" with scenarios {
  rules = "field card: unique number\nby card"
  rows = "card, Dispatch_Key,note\n5,K-500,x\n"
  with_files(rules, rows, () => {
    expect run_command("roster rules roster --csv").stdout
      == "dispatch_key,card,note\nK-501.005,5,x\n"
    expect run_command("roster rules roster").stdout.lines()
      == ["turn  card  note  dispatch_key", "   1  5     x     K-501.005"]
  })
}

fn why(ids: Str) -> CommandResult { run_command("why rules roster --start 400 {ids}") }

test "the deciding rule is the same whichever worker is named first" with scenarios {
  with_example(() => {
    expect why(each("7 31", "31 007")) == CommandResult { stdout: hall_why }
  })
}

test "rules that don't apply, and missing values, are shown as such" with scenarios {
  with_example(() => {
    casuals = why("377 1001").stdout
    expect casuals.starts_with("Tui Faleolo (card 1001) goes before Sam Ortiz (card 377).\nRule 6,")
    expect casuals.count("doesn't apply") == 4
    expect why("44 12").stdout.contains("32.50    (missing)  decides")
  })
}

test "a condition's answer is shown for each worker" with scenarios {
  with_example(() => {
    expect why("58 31").stdout.words().list().join(" ").contains("has crane yes no decides")
  })
}

test "workers are named by the last rule's field" with scenarios {
  with_example(() => {
    expect why("7 8") == refused("nobody on the roster has card 8")
    expect why("7 07") == refused("7 and 07 are the same worker")
    expect why("7 Li") == refused(`card must be a whole number of up to 18 digits, not "Li"`)

    write_file("rules", "field name: unique text\nby name descending")
    expect run_command("why rules roster li LIN").stdout.starts_with("Lin goes before Li.\n")

    write_file("rules", "field id: unique number\nby id")
    write_file("roster", "id\n-1\n-10\n")
    expect run_command("why rules roster -1 -10").stdout.starts_with("id -10 goes before id -1.\n")
  })
}

test "a bad roster prints nobody" with scenarios {
  with_files(hall_rules, "{hall_roster}012,Pat,casual,,,\n", () => {
    expect run_command("roster rules roster --start 1")
      == refused("roster:14: card must be unique, but 12 is on line 3 too")
  })
}

test "a field that's named like the key isn't dropped from the keyed roster" with scenarios {
  rules = "field Dispatch_Key: unique number\nby dispatch_key"
  rows = "dispatch_key,name\n7,Li\n"
  with_files(rules, rows, () => {
    expect run_command("roster rules roster --csv")
      == refused("roster: the new keys would replace Dispatch_Key. Give that field another name")
  })
}

test "a refusal names the file and the line, and prints nothing else" with scenarios {
  with_example(() => {
    expect run_command("recipe rules")
      == refused("rules:15: give the card to rotate from, with --start")

    write_file("rules", "field card: unique number\nfield name: text\nby name\n")
    expect run_command("recipe rules") == refused(
      "rules: the rules must end with a unique field, so that no two workers are left tied. "
        + "Add `by card` as the last rule, with no `when`"
    )
  })
}

test "a file that can't be read exits with 2" with scenarios {
  with_example(() => {
    expect run_command("recipe x")
      == CommandResult { exit_code: 2, stderr: "dispatch: \"x\": no such file or folder\n" }
  })
}

test "a reader that goes away ends the tool with 141" with scenarios {
  with_example(() => {
    process = start_command("recipe rules --start 400")
    process.close_output()
    expect process.wait_for_exit(1m) == 141
  })
}
