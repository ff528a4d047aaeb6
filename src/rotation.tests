// These tests run `dispatch call` on a simulated machine, to see its next start.
import server/scenarios { write_file }
import ./commands { call, printed, with_files }
import ./sample_hall { rotate_casuals, with_hall }

fn last_line(lines: [Text], start: Str) -> Text {
  call(lines, "--start {start}").stdout.lines().last() else "nothing was printed"
}

test "the next start is the first casual who waits, though their turn isn't printed"
    with scenarios {
  with_hall(() => {
    rotate_casuals()
    expect call(
      [
        "# Day shift",
        "need 1 crane if skills has crane",
        `need 5 "Pier 4 general"`,
        "skip if card is 12 or 44",
      ],
      "--start 400",
    )
      == printed([
        "1. Émile Roy (card 7) gets crane",
        "2. Marta Kowalski (card 31) gets Pier 4 general",
        "3. Lin (card 12) is skipped by line 4",
        "4. Dee Walker (card 44) is skipped by line 4",
        "5. Ada Okafor (card 204) gets Pier 4 general",
        "6. Kim Park (card 400) gets Pier 4 general",
        "7. card 0512 gets Pier 4 general",
        "8. Tui Faleolo (card 1001) gets Pier 4 general",
        "All jobs are filled.",
        "Next start: 377",
      ])
  })
}

test "a casual who's passed over is the next start, as their card is written" with scenarios {
  with_hall(() => {
    rotate_casuals()
    expect call(
      ["need 2 general", "need 3 crane if skills has crane", "need 2 lasher if skills has lasher"],
      "--start 401",
    )
      == printed([
        "1. Émile Roy (card 7) gets crane",
        "2. Marta Kowalski (card 31) gets crane",
        "3. Lin (card 12) gets lasher",
        "4. Dee Walker (card 44) gets general",
        "5. Ada Okafor (card 204) gets general",
        "6. card 0512 waits",
        "7. Tui Faleolo (card 1001) gets lasher",
        "Unfilled: 1 crane",
        "Next start: 0512",
      ])
  })
}

test "a descending rotation wraps around, past a casual who's skipped" with scenarios {
  with_hall(() => {
    rotate_casuals("descending")
    expect call(["skip if card is 377", "need 6 general"], "--start 450") == printed([
      "1. Émile Roy (card 7) gets general",
      "2. Marta Kowalski (card 31) gets general",
      "3. Lin (card 12) gets general",
      "4. Dee Walker (card 44) gets general",
      "5. Ada Okafor (card 204) gets general",
      "6. Kim Park (card 400) gets general",
      "All jobs are filled.",
      "Next start: 1001",
    ])
  })
}

test "the start stays as it was given, if no casual gets a job or none waits" with scenarios {
  with_hall(() => {
    rotate_casuals()
    expect call(
      ["need 1 crane if skills has crane", "need 1 lasher if skills has lasher"],
      "--start 400",
    )
      == printed([
        "1. Émile Roy (card 7) gets lasher",
        "2. Marta Kowalski (card 31) gets crane",
        "All jobs are filled.",
        "Next start: 400",
      ])
    expect call(["need 1000000 crane if skills has crane and class is not A"], "--start 450")
      == printed(["Unfilled: 1000000 crane", "Next start: 450"])
    expect last_line(["need {each(5, 9)} general"], "+0450") == "Next start: +0450"
  })
}

test "the next start goes by the first --start rule alone" with scenarios {
  rules = """
    field card: unique number
    field gang: optional number
    field hours: number
    by hours rotating from 5
    by gang rotating from --start, missing first
    by card rotating from --start
    """
  rows = "card,gang,hours\n1,,5\n2,5,5\n3,4,6\n4,,7\n5,9,7\n6, 08 ,8\n7,8,9"
  with_files(rules, rows, () => {
    // Only card 1 works, and has no gang.
    expect last_line(["need 1 general"], "5") == "Next start: 5"

    // Gangs 4 and 9 are called sooner, but 8 comes first in the rotation, and card 6 before card 7.
    expect last_line(["need 2 general"], "5") == "Next start: 08"
    expect last_line(["need 2 general", "skip if card is 6"], "5") == "Next start: 8"
    expect last_line(["need 2 general if gang is not 8"], "5") == "Next start: 9"
  })
}

test "a gang that's larger than the day's work doesn't keep the start" with scenarios {
  fields = "field card: unique number\nfield gang: number\nfield skills: any of crane, lasher"
  rules = "{fields}\nby gang rotating from --start\nby card"
  rows = "card,gang,skills\n1,1,\n2,1,\n3,1,\n4,2,\n5,2,\n"
  with_files(rules, rows, () => {
    expect call(["need 2 general"], "--start 1") == printed([
      "1. card 1 gets general",
      "2. card 2 gets general",
      "All jobs are filled.",
      "Next start: 2",
    ])

    // It keeps it if nobody else waits.
    expect last_line(["need 2 general", "skip if gang is 2"], "0") == "Next start: 1"

    // Here gang 4 is the first to work, and gang 1 is next, though it partly worked.
    write_file("roster", "card,gang,skills\n1,01,lasher\n2,1,\n3,2,\n4,3,\n5,4,\n6,04,\n")
    expect call(
      ["need 1 general", "need 1 lasher if skills has lasher", "skip if gang is 3"],
      "--start 3",
    )
      == printed([
        "1. card 4 is skipped by line 3",
        "2. card 5 gets general",
        "3. card 6 waits",
        "4. card 1 gets lasher",
        "All jobs are filled.",
        "Next start: 1",
      ])

    // Gang 1 waits ahead of all who work, and so holds the start.
    write_file("rules", "{fields}\nfirst if gang is 4\nby gang rotating from --start\nby card")
    expect last_line(["need 1 general"], "1") == "Next start: 01"
  })
}

test "the next start stays on one line, and can't drive the terminal" with scenarios {
  (cell, shown) = each(
    ("LÍ \t Na\u{200f}", "LÍ \t Na\u{200f}"),
    ("Li\nNa", "Li Na"),
    ("Li\u{2028}Na", "Li Na"),
    ("Li\u{1b}[2J", "Li\u{fffd}[2J"),
  )
  rules = "field name: unique text\nby name rotating from --start"
  rows = "name,note\nAda,\n\" {cell}\","
  with_files(rules, rows, () => {
    expect last_line(["need 1 general"], "a") == "Next start: {shown}"
  })
}

test "starting from a control character's stand-in skips that value" with scenarios {
  rules = "field name: unique text\nby name rotating from --start"
  with_files(rules, "name\nAda\nq\u{1}r\n", () => {
    expect last_line(["need 1 general"], "a") == "Next start: q\u{fffd}r"
    expect call(["need 1 general"], "--start q\u{fffd}r").stdout.starts_with("1. Ada gets general")
  })
}
