// These tests run `dispatch call` on a simulated machine.
import server/scenarios { CommandResult, run_command, write_file }
import ./commands { call, printed, refused, with_files }

const hall_fields = """
  field card: unique number
  field class: one of A, B, casual
  field hours: optional number with 1 decimal
  field skills: any of crane, lasher, "top handler"
  by class
  when class is not casual: by hours, missing last
  """

const hall_roster = """
  card,name,class,hours,skills
  377,Sam Ortiz,casual,,
  12,Lin,A,32.5,lasher
  204,Ada Okafor,B,18,top handler
  7,Émile Roy,A,8,crane;lasher
  1001,Tui Faleolo,casual,,lasher
  31,Marta Kowalski,A,20,crane
  400,Kim Park,casual,,
  44,Dee Walker,A,,
  0512,,casual,,
  """

fn with_hall(scene: fn()) { with_files("{hall_fields}\nby card", hall_roster, scene) }

test "each turn is printed, down to the last worker who gets a job" with scenarios {
  with_hall(() => {
    expect call([
      "need 0 general",
      "need 1 Lasher if skills has lasher and class is A",
      `NEED 2 "top handler" IF skills has "top handler"`,
      "need 1 clerk if hours > 40",
      "skip if hours is missing and class is A",
      "skip if card is 44",
    ])
      == printed([
        "1. Émile Roy (card 7) gets Lasher",
        "2. Marta Kowalski (card 31) fits no job",
        "3. Lin (card 12) waits",
        "4. Dee Walker (card 44) is skipped by line 5",
        "5. Ada Okafor (card 204) gets top handler",
        "Unfilled: 1 top handler",
        "Unfilled: 1 clerk",
      ])
  })
}

test "no turn is printed if nobody gets a job" with scenarios {
  with_hall(() => {
    expect call(["need 0 general"]) == printed(["All jobs are filled."])
    expect call(["need 2 general", "skip if card > 0"]) == printed(["Unfilled: 2 general"])

    write_file("roster", "card,class,hours,skills\n")
    expect call(["need 2 general"]) == printed(["Unfilled: 2 general"])
  })
}

fn rotate_casuals(direction: Str = "") {
  rule = "when class is casual: by card {direction} rotating from --start"
  write_file("rules", "{hall_fields}\n{rule}\nby card")
}

test "the next start is the first casual who waits, though their turn isn't printed"
    with scenarios {
  with_hall(() => {
    rotate_casuals()
    expect call(
      [
        "# Day shift",
        "need 1 crane if skills has crane",
        `need 5 "Pier 4 general"`,
        "skip if card is 12 or 44",
      ],
      "--start 400",
    )
      == printed([
        "1. Émile Roy (card 7) gets crane",
        "2. Marta Kowalski (card 31) gets Pier 4 general",
        "3. Lin (card 12) is skipped by line 4",
        "4. Dee Walker (card 44) is skipped by line 4",
        "5. Ada Okafor (card 204) gets Pier 4 general",
        "6. Kim Park (card 400) gets Pier 4 general",
        "7. card 0512 gets Pier 4 general",
        "8. Tui Faleolo (card 1001) gets Pier 4 general",
        "All jobs are filled.",
        "Next start: 377",
      ])
  })
}

test "a casual who's passed over is the next start, as their card is written" with scenarios {
  with_hall(() => {
    rotate_casuals()
    expect call(
      ["need 2 general", "need 3 crane if skills has crane", "need 2 lasher if skills has lasher"],
      "--start 401",
    )
      == printed([
        "1. Émile Roy (card 7) gets crane",
        "2. Marta Kowalski (card 31) gets crane",
        "3. Lin (card 12) gets lasher",
        "4. Dee Walker (card 44) gets general",
        "5. Ada Okafor (card 204) gets general",
        "6. card 0512 waits",
        "7. Tui Faleolo (card 1001) gets lasher",
        "Unfilled: 1 crane",
        "Next start: 0512",
      ])
  })
}

test "a descending rotation wraps around, past a casual who's skipped" with scenarios {
  with_hall(() => {
    rotate_casuals("descending")
    expect call(["skip if card is 377", "need 6 general"], "--start 450") == printed([
      "1. Émile Roy (card 7) gets general",
      "2. Marta Kowalski (card 31) gets general",
      "3. Lin (card 12) gets general",
      "4. Dee Walker (card 44) gets general",
      "5. Ada Okafor (card 204) gets general",
      "6. Kim Park (card 400) gets general",
      "All jobs are filled.",
      "Next start: 1001",
    ])
  })
}

fn last_line(lines: [Text], start: Str) -> Text {
  call(lines, "--start {start}").stdout.lines().last() else "nothing was printed"
}

test "the start stays as it was given, if no casual gets a job or none waits" with scenarios {
  with_hall(() => {
    rotate_casuals()
    expect call(
      ["need 1 crane if skills has crane", "need 1 lasher if skills has lasher"],
      "--start 400",
    )
      == printed([
        "1. Émile Roy (card 7) gets lasher",
        "2. Marta Kowalski (card 31) gets crane",
        "All jobs are filled.",
        "Next start: 400",
      ])
    expect call(["need 1000000 crane if skills has crane and class is not A"], "--start 450")
      == printed(["Unfilled: 1000000 crane", "Next start: 450"])
    expect last_line(["need {each(5, 9)} general"], "+0450") == "Next start: +0450"
  })
}

test "the next start goes by the first --start rule alone" with scenarios {
  rules = """
    field card: unique number
    field gang: optional number
    field hours: number
    by hours rotating from 5
    by gang rotating from --start, missing first
    by card rotating from --start
    """
  rows = "card,gang,hours\n1,,5\n2,5,5\n3,4,6\n4,,7\n5,9,7\n6, 08 ,8\n7,8,9"
  with_files(rules, rows, () => {
    // Only card 1 works, and has no gang.
    expect last_line(["need 1 general"], "5") == "Next start: 5"

    // Gangs 4 and 9 are called sooner, but 8 comes first in the rotation, and card 6 before card 7.
    expect last_line(["need 2 general"], "5") == "Next start: 08"
    expect last_line(["need 2 general", "skip if card is 6"], "5") == "Next start: 8"
    expect last_line(["need 2 general if gang is not 8"], "5") == "Next start: 9"
  })
}

test "the next start stays on one line, and can't drive the terminal" with scenarios {
  (cell, shown) = each(
    ("LÍ \t Na\u{200f}", "LÍ \t Na\u{200f}"),
    ("Li\nNa", "Li Na"),
    ("Li\u{2028}Na", "Li Na"),
    ("Li\u{1b}[2J", "Li\u{fffd}[2J"),
  )
  rules = "field name: unique text\nby name rotating from --start"
  rows = "name,note\nAda,\n\" {cell}\","
  with_files(rules, rows, () => {
    expect last_line(["need 1 general"], "a") == "Next start: {shown}"
  })
}

test "a worker is named as by `why`, and can't add a line of their own" with scenarios {
  rules = "field card: unique number\nby card"
  rows = "card,Name\n 07 ,\n8,\"Li\n3. Lin\"\n"
  with_files(rules, rows, () => {
    expect call(["need 2 general"]) == printed([
      "1. card 07 gets general",
      "2. Li\u{fffd}3. Lin (card 8) gets general",
      "All jobs are filled.",
    ])

    write_file("rules", "field name: unique text\nby name")
    write_file("roster", "name\nLin\nLi\n")
    expect call(["need 1 general"]) == printed(["1. Li gets general", "All jobs are filled."])
  })
}

test "a worker gets the job that they asked for, though it's listed later" with scenarios {
  with_hall(() => {
    rotate_casuals()
    expect call(
      ["need 3 general", "need 1 crane if skills has crane", "prefer crane if card is 7"],
      "--start 400",
    )
      == printed([
        "1. Émile Roy (card 7) gets crane",
        "2. Marta Kowalski (card 31) gets general",
        "3. Lin (card 12) gets general",
        "4. Dee Walker (card 44) gets general",
        "All jobs are filled.",
        "Next start: 400",
      ])
  })
}

test "of two who ask for one place the earlier gets it, named as in its need" with scenarios {
  with_hall(() => {
    rotate_casuals()
    expect call(
      [
        `PREFER "pier 4" IF class is A and hours > 10  # both Marta and Lin`,
        "need 2 general",
        `need 1 "Pier 4"`,
      ],
      "--start 400",
    )
      == printed([
        "1. Émile Roy (card 7) gets general",
        "2. Marta Kowalski (card 31) gets Pier 4",
        "3. Lin (card 12) gets general",
        "All jobs are filled.",
        "Next start: 400",
      ])
  })
}

test "a worker who asks for several jobs tries them in the order of the lines" with scenarios {
  with_hall(() => {
    rotate_casuals()
    expect call(
      [
        "need 2 general",
        "need 1 gate",
        "need 1 yard",
        "prefer yard if hours < 25",
        "prefer gate if card is 7 or 31",
        "prefer yard if card is 7",
      ],
      "--start 400",
    )
      == printed([
        "1. Émile Roy (card 7) gets yard",
        "2. Marta Kowalski (card 31) gets gate",
        "3. Lin (card 12) gets general",
        "4. Dee Walker (card 44) gets general",
        "All jobs are filled.",
        "Next start: 400",
      ])
  })
}

test "whoever asks for nothing gets the earliest job, even if someone later asked for it"
    with scenarios {
  with_hall(() => {
    rotate_casuals()
    expect call(
      ["need 1 gate", "need 1 yard", "prefer gate if card is 31", "prefer yard if card is 99999"],
      "--start 400",
    )
      == printed([
        "1. Émile Roy (card 7) gets gate",
        "2. Marta Kowalski (card 31) gets yard",
        "All jobs are filled.",
        "Next start: 400",
      ])
  })
}

test "a job that has no places, or none left, is passed over" with scenarios {
  with_hall(() => {
    rotate_casuals()
    expect call(
      [
        "need 1 general",
        "need 0 gate",
        "need 2 yard",
        "prefer gate if card is 204",
        "prefer yard if card is 204 or 400 or 512",
        "skip if class is A",
      ],
      "--start 400",
    )
      == printed([
        "1. Émile Roy (card 7) is skipped by line 6",
        "2. Marta Kowalski (card 31) is skipped by line 6",
        "3. Lin (card 12) is skipped by line 6",
        "4. Dee Walker (card 44) is skipped by line 6",
        "5. Ada Okafor (card 204) gets yard",
        "6. Kim Park (card 400) gets yard",
        "7. card 0512 gets general",
        "All jobs are filled.",
        "Next start: 1001",
      ])
  })
}

test "asking may change which places are left unfilled" with scenarios {
  with_hall(() => {
    rotate_casuals()
    expect call(
      ["need 9 general", "need 3 crane if skills has crane", "prefer crane if skills has crane"],
      "--start 400",
    )
      == printed([
        "1. Émile Roy (card 7) gets crane",
        "2. Marta Kowalski (card 31) gets crane",
        "3. Lin (card 12) gets general",
        "4. Dee Walker (card 44) gets general",
        "5. Ada Okafor (card 204) gets general",
        "6. Kim Park (card 400) gets general",
        "7. card 0512 gets general",
        "8. Tui Faleolo (card 1001) gets general",
        "9. Sam Ortiz (card 377) gets general",
        "Unfilled: 2 general",
        "Unfilled: 1 crane",
        "Next start: 400",
      ])
  })
}

test "asking gives nobody a job that they don't fit, or work while skipped" with scenarios {
  with_hall(() => {
    expect call([
      "need 2 general",
      "need 1 lasher if skills has lasher",
      "skip if card is 7",
      "prefer lasher if card is 7 or 31",
    ])
      == printed([
        "1. Émile Roy (card 7) is skipped by line 3",
        "2. Marta Kowalski (card 31) gets general",
        "3. Lin (card 12) gets lasher",
        "4. Dee Walker (card 44) gets general",
        "All jobs are filled.",
      ])
  })
}

test "a worker can't have a job if that would leave a place empty, or someone waiting"
    with scenarios {
  with_hall(() => {
    // Marta fits only the crane. Nobody else could be the lasher, or only Lin, who's after her.
    lashers = each("card is 7", "skills has lasher")
    expect call([
      "need 1 crane if skills has crane",
      "need 1 lasher if {lashers}",
      "prefer crane if card is 7",
    ])
      == printed([
        "1. Émile Roy (card 7) gets lasher",
        "2. Marta Kowalski (card 31) gets crane",
        "All jobs are filled.",
      ])
  })
}

test "a bad jobs file is refused with its name and line, and calls nobody" with scenarios {
  with_hall(() => {
    expect call(["need 1 crane if skills has crane", "need 2 general", "need 1 CRANE"])
      == refused("today.jobs:3: CRANE is needed twice")
    expect call(["need 2 general", "skip if status is away"])
      == refused("today.jobs:2: no field in the rules is named status")
    expect call(["skip if card is 7"])
      == refused("today.jobs: there's no job to fill. Add a line such as `need 2 crane`")
  })
}

test "a bad prefer line is refused with its file and line, and calls nobody" with scenarios {
  with_hall(() => {
    rotate_casuals()
    expect call(
      ["prefer general if card is 7", "prefer crane if card is 31", "need 2 general"],
      "--start 400",
    ) == refused("today.jobs:2: no job in this file is named crane")
    expect call(["need 2 general", "prefer general if card is 7", "prefer general"], "--start 400")
      == refused("today.jobs:3: expected `if`, but found the end of the line")
  })
}

test "other failures are as for the keyed roster" with scenarios {
  with_hall(() => {
    expect run_command("call rules roster x")
      == CommandResult { exit_code: 2, stderr: "dispatch: \"x\": no such file or folder\n" }
    expect run_command("call rules roster").exit_code == 2
    expect call(["need 1 general"], "--start 400")
      == refused("rules: --start was given, but no rule is `rotating from --start`")

    write_file("roster", "{hall_roster}\n012,Pat,casual,,")
    expect call(["need 1 general"])
      == refused("roster:11: card must be unique, but 12 is on line 3 too")
  })
}

test "a # in a job's name doesn't take its conditions" with scenarios {
  rules = "field card: unique number\nfield skills: any of crane, lasher\nby card\n"
  rows = "card,skills\n1,\n2,crane\n"
  with_files(rules, rows, () => {
    expect call(["# Day shift", "need 1 crane #2 if skills has crane"]) == refused(
      "today.jobs:2: `#` touches what follows it. "
        + "Put a space after it for a comment, or quotes around a name or a value with `#` in it"
    )
    expect call([`need 1 "crane #2" if skills has crane`])
      == printed(["1. card 1 fits no job", "2. card 2 gets crane #2", "All jobs are filled."])
  })
}

test "a gang that's larger than the day's work doesn't keep the start" with scenarios {
  fields = "field card: unique number\nfield gang: number\nfield skills: any of crane, lasher"
  rules = "{fields}\nby gang rotating from --start\nby card"
  rows = "card,gang,skills\n1,1,\n2,1,\n3,1,\n4,2,\n5,2,\n"
  with_files(rules, rows, () => {
    expect call(["need 2 general"], "--start 1") == printed([
      "1. card 1 gets general",
      "2. card 2 gets general",
      "All jobs are filled.",
      "Next start: 2",
    ])

    // It keeps it if nobody else waits.
    expect last_line(["need 2 general", "skip if gang is 2"], "0") == "Next start: 1"

    // Here gang 4 is the first to work, and gang 1 is next, though it partly worked.
    write_file("roster", "card,gang,skills\n1,01,lasher\n2,1,\n3,2,\n4,3,\n5,4,\n6,04,\n")
    expect call(
      ["need 1 general", "need 1 lasher if skills has lasher", "skip if gang is 3"],
      "--start 3",
    )
      == printed([
        "1. card 4 is skipped by line 3",
        "2. card 5 gets general",
        "3. card 6 waits",
        "4. card 1 gets lasher",
        "All jobs are filled.",
        "Next start: 1",
      ])

    // Gang 1 waits ahead of all who work, and so holds the start.
    write_file("rules", "{fields}\nfirst if gang is 4\nby gang rotating from --start\nby card")
    expect last_line(["need 1 general"], "1") == "Next start: 01"
  })
}

test "a job isn't filled twice because its name has other capitals" with scenarios {
  with_hall(() => {
    expect call(["need 2 ɔkwan", "need 2 Ɔkwan"]) == refused("today.jobs:2: Ɔkwan is needed twice")
  })
}

test "names are found in any case, however their accents are stored" with scenarios {
  fields = "field card: unique number\nfield sınıf: one of Régulier, yardımcı"
  rules = "{fields}\nby sınıf\nby card"
  rows = "card,SINIF\n1,YARDIMCI\n2,Re\u{301}gulier\n3,yardımcı\n"
  with_files(rules, rows, () => {
    expect call([
      "need 1 grua",
      "need 1 grúa",
      "need 1 ɔkwan",
      "prefer Ɔkwan if card is 2",
      "prefer GRU\u{301}A if card is 1",
    ])
      == printed([
        "1. card 2 gets ɔkwan",
        "2. card 1 gets grúa",
        "3. card 3 gets grua",
        "All jobs are filled.",
      ])
  })
}
