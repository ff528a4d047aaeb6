// These tests run `dispatch call` on a simulated machine. Those about the next start are in
// rotation.tests.
import server/scenarios { CommandResult, run_command, write_file }
import ./commands { call, printed, refused, with_files }
import ./sample_hall { hall_roster, rotate_casuals, with_hall }

test "each turn is printed, down to the last worker who gets a job" with scenarios {
  with_hall(() => {
    expect call([
      "need 0 general",
      "need 1 Lasher if skills has lasher and class is A",
      `NEED 2 "top handler" IF skills has "top handler"`,
      "need 1 clerk if hours > 40",
      "skip if hours is missing and class is A",
      "skip if card is 44",
    ])
      == printed([
        "1. Émile Roy (card 7) gets Lasher",
        "2. Marta Kowalski (card 31) fits no job",
        "3. Lin (card 12) waits",
        "4. Dee Walker (card 44) is skipped by line 5",
        "5. Ada Okafor (card 204) gets top handler",
        "Unfilled: 1 top handler",
        "Unfilled: 1 clerk",
      ])
  })
}

test "no turn is printed if nobody gets a job" with scenarios {
  with_hall(() => {
    expect call(["need 0 general"]) == printed(["All jobs are filled."])
    expect call(["need 2 general", "skip if card > 0"]) == printed(["Unfilled: 2 general"])

    write_file("roster", "card,class,hours,skills\n")
    expect call(["need 2 general"]) == printed(["Unfilled: 2 general"])
  })
}

test "a worker is named as by `why`, and can't add a line of their own" with scenarios {
  rules = "field card: unique number\nby card"
  rows = "card,Name\n 07 ,\n8,\"Li\n3. Lin\"\n"
  with_files(rules, rows, () => {
    expect call(["need 2 general"]) == printed([
      "1. card 07 gets general",
      "2. Li\u{fffd}3. Lin (card 8) gets general",
      "All jobs are filled.",
    ])

    write_file("rules", "field name: unique text\nby name")
    write_file("roster", "name\nLin\nLi\n")
    expect call(["need 1 general"]) == printed(["1. Li gets general", "All jobs are filled."])
  })
}

test "a worker gets the job that they asked for, though it's listed later" with scenarios {
  with_hall(() => {
    rotate_casuals()
    expect call(
      ["need 3 general", "need 1 crane if skills has crane", "prefer crane if card is 7"],
      "--start 400",
    )
      == printed([
        "1. Émile Roy (card 7) gets crane",
        "2. Marta Kowalski (card 31) gets general",
        "3. Lin (card 12) gets general",
        "4. Dee Walker (card 44) gets general",
        "All jobs are filled.",
        "Next start: 400",
      ])
  })
}

test "of two who ask for one place the earlier gets it, named as in its need" with scenarios {
  with_hall(() => {
    rotate_casuals()
    expect call(
      [
        `PREFER "pier 4" IF class is A and hours > 10  # both Marta and Lin`,
        "need 2 general",
        `need 1 "Pier 4"`,
      ],
      "--start 400",
    )
      == printed([
        "1. Émile Roy (card 7) gets general",
        "2. Marta Kowalski (card 31) gets Pier 4",
        "3. Lin (card 12) gets general",
        "All jobs are filled.",
        "Next start: 400",
      ])
  })
}

test "a worker who asks for several jobs tries them in the order of the lines" with scenarios {
  with_hall(() => {
    rotate_casuals()
    expect call(
      [
        "need 2 general",
        "need 1 gate",
        "need 1 yard",
        "prefer yard if hours < 25",
        "prefer gate if card is 7 or 31",
        "prefer yard if card is 7",
      ],
      "--start 400",
    )
      == printed([
        "1. Émile Roy (card 7) gets yard",
        "2. Marta Kowalski (card 31) gets gate",
        "3. Lin (card 12) gets general",
        "4. Dee Walker (card 44) gets general",
        "All jobs are filled.",
        "Next start: 400",
      ])
  })
}

test "whoever asks for nothing gets the earliest job, even if someone later asked for it"
    with scenarios {
  with_hall(() => {
    rotate_casuals()
    expect call(
      ["need 1 gate", "need 1 yard", "prefer gate if card is 31", "prefer yard if card is 99999"],
      "--start 400",
    )
      == printed([
        "1. Émile Roy (card 7) gets gate",
        "2. Marta Kowalski (card 31) gets yard",
        "All jobs are filled.",
        "Next start: 400",
      ])
  })
}

test "a job that has no places, or none left, is passed over" with scenarios {
  with_hall(() => {
    rotate_casuals()
    expect call(
      [
        "need 1 general",
        "need 0 gate",
        "need 2 yard",
        "prefer gate if card is 204",
        "prefer yard if card is 204 or 400 or 512",
        "skip if class is A",
      ],
      "--start 400",
    )
      == printed([
        "1. Émile Roy (card 7) is skipped by line 6",
        "2. Marta Kowalski (card 31) is skipped by line 6",
        "3. Lin (card 12) is skipped by line 6",
        "4. Dee Walker (card 44) is skipped by line 6",
        "5. Ada Okafor (card 204) gets yard",
        "6. Kim Park (card 400) gets yard",
        "7. card 0512 gets general",
        "All jobs are filled.",
        "Next start: 1001",
      ])
  })
}

test "asking may change which places are left unfilled" with scenarios {
  with_hall(() => {
    rotate_casuals()
    expect call(
      ["need 9 general", "need 3 crane if skills has crane", "prefer crane if skills has crane"],
      "--start 400",
    )
      == printed([
        "1. Émile Roy (card 7) gets crane",
        "2. Marta Kowalski (card 31) gets crane",
        "3. Lin (card 12) gets general",
        "4. Dee Walker (card 44) gets general",
        "5. Ada Okafor (card 204) gets general",
        "6. Kim Park (card 400) gets general",
        "7. card 0512 gets general",
        "8. Tui Faleolo (card 1001) gets general",
        "9. Sam Ortiz (card 377) gets general",
        "Unfilled: 2 general",
        "Unfilled: 1 crane",
        "Next start: 400",
      ])
  })
}

test "asking gives nobody a job that they don't fit, or work while skipped" with scenarios {
  with_hall(() => {
    expect call([
      "need 2 general",
      "need 1 lasher if skills has lasher",
      "skip if card is 7",
      "prefer lasher if card is 7 or 31",
    ])
      == printed([
        "1. Émile Roy (card 7) is skipped by line 3",
        "2. Marta Kowalski (card 31) gets general",
        "3. Lin (card 12) gets lasher",
        "4. Dee Walker (card 44) gets general",
        "All jobs are filled.",
      ])
  })
}

test "a worker can't have a job if that would leave a place empty, or someone waiting"
    with scenarios {
  with_hall(() => {
    // Marta fits only the crane. Nobody else could be the lasher, or only Lin, who's after her.
    lashers = each("card is 7", "skills has lasher")
    expect call([
      "need 1 crane if skills has crane",
      "need 1 lasher if {lashers}",
      "prefer crane if card is 7",
    ])
      == printed([
        "1. Émile Roy (card 7) gets lasher",
        "2. Marta Kowalski (card 31) gets crane",
        "All jobs are filled.",
      ])
  })
}

test "a skip or a request that matches nobody changes nothing" with scenarios {
  with_hall(() => {
    line = each("skip if card is 77", "prefer yard if card is 77")
    expect call(["need 1 gate", "need 1 yard", line]) == printed([
      "1. Émile Roy (card 7) gets gate",
      "2. Marta Kowalski (card 31) gets yard",
      "All jobs are filled.",
    ])
  })
}

test "a bad jobs file is refused with its name and line, and calls nobody" with scenarios {
  with_hall(() => {
    expect call(["need 1 crane if skills has crane", "need 2 general", "need 1 CRANE"])
      == refused("today.jobs:3: CRANE is needed twice")
    expect call(["need 2 general", "skip if status is away"])
      == refused("today.jobs:2: no field in the rules is named status")
    expect call(["skip if card is 7"])
      == refused("today.jobs: there's no job to fill. Add a line such as `need 2 crane`")
  })
}

test "a bad prefer line is refused with its file and line, and calls nobody" with scenarios {
  with_hall(() => {
    rotate_casuals()
    expect call(
      ["prefer general if card is 7", "prefer crane if card is 31", "need 2 general"],
      "--start 400",
    ) == refused("today.jobs:2: no job in this file is named crane")
    expect call(["need 2 general", "prefer general if card is 7", "prefer general"], "--start 400")
      == refused("today.jobs:3: expected `if`, but found the end of the line")
  })
}

test "other failures are as for the keyed roster" with scenarios {
  with_hall(() => {
    expect run_command("call rules roster x")
      == CommandResult { exit_code: 2, stderr: "dispatch: \"x\": no such file or folder\n" }
    expect run_command("call rules roster").exit_code == 2
    expect call(["need 1 general"], "--start 400")
      == refused("rules: --start was given, but no rule is `rotating from --start`")

    write_file("roster", "{hall_roster}\n012,Pat,casual,,")
    expect call(["need 1 general"])
      == refused("roster:11: card must be unique, but 12 is on line 3 too")
  })
}
