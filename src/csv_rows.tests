// These tests cover blank rows, then spaces beside quotes, and then stray quotes.
import random
import server/scenarios { write_file }
import ./commands { call, printed, refused, with_files }
import ./sample_roster { complaint, headings, rules }
import ./samples { roster_of }

const runs_on =
  "a quote runs on into what looks like another row. Remove the quote or the line break"

test "only blank rows are skipped" {
  text = "note,{headings}\"two\nlines\",7,Li,,\n\n , ,\u{a0},,\n#,8,Lin,,"
  expect roster_of(rules, text).rows.map(row => (row.line, row.cells[1][..]))
    == [(2, "7"), (6, "8")]
  expect complaint("{text}\nback on Monday,,,,")
    == (7, "card is empty, but isn't declared optional")
}

test "a line of spaces at the end, or a blank row above the header, is ignored" {
  text = each("{headings}7,Li,,\n \n", ",,,\n{headings}7,Li,,\n")
  expect complaint(text) == (none, "accepted")
}

test "a blank row of any width, anywhere, changes nobody" {
  var lines: List<Text> = [headings.trim(), "7,Li,,", "8,Lin,4,crane"]
  workers = roster_of(rules, lines.join("\n")).workers
  cell: Text = each("", " ", "\t", "\u{a0}", `""`)
  lines.insert(each(0..=3), List.filled(each(1..=6), cell).join(","))
  expect roster_of(rules, lines.join("\n")).workers == workers
}

test "a blank row may have a line break, if its cell begins with an invisible character" {
  expect complaint("{headings}7,Li,,\n\"\u{200b}\n\u{200b}\"\n") == (none, "accepted")
}

test "a space beside a quoted cell doesn't refuse the roster" with scenarios {
  skill_rules = "field card: unique number\nfield skills: any of crane, lasher\nby card\n"
  rows = "card, \"name\" ,skills,address\n"
    + "7, \"Roy, Émile\" , \"crane, lasher\",\"12 Dock St\nOakland\" \n"
    + "3,Lin,,\n9,Ada, \"lasher\",\n"
  with_files(skill_rules, rows, () => {
    expect call([
      "#need 9 general",
      `need 1 "crane #2" if skills has crane # not #4`,
      "  #skip if card is 7",
      "need 1 lasher if skills has lasher #",
    ])
      == printed([
        "1. Lin (card 3) fits no job",
        "2. Roy, Émile (card 7) gets crane #2",
        "3. Ada (card 9) gets lasher",
        "All jobs are filled.",
      ])

    // Nor do spaces let ditto marks through.
    write_file("roster", "card,name,gang,skills\n6,Lin,night,\n7, Ada, \" \n8, Bob, \", crane\n")
    expect call(["need 3 general"]) == refused(
      "roster:3: a quote runs on into what looks like another row. "
        + "Remove the quote or the line break"
    )
  })
}

// What's kept of a roster, or else why it's refused.
fn reading_of(text: Str) -> (List<Text>, List<Row>, Problem?) {
  hall = roster_of(rules, text) catch problem { return ([], [], problem) }
  (hall.header.cells, hall.rows, none)
}

fn random_spaces(edit rng: random.Rng) -> Text {
  spaces: List<Text> = [" ", " ", "\t", "\u{a0}", "\u{3000}"]
  List.filled_by(rng.below(3), _ => spaces[rng.below(spaces.size)]).join("")
}

test "spaces around any quoted cells change no cell, line or refusal" (seed: u32) {
  notes: List<Text> = ["", " ", "x", " a, b ", `6 ft 2" `, ` " , " `, "two \n lines", ",\nx"]
  var rng = random.new(Int(seed))
  for _ in 0..20 {
    var tight: Text = ["", "\u{feff}"][rng.below(2)]
    var spaced = copy tight
    note_at = rng.below(5)
    for row, line in ["card,name,hours,skills", "7, Li ,,crane", "8,Lin,4, "] {
      var cells: List<Text> = line.split(',').map(cell => "{cell}")
      cells.insert(note_at, notes[rng.below(notes.size)])
      for at, cell in cells {
        before: Text = if at > 0 {
          ","
        } else if row > 0 {
          ["\n", "\r\n"][rng.below(2)]
        } else {
          ""
        }

        if rng.below(2) == 0 and not (cell.has(',') or cell.has('"') or cell.has('\n')) {
          tight += before + cell
          spaced += before + cell
        } else {
          quoted = "\"{cell.replace(`"`, `""`)}\""
          tight += before + quoted
          spaced += before + random_spaces(edit rng) + quoted + random_spaces(edit rng)
        }
      }
    }

    expect (spaced, reading_of(spaced)) == (spaced, reading_of(tight))
  }
}

test "spaces in quotes, or around a cell that has none, are kept as they're written" {
  text = "a,{headings} x , 7 , \" Li \"\" , \"\" \" ,\t, \"\" "
  expect roster_of(rules, text).rows[0].cells == [" x ", " 7 ", ` Li " , " `, "\t", ""]
}

test "any other text beside a cell's quotes is refused" {
  space = each("", " ", "\u{a0}")
  other = each("x", "\u{200b}", "\r", `"`)
  expect complaint("{headings}7,{space}{other}{space}\"Li\",,").0 == 2
  expect complaint("{headings}7,\"Li\"{space}{other}{space},,").0 == 2
  expect complaint("{headings}7,\"Li\" {space}\"Na\",,")
    == (2, "there's text after a cell's closing quote")
}

test "ditto marks don't hide the worker between them" {
  expect complaint("card,name,hours,skills,gang\n6,Lu,,,night\n7,Li,,,\"\n8,Lin,,,\"\n")
    == (3, runs_on)
}

test "ditto marks don't hide a worker beside a cell of two lines, or in a short row" {
  expect complaint(
    "card,name,hours,skills,address,gang\n7,Li,,,\"12 Dock St\nOakland\",\"\n8,Lin,,,3 Pier Rd,\"\n"
  ) == (2, runs_on)
  expect complaint("card,name,hours,skills,gang,note\n7,Ada,,,\"\n8,Bob,,,\",x\n") == (2, runs_on)
}

test "a row isn't ignored as blank if its quotes run on" {
  expect complaint("{headings}7,Li,,\n,,,\"\n\"\n") == (3, runs_on)
}

test "a header with no rows is refused if it goes on to a second line" {
  top = headings.trim()
  expect complaint("{top},\"full\nname\"\n") == (1, runs_on)
  expect complaint("{top},\"full\nname\"\n7,Li,,,\n") == (none, "accepted")
  expect complaint("{top},\"note\n\"\n") == (none, "accepted")
}

test "a note may have both line breaks and commas" {
  text = "note,{headings}\"12 Dock St,\nOakland, CA\",7,\"Li, Na\",,\"crane,\nwinch\"\n"
  expect roster_of(rules, text).workers.size == 1
}

test "a cell with a line break is refused just if it begins with a comma or a line break" {
  spaces = each("", " ", "\t\u{a0}")
  (start, is_refused) = each(
    ("\n", true),
    ("\r\n", true),
    ("\r", true),
    (",\n", true),
    (", Oakland\r\n", true),
    (",\r", true),
    (",", false),
    ("", false),
    ("x\n", false),
    ("x,\r\n\n", false),
  )

  // The cell is a heading, or is on the second line of a worker's row.
  cell = "\"{spaces}{start}{each("", "y")}\""
  (text, line) =
    each(("\n{cell},{headings}x,7,Li,,", 2), ("a,b,{headings}\n\"two\nlines\",{cell},7,Li,,", 3))

  expect complaint(text) == if is_refused { (some(line), runs_on) } else { (none, "accepted") }
}

table Note | cell: Str {
  plain    | "x"
  ditto    | `"`
  opening  | `"Big Joe`
  closing  | `6 ft 2"`
}

test "wherever quotes stray, a roster is refused or has everyone who was typed" {
  var text = ""
  for middle in ["card,name,hours,skills", "7,Li,,", "8,Lin,,"] {
    text += "{each(Note.all).cell},{middle},{each(Note.all).cell.upper_ascii()}\n"
  }

  hall = roster_of(rules, text) catch _ {
    expect text.has('"')
    return
  }

  expect (text, hall.workers.size) == (text, 2)
}

// The cells that a dispatcher might type after a worker's values, which may be too few.
fn random_notes(edit rng: random.Rng) -> Text {
  cells: List<Text> = [
    "x",
    "",
    `"`,
    `"`,
    `" `,
    ` "`,
    "\"\u{a0}",
    "\"12 Dock St\nOakland\"",
    `"a, b"`,
  ]
  List.filled_by(rng.below(4), _ => ",{cells[rng.below(cells.size)]}").join("")
}

test "wherever ditto marks are, a roster is refused or has each worker with their own values" (
  seed: u32,
) {
  var rng = random.new(Int(seed))
  for _ in 0..200 {
    var plain: List<Text> = [headings.trim()]
    for card in 0..2 + rng.below(2) { plain.push("{card},Li {card},{rng.below(9)},crane") }

    text = plain.map(line => line + random_notes(edit rng)).join(["\n", "\r\n"][rng.below(2)])
    hall = roster_of(rules, text) catch _ { continue }
    expect (text, hall.workers) == (text, roster_of(rules, plain.join("\n")).workers)
  }
}
