import ./sample_roster { complaint, headings, rules }
import ./samples { roster_of }

test "a spreadsheet's export is read by its headings" {
  text = "\u{feff}Skills,note, Card ,NAME,hours\r\n\"winch, Crane;\",x, 07 ,Li,\r\n,,,,\r\n"
  [worker] = roster_of(rules, text).workers else panic("there's one worker")
  expect worker.values == Map.of_pairs([("card", :number(7)), ("name", :text("li"))])
  expect worker.lists["skills"] == [:number(2), :number(1)]
}

test "a heading that only resembles a field's name isn't its column" {
  text = "card no,old card,cárd,car,,{headings}1,2,3,4,5,7,Li,,\n"
  expect roster_of(rules, text).workers[0].values["card"] == :number(7)
}

test "a unique value can't be repeated in another spelling" {
  expect complaint("{headings}7,Li,,\n\n007,Lin,,\n")
    == (4, "card must be unique, but 7 is on line 2 too")
  expect complaint("{headings}7,José,,\n8,JOSE,,\n")
    == (3, `name must be unique, but "jose" is on line 2 too`)
}

test "a name isn't unique just because its letters are stored in pieces" {
  expect complaint("{headings}7,김,,\n8,\u{1100}\u{1175}\u{11b7},,\n")
    == (3, `name must be unique, but "김" is on line 2 too`)
}

test "a bad cell is never taken as missing" {
  expect complaint("{headings}7,Li,n/a,\n")
    == (2, `hours must be a whole number of up to 18 digits, not "n/a"`)
  expect complaint("{headings}7,Li,,cran\n")
    == (2, `skills must be one of crane, winch, not "cran"`)
  expect complaint("{headings},Li,,\n") == (2, "card is empty, but isn't declared optional")
  expect complaint("{headings}{each("7,Li", "7,Li,,,", "7,\"Li,,")}\n").0 == 2
}

test "each field needs exactly one column" {
  expect complaint("") == (none, "no column is named card")
  expect complaint("{each("Card", "card")},{headings}") == (1, "more than one column is named card")
  expect complaint("\n,,\nSKİLLS,{headings}") == (3, "more than one column is named skills")
  expect complaint("note,note,{headings}") == (none, "accepted")
  expect roster_of(rules, headings).workers.is_empty()
}

test "a repeated header becomes a worker if every field is a text" {
  expect roster_of("field name: unique text\nby name", "name\nLi\nname\nLin\n").workers.size == 3
  expect complaint("{headings}7,Li,,\n{headings}")
    == (3, `card must be a whole number of up to 18 digits, not "card"`)
}

test "of several mistakes, the kind that's looked for first is reported" {
  (bad_csv, blank_ditto) = ("9,a\"b\"c,,", ",,,\"\n\"")
  (short, ditto) = ("10,Lu", "11,Al,,\"\n12,Bo,,\"")
  (bad_cell, repeat) = ("x,Ed,,", "7,Jo,,")

  // The kinds in one stage are looked for together, from the top of the file down.
  stages: List<List<Text>> = [[bad_csv, blank_ditto], [short, ditto], [bad_cell], [repeat]]
  (upper_stage, lower_stage) = (each(0..stages.size), each(0..stages.size))
  (upper, lower) = (each(stages[upper_stage]), each(stages[lower_stage]))
  line = if upper_stage <= lower_stage { 3 } else { 3 + upper.lines().size }
  expect complaint("{headings}7,Li,,\n{upper}\n{lower}\n").0 == line
}
