// Tries two spellings of a name in each place where names are found, or refused as repeats.
import unicode
import server/scenarios
import ./commands { call, printed, refused, with_files }
import ./jobs
import ./parse
import ./sample_hall { with_hall }
import ./samples { roster_of }

const card = "field card: unique number"

fn rules_with(field: Str) -> Text { "{card}\nfield {field}\nby card" }

type Place =
  | heading
  | field_in_rule
  | field_in_jobs
  | choice_in_cell
  | choice_in_list
  | choice_in_rule
  | choice_as_start
  | job_in_request
  | repeated_heading
  | repeated_field
  | repeated_choice
  | repeated_job

// Reads files that have a name spelled as `one`, and then as `other` in this place.
fn Place.read(self, one: Str, other: Str) {
  choice = "x: one of {one}"
  match self {
    :heading => _ = roster_of(rules_with("{one}: number"), "card,{other}\n7,1")
    :field_in_rule => _ = parse.rulebook("field {one}: number\nby {other}")
    :field_in_jobs =>
      _ = jobs.read("need 1 x if {other} is 1", parse.rulebook("field {one}: number").fields)
    :choice_in_cell => _ = roster_of(rules_with(choice), "card,x\n7,{other}")
    :choice_in_list => _ = roster_of(rules_with("x: any of y, {one}"), "card,x\n7,y; {other}")
    :choice_in_rule => _ = parse.rulebook("field {choice}\nfirst if x is {other}")
    :choice_as_start => _ = parse.rulebook("field {choice}\nby x rotating from --start", other)
    :job_in_request =>
      _ = jobs.read("need 1 {one}\nprefer {other} if card is 7", parse.rulebook(card).fields)
    :repeated_heading => _ = roster_of(rules_with("{one}: number"), "card,{one},{other}\n7,1,2")
    :repeated_field => _ = parse.rulebook("field {one}: number\nfield {other}: number")
    :repeated_choice => _ = parse.rulebook("field {choice}, {other}")
    :repeated_job => _ = jobs.read("need 1 {one}\nneed 1 {other}", [])
  }
}

fn Place.takes_as_same(self, one: Str, other: Str) -> Bool {
  is_repeat = self is :repeated_heading | :repeated_field | :repeated_choice | :repeated_job
  @read(one, other) catch _ { return is_repeat }
  not is_repeat
}

fn check_everywhere(one: Str, other: Str, are_same: Bool) {
  for place in Place.all {
    expect (place, one, other, place.takes_as_same(one, other)) == (place, one, other, are_same)
    expect (place, other, one, place.takes_as_same(other, one)) == (place, other, one, are_same)
  }
}

test "every letter is the same in either case, whole or in pieces" {
  set_time_limit(120s)
  for code in 0..0x20000 {
    char = Char.of(u32(code)) else continue
    if not unicode.is_letter(char) { continue }

    // Hangul's 11,172 syllables all come apart in one way.
    if char is '\u{ad00}'..='\u{d7a3}' { continue }
    name = "a{char}"
    for other in [unicode.upper(name), unicode.lower(name), unicode.nfd(name)] {
      if other != name { check_everywhere(name, other, are_same: true) }
    }
  }
}

test "i, ı, I and İ are one letter, with any accent" {
  letters: List<Text> = ["i", "ı", "I", "İ", "I\u{307}"]
  accent = each("", "\u{301}", "\u{323}", "\u{328}\u{303}")
  one = "k{each(letters)}{accent}z"
  check_everywhere(one, unicode.nfc("k{each(letters)}{accent}z"), are_same: true)
}

test "ß is ss, and accents may be stored in either order" {
  check_everywhere("Straße", each("strasse", "STRASSE", "STRAẞE"), are_same: true)
  check_everywhere("Việt", each("vie\u{302}\u{323}t", "VIE\u{323}\u{302}T"), are_same: true)
  check_everywhere("ᾴ", each("α\u{345}\u{301}", "ΆΙ"), are_same: true)
}

test "accents and other letters still count" {
  (one, other) = each(
    ("grua", "grúa"),
    ("grua", "GRU\u{301}A"),
    ("grùa", "grúa"),
    ("sin", "sín"),
    ("sın", "sïn"),
    ("iz", "iż"),
    ("okwan", "ɔkwan"),
    ("strase", "straße"),
    ("pier2", "pier²"),
  )

  check_everywhere(one, other, are_same: false)
}

test "a job isn't filled twice because its name has other capitals" with scenarios {
  with_hall(() => {
    expect call(["need 2 ɔkwan", "need 2 Ɔkwan"]) == refused("today.jobs:2: Ɔkwan is needed twice")
  })
}

test "names are found in any case, however their accents are stored" with scenarios {
  fields = "field card: unique number\nfield sınıf: one of Régulier, yardımcı"
  rules = "{fields}\nby sınıf\nby card"
  rows = "card,SINIF\n1,YARDIMCI\n2,Re\u{301}gulier\n3,yardımcı\n"
  with_files(rules, rows, () => {
    expect call([
      "need 1 grua",
      "need 1 grúa",
      "need 1 ɔkwan",
      "prefer Ɔkwan if card is 2",
      "prefer GRU\u{301}A if card is 1",
    ])
      == printed([
        "1. card 2 gets ɔkwan",
        "2. card 1 gets grúa",
        "3. card 3 gets grua",
        "All jobs are filled.",
      ])
  })
}
