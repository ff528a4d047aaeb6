import ./clerk { Clerk }
import ./mistakes { Problem }
import ./parse
import ./samples { recipe_of }

fn steps_of(line: Str) -> List<Text> {
  rule_steps(parse.rulebook("field class: one of A, B\nfield name: text\n{line}").rules[0])
}

test "descending choices are listed already flipped" {
  expect steps_of("by class descending") == ["Write 498.998 for A, 498.997 for B."]
}

test "a descending rotation begins at or below its start" {
  expect steps_of("by name descending rotating from M")
    == [`Begin with 001 if name <= "m", and otherwise with 002.`, "Write name as TEXT, FLIPPED."]
}

test "those who go last get the later group" {
  expect steps_of("last if class is B") == ["Write 002 if class is B, and otherwise 001."]
}

fn clerk_for_names() -> Clerk { Clerk(of(recipe_of("field name: unique text\nby name"))) }

fn check_plain_form(reader: Clerk, typed: Str) {
  plain = normalize(typed)
  expect (typed, reader.plain(typed)) == (typed, plain)

  // The recipe prints a rule's texts already plain, so making them plain again mustn't change them.
  if plain != typed { expect reader.plain(plain) == plain }
}

test "the recipe's words give the plain form of every character" {
  set_time_limit(120s)
  reader = clerk_for_names()
  for code in 0..=0x10ffff {
    if Char.of(u32(code)) is some(char) { check_plain_form(reader, "x{char}x") }
  }
}

test "the recipe's words hold where a character could affect its neighbor" {
  reader = clerk_for_names()
  chars = "aİßΣИиѝй–\u{301}\u{306}\u{34f}\u{640}\u{200b}\u{a0}\t \u{1100}\u{1161}".char_list()
  for a in chars {
    for b in chars {
      for c in chars { check_plain_form(reader, "{a}{b}{c}") }
    }
  }
}

test "a rule is refused if the recipe couldn't print it" {
  expect steps_of("first if name is a\u{1}b") fails Problem {
    message: "\"a\u{1}b\" has a control character, which the recipe can't print",
    ..,
  }
}

test "quotation marks inside a text don't make it read as two" {
  expect steps_of(`first if name is "a” or “b"`)
    == [`Write 001 if name is "a” or ”b", and otherwise 002.`]
}

test "a start that's called missing doesn't read as an empty cell" {
  expect steps_of("field papers: one of filed, missing\nby papers rotating from \"missing\"")[0]
    == `Begin with 001 if papers >= "missing", and otherwise with 002.`
}

const awkward_words: List<Text> = ["missing", "not", "--start", " or "]
const awkward_chars = "\"“”\u{ff02}\u{2033}'#:,< \u{1}\t\u{7f}\u{a0}\u{200f}\u{202e}Éa"

test "whatever is in a name or a value, the recipe's rules read back as the same rules" {
  place = each(0..3)
  awkward = awkward_words + awkward_chars.char_list().map(char => "{char}")
  for first in awkward {
    for second in awkward {
      typed = first + second
      (field, kind, start): (Text, Text, Text) = match place {
        0 => ("\"{typed}\"", "number", "1")
        1 => ("x", "one of \"{typed}\"", typed)
        else => ("x", "text", typed)
      }

      declaration = "field {field}: unique {kind}\n"
      book = parse.rulebook("{declaration}by {field} rotating from --start", start) catch _ {
        expect typed != "Éa"
        continue
      }

      printed = of(recipe.compile(book))
      (_, some(rule)) = printed.cut_text("\nRule 1: ") else panic("there's one rule")
      [heading, begin, ..] = rule.lines() else panic("a rotation has a step of its own")

      // The recipe prints the start's value, and not `--start`.
      expect parse.rulebook(declaration + heading) == recipe.Rulebook { ..book, rotation: none }

      clause = begin.trim_prefix("  Begin with 001 ").trim_suffix(", and otherwise with 002.")
      reached = comparing(book.fields[0], :at_least, book.fields[0].read(start))
      expect parse.rulebook("{declaration}first {clause}").rules[0].ordering
        == :put(:first, reached)
    }
  }
}
