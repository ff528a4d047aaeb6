// Splits the lines of a rules file or a jobs file into words, quoted texts and signs.
import scan
import unicode
import ./mistakes { Mistake, Problem }
import ./names { Name }

// A quoted text is never a keyword, so "missing" can be the name of a class.
type Token = word(Text) | quoted(Text) | sign(Text)

pub type Tokens { remaining: Deque<Token> }

const signs: List<Text> = ["<=", ">=", "<", ">", "=", ",", ":"]

fn is_in_word(char: Char) -> Bool {
  not char.is_space() and char is not '<' | '>' | '=' | ',' | ':' | '"' | '#'
}

fn is_line_break(char: Char) -> Bool { char is '\n'..='\r' | '\u{85}' | '\u{2028}' | '\u{2029}' }

fn is_other_quote(char: Char) -> Bool {
  char is '\'' | '`' | '‘'..='\u{201f}' | '«' | '»' | '‹' | '›'
}

fn scan_word(edit scanner: scan.Scanner) -> Text {
  word: Text = scanner.eat_chars_while(is_in_word)
  if word.char_list().first() is some(first) and is_other_quote(first) {
    fail Mistake {
      message: "only straight double quotes (\") can go around a name or a value, but found {word}",
    }
  }

  if scanner.rest.starts_with("#") {
    fail Mistake {
      message: "`#` touches `{word}`. "
        + "Put a space before a comment, or quotes around a value with `#` in it",
    }
  }

  word
}

fn scan_token(edit scanner: scan.Scanner) -> Token {
  for sign in signs {
    if scanner.eat(sign) { return :sign(sign) }
  }

  if not scanner.eat("\"") { return :word(scan_word(edit scanner)) }

  text = unicode.trim(scanner.eat_until('"'))
  if not scanner.eat("\"") { fail Mistake { message: "a quote isn't closed" } }
  if text.is_empty() {
    fail Mistake { message: "there's nothing between the quotes" }
  }

  :quoted(text)
}

pub fn Tokens.new(line: Str) -> Tokens {
  // An editor may show this as two lines, while a comment on the first would hide the second.
  if unicode.trim(line).char_list().any(is_line_break) {
    fail Mistake { message: "a line has to end with LF or CR LF" }
  }

  var scanner = scan.new(line), remaining = Deque<Token>()
  loop {
    _ = scanner.eat_chars_while(char => char.is_space())
    if scanner.is_at_end() or scanner.eat("#") { break }
    remaining.push_back(scan_token(edit scanner))
  }

  // In `crane #2 if ...`, the `#` may be part of a name, and a comment would take the conditions.
  if remaining.size > 0 and scanner.peek() is some(next) and not next.is_space() {
    fail Mistake {
      message: "`#` touches what follows it. "
        + "Put a space after it for a comment, or quotes around a name or a value with `#` in it",
    }
  }

  Tokens { remaining }
}

pub fn Tokens.is_at_end(self) -> Bool { @remaining.size == 0 }

pub fn Tokens.expected(self, wanted: Str) -> Mistake {
  found: Text = match @remaining.first() {
    some(:word(text) | :sign(text)) => "`{text}`"
    some(:quoted(text)) => "\"{text}\""
    none => "the end of the line"
  }

  Mistake { message: "expected {wanted}, but found {found}" }
}

// Consumes a keyword, in either case, or a sign, if it comes next.
pub fn Tokens.eat(edit self, keyword: Str) -> Bool {
  is_next =
    @remaining.first() is some(:word(text) | :sign(text)) and text.equals_no_case_ascii(keyword)
  if is_next { _ = @remaining.pop_front() }
  is_next
}

pub fn Tokens.demand(edit self, keyword: Str) {
  if not @eat(keyword) { fail @expected("`{keyword}`") }
}

// Consumes a name or a value, with or without quotes.
pub fn Tokens.next_text(edit self, wanted: Str) -> Text {
  text: Text = match @remaining.first() {
    some(:word(next) | :quoted(next)) => next
    some(:sign(_)) | none => fail @expected(wanted)
  }

  _ = @remaining.pop_front()
  text
}

pub fn Tokens.next_name(edit self, wanted: Str) -> Name { Name(@next_text(wanted)) }

// A text field would accept any word, so these count as values only in quotes.
fn is_reserved(word: Str) -> Bool {
  ["missing", "not", "--start"].any(keyword => word.equals_no_case_ascii(keyword))
}

pub fn Tokens.next_value(edit self, wanted: Str) -> Text {
  if @remaining.first() is some(:word(next)) and is_reserved(next) { fail @expected(wanted) }
  @next_text(wanted)
}

// Passes on each line that has any tokens, with its number. `read` has to consume them all.
pub fn read_lines(text: Str, read: fn(Int, edit Tokens) fails Mistake) {
  for index, written in text.trim_prefix("\u{feff}").lines() {
    {
      var line = Tokens(written)
      if not line.is_at_end() { read(index + 1, edit line) }
      if not line.is_at_end() { fail line.expected("the end of the line") }
    } catch mistake {
      fail Problem { line: index + 1, message: mistake.message }
    }
  }
}

// Adds quotes to a name or a value that would be misread without them.
pub fn quote(text: Str) -> Text {
  is_one_word = text.char_list().all(char => is_in_word(char) and not is_other_quote(char))
  if is_one_word and not is_reserved(text) { text } else { "\"{text}\"" }
}
