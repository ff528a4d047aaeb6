fn field_of(take kind: Kind) -> Field { Field { name: Name("x"), kind } }

test "a number is read exactly" {
  expect read_number(each("12.5", "+12.50", "012.5000"), 2) == 1250
  expect read_number("-.05", 2) == -5
  expect read_number(each("-0", "0.0", ".0"), 0) == 0
  expect read_number("-999999999999999999", 0) == -999_999_999_999_999_999
}

test "a number that would need rounding or guessing is refused" {
  expect read_number(each("1.234", "1,5", "1e3", "--1", "-+1", "1.-2", "1.2.0", "1.é"), 2) is none
  expect read_number(each("", "-", ".", "1 2", "1_0", "10000000000000000"), 2) is none
}

test "the limit counts decimals, but not zeros at either end" {
  zeros = "0".repeat(30)
  expect read_number("-{zeros}9999999999999999.99{zeros}", 2) == -999_999_999_999_999_999
  expect read_number(".999999999999999999", 18) == 999_999_999_999_999_999
  expect read_number(each("1", "18446744073709551616", ".{zeros}1"), 18) is none
}

test "a number that's shown reads back" (number: Number, decimals: Decimals) {
  expect read_number(show_number(number, decimals), decimals) == number
}

test "a date has to be on the calendar" {
  since = field_of(:date)
  expect since.read("2024-02-29") == :number(20240229)
  expect since.show(:number(20240229)) == "2024-02-29"
  expect since.read(each("2023-02-29", "1/2/2023", "-001-01-01")) fails Mistake { .. }
  expect since.read(
    each("1900-02-29", "2023-04-31", "2023-1-02", "20230102", "2023-01-02 08:00")
  ) fails Mistake { .. }
}

test "a name's case, accents and spacing don't count" {
  typed = each("José O'Neil", "JOSE\u{301}  O’NEIL", "jose\u{a0}o'\u{200b}neil")
  expect field_of(:text).read(typed) == :text("jose o'neil")
}

test "a text with nothing to sort by is refused" {
  expect field_of(:text).read(each("\u{200b}", "\u{301}", "\u{ad} \u{ad}")) fails Mistake { .. }
}

test "case doesn't count in any alphabet" {
  expect normalize("Ꞌ ᏣᎳᎩ") == normalize("ꞌ ꮳꮃꭹ")
  for code in 0..0x20000 {
    char = Char.of(u32(code)) else continue
    if unicode.is_upper(char) {
      expect normalize("{char}") == normalize(unicode.lower("{char}"))
    }
  }
}

test "a choice ranks as it's listed" {
  class = field_of(:one_of([Name("steady"), Name("A"), Name("casual")]))
  expect class.read("a") == :number(2)
  expect class.show(:number(2)) == "A"
  expect class.read("C") fails Mistake { message: `x must be one of steady, A, casual, not "C"` }
}

test "texts that Unicode counts as the same have one plain form" {
  set_time_limit(120s)
  for code in 0..0x30000 {
    char = Char.of(u32(code)) else continue
    for marks in ["", "\u{306}\u{323}"] {
      typed = "x{char}{marks}x"
      for same in [unicode.nfc(typed), unicode.nfd(typed)] {
        if same != typed { expect (code, normalize(same)) == (code, normalize(typed)) }
      }
    }
  }
}
