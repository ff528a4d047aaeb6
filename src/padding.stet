// Drops the spaces around a roster's quoted cells, which strict CSV refuses. `csv.repair` would
// only drop ASCII ones, though any space is ignored around other cells.
import unicode

// A space that isn't part of a line's end.
pub fn is_padding(char: Char) -> Bool { char.is_space() and char is not '\n' | '\r' }

spec fn is_all_padding(text: [u8]) -> Bool {
  every code in utf8_chars(text) { is_blank_char(code) and code != '\n' and code != '\r' }
}

// `kept` is the piece, less some padding at either end.
spec fn is_trimmed(kept: [u8], piece: [u8]) -> Bool {
  any start in 0..piece.size - kept.size + 1 {
    piece[start..start + kept.size] == kept
      and is_all_padding(piece[..start])
      and is_all_padding(piece[start + kept.size..])
  }
}

// Takes the pieces between the quotes of two texts. Every other piece is inside a pair of them.
spec fn differ_only_in_padding(kept: [List<u8>], pieces: [List<u8>]) -> Bool {
  kept.size == pieces.size and every at in 0..pieces.size {
    if at % 2 == 1 { kept[at] == pieces[at] } else { is_trimmed(kept[at], pieces[at]) }
  }
}

// `unicode.split_prefix_where` would do, but the prover can't tell what it passes over.
fn size_of_indent(piece: Str) -> Size {
  claim result <= piece.size and is_all_padding(piece.bytes[..result])

  var size = 0
  for char in piece.chars {
    invariant 0 <= size <= piece.size and piece.bytes[size..] == _rest.bytes
    invariant piece.bytes.is_boundary(size) and is_all_padding(piece.bytes[..size])

    if not is_padding(char) { break }
    proof utf8_chars_join(piece.bytes[..size], piece.bytes[size..size + char.utf8_size()])
    size += char.utf8_size()
  }

  size
}

// Trims a piece that's outside the quotes, at each end that touches one.
fn trim(piece: Str, follows_quote: Bool, precedes_quote: Bool) -> Str {
  claim is_trimmed(result.bytes, piece.bytes)

  start = if follows_quote { size_of_indent(piece) } else { 0 }
  if not precedes_quote { return piece[start..] }

  // Without its space, `"a" "b"` would be one cell with a quote in it.
  if start == piece.size { return piece }
  unicode.split_suffix_where(piece[start..], is_padding).0
}

pub fn drop_around_quotes(text: Str) -> Text {
  // Every quote is kept, and all that's inside them. Outside, nothing but padding is dropped.
  claim differ_only_in_padding(result.bytes.parts('"'), text.bytes.parts('"'))

  pieces = text.split('"').list()
  var kept = ""
  for at, piece in pieces {
    invariant if at == 0 {
      kept == ""
    } else {
      differ_only_in_padding(kept.bytes.parts('"'), text.bytes.parts('"')[..at])
    }

    is_quoted = at % 2 == 1
    next = if is_quoted { piece } else { trim(piece, at > 0, at < pieces.size - 1) }
    if at > 0 { kept.push('"') }
    kept.add(next)
  }

  kept
}
