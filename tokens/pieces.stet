// Cuts a reply at its brackets, into pieces that can each be read alone.
part of tokens

// Returns the size of the first piece of `text`, which runs through the next ] or up to the next [.
// A token in the text is therefore always a piece of its own.
pub fn piece_size(text: [u8]) -> Size {
  require text.size > 0

  claim is_first_piece(text, result) and result == first_piece_size(text)

  for at in 1..text.size {
    byte = narrow_at(text, at)
    if byte == '[' { return at }
    if byte == ']' { return at + form_size(text[at]) }
  }

  text.size
}

// The claims are written in terms of these definitions.

pub spec fn ends_with_bracket(text: [u8]) -> Bool {
  text.ends_with("]") or text.ends_with("］") or text.ends_with("】")
}

// There's a ] from offset `at` up to `end`.
spec fn closes_at(text: [u8], at: Int, end: Int) -> Bool {
  narrow_byte(text, at) == ']' and at + utf8_width(text[at]) == end
}

pub spec fn is_first_piece(text: [u8], size: Int) -> Bool {
  1 <= size <= text.size
    and (size == text.size
      or narrow_byte(text, size) == '['
      or any at in 1..size { closes_at(text, at, size) })
    and every at in 1..size {
      narrow_byte(text, at) != '[' and (narrow_byte(text, at) != ']' or closes_at(text, at, size))
    }
}

pub spec fn first_piece_size(text: [u8]) -> Int {
  claim every size in 1..=text.size { is_first_piece(text, size) == (size == result) }
  claim if text.size > 0 { is_first_piece(text, result) }

  if text.size == 0 { return 0 }
  skipped = narrowed(text)[1..].find_where(byte => byte is '[' | ']') else return text.size
  at = 1 + skipped
  if narrow_byte(text, at) == ']' { at + utf8_width(text[at]) } else { at }
}

// The text, cut before each [ and after each ] that doesn't begin a piece.
pub spec fn pieces_of(text: [u8]) -> [[u8]] {
  decreases text.size

  if text.size == 0 { return [] }
  size = first_piece_size(text)
  [text[..size]] + pieces_of(text[size..])
}
