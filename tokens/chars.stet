// Which characters count in a key or a token, and which are only spaces.
part of tokens

const digits = ascii_set("0123456789")
const visible = ascii_set_where(byte => byte is '!'..='~')

// Keeps just the characters that count as visible ASCII, in capitals. Changed case, changed width
// and added spaces make no difference to the result.
fn squeeze(text: Str) -> Text {
  claim result == squeezed_form(text)

  var squeezed = ""
  for at in 0..text.size {
    byte = narrow_at(text, at)
    if byte is '!'..='~' { squeezed.push(byte.upper_ascii()) }
  }

  squeezed
}

// Whether `squeeze` would drop anything that isn't a space.
fn has_foreign_chars(piece: Str) -> Bool {
  claim result == not is_ascii_or_spaces(piece)

  if piece.bytes.all(byte => byte is ' '..='~') {
    proof plain_has_nothing_foreign(piece)
    return false
  }

  var at = 0
  for char in piece.chars {
    invariant 0 <= at <= piece.size and _rest == piece.bytes[at..]
    invariant is_ascii_or_spaces(piece) == is_ascii_or_spaces(_rest)

    if not visible.has(narrow_at(piece, at)) and not is_spacing(char) { return true }
    at += char.utf8_size()
  }

  false
}

// Translators also add characters that have no width, such as U+200B and the marks of direction.
fn is_spacing(char: Char) -> Bool {
  claim result == is_space_code(Int(char))

  char.is_space() or unicode.is_default_ignorable(char)
}

// The claims are written in terms of these definitions.

pub spec fn squeezed_form(text: [u8]) -> [u8] { visible_capitals(narrowed(text)) }

spec fn visible_capitals(text: [u8]) -> [u8] {
  text
    .filter(byte => '!' <= byte <= '~')
    .map(byte => if 'a' <= byte <= 'z' { byte - 32 } else { byte })
}

spec fn is_plain_ascii(text: [u8]) -> Bool {
  every byte in text { ' ' <= byte <= '~' }
}

pub spec fn is_ascii_or_spaces(text: [u8]) -> Bool {
  every code in utf8_chars(text) { '!' <= narrow_code(code) <= '~' or is_space_code(code) }
}

// Unicode's White_Space and Default_Ignorable_Code_Point.
spec fn is_space_code(code: Int) -> Bool {
  opaque

  code is 9..=13 | 0x20 | 0x85 | 0xa0 | 0x1680 | 0x2000..=0x200a
    or code is 0x2028 | 0x2029 | 0x202f | 0x205f | 0x3000
    or unicode.is_default_ignorable_spec(code)
}
