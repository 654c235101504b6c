type State = outside | after_equals | unquoted | quoted(u8)

// A slow model of the search for a tag's end, which shares no code with the reader.
fn plain_end(source: [u8], from: Int) -> Int? {
  var state: State = :outside
  for at in from..source.size {
    byte = source[at]
    if state is :quoted(quote) {
      if byte == quote { state = :outside }
      continue
    }

    match byte {
      '>' => return at + 1
      '<' => return none
      ' ' | '\t' | '\r' | '\n' | 12 => if state == :unquoted { state = :outside }
      '=' if state == :outside => state = :after_equals
      '"' | '\'' if state == :after_equals => state = :quoted(byte)
      else => if state == :after_equals { state = :unquoted }
    }
  }

  none
}

const fragments = ["<a ", "=\"", "='", "= \n'", "\"", "'", "=", ">", " ", "é"]

type Fragment = Int where 0 <= it < fragments.size

test "one reader ends every tag where a plain search does" (parts: [Fragment]) {
  source = "<a " + parts.map(part => fragments[part]).join("")
  var reader = Reader(source)
  for start in 0..source.size {
    expected = if source[start] == '<' { plain_end(source, start + 2) } else { none }
    expect reader.tag_at(start).map(tag => tag.span.end) == expected
  }
}
