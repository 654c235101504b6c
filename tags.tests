import ./patterns

type State = outside | after_equals | unquoted | quoted(u8)

data Ending { end: Int, has_own_slash: Bool }

// A slow model of the search for a tag's end, which shares no code with the reader.
fn plain_end(source: [u8], from: Int) -> Ending? {
  var state: State = :outside
  for at in from..source.size {
    byte = source[at]
    if state is :quoted(quote) {
      if byte == quote { state = :outside }
      continue
    }

    match byte {
      '>' => return Ending {
        end: at + 1,
        has_own_slash: state == :outside and source[at - 1] == '/',
      }
      '<' => return none
      ' ' | '\t' | '\r' | '\n' | 12 => if state == :unquoted { state = :outside }
      '=' if state == :outside => state = :after_equals
      '"' | '\'' if state == :after_equals => state = :quoted(byte)
      else => if state == :after_equals { state = :unquoted }
    }
  }

  none
}

const fragments = ["<a ", "=\"", "='", "= \n'", "\"", "'", "=", ">", " ", "é"]

type Fragment = Int where 0 <= it < fragments.size

test "one reader ends every tag where a plain search does" (parts: [Fragment]) {
  source = "<a " + parts.map(part => fragments[part]).join("")
  var reader = Reader(source)
  for start in 0..source.size {
    expected = if source[start] == '<' { plain_end(source, start + 2)?.end } else { none }
    expect reader.tag_at(start).map(tag => tag.span.end) == expected
  }
}

// A slow model of where a comment ends.
fn plain_comment_end(source: [u8], start: Int) -> Int? {
  for whole in ["<!-->", "<!--->"] {
    if source[start..].starts_with(whole) { return start + whole.size }
  }

  if not source[start..].starts_with("<!--") { return none }
  for at in start + 4..source.size {
    if source[at..].starts_with("-->") { return at + 3 }
  }

  none
}

data PlainTag { name: List<u8>, is_closing: Bool, closes_itself: Bool, end: Int }

fn plain_tag(source: [u8], start: Int) -> PlainTag? {
  rest = try source[start..].strip_prefix("<")
  is_closing = rest.starts_with("/")
  from = start + if is_closing { 2 } else { 1 }
  if source.get(from) is not some('a'..='z' | 'A'..='Z') { return none }
  name_size = try source[from..].find_where(byte => " \t\r\n\u{c}/<>".bytes.has(byte))
  name = source[from..from + name_size].lower_ascii()
  Ending { end, has_own_slash } = try plain_end(source, from + name_size)
  PlainTag { name, is_closing, closes_itself: has_own_slash and not is_closing, end }
}

// A slow model of where a script or a style ends. With no closing tag, it's just its opening tag.
fn plain_code_end(source: [u8], start: Int) -> Int? {
  opener = try plain_tag(source, start)
  if opener.is_closing or opener.closes_itself { return none }
  if opener.name != "script" and opener.name != "style" { return none }
  for at in opener.end..source.size {
    if plain_tag(source, at) is some(tag) and tag.is_closing and tag.name == opener.name {
      return tag.end
    }
  }

  opener.end
}

// A slow model of all that `:tags` marks.
fn plain_marks(source: [u8]) -> List<Mark> {
  var found = List<Mark>(), open = List<(List<u8>, Span)>(), start = 0
  while start < source.size {
    if (plain_comment_end(source, start) else plain_code_end(source, start)) is some(end) {
      found.push(:single(Span { start, end }))
      start = end
    } else if plain_tag(source, start) is some(tag) {
      span = Span { start, end: tag.end }
      if tag.closes_itself {
        found.push(:single(span))
      } else if not tag.is_closing {
        open.push((tag.name, span))
      } else if open.find_last_where(((name, _)) => name == tag.name) is some(depth) {
        found.push(:pair(open[depth].1, span))
        for (_, left_open) in open[depth + 1..] { found.push(:single(left_open)) }
        open.truncate(depth)
      } else {
        found.push(:single(span))
      }

      start = span.end
    } else {
      start += 1
    }
  }

  with_loose_pairs(source, found + open.map(((_, span)) => Mark.single(span)))
}

// A slow model of what becomes of the tags that are left over.
fn with_loose_pairs(source: [u8], take found: List<Mark>) -> List<Mark> {
  for closer_start in 0..source.size {
    closer = plain_tag(source, closer_start) else continue
    for opener_start in reverse 0..closer_start {
      opener = plain_tag(source, opener_start) else continue
      if opener.is_closing or opener.closes_itself or not closer.is_closing { continue }
      from = Span { start: opener_start, end: opener.end }
      to = Span { start: closer_start, end: closer.end }
      if opener.name == closer.name and found.has(:single(from)) and found.has(:single(to)) {
        found.retain(mark => mark != :single(from) and mark != :single(to))
        found.push(:loose_pair(from, to))
      }
    }
  }

  found
}

const scraps = [
  "<!--", "-->", "<!", "-", ">", "<b>", "</b>", "<b x=\"", "\"", "é",
  "<script>", "<SCRIPT ", "</script>", "</Script", "<style>", "</STYLE>", "</style x=\"", "/>", "=",
]

type Scrap = Int where 0 <= it < scraps.size

test "tangled markup gets the marks that a plain search finds" (parts: [Scrap]) {
  source = parts.map(part => scraps[part]).join("")
  found = patterns.find(source, [:tags])
  expected = plain_marks(source)
  expect found.size == expected.size and expected.all(mark => found.has(mark))
}
