// Reads and pairs HTML and XML tags.
//
// The html package follows browsers, which read "a<b then <i>" as one tag. Here tags are mixed with
// prose, so a < that isn't closed before the next one is just text.
import ./marks { Mark, Span }

const blanks = ascii_set(" \t\r\n\u{c}")
const name_ends = ascii_set(" \t\r\n\u{c}/<>")

type Kind = opening | closing | self_closing

pub type Tag { name: Text, kind: Kind, pub readonly span: Span }

// Returns the tag that starts at this offset, if there is one.
pub fn tag_at(source: Str, start: Size) -> Tag? {
  if source.get(start) != '<' { return none }
  is_closing = source.get(start + 1) == '/'
  name_start = if is_closing { start + 2 } else { start + 1 }
  if not (try source.get(name_start)).is_letter() { return none }

  name_end = name_start + try source[name_start..].find_in(name_ends)
  end = try tag_end(source, name_end)
  kind: Kind = if is_closing {
    :closing
  } else if source[end - 2] == '/' {
    :self_closing
  } else {
    :opening
  }

  Tag { name: source[name_start..name_end].lower_ascii(), kind, span: Span { start, end } }
}

// Returns the offset just past the tag's >. One inside a quoted value doesn't count.
fn tag_end(source: [u8], from: Size) -> Int? {
  var at = from
  loop {
    byte = try source.get(at)
    at += 1
    if byte == '>' { return at }
    if byte == '<' { return none }
    if byte == '=' {
      at = source.skip(at, blanks)
      quote = try source.get(at)
      if quote is '"' | '\'' { at += 2 + try source[at + 1..].find(quote) }
    }
  }
}

// Pairs each closing tag with the nearest open one of its name. Tags that are left open between the
// two stand alone, like <br>, so the pairs always nest.
pub fn pair_up(tags: [Tag]) -> List<Mark> {
  var found = List<Mark>(), open = List<Tag>(), open_counts = Map<Text, Int>()
  for tag in tags {
    if tag.kind == :opening {
      open.push(tag)
      open_counts.increment(tag.name)
    } else if tag.kind == :closing and open_counts.get(tag.name) is some(count) and count > 0 {
      while open.pop() is some(opener) {
        open_counts[opener.name] -= 1
        if opener.name == tag.name {
          found.push(:pair(opener.span, tag.span))
          break
        }

        found.push(:single(opener.span))
      }
    } else {
      found.push(:single(tag.span))
    }
  }

  found + open.map(tag => Mark.single(tag.span))
}
