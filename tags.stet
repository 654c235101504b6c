// Reads HTML and XML tags, comments, scripts and styles, and pairs the tags.
//
// The html package follows browsers, which read "a<b then <i>" as one tag. Here tags are mixed with
// prose, so a < that isn't closed before the next one is just text.
import ./marks { Mark, Span }

// What HTML allows between the parts of a tag. Unlike the blanks in cuts.stet, it includes the form
// feed, since browsers end a name or an unquoted value there.
const html_whitespace = ascii_set(" \t\r\n\u{c}")
const name_ends = ascii_set(" \t\r\n\u{c}/<>")
const unquoted_ends = ascii_set(" \t\r\n\u{c}<>")

type Kind = opening | closing | self_closing

pub type Tag { name: Text, kind: Kind, pub readonly span: Span }

// Reads the markup of one text.
//
// It remembers where a search has failed, or each tag, comment or script that never closes would
// cost a search of the rest of the text. For tags that's every offset that led to no >, since one
// may start inside the quoted value of another, and then run on along the same path.
pub type Reader {
  source: Str,
  is_dead_end: List<Bool>,
  no_comment_end_from: Size,
  no_closer_from: Map<Text, Size>,  // By the element's name.
}
  claim every at, is_dead in @is_dead_end {
    if is_dead { end_from(@source, at) is none }
  }

  claim every at in @no_comment_end_from..@source.size { not appears_at(@source, "-->", at) }
  claim every name, from in @no_closer_from { has_no_closer(@source, name, from, @source.size) }

pub fn Reader.new(source: Str) -> Reader {
  Reader { source, is_dead_end: [], no_comment_end_from: source.size, no_closer_from: Map() }
}

// Returns the offset just past the comment, script, style or tag that starts at this one, if any.
pub fn Reader.markup_end(edit self, start: Size) -> Int? {
  // The --> may share its dashes with the <!--, as in <!--> and <!--->.
  if @source[start..].starts_with("<!--") { return @comment_end(start + 2) }
  tag = try @tag_at(start)
  opens_code = tag.kind == :opening and tag.name is "script" | "style"
  if opens_code and @closer_end(tag.name, tag.span.end) is some(end) { return end }
  tag.span.end
}

// Returns the offset just past the next -->.
fn Reader.comment_end(edit self, from: Size) -> Int? {
  // Whatever is remembered, it finds the first one, if there's any.
  claim if result is some(end) { end - 3 >= from and appears_at(@source, "-->", end - 3) }
  claim every at in from..@source.size {
    if appears_at(@source, "-->", at) { result is some(end) and end <= at + 3 }
  }

  if from >= @no_comment_end_from { return none }
  if @source[from..].find_bytes("-->") is some(offset) { return from + offset + 3 }
  @no_comment_end_from = from
  none
}

// Returns the offset just past the next closing tag of this name.
fn Reader.closer_end(edit self, name: Str, from: Size) -> Int? {
  // Whatever is remembered, it finds the first one, if there's any.
  claim if result is none { has_no_closer(@source, name, from, @source.size) }
  claim if result is not none {
    any at in from..@source.size {
      result == closer_end_at(@source, name, at) and has_no_closer(@source, name, from, at)
    }
  }

  if @no_closer_from.get(name) is some(searched) and from >= searched { return none }
  for at in from..@source.size {
    invariant has_no_closer(@source, name, from, at)

    // Tags of other names aren't read, since they could overlap and each run a long way.
    if begins_closer(@source, at, name) and @tag_end(at + 2 + name.size) is some(end) { return end }
  }

  @no_closer_from[name] = from
  none
}

// Whether this offset has </ and then the whole name, in any case.
fn begins_closer(source: [u8], at: Size, name: [u8]) -> Bool {
  rest = source[at..].strip_prefix("</") else return false
  after = rest.get(name.size) else return false
  name_ends.has(after) and rest[..name.size].equals_no_case_ascii(name)
}

// Returns the tag that starts at this offset, if there is one.
pub fn Reader.tag_at(edit self, start: Size) -> Tag? {
  source = @source
  if source.get(start) != '<' { return none }
  is_closing = source.get(start + 1) == '/'
  name_start = if is_closing { start + 2 } else { start + 1 }
  if not (try source.get(name_start)).is_letter() { return none }

  name_end = name_start + try source[name_start..].find_in(name_ends)
  end = try @tag_end(name_end)
  kind: Kind = if is_closing {
    :closing
  } else if closes_itself(source, name_end, end) {
    :self_closing
  } else {
    :opening
  }

  Tag { name: source[name_start..name_end].lower_ascii(), kind, span: Span { start, end } }
}

// Returns the offset just past the tag's >. One inside a quoted value doesn't count.
fn Reader.tag_end(edit self, from: Size) -> Int? {
  // What's remembered never changes the answer.
  claim result == end_from(@source, from)

  var at = from
  while not @is_stuck(at) {
    invariant end_from(@source, at) == end_from(@source, from)
    decreases @source.size - at

    if @source[at] == '>' { return at + 1 }
    at = step(@source, at)
  }

  // There's no end, so walk the same path again and mark it.
  @is_dead_end.grow_to(at, false)
  at = from
  while not @is_stuck(at) {
    // Only real dead ends are marked.
    invariant end_from(@source, at) is none
    decreases @source.size - at

    @is_dead_end[at] = true
    at = step(@source, at)
  }

  none
}

fn Reader.is_stuck(self, at: Size) -> Bool {
  at >= @source.size or @source[at] == '<' or @is_dead_end.get(at) == true
}

// Whether the tag ends in a slash of its own. In <a href=/docs/>, the slash is part of the value.
fn closes_itself(source: [u8], name_end: Size, end: Int) -> Bool {
  slash = end - 2
  if source[slash] != '/' { return false }

  var at = name_end
  while at < slash {
    decreases slash - at

    at = step(source, at)
  }

  at == slash
}

// Moves past the byte at this offset, and past any value that it introduces. A quoted value that's
// never closed runs to the end of the text.
fn step(source: [u8], at: Size) -> Size {
  require at < source.size

  claim at < result <= source.size

  if source[at] != '=' { return at + 1 }
  start = source.skip(at + 1, html_whitespace)
  quote = source.get(start) else return start
  if quote is not '"' | '\'' {
    return start + (source[start..].find_in(unquoted_ends) else return source.size)
  }

  start + 2 + (source[start + 1..].find(quote) else return source.size)
}

// Returns marks that have each tag once: in a pair, in a loose pair or alone.
//
// First each closing tag is paired with the nearest open one of its name. Tags that are still open
// between the two are left over, like <br>, so these pairs always nest. Then the leftovers are
// marked.
pub fn pair_up(tags: [Tag]) -> List<Mark> {
  claim if tags.is_empty() { result.is_empty() }

  var found = List<Mark>(), open = List<Size>(), open_counts = Map<Text, Int>()
  var is_paired = List.filled(tags.size, false)
  for index, tag in tags {
    if tag.kind == :opening {
      open.push(index)
      open_counts.increment(tag.name)
    } else if tag.kind == :closing and open_counts.get(tag.name) is some(count) and count > 0 {
      while open.pop() is some(opener) {
        open_counts[tags[opener].name] -= 1
        if tags[opener].name == tag.name {
          found.push(:pair(tags[opener].span, tag.span))
          is_paired[opener] = true
          is_paired[index] = true
          break
        }
      }
    }
  }

  found + mark_leftovers(tags, is_paired)
}

// Of the tags that are left over, each closing tag makes a loose pair with the nearest earlier
// opening tag of its name that's still free, whatever lies between the two. The rest stand alone.
fn mark_leftovers(tags: [Tag], is_paired: [Bool]) -> List<Mark> {
  claim if tags.is_empty() { result.is_empty() }

  var found = List<Mark>(), open = Map<Text, List<Span>>()
  for index, tag in tags {
    if is_paired[index] { continue }
    edit namesakes = open.get_or_insert(tag.name, [])
    if tag.kind == :opening {
      namesakes.push(tag.span)
    } else if tag.kind == :closing and namesakes.pop() is some(opener) {
      found.push(:loose_pair(opener, tag.span))
    } else {
      found.push(:single(tag.span))
    }
  }

  for _, spans in open {
    for span in spans { found.push(:single(span)) }
  }

  found
}

// The search for a tag's end, with nothing remembered.
spec fn end_from(source: Str, at: Int) -> Int? {
  decreases source.size - at

  byte = source.get(at) else return none
  if byte == '>' { return at + 1 }
  if byte == '<' { return none }
  end_from(source, step(source, at))
}

// The end of the closing tag of this name that starts at this offset, with nothing remembered.
spec fn closer_end_at(source: Str, name: Str, at: Int) -> Int? {
  if 0 <= at < source.size and begins_closer(source, at, name) {
    end_from(source, at + 2 + name.size)
  } else {
    none
  }
}

spec fn has_no_closer(source: Str, name: Str, from: Int, to: Int) -> Bool {
  every at in from..to { closer_end_at(source, name, at) is none }
}
