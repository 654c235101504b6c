// Where a shielded text is cut, so that each stretch of it fits a limit.
part of shield

// The ordinary gaps between words and lines, which are left unsent where they fall between parts.
// README.md promises just these four. Any other space is sent like a letter, even the form feed
// that tags.stet has to accept for HTML's sake.
const blanks = ascii_set(" \t\r\n")

// A place between two of the shielded text's characters or tokens.
data Place {
  sent: Size = 0,      // Its offset in the shielded text.
  original: Size = 0,  // Its offset in the original.
  slot: Size = 0,      // How many tokens come before it.
}

// The kinds of place where a stretch can end, from the worst to the best.
type Break = before_accent | anywhere | word_end | line_end | sentence_end | text_end

// A mark that can end a sentence. A wide one, such as 。, needs no blank after it.
type Stop = narrow | wide

table stop_of(char: Char) -> Stop? {
  '.' or '!' or '?'    => :narrow
  '。' or '！' or '？' => :wide
  else                 => none
}

// No limit can be lower than this, since a character or a token is never cut.
fn Shielded.smallest_limit(self) -> Size {
  claim every limit: Int { @can_split_at(limit) == (limit >= result) }

  var smallest: Size = if @slots.is_empty() { 1 } else { @tokens.spell(0).size }
  var at = 0
  while at < @text.size {
    invariant at <= @text.size and @text.is_boundary(at)

    proof char_is_whole(@text, at)
    size = char_at(@text, at).utf8_size()
    smallest = max(smallest, size)
    at += size
  }

  smallest
}

// Returns the last place that fits, of the best kind that has one. If that's short of the limit,
// what follows it is read again. But the next stretch then passes the old limit or ends at a worse
// kind of place, so nothing is read more than a few times.
fn Shielded.end_of_stretch(self, openers: [Size?], start: Place, limit: Int) -> Place {
  proved require marks.are_openers(openers, @slots) and @can_split_at(limit)
  proved require @is_place(start) and start.sent < @text.size and not blanks.has(@text[start.sent])

  claim @is_place(result) and is_before(start, result)
  claim result.sent - start.sent <= limit and not blanks.has(@text[result.sent - 1])

  var place = start, stop: Stop? = none
  var best = start, best_kind = Break.before_accent
  while place.sent < @text.size {
    invariant if place == start {
      best_kind == :before_accent
    } else {
      is_before(start, place)
        and is_before(start, best)
        and best.sent - start.sent <= limit
        and not blanks.has(@text[best.sent - 1])
    }

    decreases @text.size - place.sent

    next = @step(place)
    if next.sent - start.sent > limit { break }

    // A stop still counts after the closers that follow it.
    if not @is_at_closer(openers, place) { stop = stop_of(char_at(@text, place.sent)) }
    place = next
    if blanks.has(@text[place.sent - 1]) { continue }

    kind = @break_at(openers, place, stop)
    if Int(kind) >= Int(best_kind) {
      best = place
      best_kind = kind
    }
  }

  best
}

// `stop` is the mark that comes before the place, if there are only closers between the two.
fn Shielded.break_at(self, openers: [Size?], place: Place, stop: Stop?) -> Break {
  proved require marks.are_openers(openers, @slots) and @is_place(place)

  run = @text.bytes[place.sent..@text.bytes.skip(place.sent, blanks)]
  if place.sent + run.size == @text.size { return :text_end }

  if stop is some(mark) and not @is_at_closer(openers, place) {
    if mark == :wide or not run.is_empty() or @is_at_token(place) { return :sentence_end }
  }

  if not run.is_empty() {
    return if run.has('\n') { :line_end } else { :word_end }
  }

  if is_accent(char_at(@text, place.sent)) { :before_accent } else { :anywhere }
}

// Whether there's anything but tokens and blanks between the two places.
fn Shielded.has_prose(self, start: Place, end: Place) -> Bool {
  proved require @is_place(start) and @is_place(end)

  claim result or every at in start.original..end.original { not @is_prose(at) }

  var place = start
  while place.original < end.original {
    decreases end.original - place.original

    if not @is_at_token(place) and not blanks.has(@text[place.sent]) { return true }
    place = @step(place)
  }

  false
}

// Returns the place after the next token or character.
fn Shielded.step(self, place: Place) -> Place {
  proved require @is_place(place) and place.sent < @text.size

  claim @is_place(result) and is_before(place, result)
  claim every limit: Int {
    if @can_split_at(limit) { result.sent - place.sent <= limit }
  }

  claim blanks.has(@text[result.sent - 1]) == blanks.has(@text[place.sent])
  claim if @is_at_token(place) or blanks.has(@text[place.sent]) {
    every at in place.original..result.original { not @is_prose(at) }
  }

  if @is_at_token(place) {
    proof token_comes_next(self, place)
    size = piece_size(@text.bytes[place.sent..])
    Place { sent: place.sent + size, original: @slots[place.slot].span.end, slot: place.slot + 1 }
  } else {
    proof char_comes_next(self, place)
    size = char_at(@text, place.sent).utf8_size()
    Place { sent: place.sent + size, original: place.original + size, slot: place.slot }
  }
}

fn char_at(text: Str, at: Int) -> Char {
  proved require at < text.size and text.is_boundary(at)

  claim result.utf8_size() == utf8_width(text[at])

  proof char_is_whole(text, at)
  (text.bytes.decode_char(at) else panic("a character starts at each boundary")).0
}

fn Shielded.is_at_token(self, place: Place) -> Bool {
  place.slot < @slots.size and @slots[place.slot].span.start == place.original
}

// A loose pair's closer doesn't count, so it has no say in where a sentence ends.
fn Shielded.is_at_closer(self, openers: [Size?], place: Place) -> Bool {
  @is_at_token(place) and openers[place.slot] is some(opener) and not @slots[opener].is_loose
}

// The claims are written in terms of these definitions.

// The limit is at least 1, and every token and character of the shielded text fits in it.
spec fn Shielded.can_split_at(self, limit: Int) -> Bool {
  limit >= 1
    and (@slots.is_empty() or @tokens.spelling(0).size <= limit)
    and every at in 0..@text.size {
      if @text.is_boundary(at) { utf8_width(@text[at]) <= limit }
    }
}

spec fn is_blank(byte: u8) -> Bool { byte is ' ' | '\t' | '\r' | '\n' }

// This byte of the original is neither a blank nor in a span.
spec fn Shielded.is_prose(self, at: Int) -> Bool {
  @source.get(at) is some(byte)
    and not is_blank(byte)
    and every slot in @slots { not (slot.span.start <= at < slot.span.end) }
}

spec fn is_before(first: Place, second: Place) -> Bool {
  first.sent < second.sent and first.original < second.original and first.slot <= second.slot
}
