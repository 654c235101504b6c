// Where a shielded text is cut, so that each stretch of it fits a limit.
part of shield

const blanks = ascii_set(" \t\r\n")

// A place between two of the shielded text's characters or tokens.
data Place {
  sent: Size = 0,      // Its offset in the shielded text.
  original: Size = 0,  // Its offset in the original.
  slot: Size = 0,      // How many tokens come before it.
}

// The kinds of place where a stretch can end, from the worst to the best.
type Break = anywhere | word_end | line_end | sentence_end | text_end

// A mark that can end a sentence. A wide one, such as 。, needs no blank after it.
type Stop = narrow | wide

table stop_of(char: Char) -> Stop? {
  '.' or '!' or '?'    => :narrow
  '。' or '！' or '？' => :wide
  else                 => none
}

// No limit can be lower than this, since a character or a token is never cut.
fn Shielded.smallest_limit(self) -> Size {
  var smallest: Size = if @slots.is_empty() { 1 } else { @tokens.spell(0).size }
  for char in @text.chars { smallest = max(smallest, char.utf8_size()) }

  smallest
}

// Returns the last place that fits, of the best kind that has one. If that's short of the limit,
// what follows it is read again. But the next stretch then passes the old limit or ends at a worse
// kind of place, so nothing is read more than a few times.
fn Shielded.end_of_stretch(self, openers: [Size?], start: Place, limit: Int) -> Place {
  claim if start.slot <= @slots.size { start.slot <= result.slot <= @slots.size }

  var place = start, stop: Stop? = none
  var best = start, best_kind = Break.anywhere
  while place.sent < @text.size {
    next = @step(place)
    if next.sent - start.sent > limit { break }

    // A stop still counts after the closers that follow it.
    if not @is_at_closer(openers, place) { stop = stop_of(@char_at(place)) }
    place = next
    if blanks.has(@text[place.sent - 1]) { continue }

    kind = @break_at(openers, place, stop)
    if Int(kind) >= Int(best_kind) {
      best = place
      best_kind = kind
    }
  }

  best
}

// `stop` is the mark that comes before the place, if there are only closers between the two.
fn Shielded.break_at(self, openers: [Size?], place: Place, stop: Stop?) -> Break {
  run = @text.bytes[place.sent..@text.bytes.skip(place.sent, blanks)]
  if place.sent + run.size == @text.size { return :text_end }

  if stop is some(mark) and not @is_at_closer(openers, place) {
    if mark == :wide or not run.is_empty() or @is_at_token(place) { return :sentence_end }
  }

  if run.is_empty() { :anywhere } else if run.has('\n') { :line_end } else { :word_end }
}

// Whether there's anything but tokens and blanks between the two places.
fn Shielded.has_prose(self, start: Place, end: Place) -> Bool {
  var place = start
  while place.sent < end.sent {
    if not @is_at_token(place) and not blanks.has(@text[place.sent]) { return true }
    place = @step(place)
  }

  false
}

// Returns the place after the next token or character.
fn Shielded.step(self, place: Place) -> Place {
  if @is_at_token(place) {
    size = piece_size(@text.bytes[place.sent..])
    Place { sent: place.sent + size, original: @slots[place.slot].span.end, slot: place.slot + 1 }
  } else {
    size = @char_at(place).utf8_size()
    Place { sent: place.sent + size, original: place.original + size, slot: place.slot }
  }
}

fn Shielded.char_at(self, place: Place) -> Char {
  (@text.bytes.decode_char(place.sent) else panic("a character starts at each place")).0
}

fn Shielded.is_at_token(self, place: Place) -> Bool {
  place.slot < @slots.size and @slots[place.slot].span.start == place.original
}

fn Shielded.is_at_closer(self, openers: [Size?], place: Place) -> Bool {
  @is_at_token(place) and openers[place.slot] is not none
}
