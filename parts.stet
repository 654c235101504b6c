// Sends a long text in parts.
part of shield

// A stretch of a shielded text that's sent by itself. It has the whole text's tokens.
pub type Part {
  pub readonly text: Text,
  pub readonly range: Span,  // The bytes of the original that it stands for.
}

// A shielded text and its parts. The two stay together, so a part can't be used with another text.
pub type Split { pub readonly shielded: Shielded, pub readonly parts: List<Part> }

// `smallest` is the lowest limit that this text can be split at.
pub data LimitTooSmall { limit: Int, smallest: Size }

LimitTooSmall is Shown {
  fn text(self) -> Text {
    "the limit is {@limit}, but this text needs at least {@smallest}"
  }
}

// Cuts the text into parts of at most `limit` bytes, at the ends of sentences where it can. The
// same text, marks and limit always give the same parts.
pub fn Shielded.split(take self, limit: Int) -> Split fails LimitTooSmall {
  smallest = @smallest_limit()
  if limit < smallest { fail LimitTooSmall { limit, smallest } }

  openers = marks.openers_of(@slots)
  var parts = List<Part>(), start = Place {}
  while start.sent < @text.size {
    if blanks.has(@text[start.sent]) {
      start = @step(start)
      continue
    }

    end = @end_of_stretch(openers, start, limit)
    if @has_prose(start, end) { parts.push(@part_between(start, end)) }
    start = end
  }

  Split { shielded: self, parts }
}

fn Shielded.part_between(self, start: Place, end: Place) -> Part {
  Part {
    text: @text[start.sent..end.sent],
    range: Span { start: start.original, end: end.original },
  }
}
