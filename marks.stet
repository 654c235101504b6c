// The parts of a text that a caller wants protected.
import ./nesting { Extent }

// The bytes of a text from `start` up to but not including `end`.
pub data Span { start: Int, end: Int }

// A pair is an opening and a closing tag. The text between them isn't protected.
pub type Mark = single(Span) | pair(Span, Span)

pub type MarkError =
  | empty(Span)
  | out_of_range(Span)
  | splits_character(Span)
  | overlap(Span, Span)
  | closer_first(Span, Span)  // A pair's opener, and its closer.
  | crossed(Span, Span)       // The openers of two pairs that don't nest.

Span is Shown {
  fn text(self) -> Text { "{@start}..{@end}" }
}

MarkError is Shown {
  fn text(self) -> Text {
    match self {
      :empty(span) => "the span {span} is empty"
      :out_of_range(span) => "the span {span} isn't inside the text"
      :splits_character(span) => "the span {span} starts or ends inside a character"
      :overlap(a, b) => "the spans {a} and {b} overlap"
      :closer_first(opener, closer) => "the closer at {closer} is before its opener at {opener}"
      :crossed(a, b) => "the pairs that open at {a} and {b} don't nest"
    }
  }
}

// A span that gets a token. If it opens a pair, `closer` is the index of the slot that closes it.
pub data Slot { span: Span, closer: Size? = none }

// Checks the marks, which may be in any order, and returns their spans in the order of the text.
pub fn arrange(source: Str, marks: [Mark]) -> List<Slot> fails MarkError {
  var spans = List<Span>(), pairs = List<(Span, Span)>()
  for mark in marks {
    match mark {
      :single(span) => spans.push(span)
      :pair(opener, closer) => {
        spans.extend([opener, closer])
        pairs.push((opener, closer))
      }
    }
  }

  spans.sort_by_int(span => span.start)
  check_spans(source, spans)
  pairs.sort_by_int(((opener, _)) => opener.start)
  check_pairs(pairs)

  var slots = spans.map(span => Slot { span })
  for (opener, closer) in pairs {
    slots[index_of(spans, opener)].closer = index_of(spans, closer)
  }

  slots
}

fn check_spans(source: Str, sorted: [Span]) fails MarkError {
  for index, span in sorted {
    if span.start < 0 or span.end > source.size or span.start > span.end {
      fail :out_of_range(span)
    }

    if span.start == span.end { fail :empty(span) }
    if source.slice(span.start, span.end) is none { fail :splits_character(span) }
    if index > 0 and sorted[index - 1].end > span.start { fail :overlap(sorted[index - 1], span) }
  }
}

// Pairs that are wrong from the start would be reported as damage, even if nothing touched them.
fn check_pairs(sorted: [(Span, Span)]) fails MarkError {
  for (opener, closer) in sorted {
    if closer.start < opener.start { fail :closer_first(opener, closer) }
  }

  extents = sorted.map(((opener, closer)) => Extent { from: opener.start, to: closer.start })
  if nesting.crossings(extents).first() is some((a, b)) { fail :crossed(sorted[a].0, sorted[b].0) }
}

fn index_of(sorted: [Span], span: Span) -> Size {
  sorted.partition_point(other => other.start < span.start)
}
