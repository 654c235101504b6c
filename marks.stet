// The parts of a text that a caller wants protected.
import ./nesting { Extent }

// The bytes of a text from `start` up to but not including `end`.
pub data Span { start: Int, end: Int }

// A pair is an opening and a closing tag. The text between them isn't protected.
pub type Mark = single(Span) | pair(Span, Span)

pub type MarkError =
  | empty(Span)
  | out_of_range(Span)
  | splits_character(Span)
  | overlap(Span, Span)
  | closer_first(Span, Span)  // A pair's opener, and its closer.
  | crossed(Span, Span)       // The openers of two pairs that don't nest.

Span is Shown {
  fn text(self) -> Text { "{@start}..{@end}" }
}

MarkError is Shown {
  fn text(self) -> Text {
    match self {
      :empty(span) => "the span {span} is empty"
      :out_of_range(span) => "the span {span} isn't inside the text"
      :splits_character(span) => "the span {span} starts or ends inside a character"
      :overlap(a, b) => "the spans {a} and {b} overlap"
      :closer_first(opener, closer) => "the closer at {closer} is before its opener at {opener}"
      :crossed(a, b) => "the pairs that open at {a} and {b} don't nest"
    }
  }
}

// A span that gets a token. If it opens a pair, `closer` is the index of the slot that closes it.
pub data Slot { span: Span, closer: Size? = none }

// Checks the marks, which may be in any order, and returns their spans in the order of the text.
pub fn arrange(source: Str, marks: [Mark]) -> List<Slot> fails MarkError {
  claim if succeeds { are_apart(result, source.size) and are_nested(result) }

  var spans = List<Span>(), pairs = List<(Span, Span)>()
  for mark in marks {
    match mark {
      :single(span) => spans.push(span)
      :pair(opener, closer) => {
        spans.extend([opener, closer])
        pairs.push((opener, closer))
      }
    }
  }

  spans.sort_by_int(span => span.start)
  check_spans(source, spans)

  var slots = spans.map(span => Slot { span })
  for (opener, closer) in pairs {
    slots[index_of(spans, opener)].closer = index_of(spans, closer)
  }

  check_pairs(slots)
  slots
}

fn check_spans(source: Str, sorted: [Span]) fails MarkError {
  claim if succeeds {
    every index, span in sorted {
      0 <= span.start < span.end <= source.size
        and if index > 0 { sorted[index - 1].end <= span.start }
    }
  }

  for index, span in sorted {
    if span.start < 0 or span.end > source.size or span.start > span.end {
      fail :out_of_range(span)
    }

    if span.start == span.end { fail :empty(span) }
    if source.slice(span.start, span.end) is none { fail :splits_character(span) }
    if index > 0 and sorted[index - 1].end > span.start { fail :overlap(sorted[index - 1], span) }
  }
}

// Pairs that are wrong from the start would be reported as damage, even if nothing touched them.
fn check_pairs(slots: [Slot]) fails MarkError {
  claim if succeeds { are_nested(slots) }

  var extents = List<Extent>()
  for index, slot in slots {
    invariant nesting.is_in_order(extents) and every extent in extents { extent.from < index }
    invariant every done in 0..index {
      if slots[done].closer is some(closer) {
        done <= closer and extents.has(Extent { from: done, to: closer })
      }
    }

    closer = slot.closer else continue
    if closer < index { fail :closer_first(slot.span, slots[closer].span) }
    extents.push(Extent { from: index, to: closer })
  }

  if nesting.crossings(extents).first() is some((a, b)) {
    fail :crossed(slots[extents[a].from].span, slots[extents[b].from].span)
  }
}

fn index_of(sorted: [Span], span: Span) -> Size {
  sorted.partition_point(other => other.start < span.start)
}

// Returns the text with its spans cut out.
pub fn unmarked(source: Str, slots: [Slot]) -> Text {
  claim if are_apart(slots, source.size) { result == unmarked_form(source, slots) }

  var text = "", done = 0
  for index, slot in slots {
    invariant done == gap_start(slots, index)
    invariant text == range_list(0, index).flat_map(before => gap(source, slots, before))

    text.add(source[done..slot.span.start])
    done = slot.span.end
  }

  text.add(source[done..])
  text
}

// The claims are written in terms of these definitions.

pub spec fn unmarked_form(source: [u8], slots: [Slot]) -> [u8] {
  range_list(0, slots.size + 1).flat_map(index => gap(source, slots, index))
}

// The unmarked text that leads up to slot `index`, or that follows the last.
spec fn gap(source: [u8], slots: [Slot], index: Int) -> [u8] {
  source.slice(gap_start(slots, index), gap_end(source, slots, index)) else []
}

spec fn gap_start(slots: [Slot], index: Int) -> Int {
  if 0 < index <= slots.size { slots[index - 1].span.end } else { 0 }
}

pub spec fn gap_end(source: [u8], slots: [Slot], index: Int) -> Int {
  if 0 <= index < slots.size { slots[index].span.start } else { source.size }
}

pub spec fn are_apart(slots: [Slot], text_size: Int) -> Bool {
  every index, slot in slots {
    0 <= slot.span.start < slot.span.end <= text_size
      and if index > 0 { slots[index - 1].span.end <= slot.span.start }
  }
}

pub spec fn are_nested(slots: [Slot]) -> Bool {
  every inner, slot in slots {
    if slot.closer is some(closer) {
      inner <= closer and every outer in 0..inner {
        not (slots[outer].closer is some(end) and inner < end < closer)
      }
    }
  }
}
