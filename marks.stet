// The parts of a text that a caller wants protected.

part proofs/marks

import ./nesting { Extent }

// The bytes of a text from `start` up to but not including `end`.
pub data Span { start: Int, end: Int }

// A pair is an opening and a closing tag. The text between them isn't protected. A loose pair has
// to open before it closes, like any other, but it never counts in a crossing.
pub type Mark = single(Span) | pair(Span, Span) | loose_pair(Span, Span)

pub type MarkError =
  | empty(Span)
  | out_of_range(Span)
  | splits_character(Span)
  | overlap(Span, Span)
  | closer_first(Span, Span)  // A pair's opener, and its closer.
  | crossed(Span, Span)       // The openers of two pairs that don't nest.

Span is Shown {
  fn text(self) -> Text { "{@start}..{@end}" }
}

MarkError is Shown {
  fn text(self) -> Text {
    match self {
      :empty(span) => "the span {span} is empty"
      :out_of_range(span) => "the span {span} isn't inside the text"
      :splits_character(span) => "the span {span} starts or ends inside a character"
      :overlap(a, b) => "the spans {a} and {b} overlap"
      :closer_first(opener, closer) => "the closer at {closer} is before its opener at {opener}"
      :crossed(a, b) => "the pairs that open at {a} and {b} don't nest"
    }
  }
}

// A span that gets a token. Only a pair's opener says anything about the pair, so a closer's slot
// looks like that of a single span.
pub data Slot {
  span: Span,
  closer: Size? = none,    // If it opens a pair, the index of the slot that closes it.
  is_loose: Bool = false,  // Whether it opens a loose pair. It's false for that pair's closer.
}

// Checks the marks, which may be in any order, and returns their spans in the order of the text.
pub fn arrange(source: Str, marks: [Mark]) -> List<Slot> fails MarkError {
  claim succeeds == are_good(source, marks)
  claim if succeeds { are_whole(result, source) and closers_exist(result) }
  claim if succeeds {
    are_apart(result, source.size) and are_nested_unless_loose(result) and are_paired(result)
  }

  claim if succeeds {
    has_same_spans(result, marks) and has_same_pairs(result, marks)
  }

  claim if fails error { is_fault_of(source, marks, error) }

  spans = sorted_spans(marks)

  // Once the spans are sorted, it's enough to compare each with the next.
  proof sorting_keeps_spans_good(source, spans, spans_of(marks))
  check_spans(source, spans)

  slots = link_pairs(spans, marks)
  proof slots_nest_as_marks_do(slots, marks)
  proof links_are_marked(slots, marks)
  proof links_are_apart(slots, marks)
  check_pairs(slots)
  slots
}

fn sorted_spans(marks: [Mark]) -> List<Span> {
  claim is_permutation(result, spans_of(marks))
  claim result.sorted((a, b) => a.start < b.start)

  var spans = List<Span>()
  for mark in marks {
    match mark {
      :single(span) => spans.push(span)
      :pair(opener, closer) | :loose_pair(opener, closer) => spans.extend([opener, closer])
    }
  }

  spans.sort_by_int(span => span.start)
  spans
}

fn link_pairs(sorted: [Span], marks: [Mark]) -> List<Slot> {
  proved require is_permutation(sorted, spans_of(marks)) and is_ascending(sorted)

  claim result.map(slot => slot.span) == sorted and has_same_pairs(result, marks)

  var slots = sorted.map(span => Slot { span })
  for at, mark in marks {
    invariant has_same_pairs(slots, marks[..at])

    if mark is :pair(opener, closer) | :loose_pair(opener, closer) {
      proof pair_is_among(sorted, marks, at)
      edit slot = slots[index_of(sorted, opener)]
      slot.closer = index_of(sorted, closer)
      slot.is_loose = mark is :loose_pair(_, _)
    }
  }

  slots
}

fn check_spans(source: Str, sorted: [Span]) fails MarkError {
  claim succeeds == (all_fit(source, sorted) and are_in_a_row(sorted))
  claim if sorted.sorted((a, b) => a.start < b.start) and fails error {
    is_span_fault(source, sorted, error)
  }

  for index, span in sorted {
    if span.start < 0 or span.end > source.size or span.start > span.end {
      fail :out_of_range(span)
    }

    if span.start == span.end { fail :empty(span) }
    if source.slice(span.start, span.end) is none { fail :splits_character(span) }
    if index > 0 and sorted[index - 1].end > span.start { fail :overlap(sorted[index - 1], span) }
  }
}

// Pairs that are wrong from the start would be reported as damage, even if nothing touched them.
fn check_pairs(slots: [Slot]) fails MarkError {
  claim succeeds == are_nested_unless_loose(slots)
  claim if fails error { is_link_fault(slots, error) }

  var extents = List<Extent>()
  for index, slot in slots {
    invariant nesting.is_in_order(extents) and every extent in extents { extent.from < index }
    invariant every extent in extents {
      0 <= extent.from
        and slots[extent.from].closer == extent.to
        and not slots[extent.from].is_loose
    }

    invariant every done in 0..index {
      if slots[done].closer is some(closer) {
        done <= closer and (slots[done].is_loose or extents.has(Extent { from: done, to: closer }))
      }
    }

    closer = slot.closer else continue
    if closer < index { fail :closer_first(slot.span, slots[closer].span) }
    if not slot.is_loose { extents.push(Extent { from: index, to: closer }) }
  }

  if nesting.crossings(extents).first() is some((a, b)) {
    fail :crossed(slots[extents[a].from].span, slots[extents[b].from].span)
  }
}

fn index_of(sorted: [Span], span: Span) -> Size {
  claim if is_ascending(sorted) and sorted.has(span) { sorted.get(result) == span }

  sorted.partition_point(other => other.start < span.start)
}

// Returns the text with its spans cut out.
pub fn unmarked(source: Str, slots: [Slot]) -> Text {
  claim if are_apart(slots, source.size) { result == unmarked_form(source, slots) }

  var text = "", done = 0
  for index, slot in slots {
    invariant done == gap_start(slots, index)
    invariant text == range_list(0, index).flat_map(before => gap(source, slots, before))

    text.add(source[done..slot.span.start])
    done = slot.span.end
  }

  text.add(source[done..])
  text
}

// Returns the index of each slot's opener, or none if it doesn't close a pair.
pub fn openers_of(slots: [Slot]) -> List<Size?> {
  proved require are_paired(slots)

  claim are_openers(result, slots)

  var openers = List<Size?>.filled(slots.size, none)
  for index, slot in slots {
    if slot.closer is some(closer) { openers[closer] = index }
  }

  openers
}

// The claims are written in terms of these definitions.

// The marks that have to be accepted.
pub spec fn are_good(source: [u8], marks: [Mark]) -> Bool {
  all_fit(source, spans_of(marks))
    and none_overlap(spans_of(marks))
    and pairs_nest_unless_loose(marks)
}

// The marks do have this fault, in the very spans that it names.
pub spec fn is_fault_of(source: [u8], marks: [Mark], error: MarkError) -> Bool {
  match error {
    :closer_first(opener, closer) =>
      are_partners(marks, opener, closer) and closer.start < opener.start
    :crossed(outer, inner) => any first in marks {
      first is :pair(a, a_end) and a == outer and any second in marks {
        second is :pair(b, b_end) and b == inner and a.start < b.start < a_end.start < b_end.start
      }
    }
    else => is_span_fault(source, spans_of(marks), error)
  }
}

spec fn is_span_fault(source: [u8], spans: [Span], error: MarkError) -> Bool {
  match error {
    :empty(span) => spans.has(span) and span.start == span.end
    :out_of_range(span) => spans.has(span) and not (0 <= span.start <= span.end <= source.size)
    :splits_character(span) => {
      spans.has(span) and not (source.is_boundary(span.start) and source.is_boundary(span.end))
    }
    :overlap(a, b) => {
      spans.has(a)
        and spans.count_of(b) > (if a == b { 1 } else { 0 })
        and a.start <= b.start < a.end
    }
    :closer_first(_, _) | :crossed(_, _) => false
  }
}

spec fn is_link_fault(slots: [Slot], error: MarkError) -> Bool {
  match error {
    :closer_first(opener, closer) => any index, slot in slots {
      slot.span == opener and slot.closer is some(end) and end < index and slots[end].span == closer
    }
    :crossed(outer, inner) => any b in 0..slots.size {
      slots[b].span == inner and slots[b].closer is some(b_end) and any a in 0..b {
        slots[a].span == outer
          and slots[a].closer is some(a_end)
          and b < a_end < b_end
          and neither_is_loose(slots[a], slots[b])
      }
    }
    else => false
  }
}

spec fn all_fit(source: [u8], spans: [Span]) -> Bool {
  every span in spans {
    0 <= span.start < span.end <= source.size
      and source.is_boundary(span.start)
      and source.is_boundary(span.end)
  }
}

spec fn none_overlap(spans: [Span]) -> Bool {
  every j in 0..spans.size {
    every i in 0..j {
      spans[i].end <= spans[j].start or spans[j].end <= spans[i].start
    }
  }
}

// Each pair opens before it closes. Loose ones aside, no other opens inside it and closes outside.
spec fn pairs_nest_unless_loose(marks: [Mark]) -> Bool {
  every mark in marks {
    if mark is :pair(opener, closer) {
      opener.start < closer.start and every other in marks {
        not (other is :pair(from, to) and opener.start < from.start < closer.start < to.start)
      }
    } else if mark is :loose_pair(opener, closer) {
      opener.start < closer.start
    }
  }
}

pub spec fn spans_of(marks: [Mark]) -> [Span] {
  marks.flat_map(mark => match mark {
    :single(span) => [span]
    :pair(opener, closer) | :loose_pair(opener, closer) => [opener, closer]
  })
}

// Each marked span has one slot, and there are no others.
pub spec fn has_same_spans(slots: [Slot], marks: [Mark]) -> Bool {
  is_permutation(slots.map(slot => slot.span), spans_of(marks))
}

// The two spans were marked as a pair of either kind.
pub spec fn are_partners(marks: [Mark], opener: Span, closer: Span) -> Bool {
  marks.has(:pair(opener, closer)) or marks.has(:loose_pair(opener, closer))
}

// Two slots are linked exactly if they were marked as a pair, and the link is of that pair's kind.
pub spec fn has_same_pairs(slots: [Slot], marks: [Mark]) -> Bool {
  every slot in slots {
    (if slot.closer is some(closer) { closer < slots.size }) and every index, other in slots {
      (slot.closer == index and not slot.is_loose) == marks.has(:pair(slot.span, other.span))
        and (slot.closer == index and slot.is_loose)
          == marks.has(:loose_pair(slot.span, other.span))
    }
  }
}

spec fn are_in_a_row(spans: [Span]) -> Bool {
  every index in 1..spans.size { spans[index - 1].end <= spans[index].start }
}

spec fn is_ascending(spans: [Span]) -> Bool {
  every j in 0..spans.size {
    every i in 0..j { spans[i].start < spans[j].start }
  }
}

pub spec fn unmarked_form(source: [u8], slots: [Slot]) -> [u8] {
  range_list(0, slots.size + 1).flat_map(index => gap(source, slots, index))
}

// The unmarked text that leads up to slot `index`, or that follows the last.
spec fn gap(source: [u8], slots: [Slot], index: Int) -> [u8] {
  source.slice(gap_start(slots, index), gap_end(source, slots, index)) else []
}

spec fn gap_start(slots: [Slot], index: Int) -> Int {
  if 0 < index <= slots.size { slots[index - 1].span.end } else { 0 }
}

pub spec fn gap_end(source: [u8], slots: [Slot], index: Int) -> Int {
  if 0 <= index < slots.size { slots[index].span.start } else { source.size }
}

pub spec fn are_apart(slots: [Slot], text_size: Int) -> Bool {
  every index, slot in slots {
    0 <= slot.span.start < slot.span.end <= text_size
      and if index > 0 { slots[index - 1].span.end <= slot.span.start }
  }
}

// No span splits a character.
pub spec fn are_whole(slots: [Slot], text: [u8]) -> Bool {
  every slot in slots {
    text.is_boundary(slot.span.start) and text.is_boundary(slot.span.end)
  }
}

pub spec fn closers_exist(slots: [Slot]) -> Bool {
  every slot in slots {
    if slot.closer is some(closer) { closer < slots.size }
  }
}

// No slot is in two pairs, or is both ends of one.
pub spec fn are_paired(slots: [Slot]) -> Bool {
  every index, slot in slots {
    if slot.closer is some(closer) {
      closer < slots.size
        and slots[closer].closer is none
        and every other in 0..index { slots[other].closer != closer }
    }
  }
}

pub spec fn are_openers(openers: [Size?], slots: [Slot]) -> Bool {
  openers.size == slots.size and every index, slot in slots {
    (if openers[index] is some(opener) { opener < slots.size and slots[opener].closer == index })
      and if slot.closer is some(closer) { closer < slots.size and openers[closer] == index }
  }
}

// Each slot opens a pair. If neither is loose, the two aren't allowed to cross.
pub spec fn neither_is_loose(a: Slot, b: Slot) -> Bool { not a.is_loose and not b.is_loose }

// Each pair opens before it closes, and two pairs only cross if one of them is loose.
pub spec fn are_nested_unless_loose(slots: [Slot]) -> Bool {
  every inner, slot in slots {
    if slot.closer is some(closer) {
      inner <= closer and every outer in 0..inner {
        not (slots[outer].closer is some(end)
          and inner < end < closer
          and neither_is_loose(slots[outer], slot))
      }
    }
  }
}
