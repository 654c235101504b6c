// Why the slots are the caller's marks.
part of marks

// A pair's spans are among the sorted ones, and no earlier pair has either of them.
proof fn pair_is_among(sorted: [Span], marks: [Mark], at: Int) {
  require is_permutation(sorted, spans_of(marks)), is_ascending(sorted), 0 <= at < marks.size

  claim if marks[at] is :pair(opener, closer) | :loose_pair(opener, closer) {
    sorted.has(opener) and sorted.has(closer) and opener != closer and every mark in marks[..at] {
      if mark is :pair(a, b) | :loose_pair(a, b) {
        a != opener and a != closer and b != opener and b != closer
      }
    }
  }

  :pair(opener, closer) | :loose_pair(opener, closer) = marks[at] else return
  prove marks == marks[..at] + [marks[at]] + marks[at + 1..]
  prove spans_of(marks) == spans_of(marks[..at]) + [opener, closer] + spans_of(marks[at + 1..])
  permutation_count_of(sorted, spans_of(marks), opener)
  permutation_count_of(sorted, spans_of(marks), closer)
  prove sorted.count_of(opener) <= 1 and sorted.count_of(closer) <= 1
  prove not spans_of(marks[..at]).has(opener) and not spans_of(marks[..at]).has(closer)
}

proof fn sorting_keeps_spans_good(source: [u8], sorted: [Span], spans: [Span]) {
  require is_permutation(sorted, spans), sorted.sorted((a, b) => a.start < b.start)

  claim all_fit(source, sorted) == all_fit(source, spans)
  claim if all_fit(source, sorted) { are_in_a_row(sorted) == none_overlap(spans) }
  claim if all_fit(source, sorted) and are_in_a_row(sorted) { is_ascending(sorted) }
}

proof fn slots_nest_as_marks_do(slots: [Slot], marks: [Mark]) {
  require has_same_spans(slots, marks), has_same_pairs(slots, marks)
  require is_ascending(slots.map(slot => slot.span))

  claim are_nested_unless_loose(slots) == pairs_nest_unless_loose(marks)

  if are_nested_unless_loose(slots) { nested_slots_mean_nested_marks(slots, marks) }
  if pairs_nest_unless_loose(marks) { nested_marks_mean_nested_slots(slots, marks) }
}

spec fn slots_ascend(slots: [Slot]) -> Bool {
  every j in 0..slots.size {
    every i in 0..j { slots[i].span.start < slots[j].span.start }
  }
}

proof fn nested_marks_mean_nested_slots(slots: [Slot], marks: [Mark]) {
  require has_same_pairs(slots, marks), slots_ascend(slots), pairs_nest_unless_loose(marks)

  claim are_nested_unless_loose(slots)

  links_are_marked(slots, marks)
}

proof fn links_are_marked(slots: [Slot], marks: [Mark]) {
  require has_same_pairs(slots, marks)

  claim every slot in slots {
    if slot.closer is some(closer) {
      if slot.is_loose {
        marks.has(:loose_pair(slot.span, slots[closer].span))
      } else {
        marks.has(:pair(slot.span, slots[closer].span))
      }
    }
  }
}

proof fn nested_slots_mean_nested_marks(slots: [Slot], marks: [Mark]) {
  require has_same_spans(slots, marks), has_same_pairs(slots, marks)
  require is_ascending(slots.map(slot => slot.span)),
    slots_ascend(slots),
    are_nested_unless_loose(slots)

  claim pairs_nest_unless_loose(marks)

  prove every at, mark in marks {
    if mark is :pair(opener, closer) | :loose_pair(opener, closer) {
      is_linked(slots, opener, closer, mark is :loose_pair(_, _))
    }
  } by {
    pair_is_among(slots.map(slot => slot.span), marks, at)
  }
}

spec fn place_of(slots: [Slot], span: Span) -> Int {
  slots.find_where(slot => slot.span == span) else -1
}

spec fn is_linked(slots: [Slot], opener: Span, closer: Span, is_loose: Bool) -> Bool {
  from = place_of(slots, opener)
  to = place_of(slots, closer)
  0 <= from < slots.size
    and 0 <= to < slots.size
    and from != to
    and slots[from].span == opener
    and slots[to].span == closer
    and slots[from].closer == to
    and slots[from].is_loose == is_loose
}

proof fn links_are_apart(slots: [Slot], marks: [Mark]) {
  spec sorted = slots.map(slot => slot.span)

  require has_same_spans(slots, marks), has_same_pairs(slots, marks), is_ascending(sorted)

  claim are_paired(slots)

  links_are_marked(slots, marks)
  prove every at, mark in marks {
    if mark is :pair(opener, closer) | :loose_pair(opener, closer) {
      opener != closer and every earlier in 0..at {
        if marks[earlier] is :pair(a, b) | :loose_pair(a, b) {
          a != closer and b != closer and b != opener
        }
      }
    }
  } by {
    pair_is_among(sorted, marks, at)
  }
}
