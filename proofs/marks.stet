// Why the slots are the caller's marks.
part of marks

// A pair's spans are among the sorted ones, and no earlier pair has its opener.
proof fn pair_is_among(sorted: [Span], marks: [Mark], at: Int) {
  require is_permutation(sorted, spans_of(marks)), is_ascending(sorted), 0 <= at < marks.size

  claim if marks[at] is :pair(opener, closer) {
    sorted.has(opener)
      and sorted.has(closer)
      and every mark in marks[..at] { not (mark is :pair(other, _) and other == opener) }
  }

  :pair(opener, closer) = marks[at] else return
  prove marks == marks[..at] + [marks[at]] + marks[at + 1..]
  prove spans_of(marks) == spans_of(marks[..at]) + [opener, closer] + spans_of(marks[at + 1..])
  permutation_count_of(sorted, spans_of(marks), opener)
  permutation_count_of(sorted, spans_of(marks), closer)
  prove sorted.count_of(opener) <= 1
  prove not spans_of(marks[..at]).has(opener)
}
