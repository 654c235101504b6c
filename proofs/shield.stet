// Why restoring an untouched text gives the original.
part of shield

// The offset `at` is in the unmarked text that leads up to slot `index`, or that follows the last.
spec fn is_in_gap(source: [u8], slots: [Slot], index: Int, at: Int) -> Bool {
  0 <= index <= slots.size and 0 <= at <= gap_end(source, slots, index) <= source.size
}

// The shielded form of the source from offset `at` on, where `index` is the next slot.
spec fn shielded_from(source: [u8], slots: [Slot], issued: Tokens, index: Int, at: Int) -> [u8] {
  decreases slots.size - index

  if not is_in_gap(source, slots, index, at) { return [] }
  if index == slots.size { return source[at..] }
  span = slots[index].span
  source[at..span.start]
    + issued.spelling(index)
    + shielded_from(source, slots, issued, index + 1, span.end)
}

// Each piece of an untouched text is either the next token, or unmarked text that has no key in it.
proof fn next_piece(shielded: Shielded, index: Int, at: Int, size: Int) {
  spec source = shielded.source.bytes
  spec slots = shielded.slots
  spec issued = shielded.tokens
  spec rest = shielded_from(source, slots, issued, index, at)

  require is_in_gap(source, slots, index, at), tokens.is_first_piece(rest, size)

  claim if at == gap_end(source, slots, index) {
    index < slots.size
      and rest[..size] == issued.spelling(index)
      and issued.is_token(rest[..size], index)
      and rest[size..] == shielded_from(source, slots, issued, index + 1, slots[index].span.end)
  } else {
    at + size <= gap_end(source, slots, index)
      and rest[..size] == source[at..at + size]
      and issued.avoids(rest[..size])
      and rest[size..] == shielded_from(source, slots, issued, index, at + size)
  }

  end = gap_end(source, slots, index)
  if at == end {
    after = shielded_from(source, slots, issued, index + 1, slots[index].span.end)
    prove rest == issued.spelling(index) + after
    tokens.spelling_is_squeezed(issued, index)
  } else {
    tokens.avoids_every_part(issued, source, at, at + size)
  }
}

spec fn is_unmoved(order: [Size]) -> Bool {
  every at, index in order { index == at }
}

proof fn unmoved_is_sound(slots: [Slot], order: [Size]) {
  require marks.are_nested(slots), is_unmoved(order), order.size == slots.size

  claim problems.has_each_once(slots, order)
  claim problems.opens_first(slots, order) and problems.nests(slots, order)
}

proof fn one_more_piece(
  shielded: Shielded,
  done: [[u8]],
  earlier: [Problem],
  piece: [u8],
  found: [Problem],
) {
  spec start = shielded.restored_form(done).size

  require shielded.reports_strays(done, earlier),
    reports_stray(shielded.tokens, piece, start, found)

  claim shielded.reports_strays(done + [piece], earlier + found)
}

proof fn strays_stay_reported(
  shielded: Shielded,
  pieces: [[u8]],
  before: [Problem],
  found: [Problem],
  after: [Problem],
) {
  require shielded.reports_strays(pieces, found)

  claim shielded.reports_strays(pieces, before + found + after)
}
