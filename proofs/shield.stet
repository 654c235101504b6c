// Why restoring an untouched text gives the original.
part of shield

// Each piece of an untouched text is either the next token, or unmarked text that has no key in it.
proof fn next_piece(source: [u8], slots: [Slot], issued: Tokens, index: Int, at: Int) {
  spec rest = shielded_from(source, slots, issued, index, at)
  spec size = tokens.first_piece_size(rest)

  require marks.are_apart(slots, source.size), issued.avoids(source)
  require is_in_gap(source, slots, index, at), rest.size > 0

  claim if at == gap_end(source, slots, index) {
    index < slots.size
      and rest[..size] == issued.spelling(index)
      and issued.is_token(rest[..size], index)
      and rest[size..] == shielded_from(source, slots, issued, index + 1, slots[index].span.end)
  } else {
    at + size <= gap_end(source, slots, index)
      and rest[..size] == source[at..at + size]
      and issued.avoids(rest[..size])
      and rest[size..] == shielded_from(source, slots, issued, index, at + size)
  }

  end = gap_end(source, slots, index)
  if at == end {
    after = shielded_from(source, slots, issued, index + 1, slots[index].span.end)
    prove rest == issued.spelling(index) + after
    tokens.spelling_is_squeezed(issued, index)
  } else {
    tokens.avoids_every_part(issued, source, at, at + size)
  }
}

// The text runs from offset `at` of the original up to `end`, and has the issued tokens from
// `index` on.
proof fn untouched_is_read(shielded: Shielded, issued: Tokens, index: Int, at: Int, end: Int) {
  spec source = shielded.source.bytes[..end]
  spec slots = shielded.slots[..issued.end]
  spec rest = shielded_from(source, slots, issued, index, at)
  spec pieces = pieces_of(rest)

  require 0 <= end <= shielded.source.size, issued.start <= index, issued.end <= shielded.slots.size
  require marks.are_apart(slots, end), issued.avoids(source), is_in_gap(source, slots, index, at)
  decreases end - at

  claim shielded.restored_form(issued, pieces) == source[at..]
  claim order_in(issued, pieces) == range_list(index, issued.end)
  claim shielded.repairs_in(issued, pieces).is_empty()
  claim not pieces.any(piece => issued.is_stray(piece))

  if rest.size > 0 {
    size = tokens.first_piece_size(rest)
    next_piece(source, slots, issued, index, at)
    if at == gap_end(source, slots, index) {
      untouched_is_read(shielded, issued, index + 1, slots[index].span.end, end)
    } else {
      tokens.keyless_is_ordinary(issued, rest[..size])
      untouched_is_read(shielded, issued, index, at + size, end)
    }
  }
}

proof fn untouched_is_sound(shielded: Shielded) {
  spec issued = shielded.tokens
  spec pieces = pieces_of(shielded.text)

  claim shielded.restored_form(issued, pieces) == shielded.source
  claim problems.is_sound(shielded.slots, order_in(issued, pieces))
  claim shielded.repairs_in(issued, pieces).is_empty()
  claim not pieces.any(piece => issued.is_stray(piece))

  untouched_is_read(shielded, issued, 0, 0, shielded.source.size)
  unmoved_is_sound(shielded.slots, order_in(issued, pieces))
}

spec fn is_unmoved(order: [Size]) -> Bool {
  every at, index in order { index == at }
}

proof fn unmoved_is_sound(slots: [Slot], order: [Size]) {
  require marks.are_nested_unless_loose(slots), is_unmoved(order), order.size == slots.size

  claim problems.has_each_once(slots, order)
  claim problems.opens_first(slots, order) and problems.nests_unless_loose(slots, order)
}

proof fn one_more_piece(
  shielded: Shielded,
  issued: Tokens,
  done: [[u8]],
  earlier: [Problem],
  piece: [u8],
  found: [Problem],
) {
  spec start = shielded.restored_form(issued, done).size

  require shielded.reports_strays(issued, done, earlier), reports_stray(issued, piece, start, found)

  claim shielded.reports_strays(issued, done + [piece], earlier + found)
}

proof fn strays_stay_reported(
  shielded: Shielded,
  issued: Tokens,
  pieces: [[u8]],
  before: [Problem],
  found: [Problem],
  after: [Problem],
) {
  require shielded.reports_strays(issued, pieces, found)

  claim shielded.reports_strays(issued, pieces, before + found + after)
}
