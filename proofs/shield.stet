// Why restoring an untouched text gives the original.
part of shield

// Each piece of an untouched text is either the next token, or unmarked text that has no key in it.
proof fn next_piece(source: [u8], slots: [Slot], own: Tokens, index: Int, at: Int) {
  spec rest = shielded_from(source, slots, own, index, at)
  spec size = tokens.first_piece_size(rest)

  require marks.are_apart(slots, source.size), own.avoids(source)
  require is_in_gap(source, slots, index, at), rest.size > 0

  claim if at == gap_end(source, slots, index) {
    index < slots.size
      and rest[..size] == own.spelling(index)
      and own.is_token(rest[..size], index)
      and rest[size..] == shielded_from(source, slots, own, index + 1, slots[index].span.end)
  } else {
    at + size <= gap_end(source, slots, index)
      and rest[..size] == source[at..at + size]
      and own.avoids(rest[..size])
      and rest[size..] == shielded_from(source, slots, own, index, at + size)
  }

  end = gap_end(source, slots, index)
  if at == end {
    after = shielded_from(source, slots, own, index + 1, slots[index].span.end)
    prove rest == own.spelling(index) + after
    tokens.spelling_is_squeezed(own, index)
  } else {
    tokens.avoids_every_part(own, source, at, at + size)
  }
}

// The text runs from offset `at` of the original up to `end`, and has the tokens of `own` from
// `index` on.
proof fn untouched_is_read(shielded: Shielded, own: Tokens, index: Int, at: Int, end: Int) {
  spec source = shielded.source.bytes[..end]
  spec slots = shielded.slots[..own.end]
  spec rest = shielded_from(source, slots, own, index, at)
  spec pieces = pieces_of(rest)

  require 0 <= end <= shielded.source.size, own.start <= index, own.end <= shielded.slots.size
  require marks.are_apart(slots, end), own.avoids(source), is_in_gap(source, slots, index, at)
  decreases end - at

  claim shielded.restored_form(own, pieces) == source[at..]
  claim order_in(own, pieces) == range_list(index, own.end)
  claim shielded.repairs_in(own, pieces).is_empty()
  claim not pieces.any(piece => own.is_stray(piece))

  if rest.size > 0 {
    size = tokens.first_piece_size(rest)
    next_piece(source, slots, own, index, at)
    if at == gap_end(source, slots, index) {
      untouched_is_read(shielded, own, index + 1, slots[index].span.end, end)
    } else {
      tokens.keyless_is_ordinary(own, rest[..size])
      untouched_is_read(shielded, own, index, at + size, end)
    }
  }
}

proof fn untouched_is_sound(shielded: Shielded) {
  spec all_tokens = shielded.tokens
  spec pieces = pieces_of(shielded.text)

  claim shielded.restored_form(all_tokens, pieces) == shielded.source
  claim problems.is_sound(shielded.slots, order_in(all_tokens, pieces))
  claim shielded.repairs_in(all_tokens, pieces).is_empty()
  claim not pieces.any(piece => all_tokens.is_stray(piece))

  untouched_is_read(shielded, all_tokens, 0, 0, shielded.source.size)
  unmoved_is_sound(shielded.slots, order_in(all_tokens, pieces))
}

spec fn is_unmoved(order: [Size]) -> Bool {
  every at, index in order { index == at }
}

proof fn unmoved_is_sound(slots: [Slot], order: [Size]) {
  require marks.are_nested_unless_loose(slots), is_unmoved(order), order.size == slots.size

  claim problems.has_each_once(slots, order)
  claim problems.opens_first(slots, order) and problems.nests_unless_loose(slots, order)
}

proof fn one_more_piece(
  shielded: Shielded,
  own: Tokens,
  done: [[u8]],
  earlier: [Problem],
  piece: [u8],
  found: [Problem],
) {
  spec start = shielded.restored_form(own, done).size

  require shielded.reports_strays(own, done, earlier), reports_stray(own, piece, start, found)

  claim shielded.reports_strays(own, done + [piece], earlier + found)
}

proof fn strays_stay_reported(
  shielded: Shielded,
  own: Tokens,
  pieces: [[u8]],
  before: [Problem],
  found: [Problem],
) {
  require shielded.reports_strays(own, pieces, found)

  claim shielded.reports_strays(own, pieces, before + found)
}
