// Why joined markup is always whole, and why parts that come back untouched are restored exactly.
part of shield

proof fn joined_is_sound(split: Split, replies: [Text?], count: Int) {
  spec slots = split.shielded.slots

  require replies.size == split.parts.size, 0 <= count <= replies.size
  decreases count

  claim in_context.is_sound_part(
    slots,
    0,
    split.slot_end(count),
    split.order_through(replies, count),
  )

  if count == 0 {
    unmoved_is_sound(slots, in_context.whole_order(slots.size, 0, 0, []))
  } else {
    index = count - 1
    part = split.parts[index]
    joined_is_sound(split, replies, index)
    part_is_sound(split, index, replies[index])
    in_context.sound_parts_add_up(
      slots,
      split.slot_end(index),
      split.order_through(replies, index),
      part.first_slot,
      part.end_slot,
      split.order_of_part(index, replies[index]),
    )
  }
}

proof fn part_is_sound(split: Split, index: Int, reply: Text?) {
  spec slots = split.shielded.slots
  spec part = split.parts[index]
  spec order = split.order_of_part(index, reply)

  require 0 <= index < split.parts.size

  claim in_context.is_sound_part(slots, part.first_slot, part.end_slot, order)

  if not split.keeps(index, reply) {
    unmoved_is_sound(
      slots,
      in_context.whole_order(slots.size, part.first_slot, part.end_slot, order),
    )
  }
}

// A part that has words is never swapped for only spans and spaces. It stays as it was in the
// joined text, and it's listed.
pub proof fn words_are_not_wiped_out(split: Split, replies: [Text?], index: Size) {
  spec all_tokens = split.shielded.tokens

  require replies.size == split.parts.size, index < replies.size
  require not all_tokens.is_only_tokens_and_spaces(split.parts[index].text)
  require replies[index] is some(reply) and all_tokens.is_only_tokens_and_spaces(reply)

  claim not split.keeps(index, replies[index])
  claim if split.join(replies) returns joined {
    joined.fallbacks.map(fallback => fallback.index).has(index)
  }
}

// If each part comes back untouched or not at all, the joined text is the original, and just those
// that didn't come back are listed.
pub proof fn untouched_parts_give_original(split: Split, replies: [Text?]) {
  require split.are_untouched(replies)

  claim if split.join(replies) returns joined {
    joined.text == split.shielded.source
      and joined.fallbacks.map(fallback => fallback.index)
        == in_context.indexes(0, replies.size).filter(index => replies[index] is none)
  }

  untouched_through(split, replies, replies.size)
  prove every index, reply in replies { split.keeps(index, reply) == (reply is not none) } by {
    untouched_part_passes(split.shielded, split.parts[index])
  }
}

spec fn Split.are_untouched(self, replies: [Text?]) -> Bool {
  replies.size == @parts.size and every index, reply in replies {
    if reply is some(text) { text == @parts[index].text }
  }
}

proof fn untouched_through(split: Split, replies: [Text?], count: Int) {
  require split.are_untouched(replies), 0 <= count <= replies.size
  decreases count

  claim split.joined_through(replies, count)
    == split.shielded.source.bytes[..split.range_end(count)]

  if count > 0 {
    untouched_through(split, replies, count - 1)
    untouched_part_passes(split.shielded, split.parts[count - 1])
  }
}

// A stretch of the shielded text is the shielded form of an original that ends where it does.
proof fn stretch_is_shielded(shielded: Shielded, own: Tokens, index: Int, at: Int, end: Int) {
  spec source = shielded.source.bytes
  spec slots = shielded.slots

  require own == shielded.tokens.only(own.start, own.end)
  require is_in_gap(source, slots, index, at), shielded.is_between_spans(own.end, end)
  require index <= own.end, at <= end
  decreases own.end - index

  claim is_in_gap(source[..end], slots[..own.end], index, at)
  claim shielded_from(source, slots, shielded.tokens, index, at)
    == shielded_from(source[..end], slots[..own.end], own, index, at)
      + shielded_from(source, slots, shielded.tokens, own.end, end)

  if index < own.end {
    stretch_is_shielded(shielded, own, index + 1, slots[index].span.end, end)
  }
}

proof fn untouched_part_passes(shielded: Shielded, part: Part) {
  spec own = shielded.tokens_of(part)
  spec pieces = pieces_of(part.text)

  require shielded.has_part(part)

  claim shielded.restored_form(own, pieces) == shielded.original(part.range)
  claim shielded.repairs_in(own, pieces).is_empty() and shielded.passes(part, part.text)

  stretch_is_shielded(shielded, own, part.first_slot, part.range.start, part.range.end)
  prove part.text.bytes == shielded_from(
    shielded.source.bytes[..part.range.end],
    shielded.slots[..own.end],
    own,
    part.first_slot,
    part.range.start,
  )
  tokens.avoids_every_part(shielded.tokens, shielded.source, 0, part.range.end)
  untouched_is_read(shielded, own, part.first_slot, part.range.start, part.range.end)
  unmoved_is_sound(
    shielded.slots,
    in_context.whole_order(
      shielded.slots.size,
      part.first_slot,
      part.end_slot,
      order_in(own, pieces),
    ),
  )
}
