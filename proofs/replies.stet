// What `restore` does with a rewritten reply, said without reference to how it's cut into pieces.
part of shield

// Wherever a token is, in any case, width or spacing, it comes back as its span.
pub proof fn token_is_restored(
  shielded: Shielded,
  reply: Str,
  before: [u8],
  token: [u8],
  after: [u8],
  index: Size,
) {
  require reply.bytes == before + token + after, shielded.is_whole_token(token, index)

  claim if shielded.restore(reply) returns restored {
    restored.text
      == shielded.restored_form(shielded.tokens, pieces_of(before))
        + shielded.hidden(index)
        + shielded.restored_form(shielded.tokens, pieces_of(after))
  }

  splits_at_token(shielded, before, token, after, index)
}

// A token in any mix of widths comes back as the same span as it would in ASCII, and the prose on
// each side of it is kept byte for byte.
pub proof fn wide_token_is_restored(
  shielded: Shielded,
  reply: Str,
  before: [u8],
  wide: [u8],
  after: [u8],
  ascii: [u8],
  index: Size,
) {
  require shielded.is_whole_token(ascii, index), widths.differ_only_in_width(wide, ascii)
  require reply.bytes == before + wide + after
  require shielded.tokens.avoids(before), shielded.tokens.avoids(after)

  claim if shielded.restore(reply) returns restored {
    restored.text == before + shielded.hidden(index) + after
  }

  tokens.width_is_ignored(shielded.tokens, wide, ascii)
  splits_at_token(shielded, before, wide, after, index)
  prose_is_kept(shielded, before)
  prose_is_kept(shielded, after)
}

// Wherever an invented token is, it's reported.
pub proof fn invented_is_reported(
  shielded: Shielded,
  reply: Str,
  before: [u8],
  token: [u8],
  after: [u8],
) {
  require reply.bytes == before + token + after
  require shielded.tokens.is_invented(token), tokens.ends_with_bracket(token)

  claim if shielded.restore(reply) returns restored {
    any problem in restored.problems { problem is :invented(_, text) and text == token }
  }

  tokens.token_is_a_piece(shielded.tokens, before, token, after)
  prove pieces_of(reply)[pieces_of(before).size] == token
}

// Some prose, and then the token for the slot with this index.
pub spec data Passage { prose: [u8], token: [u8], index: Size }

// Tokens may be moved, dropped and repeated at will, and the prose around them may be anything that
// doesn't have the key. The result is that prose with the spans in it, and what's reported depends
// only on which tokens came back and in what order.
pub proof fn rewrite_is_restored(shielded: Shielded, reply: Str, passages: [Passage], tail: [u8]) {
  spec order = passages.map(passage => passage.index)

  require reply.bytes == joined(passages) + tail,
    shielded.are_sound(passages),
    shielded.tokens.avoids(tail)

  claim if shielded.restore(reply) returns restored {
    restored.text == shielded.filled_in(passages) + tail
      and problems.reports_miscounts(shielded.slots, order, restored.problems)
      and problems.reports_early_closers(shielded.slots, order, restored.problems)
      and problems.reports_crossing(shielded.slots, order, restored.problems)
      and restored.problems.is_empty() == problems.is_sound(shielded.slots, order)
  }

  passages_are_read(shielded, passages, tail)
}

// Any stretch of the unmarked text will do as that prose, even one that a span was cut out of.
pub proof fn own_text_is_prose(shielded: Shielded, start: Int, end: Int) {
  spec unmarked = marks.unmarked_form(shielded.source, shielded.slots)

  require 0 <= start <= end <= unmarked.size

  claim shielded.tokens.avoids(unmarked[start..end])

  tokens.avoids_every_part(shielded.tokens, unmarked, start, end)
}

// If two spans were marked as a pair, even a loose one, and the closer comes back before the opener
// first does, that's reported, whatever else is wrong with the reply.
pub proof fn early_closer_is_reported(
  shielded: Shielded,
  marked: [Mark],
  reply: Str,
  closer_at: Int,
  opener_at: Int,
) {
  spec order = order_in(shielded.tokens, pieces_of(reply))
  spec opener = shielded.slots[order[opener_at]].span
  spec closer = shielded.slots[order[closer_at]].span

  require 0 <= closer_at < opener_at < order.size, not order[..opener_at].has(order[opener_at])
  require marks.has_same_pairs(shielded.slots, marked), marks.are_partners(marked, opener, closer)

  claim if shielded.restore(reply) returns restored {
    restored.problems.has(:closer_first(opener, closer))
  }

  prove order[..opener_at].count_of(order[closer_at])
    > order[..opener_at].count_of(order[opener_at])
}

spec fn joined(passages: [Passage]) -> [u8] {
  passages.flat_map(passage => passage.prose + passage.token)
}

spec fn Shielded.filled_in(self, passages: [Passage]) -> [u8] {
  passages.flat_map(passage => passage.prose + @hidden(passage.index))
}

spec fn Shielded.are_sound(self, passages: [Passage]) -> Bool {
  every passage in passages {
    @tokens.avoids(passage.prose) and @is_whole_token(passage.token, passage.index)
  }
}

// The text runs from the token's [ through its ], and differs from it only in case, width and
// spaces.
spec fn Shielded.is_whole_token(self, text: [u8], index: Size) -> Bool {
  index < @slots.size and @tokens.is_token(text, index) and tokens.ends_with_bracket(text)
}

proof fn splits_at_token(shielded: Shielded, before: [u8], token: [u8], after: [u8], index: Size) {
  spec whole = pieces_of(before + token + after)

  require shielded.is_whole_token(token, index)

  claim whole == pieces_of(before) + [token] + pieces_of(after)
  claim shielded.restored_form(shielded.tokens, whole)
    == shielded.restored_form(shielded.tokens, pieces_of(before))
      + shielded.hidden(index)
      + shielded.restored_form(shielded.tokens, pieces_of(after))
  claim order_in(shielded.tokens, whole)
    == order_in(shielded.tokens, pieces_of(before))
      + [index]
      + order_in(shielded.tokens, pieces_of(after))

  tokens.token_is_a_piece(shielded.tokens, before, token, after)
}

proof fn passages_are_read(shielded: Shielded, passages: [Passage], tail: [u8]) {
  spec pieces = pieces_of(joined(passages) + tail)

  require shielded.are_sound(passages), shielded.tokens.avoids(tail)
  decreases passages.size

  claim shielded.restored_form(shielded.tokens, pieces) == shielded.filled_in(passages) + tail
  claim order_in(shielded.tokens, pieces) == passages.map(passage => passage.index)
  claim not pieces.any(piece => shielded.tokens.is_stray(piece))

  prose_is_kept(shielded, tail)
  if passages.last() is some(last) {
    earlier = passages[..passages.size - 1]
    passages_are_read(shielded, earlier, last.prose)
    splits_at_token(shielded, joined(earlier) + last.prose, last.token, tail, last.index)
  }
}

proof fn prose_is_kept(shielded: Shielded, prose: [u8]) {
  require shielded.tokens.avoids(prose)
  decreases prose.size

  claim shielded.restored_form(shielded.tokens, pieces_of(prose)) == prose
  claim order_in(shielded.tokens, pieces_of(prose)).is_empty()
  claim not pieces_of(prose).any(piece => shielded.tokens.is_stray(piece))

  if prose.size > 0 {
    size = tokens.first_piece_size(prose)
    tokens.avoids_every_part(shielded.tokens, prose, 0, size)
    tokens.avoids_every_part(shielded.tokens, prose, size, prose.size)
    tokens.keyless_is_ordinary(shielded.tokens, prose[..size])
    prose_is_kept(shielded, prose[size..])
  }
}
