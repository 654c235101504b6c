// Sends a long text in parts.
part of shield

// A stretch of a shielded text that's sent by itself. It has the whole text's tokens.
pub type Part {
  pub readonly text: Text,
  pub readonly range: Span,  // The bytes of the original that it stands for.
  first_slot: Size,
  end_slot: Size,
}

// A shielded text and its parts. The two stay together, so a part can't be used with another text.
pub type Split {
  pub readonly shielded: Shielded,
  pub readonly parts: List<Part>,
  openers: List<Size?>,
}
  claim marks.are_openers(@openers, @shielded.slots)
  claim @shielded.is_split_into(@parts)
  claim every part in @parts { not is_only_blanks(part.text) }

pub data Joined { text: Text, fallbacks: List<Fallback> }

// A part that appears in its original words. It's either unanswered, or it has problems.
pub data Fallback { index: Size, is_unanswered: Bool, problems: List<Problem> }

// `smallest` is the lowest limit that this text can be split at.
pub data LimitTooSmall { limit: Int, smallest: Size }

LimitTooSmall is Shown {
  fn text(self) -> Text {
    "the limit is {@limit}, but this text needs at least {@smallest}"
  }
}

pub data WrongReplyCount { parts: Size, replies: Size }

WrongReplyCount is Shown {
  fn text(self) -> Text {
    "got {@replies.with_noun("reply", "replies")} for {@parts.with_noun("part", "parts")}"
  }
}

// Cuts the text into parts of at most `limit` bytes, at the ends of sentences where it can. The
// same text, marks and limit always give the same parts.
pub fn Shielded.split(take self, limit: Int) -> Split fails LimitTooSmall {
  claim never panics
  claim terminates
  claim succeeds == (old self).can_split_at(limit)
  claim if succeeds { identical(result.shielded, old self) }
  claim if succeeds {
    every part in result.parts { is_sendable(part.text, limit) }
  }

  // Nothing that needs rewriting is left unsent.
  claim if succeeds {
    result.shielded.has_prose_in(result.parts, result.shielded.source.size)
  }

  smallest = @smallest_limit()
  if limit < smallest { fail LimitTooSmall { limit, smallest } }

  openers = marks.openers_of(@slots)
  var parts = List<Part>(), start = Place {}
  while start.sent < @text.size {
    invariant @is_place(start) and @is_split_into(parts) and @has_prose_in(parts, start.original)
    invariant every part in parts {
      is_sendable(part.text, limit)
        and part.range.end <= start.original
        and part.end_slot <= start.slot
    }

    decreases @text.size - start.sent

    if blanks.has(@text[start.sent]) {
      start = @step(start)
      continue
    }

    end = @end_of_stretch(openers, start, limit)
    if @has_prose(start, end) { parts.push(@part_between(start, end)) }
    start = end
  }

  Split { shielded: self, parts, openers }
}

fn Shielded.part_between(self, start: Place, end: Place) -> Part {
  proved require @is_place(start) and @is_place(end) and is_before(start, end)

  claim @has_part(result)

  Part {
    text: @text[start.sent..end.sent],
    range: Span { start: start.original, end: end.original },
    first_slot: start.slot,
    end_slot: end.slot,
  }
}

// Restores the reply to `parts[index]`, as `restore` does a whole one. Another part's token counts
// as invented. Spans are places in the whole original, and offsets count in this part's text.
pub fn Split.check(self, index: Int, reply: Str) -> Restored {
  spec sent = @parts[index]
  spec own = @shielded.tokens_of(sent)
  spec pieces = pieces_of(reply)

  require 0 <= index < @parts.size

  claim never panics
  claim terminates

  // Each of the part's own tokens is replaced by its span, and nothing else is changed.
  claim result.text == @shielded.restored_form(own, pieces)
  claim result.repaired == @shielded.repairs_in(own, pieces)
  claim @shielded.reports_strays(own, pieces, result.problems)
  claim result.problems.is_empty() == @shielded.passes(sent, reply)
  claim if reply == sent.text {
    result.text == @shielded.original(sent.range)
      and result.problems.is_empty()
      and result.repaired.is_empty()
  }

  part = @parts[index]
  Swapped { text, order, strays, repaired } =
    take @shielded.swap_back(@shielded.tokens_of(part), reply)
  misplaced = in_context.audit(@shielded.slots, @openers, part.first_slot, part.end_slot, order)
  proof untouched_part_passes(@shielded, part)
  proof strays_stay_reported(@shielded, own, pieces, misplaced, strays)
  Restored { text, problems: misplaced + strays, repaired }
}

// Returns the part's own tokens. They read the rest of the text's as invented.
fn Shielded.tokens_of(self, part: Part) -> Tokens {
  require part.first_slot <= part.end_slot <= @slots.size

  claim never panics

  @tokens.only(part.first_slot, part.end_slot)
}

// Puts the whole text together from a reply, or none, for each part. A part falls back to its
// original words if its reply has any problem, is absent, empty or all blanks, or has lost all the
// part's words.
pub fn Split.join(self, replies: [Text?]) -> Joined fails WrongReplyCount {
  claim never panics
  claim terminates
  claim succeeds == (replies.size == @parts.size)
  claim if succeeds { result.text == @joined_form(replies) }

  // Whatever the replies, that text has each span once, and its pairs open first and nest.
  claim if succeeds { problems.is_sound(@shielded.slots, @joined_order(replies)) }

  // Whether a part is kept depends only on its own reply.
  claim if succeeds {
    result.fallbacks.map(fallback => fallback.index)
      == in_context.indexes(0, @parts.size).filter(index => not @keeps(index, replies[index]))
  }

  claim if succeeds {
    every fallback in result.fallbacks { @is_explained(fallback, replies) }
  }

  if replies.size != @parts.size {
    fail WrongReplyCount { parts: @parts.size, replies: replies.size }
  }

  // The original is copied from `done` on, so a part that falls back only has to be passed over.
  var text = "", done = 0, fallbacks = List<Fallback>()
  for index, part in @parts {
    invariant done <= @range_end(index) and @shielded.source.is_boundary(done)
    invariant text.bytes + @shielded.source.bytes[done..@range_end(index)]
      == @joined_through(replies, index)

    match take @fate_of(index, replies[index]) {
      :kept(restored) => {
        text.add(@shielded.source[done..part.range.start])
        text.add(restored)
        done = part.range.end
      }
      :unanswered => fallbacks.push(Fallback { index, is_unanswered: true, problems: [] })
      :damaged(found) => fallbacks.push(Fallback { index, is_unanswered: false, problems: found })
    }
  }

  text.add(@shielded.source[done..])
  proof joined_is_sound(self, replies, @parts.size)
  Joined { text, fallbacks }
}

// What becomes of a part when the replies are joined.
type Fate =
  | kept(Text)              // Its restored reply takes its place.
  | unanswered              // Its reply is absent or only blanks, or has lost all the part's words.
  | damaged(List<Problem>)  // Its reply has these problems.

fn Split.fate_of(self, index: Size, reply: Text?) -> Fate {
  proved require index < @parts.size

  claim (result is :kept(_)) == @keeps(index, reply)
  claim (result is :damaged(_)) == @is_damaged(index, reply)
  claim if result is :damaged(found) { not found.is_empty() }
  claim if result is :kept(restored) and reply is some(text) {
    restored == @shielded.restored_form(@shielded.tokens_of(@parts[index]), pieces_of(text))
  }

  // The order matters. A blank reply isn't blamed for its missing tokens, but any other is, even if
  // it has no words.
  text = reply else return :unanswered
  if text.bytes.skip(0, blanks) == text.size { return :unanswered }

  checked = @check(index, text)
  if not checked.problems.is_empty() { return :damaged(checked.problems) }
  if @lost_all_words(@parts[index], text) { return :unanswered }
  :kept(checked.text)
}

fn Split.lost_all_words(self, part: Part, reply: Str) -> Bool {
  not @shielded.tokens.has_words(reply) and @shielded.tokens.has_words(part.text)
}

// The claims are written in terms of these definitions.

// The parts are in order, and don't overlap.
spec fn Shielded.is_split_into(self, parts: [Part]) -> Bool {
  every index, part in parts {
    @has_part(part)
      and if index > 0 {
        parts[index - 1].range.end <= part.range.start
          and parts[index - 1].end_slot <= part.first_slot
      }
  }
}

// The part's text is the stretch of the shielded text that stands for its range.
spec fn Shielded.has_part(self, part: Part) -> Bool {
  opaque

  @is_between_spans(part.first_slot, part.range.start)
    and @is_between_spans(part.end_slot, part.range.end)
    and part.first_slot <= part.end_slot
    and part.range.start < part.range.end
    and part.text.bytes + shielded_from(@source, @slots, @tokens, part.end_slot, part.range.end)
      == shielded_from(@source, @slots, @tokens, part.first_slot, part.range.start)
}

// With this reply for the part, and the rest untouched, every token would be there once and every
// pair would nest. And the reply has no other part's token, and nothing invented or garbled.
spec fn Shielded.passes(self, part: Part, reply: [u8]) -> Bool {
  require part.first_slot <= part.end_slot <= @slots.size

  own = @tokens_of(part)
  order = order_in(own, pieces_of(reply))
  problems.is_sound(
    @slots,
    in_context.whole_order(@slots.size, part.first_slot, part.end_slot, order),
  ) and not pieces_of(reply).any(piece => own.is_stray(piece))
}

spec fn is_only_blanks(text: [u8]) -> Bool {
  every byte in text { is_blank(byte) }
}

spec fn Split.keeps(self, index: Int, reply: Text?) -> Bool {
  opaque

  require 0 <= index < @parts.size

  all_tokens = @shielded.tokens
  reply is some(text)
    and not is_only_blanks(text)
    and @shielded.passes(@parts[index], text)
    and if all_tokens.is_only_tokens_and_spaces(text) {
      all_tokens.is_only_tokens_and_spaces(@parts[index].text)
    }
}

spec fn Split.is_explained(self, fallback: Fallback, replies: [Text?]) -> Bool {
  require replies.size == @parts.size

  fallback.index < replies.size
    and fallback.is_unanswered == not @is_damaged(fallback.index, replies[fallback.index])
    and fallback.is_unanswered == fallback.problems.is_empty()
}

// The reply isn't absent or blank, and it has a problem.
spec fn Split.is_damaged(self, index: Int, reply: Text?) -> Bool {
  require 0 <= index < @parts.size

  reply is some(text) and not is_only_blanks(text) and not @shielded.passes(@parts[index], text)
}

// The original, with each kept part swapped for its restored reply.
spec fn Split.joined_form(self, replies: [Text?]) -> [u8] {
  require replies.size == @parts.size

  @joined_through(replies, @parts.size) + @shielded.source.bytes[@range_end(@parts.size)..]
}

// The same, up to the end of the first `count` parts.
spec fn Split.joined_through(self, replies: [Text?], count: Int) -> [u8] {
  require replies.size == @parts.size, 0 <= count <= @parts.size
  decreases count

  if count == 0 { return [] }
  index = count - 1
  part = @parts[index]
  source = @shielded.source.bytes
  @joined_through(replies, index)
    + source[@range_end(index)..part.range.start]
    + if @keeps(index, replies[index]) and replies[index] is some(reply) {
      @shielded.restored_form(@shielded.tokens_of(part), pieces_of(reply))
    } else {
      source[part.range.start..part.range.end]
    }
}

// The slot's index for each span in `joined_form`, in their order there.
spec fn Split.joined_order(self, replies: [Text?]) -> [Size] {
  require replies.size == @parts.size

  @order_through(replies, @parts.size)
    + in_context.indexes(@slot_end(@parts.size), @shielded.slots.size)
}

spec fn Split.order_through(self, replies: [Text?], count: Int) -> [Size] {
  require replies.size == @parts.size, 0 <= count <= @parts.size
  decreases count

  if count == 0 { return [] }
  index = count - 1
  @order_through(replies, index)
    + in_context.indexes(@slot_end(index), @parts[index].first_slot)
    + @order_of_part(index, replies[index])
}

spec fn Split.order_of_part(self, index: Int, reply: Text?) -> [Size] {
  require 0 <= index < @parts.size

  part = @parts[index]
  if @keeps(index, reply) and reply is some(text) {
    order_in(@shielded.tokens_of(part), pieces_of(text))
  } else {
    in_context.indexes(part.first_slot, part.end_slot)
  }
}

spec fn Split.slot_end(self, count: Int) -> Size {
  if 0 < count <= @parts.size { @parts[count - 1].end_slot } else { 0 }
}

// Where the first `count` parts end in the original.
spec fn Split.range_end(self, count: Int) -> Int {
  if 0 < count <= @parts.size { @parts[count - 1].range.end } else { 0 }
}

spec fn is_sendable(text: [u8], limit: Int) -> Bool {
  1 <= text.size <= limit and not is_blank(text[0]) and not is_blank(text[text.size - 1])
}

// All the prose before offset `end` of the original is in one of the parts.
spec fn Shielded.has_prose_in(self, parts: [Part], end: Int) -> Bool {
  every at in 0..end {
    if @is_prose(at) {
      any part in parts { part.range.start <= at < part.range.end }
    }
  }
}
