// Swaps fragile parts of a text for tokens before an outside process rewrites it, and restores them
// afterward.

pub module

part cuts, parts, proofs/cuts, proofs/parts, proofs/shield, proofs/replies

import ./accents { is_accent }
import ./in_context
import ./marks { Slot, gap_end }
import ./patterns
import ./problems
import ./tokens { Reading, Tokens, piece_size, pieces_of }
import ./widths

pub type Span = marks.Span
pub type Mark = marks.Mark
pub type MarkError = marks.MarkError
pub type Pattern = patterns.Pattern
pub type Problem = problems.Problem

// A text whose marked spans have been swapped for tokens. Send `text` to the outside process, and
// pass its reply to `restore`.
pub type Shielded {
  pub readonly text: Text,
  source: Text,
  slots: List<Slot>,
  tokens: Tokens,  // All the text's tokens, one for each slot. `tokens_of` gives just a part's.
}
  claim @tokens.start == 0 and @tokens.end == @slots.size and @tokens.avoids(@source)
  claim @tokens.avoids(marks.unmarked_form(@source, @slots))
  claim marks.are_apart(@slots, @source.size) and marks.are_nested_unless_loose(@slots)
  claim marks.are_whole(@slots, @source)
    and marks.closers_exist(@slots)
    and marks.are_paired(@slots)
  claim @text == shielded_from(@source, @slots, @tokens, 0, 0)

// The text can be trusted only if there are no problems.
pub data Restored {
  text: Text,
  problems: List<Problem>,
  // The spans whose tokens had their case, width or spacing changed, which does no harm.
  repaired: List<Span>,
}

// Returns marks for `protect`. It searches from left to right, takes the longest match at each
// place, and doesn't look inside a match.
pub fn find_marks(source: Str, wanted: [Pattern]) -> List<Mark> { patterns.find(source, wanted) }

// Swaps each marked span for a token. The same text and marks always get the same tokens.
pub fn protect(source: Str, marked: [Mark]) -> Shielded fails MarkError {
  claim never panics
  claim terminates
  claim succeeds == marks.are_good(source, marked)
  claim if fails error { marks.is_fault_of(source, marked, error) }
  claim if succeeds { result.source == source }

  // It hides and pairs just what was marked.
  claim if succeeds {
    marks.has_same_spans(result.slots, marked) and marks.has_same_pairs(result.slots, marked)
  }

  slots = marks.arrange(source, marked)

  // Where a token is dropped or moved, the text on its two sides meets, and could spell another.
  all_tokens = Tokens([source, marks.unmarked(source, slots)], slots.size)

  var text = "", done = 0
  for index, slot in slots {
    invariant text.bytes + shielded_from(source, slots, all_tokens, index, done)
      == shielded_from(source, slots, all_tokens, 0, 0)

    text.add(source[done..slot.span.start])
    text.add(all_tokens.spell(index))
    done = slot.span.end
  }

  text.add(source[done..])
  Shielded { text, source, slots, tokens: all_tokens }
}

// Puts the spans back in place of their tokens, and reports what's wrong with those.
pub fn Shielded.restore(self, reply: Str) -> Restored {
  spec pieces = pieces_of(reply)
  spec came_back = order_in(@tokens, pieces)

  claim never panics
  claim terminates

  // Each token is replaced by its own span, and nothing else is changed.
  claim result.text == @restored_form(@tokens, pieces)

  claim problems.reports_miscounts(@slots, came_back, result.problems)
  claim problems.reports_early_closers(@slots, came_back, result.problems)
  claim problems.reports_crossing(@slots, came_back, result.problems)
  claim @reports_strays(@tokens, pieces, result.problems)
  claim result.repaired == @repairs_in(@tokens, pieces)

  // A span is never blamed for something that didn't happen to it.
  claim every problem in result.problems {
    problem is :invented(_, _) | :garbled(_) or problems.is_real(@slots, came_back, problem)
  }

  // Nothing harmful goes unreported, and nothing harmless is reported.
  claim result.problems.is_empty()
    == (problems.is_sound(@slots, came_back) and not pieces.any(piece => @tokens.is_stray(piece)))

  // Shielding and immediately restoring gives the original exactly, with nothing to report.
  claim if reply == @text {
    result.text == @source and result.problems.is_empty() and result.repaired.is_empty()
  }

  Swapped { text, order, strays, repaired } = take @swap_back(@tokens, reply)
  proof if reply == @text { untouched_is_sound(self) }
  misplaced = problems.audit(@slots, order)
  proof strays_stay_reported(self, @tokens, pieces, misplaced, strays)
  Restored { text, problems: misplaced + strays, repaired }
}

// A reply whose tokens have been swapped for their spans. `order` has the slot's index for each.
data Swapped { text: Text, order: List<Size>, strays: List<Problem>, repaired: List<Span> }

// `own` is the tokens that this reply should have: all the text's for `restore`, and just the
// part's for `check`. Any other token is reported as invented, and is left as it came.
fn Shielded.swap_back(self, own: Tokens, reply: Str) -> Swapped {
  spec pieces = pieces_of(reply)

  proved require own.end <= @slots.size

  claim result.text == @restored_form(own, pieces) and result.order == order_in(own, pieces)
  claim result.repaired == @repairs_in(own, pieces)
  claim @reports_strays(own, pieces, result.strays)
  claim every stray in result.strays { stray is :invented(_, _) | :garbled(_) }
  claim result.strays.is_empty() == not pieces.any(piece => own.is_stray(piece))

  var text = "", order = List<Size>(), strays = List<Problem>(), repaired = List<Span>()
  var rest = reply
  spec var done: [[u8]] = []
  while not rest.is_empty() {
    invariant done + pieces_of(rest) == pieces
    invariant text == @restored_form(own, done) and order == order_in(own, done)
    invariant repaired == @repairs_in(own, done)
    invariant @reports_strays(own, done, strays)
    invariant every stray in strays { stray is :invented(_, _) | :garbled(_) }
    invariant strays.is_empty() == not done.any(piece => own.is_stray(piece))

    proof tokens.piece_is_whole(rest)
    piece = rest[..piece_size(rest)]
    rest = rest[piece.size..]
    reading = own.read(piece)
    if reading is :own(index) {
      proof one_more_piece(self, own, done, strays, piece, [])
      span = @slots[index].span
      order.push(index)
      if piece != own.spell(index) { repaired.push(span) }
      text.add(@original(span))
    } else {
      found = strays_in(own, piece, reading, text.size)
      proof one_more_piece(self, own, done, strays, piece, found)
      if not found.is_empty() { strays.append(found) }
      text.add(piece)
    }

    spec done = done + [piece.bytes]
  }

  Swapped { text, order, strays, repaired }
}

// Returns what's wrong with one piece, which goes at offset `start` of the restored text.
inline fn strays_in(own: Tokens, piece: Str, reading: Reading, start: Size) -> List<Problem> {
  proved require reading == own.read(piece)

  claim reports_stray(own, piece, start, result)
  claim every stray in result { stray is :invented(_, _) | :garbled(_) }
  claim result.is_empty() == not own.is_stray(piece)
  claim if own.avoids(piece) { result.is_empty() }

  match reading {
    :own(_) => []
    :invented => [:invented(start, piece)]
    :garbled => {
      [Problem.garbled(start)] + own.later_keys(piece).map(at => Problem.garbled(start + at))
    }
    :ordinary => own.loose_keys(piece).map(at => Problem.garbled(start + at))
  }
}

// Returns what the original text has at one of its marked spans.
pub fn Shielded.original(self, span: Span) -> Str { @source[span.start..span.end] }

// Says what's wrong in a sentence that quotes the spans. The problem has to be from this text.
pub fn Shielded.describe(self, problem: Problem) -> Text {
  match problem {
    :missing(span) => "{@quote(span)} is missing"
    :repeated(span, count) => "{@quote(span)} came back {count} times"
    :closer_first(opener, closer) => "{@quote(closer)} came back before {@quote(opener)}"
    :crossed(outer, inner) => "{@quote(outer)} now closes while {@quote(inner)} is open"
    // `check` reports every token but the part's own as invented, even one that the text has.
    :invented(at, token) if @has_token(token) => {
      "the token {token} at byte {at} of the result belongs elsewhere in the text"
    }
    :invented(at, token) => "the token {token} at byte {at} of the result was never given out"
    :garbled(at) => "the token at byte {at} of the result can't be read"
  }
}

// Whether it's one of the whole text's tokens, in any case, width or spacing.
fn Shielded.has_token(self, token: Str) -> Bool { @tokens.read(token) is :own(_) }

fn Shielded.quote(self, span: Span) -> Text { "\"{@original(span)}\" (bytes {span})" }

// The claims are written in terms of these definitions.

// The shielded form of the source from offset `at` on, where `index` is the next slot.
spec fn shielded_from(source: [u8], slots: [Slot], own: Tokens, index: Int, at: Int) -> [u8] {
  decreases slots.size - index

  if not is_in_gap(source, slots, index, at) { return [] }
  if index == slots.size { return source[at..] }
  span = slots[index].span
  source[at..span.start]
    + own.spelling(index)
    + shielded_from(source, slots, own, index + 1, span.end)
}

// The offset `at` is in the unmarked text that leads up to slot `index`, or that follows the last.
spec fn is_in_gap(source: [u8], slots: [Slot], index: Int, at: Int) -> Bool {
  0 <= index <= slots.size and 0 <= at <= gap_end(source, slots, index) <= source.size
}

// The slot's index for each token among the pieces, in their order.
spec fn order_in(own: Tokens, pieces: [[u8]]) -> [Size] {
  claim every index in result { own.start <= index < own.end }

  pieces.flat_map(piece => if own.index_in(piece) is some(index) { [index] } else { [] })
}

spec fn Shielded.restored_form(self, own: Tokens, pieces: [[u8]]) -> [u8] {
  pieces.flat_map(piece => if own.index_in(piece) is some(index) { @hidden(index) } else { piece })
}

spec fn Shielded.repairs_in(self, own: Tokens, pieces: [[u8]]) -> [Span] {
  require own.end <= @slots.size

  pieces.flat_map(piece => {
    if own.index_in(piece) is some(index) and piece != own.spelling(index) {
      [@slots[index].span]
    } else {
      []
    }
  })
}

spec fn Shielded.reports_strays(self, own: Tokens, pieces: [[u8]], found: [Problem]) -> Bool {
  every at, piece in pieces {
    reports_stray(own, piece, @restored_form(own, pieces[..at]).size, found)
  }
}

// The piece is at offset `start` of the restored text.
spec fn reports_stray(own: Tokens, piece: [u8], start: Int, found: [Problem]) -> Bool {
  opaque

  if own.is_invented(piece) {
    any problem in found {
      problem is :invented(at, token) and at == start and token == piece
    }
  } else if own.has_form(piece) {
    true
  } else {
    (if own.starts_as_token(piece) { reports_garbled(found, start) })
      and every at in 0..piece.size {
        if own.has_loose_key_at(piece, at) { reports_garbled(found, start + at) }
      }
  }
}

spec fn reports_garbled(found: [Problem], start: Int) -> Bool {
  any problem in found { problem is :garbled(at) and at == start }
}

// What the original text has at this slot.
spec fn Shielded.hidden(self, index: Int) -> [u8] {
  slot = @slots.get(index) else return []
  @source.bytes.slice(slot.span.start, slot.span.end) else []
}
