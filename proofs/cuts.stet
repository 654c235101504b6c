// Why a place's three numbers stay in step.
part of shield

// The offset `at` of the original is outside every span, and `index` spans come before it.
spec fn Shielded.is_between_spans(self, index: Int, at: Int) -> Bool {
  is_in_gap(@source, @slots, index, at)
    and (index == 0 or @slots[index - 1].span.end <= at)
    and @source.is_boundary(at)
}

spec fn Shielded.is_place(self, place: Place) -> Bool {
  @is_between_spans(place.slot, place.original)
    and place.sent <= @text.size
    and @text.is_boundary(place.sent)
    and @text.bytes[place.sent..]
      == shielded_from(@source, @slots, @tokens, place.slot, place.original)
}

proof fn char_is_whole(text: Str, at: Int) {
  spec end = at + utf8_width(text[at])

  require 0 <= at < text.size, text.is_boundary(at)

  claim utf8_whole(text, at) and end <= text.size and text.is_boundary(end)
  claim every inside in at + 1..end { not text.is_boundary(inside) and text[inside] >= 128 }

  utf8_part(text, at, text.size)
  utf8_rest(text.bytes[at..])
}

proof fn token_comes_next(shielded: Shielded, place: Place) {
  spec token = shielded.tokens.spelling(place.slot)
  spec rest = shielded.text.bytes[place.sent..]
  spec end = shielded.slots[place.slot].span.end

  require shielded.is_place(place), shielded.is_at_token(place)

  claim token.size <= rest.size and tokens.first_piece_size(rest) == token.size
  claim rest[0] == '[' and rest[token.size - 1] == ']'
  claim token.size == shielded.tokens.spelling(0).size
  claim shielded.text.is_boundary(place.sent + token.size)
  claim rest[token.size..]
    == shielded_from(shielded.source, shielded.slots, shielded.tokens, place.slot + 1, end)

  next_piece(shielded.source, shielded.slots, shielded.tokens, place.slot, place.original)
  tokens.tokens_have_one_width(shielded.tokens, place.slot, 0)
}

proof fn char_comes_next(shielded: Shielded, place: Place) {
  spec source = shielded.source.bytes
  spec size = utf8_width(shielded.text[place.sent])

  require shielded.is_place(place), not shielded.is_at_token(place), place.sent < shielded.text.size

  claim place.original + size <= gap_end(source, shielded.slots, place.slot)
  claim source[place.original] == shielded.text[place.sent]
  claim shielded.is_between_spans(place.slot, place.original + size)
  claim place.sent + size <= shielded.text.size
    and shielded.text.bytes[place.sent + size..]
      == shielded_from(source, shielded.slots, shielded.tokens, place.slot, place.original + size)

  char_is_whole(shielded.source, place.original)
}
