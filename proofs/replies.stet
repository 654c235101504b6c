// What `restore` does with a rewritten reply, said without reference to how it's cut into pieces.
part of shield

// Wherever a token is, in any case or spacing, it comes back as its span.
pub proof fn token_is_restored(
  shielded: Shielded,
  reply: Str,
  before: [u8],
  token: [u8],
  after: [u8],
  index: Size,
) {
  require reply.bytes == before + token + after, shielded.is_whole_token(token, index)

  claim if shielded.restore(reply) returns restored {
    restored.text
      == shielded.restored_form(pieces_of(before))
        + shielded.hidden(index)
        + shielded.restored_form(pieces_of(after))
  }

  splits_at_token(shielded, before, token, after, index)
}

// Wherever an invented token is, it's reported.
pub proof fn invented_is_reported(
  shielded: Shielded,
  reply: Str,
  before: [u8],
  token: [u8],
  after: [u8],
) {
  require reply.bytes == before + token + after
  require shielded.tokens.is_invented(token), token.last() == ']'

  claim if shielded.restore(reply) returns restored {
    any problem in restored.problems { problem is :invented(_, text) and text == token }
  }

  tokens.token_is_a_piece(shielded.tokens, before, token, after)
  prove pieces_of(reply)[pieces_of(before).size] == token
}

// The text runs from the token's [ through its ], and differs from it only in case and spaces.
spec fn Shielded.is_whole_token(self, text: [u8], index: Size) -> Bool {
  index < @slots.size and @tokens.is_token(text, index) and text.last() == ']'
}

proof fn splits_at_token(shielded: Shielded, before: [u8], token: [u8], after: [u8], index: Size) {
  spec whole = pieces_of(before + token + after)

  require shielded.is_whole_token(token, index)

  claim whole == pieces_of(before) + [token] + pieces_of(after)
  claim shielded.restored_form(whole)
    == shielded.restored_form(pieces_of(before))
      + shielded.hidden(index)
      + shielded.restored_form(pieces_of(after))
  claim shielded.order_in(whole)
    == shielded.order_in(pieces_of(before)) + [index] + shielded.order_in(pieces_of(after))

  tokens.issued_has_form(shielded.tokens, token, index)
  tokens.token_is_a_piece(shielded.tokens, before, token, after)
  prove shielded.tokens.index_in(token) == index
}
