// Why a token is always a piece of its own, and other lemmas about tokens.
part of tokens

// Whatever is around it can't hide a token, whether it was given out or invented.
pub proof fn token_is_a_piece(tokens: Tokens, before: [u8], token: [u8], after: [u8]) {
  require tokens.has_form(token), ends_with_bracket(token)

  claim pieces_of(before + token + after) == pieces_of(before) + [token] + pieces_of(after)

  prove every at in 1..token.size - 1 { token[at] != '[' and token[at] != ']' }

  bracket_starts_a_piece(before, token + after)
}

pub proof fn issued_has_form(tokens: Tokens, token: [u8], index: Size) {
  require index < tokens.end, tokens.is_token(token, index)

  claim tokens.has_form(token)
}

proof fn bracket_starts_a_piece(before: [u8], rest: [u8]) {
  require narrow_byte(rest, 0) == '['
  decreases before.size

  claim pieces_of(before + rest) == pieces_of(before) + pieces_of(rest)

  if before.size > 0 {
    size = first_piece_size(before)
    bracket_starts_a_piece(before[size..], rest)
  }
}

pub proof fn keyless_is_ordinary(tokens: Tokens, piece: [u8]) {
  require tokens.avoids(piece)

  claim tokens.index_in(piece) is none and not tokens.is_stray(piece)

  if tokens.index_in(piece) is some(index) { issued_has_form(tokens, piece, index) }
  prove every at in 0..piece.size { not tokens.has_key_at(piece, at) } by {
    if tokens.has_key_at(piece, at) { key_in_any_form(tokens, piece, at) }
  }
}

proof fn same_digit_count(first: Int, number: Int) {
  require is_power_of_ten(first), first <= number < 10 * first
  decreases first

  claim decimal(number).size == decimal(first).size

  if first > 1 { same_digit_count(first / 10, number / 10) }
}
