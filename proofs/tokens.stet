// Why no token can pass for another, why each is a piece of its own, and other lemmas about tokens.
part of tokens

// So a damaged token can't stand for two spans.
pub proof fn tokens_differ(tokens: Tokens, a: Size, b: Size) {
  claim if squeezed_form(tokens.spelling(a)) == squeezed_form(tokens.spelling(b)) { a == b }

  spelling_is_squeezed(tokens, a)
  spelling_is_squeezed(tokens, b)
}

// So a token that loses or gains a visible character can't pass for another.
pub proof fn tokens_have_one_width(tokens: Tokens, a: Size, b: Size) {
  require a < tokens.end, b < tokens.end

  claim tokens.spelling(a).size == tokens.spelling(b).size

  same_digit_count(tokens.first, tokens.first + a)
  same_digit_count(tokens.first, tokens.first + b)
}

pub proof fn spelling_is_squeezed(tokens: Tokens, index: Size) {
  claim squeezed_form(tokens.spelling(index)) == tokens.spelling(index)
  claim tokens.is_token(tokens.spelling(index), index)

  plain_has_nothing_foreign(tokens.spelling(index))
}

proof fn plain_has_nothing_foreign(text: [u8]) {
  require is_plain_ascii(text)

  claim is_ascii_or_spaces(text)
}

pub proof fn avoids_every_part(tokens: Tokens, text: [u8], start: Int, end: Int) {
  require 0 <= start <= end <= text.size, tokens.avoids(text)

  claim tokens.avoids(text[start..end])

  // A form that `end` cuts short starts in the last two bytes, and nothing from there on is
  // visible.
  cut = if end == start or text[end - 1] < 128 {
    end
  } else if end == start + 1 or text[end - 2] < 128 {
    end - 1
  } else {
    end - 2
  }

  whole = narrowed(text)
  part = narrowed(text[start..end])
  prove part == whole[start..cut] + text[cut..end]

  // So what's visible of the part is one stretch of what's visible of the whole.
  prove visible_capitals(part) == visible_capitals(whole[start..cut])
  prove visible_capitals(whole)
    == visible_capitals(whole[..start])
      + visible_capitals(whole[start..cut])
      + visible_capitals(whole[cut..])
}

proof fn key_in_any_form(tokens: Tokens, text: [u8], at: Int) {
  require tokens.has_key_at(text, at)

  claim not tokens.avoids(text)

  whole = narrowed(text)
  letters_stay_together(text, at, tokens.key)
  prove visible_capitals(whole) == visible_capitals(whole[..at]) + visible_capitals(whole[at..])
}

// Whatever is around it can't hide a token, whether it was given out or invented.
pub proof fn token_is_a_piece(tokens: Tokens, before: [u8], token: [u8], after: [u8]) {
  require tokens.has_form(token), ends_with_bracket(token)

  claim pieces_of(before + token + after) == pieces_of(before) + [token] + pieces_of(after)

  token_comes_first(tokens, token, after)
  bracket_starts_a_piece(before, token + after)
}

proof fn token_comes_first(tokens: Tokens, token: [u8], after: [u8]) {
  require tokens.has_form(token), ends_with_bracket(token)

  claim first_piece_size(token + after) == token.size and narrow_byte(token + after, 0) == '['

  last = token.size - if token.ends_with("]") { 1 } else { 3 }
  prove closes_at(token, last, token.size)
  prove every at in 1..last { narrow_byte(token, at) is not '[' | ']' } by {
    no_bracket_inside(tokens, token, at, last)
  }

  widths.part_reads_alike(token + after, 0, token.size)
}

proof fn no_bracket_inside(tokens: Tokens, token: [u8], at: Int, last: Int) {
  require tokens.has_form(token), 0 < at < last, narrow_byte(token, last) == ']'

  claim narrow_byte(token, at) is not '[' | ']'
}

pub proof fn piece_is_whole(text: Str) {
  claim text.is_boundary(first_piece_size(text))

  prove is_utf8(text)
}

proof fn letters_stay_together(text: [u8], at: Int, letters: [u8]) {
  require 0 <= at <= text.size, has_letters_at(text, at, letters)
  require every letter in letters { 'A' <= letter <= 'Z' }
  decreases letters.size

  claim appears_at(visible_capitals(narrowed(text)[at..]), letters, 0)

  if letters.size > 0 {
    whole = narrowed(text)
    next = at + utf8_width(text[at])
    letters_stay_together(text, next, letters[1..])
    prove visible_capitals(whole[at + 1..next]).is_empty()
  }
}

pub proof fn width_is_ignored(tokens: Tokens, a: [u8], b: [u8]) {
  require widths.differ_only_in_width(a, b)

  claim every index: Size { tokens.is_token(a, index) == tokens.is_token(b, index) }
  claim tokens.is_invented(a) == tokens.is_invented(b)
  claim tokens.starts_as_token(a) == tokens.starts_as_token(b)
  claim ends_with_bracket(a) == ends_with_bracket(b)

  codes_decide(a)
  codes_decide(b)
}

// Tokens are defined by bytes, but all that matters is which characters they count as.
proof fn codes_decide(text: [u8]) {
  spec codes = widths.narrow_codes(text)

  require is_utf8(text)
  decreases text.size

  claim squeezed_form(text) == codes.flat_map(code => squeezed_code(code))
  claim (narrow_byte(text, 0) == '[') == (codes.first() == '[')
  claim ends_with_bracket(text) == (codes.last() == ']')
  claim is_ascii_or_spaces(text)
    == every code in codes { '!' <= code <= '~' or is_space_code(code) }

  if text.size > 0 {
    size = utf8_width(text[0])
    utf8_rest(text)
    codes_decide(text[size..])
    widths.part_reads_alike(text, size, text.size)
    code = narrow_code(utf8_point(text, 0))
    prove codes == [code] + widths.narrow_codes(text[size..])
    prove narrowed(text) == [narrow_byte(text, 0)] + text[1..size] + narrowed(text[size..])
    prove visible_capitals(text[1..size]).is_empty()
    prove visible_capitals([narrow_byte(text, 0)]) == squeezed_code(code)
    prove squeezed_form(text) == squeezed_code(code) + squeezed_form(text[size..])
    if size < text.size {
      utf8_rest(text[size..])
      prove ends_with_bracket(text) == ends_with_bracket(text[size..])
    } else {
      prove ends_with_bracket(text) == (code == ']')
    }
  }
}

spec fn squeezed_code(code: Int) -> [u8] {
  if 0 <= code < 128 { visible_capitals([u8(code)]) } else { [] }
}

pub proof fn token_has_form(tokens: Tokens, token: [u8], index: Size) {
  require index < tokens.end, tokens.is_token(token, index)

  claim tokens.has_form(token)
}

proof fn bracket_starts_a_piece(before: [u8], rest: [u8]) {
  require narrow_byte(rest, 0) == '['
  decreases before.size

  claim pieces_of(before + rest) == pieces_of(before) + pieces_of(rest)

  if before.size > 0 {
    size = first_piece_size(before)
    widths.narrowed_joins(before, rest)
    bracket_starts_a_piece(before[size..], rest)
  }
}

pub proof fn keyless_is_ordinary(tokens: Tokens, piece: [u8]) {
  require tokens.avoids(piece)

  claim tokens.index_in(piece) is none and not tokens.is_stray(piece)

  if tokens.index_in(piece) is some(index) { token_has_form(tokens, piece, index) }
  prove every at in 0..piece.size { not tokens.has_key_at(piece, at) } by {
    if tokens.has_key_at(piece, at) { key_in_any_form(tokens, piece, at) }
  }
}

proof fn same_digit_count(first: Int, number: Int) {
  require is_power_of_ten(first), first <= number < 10 * first
  decreases first

  claim decimal(number).size == decimal(first).size

  if first > 1 { same_digit_count(first / 10, number / 10) }
}
