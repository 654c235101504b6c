// Decides which token a piece of a reply is, if it's any.
part of tokens

pub type Reading =
  | ordinary   // It isn't a token.
  | own(Size)  // It's the one of these tokens with this index, in any case, width or spacing.
  | invented   // It has a token's form, but none of these tokens has its number.
  | garbled    // It begins as a token does, but can't be read as one.

pub fn Tokens.read(self, piece: Str) -> Reading {
  // A piece is read as a token exactly if the two differ only in case, width and spaces.
  claim if result is :own(index) { @index_in(piece) == index } else { @index_in(piece) is none }
  claim (result is :invented) == @is_invented(piece)
  claim (result is :garbled) == (@starts_as_token(piece) and not @has_form(piece))
  claim (result is :ordinary) == not @starts_as_token(piece)
  claim if @avoids(piece) { result is :ordinary }

  if piece.is_empty() or narrow_at(piece, 0) != '[' { return :ordinary }
  squeezed = squeeze(piece)
  after_key = squeezed.bytes[1..].strip_prefix(@key) else return :ordinary
  numeral = after_key.strip_suffix("]") else return :garbled
  if numeral.is_empty() or not numeral.all(byte => digits.has(byte)) { return :garbled }
  if has_foreign_chars(piece) { return :garbled }

  number = numeral.parse_digits(10) else return :invented
  if numeral[0] == '0' or number < @first + @start or number >= @first + @end { return :invented }

  proof one_decimal(numeral)
  :own(number - @first)
}

// The claims are written in terms of these definitions.

// The piece is the token with this index, apart from case, width and spaces.
pub spec fn Tokens.is_token(self, piece: [u8], index: Int) -> Bool {
  narrow_byte(piece, 0) == '['
    and squeezed_form(piece) == @spelling(index)
    and is_ascii_or_spaces(piece)
}

// Which token the piece is, if it's any.
pub spec fn Tokens.index_in(self, piece: [u8]) -> Size? {
  claim if result is some(index) { @start <= index < @end and @is_token(piece, index) }
  claim every index in @start..@end {
    if @is_token(piece, index) { result == index }
  }

  range_list(0, @end).find_where(index => index >= @start and @is_token(piece, index))
}

pub spec fn Tokens.starts_as_token(self, piece: [u8]) -> Bool {
  narrow_byte(piece, 0) == '[' and appears_at(squeezed_form(piece), @key, 1)
}

// The piece is the key and a number in brackets, apart from case, width and spaces.
pub spec fn Tokens.has_form(self, piece: [u8]) -> Bool {
  squeezed = squeezed_form(piece)
  @starts_as_token(piece)
    and squeezed.size > @key.size + 2
    and (every at in @key.size + 1..squeezed.size - 1 { '0' <= squeezed[at] <= '9' })
    and squeezed[squeezed.size - 1] == ']'
    and is_ascii_or_spaces(piece)
}

pub spec fn Tokens.is_invented(self, piece: [u8]) -> Bool {
  @has_form(piece) and @index_in(piece) is none
}
