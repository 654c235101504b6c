// Looks for what remains of damaged tokens, by their key.
part of tokens

// Returns where the key is in an ordinary piece. The original text never has it, so each one is
// what remains of a token, such as (ZQX1). Spaces inside the key don't count here, or the letters
// of separate words could raise a false alarm.
pub fn Tokens.loose_keys(self, piece: Str) -> List<Int> {
  claim every at in result { @has_key_at(piece, at) }
  claim every at in 0..piece.size {
    if @has_key_at(piece, at) { result.has(at) }
  }

  claim if @avoids(piece) { result.is_empty() }

  var found = List<Int>()
  for at in 0..piece.size {
    if @is_key_at(piece, at) {
      proof key_in_any_form(self, piece, at)
      found.push(at)
    }
  }

  found
}

inline fn Tokens.is_key_at(self, piece: Str, start: Size) -> Bool {
  claim result == @has_key_at(piece, start)

  var at: Int = start
  for letter in @key.bytes {
    if at >= piece.size or narrow_at(piece, at).upper_ascii() != letter { return false }
    at += form_size(piece[at])
  }

  true
}

// Returns where the key is in a garbled piece, apart from the one that follows its bracket. A token
// that lost its ] runs on to the next bracket, so its piece may hold what remains of others.
pub fn Tokens.later_keys(self, piece: Str) -> List<Int> {
  proved require @starts_as_token(piece)

  claim every at in 0..piece.size { result.has(at) == @has_loose_key_at(piece, at) }

  var own = 1
  while not visible.has(narrow_at(piece, own)) { own += 1 }

  @loose_keys(piece).filter(at => at > own)
}

// The claims are written in terms of these definitions.

// The piece isn't a token that was given out, but it starts as one or has the key in it.
pub spec fn Tokens.is_stray(self, piece: [u8]) -> Bool {
  @index_in(piece) is none
    and (@starts_as_token(piece) or any at in 0..piece.size { @has_key_at(piece, at) })
}

pub spec fn Tokens.has_key_at(self, text: [u8], at: Int) -> Bool { has_letters_at(text, at, @key) }

// These capitals are at this offset, in any case and width, with nothing between them.
spec fn has_letters_at(text: [u8], at: Int, letters: [u8]) -> Bool {
  decreases letters.size

  letter = letters.first() else return true
  0 <= at < text.size
    and narrow_byte(text, at).upper_ascii() == letter
    and has_letters_at(text, at + utf8_width(text[at]), letters[1..])
}

// The key is at this offset, and it isn't the one that follows a token's opening bracket.
pub spec fn Tokens.has_loose_key_at(self, piece: [u8], at: Int) -> Bool {
  @has_key_at(piece, at)
    and (not @starts_as_token(piece)
      or any before in 1..at { '!' <= narrow_byte(piece, before) <= '~' })
}
