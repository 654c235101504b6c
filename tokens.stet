// How tokens are spelled, and how they're recognized after an outside process has had them.
//
// A token is a key and a number in square brackets, such as [ZQX12]. It's sent in ASCII, but may
// come back in full width, so [ and ] in these comments stand for any of their forms.

part proofs/tokens

import unicode
import ./widths { form_size, narrow_at, narrow_byte, narrow_code, narrowed }

// No other letter turns into one of a key's, in either width, when its case is changed.
const key_stem = "ZQX"
const key_endings = ["V", "Q", "X"]

const digits = ascii_set("0123456789")
const visible = ascii_set_where(byte => byte is '!'..='~')

// The tokens for one text. They're numbered from `first`, which gives every number the same width.
// So a token that loses or gains a digit never turns into another one. Those that were given out
// have the indexes `start..end`, which is all of them unless just a part of the text was sent.
pub type Tokens { key: Text, first: Int, pub readonly start: Size, pub readonly end: Size }
  claim 1 <= @first <= 1 << 60 and is_key(@key)
  claim is_power_of_ten(@first) and @start <= @end <= 9 * @first

pub type Reading =
  | ordinary      // It isn't a token.
  | issued(Size)  // It's the token with this index, apart from case, width and spaces.
  | invented      // It has a token's form, but none of these tokens has its number.
  | garbled       // It begins as a token does, but can't be read as one.

// Chooses `count` tokens that can't be mistaken for any part of these texts.
pub fn Tokens.new(texts: [Str], count: Size) -> Tokens {
  claim result.start == 0 and result.end == count
  claim every text in texts { result.avoids(text) }

  var first = 1
  while 9 * first < count { first *= 10 }

  var key: Text = key_stem
  for at, text in texts {
    // A key only grows, so it stays out of the earlier texts.
    invariant is_key(key) and every done in 0..at { not squeezed_form(texts[done]).contains(key) }

    key = unused_key(text, key)
  }

  Tokens { key, first, start: 0, end: count }
}

// Returns just the tokens with these indexes. They read any of the others as invented.
pub fn Tokens.only(self, start: Size, end: Size) -> Tokens {
  require @start <= start <= end <= @end

  Tokens { ..self, start, end }
}

// Adding the rarest ending leaves at most a third of the key's occurrences, so even a text that's
// full of keys gets a short one.
fn unused_key(text: Str, stem: Str) -> Text {
  claim if is_key(stem) { is_key(result) }
  claim appears_at(result, stem, 0) and not squeezed_form(text).contains(result)

  squeezed = squeeze(text)
  var key: Text = stem
  while squeezed.contains(key) {
    decreases squeezed.size + 1 - key.size

    ending = key_endings.min_by(letter => squeezed.count(key + letter))
    key.add(ending else panic("there are no endings"))
  }

  key
}

pub fn Tokens.spell(self, index: Size) -> Text {
  require index < @end

  claim result == @spelling(index)

  "[{@key}{@first + index}]"
}

// Returns the size of the first piece of `text`, which runs through the next ] or up to the next [.
// A token in the text is therefore always a piece of its own.
pub fn piece_size(text: [u8]) -> Size {
  require text.size > 0

  claim is_first_piece(text, result) and result == first_piece_size(text)

  for at in 1..text.size {
    byte = narrow_at(text, at)
    if byte == '[' { return at }
    if byte == ']' { return at + form_size(text[at]) }
  }

  text.size
}

pub fn Tokens.read(self, piece: Str) -> Reading {
  // A piece is read as a token exactly if the two differ only in case, width and spaces.
  claim if result is :issued(index) { @index_in(piece) == index } else { @index_in(piece) is none }
  claim (result is :invented) == @is_invented(piece)
  claim (result is :garbled) == (@starts_as_token(piece) and not @has_form(piece))
  claim (result is :ordinary) == not @starts_as_token(piece)
  claim if @avoids(piece) { result is :ordinary }

  if piece.is_empty() or narrow_at(piece, 0) != '[' { return :ordinary }
  squeezed = squeeze(piece)
  after_key = squeezed.bytes[1..].strip_prefix(@key) else return :ordinary
  numeral = after_key.strip_suffix("]") else return :garbled
  if numeral.is_empty() or not numeral.all(byte => digits.has(byte)) { return :garbled }
  if has_foreign_chars(piece) { return :garbled }

  number = numeral.parse_digits(10) else return :invented
  if numeral[0] == '0' or number < @first + @start or number >= @first + @end { return :invented }

  proof one_decimal(numeral)
  :issued(number - @first)
}

// Returns where the key is in an ordinary piece. The original text never has it, so each one is
// what remains of a token, such as (ZQX1). Spaces inside the key don't count here, or the letters
// of separate words could raise a false alarm.
pub fn Tokens.loose_keys(self, piece: Str) -> List<Int> {
  claim every at in result { @has_key_at(piece, at) }
  claim every at in 0..piece.size {
    if @has_key_at(piece, at) { result.has(at) }
  }

  claim if @avoids(piece) { result.is_empty() }

  var found = List<Int>()
  for at in 0..piece.size {
    if @is_key_at(piece, at) {
      proof key_in_any_form(self, piece, at)
      found.push(at)
    }
  }

  found
}

inline fn Tokens.is_key_at(self, piece: Str, start: Size) -> Bool {
  claim result == @has_key_at(piece, start)

  var at: Int = start
  for letter in @key.bytes {
    if at >= piece.size or narrow_at(piece, at).upper_ascii() != letter { return false }
    at += form_size(piece[at])
  }

  true
}

// Returns where the key is in a garbled piece, apart from the one that follows its bracket. A token
// that lost its ] runs on to the next bracket, so its piece may hold what remains of others.
pub fn Tokens.later_keys(self, piece: Str) -> List<Int> {
  proved require @starts_as_token(piece)

  claim every at in 0..piece.size { result.has(at) == @has_loose_key_at(piece, at) }

  var own = 1
  while not visible.has(narrow_at(piece, own)) { own += 1 }

  @loose_keys(piece).filter(at => at > own)
}

// Whether the text has anything but these tokens and spaces.
pub fn Tokens.has_words(self, text: Str) -> Bool {
  claim result == not @is_only_tokens_and_spaces(text)

  var rest = text
  while not rest.is_empty() {
    invariant @is_only_tokens_and_spaces(text) == @is_only_tokens_and_spaces(rest)

    proof piece_is_whole(rest)
    piece = rest[..piece_size(rest)]
    if @read(piece) is not :issued(_) and not is_all_spacing(piece) { return true }
    rest = rest[piece.size..]
  }

  false
}

fn is_all_spacing(piece: Str) -> Bool {
  claim result == is_only_spaces(piece)

  for char in piece.chars {
    if not is_spacing(char) { return false }
  }

  true
}

// Keeps just the characters that count as visible ASCII, in capitals. Changed case, changed width
// and added spaces make no difference to the result.
fn squeeze(text: Str) -> Text {
  claim result == squeezed_form(text)

  var squeezed = ""
  for at in 0..text.size {
    byte = narrow_at(text, at)
    if byte is '!'..='~' { squeezed.push(byte.upper_ascii()) }
  }

  squeezed
}

// Whether `squeeze` would drop anything that isn't a space.
fn has_foreign_chars(piece: Str) -> Bool {
  claim result == not is_ascii_or_spaces(piece)

  if piece.bytes.all(byte => byte is ' '..='~') {
    proof plain_has_nothing_foreign(piece)
    return false
  }

  var at = 0
  for char in piece.chars {
    invariant 0 <= at <= piece.size and _rest == piece.bytes[at..]
    invariant is_ascii_or_spaces(piece) == is_ascii_or_spaces(_rest)

    prove visible.has(narrow_byte(piece, at)) == ('!' <= narrow_code(Int(char)) <= '~')
    if not visible.has(narrow_at(piece, at)) and not is_spacing(char) { return true }
    at += char.utf8_size()
  }

  false
}

// Translators also add characters that have no width, such as U+200B and the marks of direction.
fn is_spacing(char: Char) -> Bool {
  claim result == is_space_code(Int(char))

  char.is_space() or unicode.is_default_ignorable(char)
}

// The claims are written in terms of these definitions.

pub spec fn squeezed_form(text: [u8]) -> [u8] { visible_capitals(narrowed(text)) }

spec fn visible_capitals(text: [u8]) -> [u8] {
  text
    .filter(byte => '!' <= byte <= '~')
    .map(byte => if 'a' <= byte <= 'z' { byte - 32 } else { byte })
}

spec fn is_plain_ascii(text: [u8]) -> Bool {
  every byte in text { ' ' <= byte <= '~' }
}

pub spec fn is_ascii_or_spaces(text: [u8]) -> Bool {
  every code in utf8_chars(text) { '!' <= narrow_code(code) <= '~' or is_space_code(code) }
}

spec fn is_only_spaces(text: [u8]) -> Bool {
  every code in utf8_chars(text) { is_space_code(code) }
}

// Unicode's White_Space and Default_Ignorable_Code_Point.
spec fn is_space_code(code: Int) -> Bool {
  opaque

  code is 9..=13 | 0x20 | 0x85 | 0xa0 | 0x1680 | 0x2000..=0x200a
    or code is 0x2028 | 0x2029 | 0x202f | 0x205f | 0x3000
    or unicode.is_default_ignorable_spec(code)
}

spec fn is_power_of_ten(n: Int) -> Bool {
  n == 1 or (n >= 10 and n % 10 == 0 and is_power_of_ten(n / 10))
}

spec fn is_key(key: [u8]) -> Bool {
  key.size > 0 and every byte in key { 'A' <= byte <= 'Z' }
}

pub spec fn Tokens.spelling(self, index: Int) -> [u8] {
  ['['] + @key.bytes + decimal(@first + index) + [']']
}

// The piece is the token with this index, apart from case, width and spaces.
pub spec fn Tokens.is_token(self, piece: [u8], index: Int) -> Bool {
  narrow_byte(piece, 0) == '['
    and squeezed_form(piece) == @spelling(index)
    and is_ascii_or_spaces(piece)
}

// Which token the piece is, if it's any.
pub spec fn Tokens.index_in(self, piece: [u8]) -> Size? {
  claim if result is some(index) { @start <= index < @end and @is_token(piece, index) }
  claim every index in @start..@end {
    if @is_token(piece, index) { result == index }
  }

  range_list(0, @end).find_where(index => index >= @start and @is_token(piece, index))
}

pub spec fn Tokens.starts_as_token(self, piece: [u8]) -> Bool {
  narrow_byte(piece, 0) == '[' and appears_at(squeezed_form(piece), @key, 1)
}

// The piece is the key and a number in brackets, apart from case, width and spaces.
pub spec fn Tokens.has_form(self, piece: [u8]) -> Bool {
  squeezed = squeezed_form(piece)
  @starts_as_token(piece)
    and squeezed.size > @key.size + 2
    and (every at in @key.size + 1..squeezed.size - 1 { '0' <= squeezed[at] <= '9' })
    and squeezed[squeezed.size - 1] == ']'
    and is_ascii_or_spaces(piece)
}

pub spec fn Tokens.is_invented(self, piece: [u8]) -> Bool {
  @has_form(piece) and @index_in(piece) is none
}

// The piece isn't a token that was given out, but it starts as one or has the key in it.
pub spec fn Tokens.is_stray(self, piece: [u8]) -> Bool {
  @index_in(piece) is none
    and (@starts_as_token(piece) or any at in 0..piece.size { @has_key_at(piece, at) })
}

pub spec fn Tokens.is_only_tokens_and_spaces(self, text: [u8]) -> Bool {
  every piece in pieces_of(text) { @index_in(piece) is not none or is_only_spaces(piece) }
}

pub spec fn Tokens.has_key_at(self, text: [u8], at: Int) -> Bool { has_letters_at(text, at, @key) }

// These capitals are at this offset, in any case and width, with nothing between them.
spec fn has_letters_at(text: [u8], at: Int, letters: [u8]) -> Bool {
  decreases letters.size

  letter = letters.first() else return true
  0 <= at < text.size
    and narrow_byte(text, at).upper_ascii() == letter
    and has_letters_at(text, at + utf8_width(text[at]), letters[1..])
}

// The key is at this offset, and it isn't the one that follows a token's opening bracket.
pub spec fn Tokens.has_loose_key_at(self, piece: [u8], at: Int) -> Bool {
  @has_key_at(piece, at)
    and (not @starts_as_token(piece)
      or any before in 1..at { '!' <= narrow_byte(piece, before) <= '~' })
}

// The text doesn't have the tokens' key, in any case, spacing or width.
pub spec fn Tokens.avoids(self, text: [u8]) -> Bool { not squeezed_form(text).contains(@key) }

pub spec fn ends_with_bracket(text: [u8]) -> Bool {
  text.ends_with("]") or text.ends_with("］") or text.ends_with("】")
}

// There's a ] from offset `at` up to `end`.
spec fn closes_at(text: [u8], at: Int, end: Int) -> Bool {
  narrow_byte(text, at) == ']' and at + utf8_width(text[at]) == end
}

pub spec fn is_first_piece(text: [u8], size: Int) -> Bool {
  1 <= size <= text.size
    and (size == text.size
      or narrow_byte(text, size) == '['
      or any at in 1..size { closes_at(text, at, size) })
    and every at in 1..size {
      narrow_byte(text, at) != '[' and (narrow_byte(text, at) != ']' or closes_at(text, at, size))
    }
}

pub spec fn first_piece_size(text: [u8]) -> Int {
  claim every size in 1..=text.size { is_first_piece(text, size) == (size == result) }
  claim if text.size > 0 { is_first_piece(text, result) }

  if text.size == 0 { return 0 }
  skipped = narrowed(text)[1..].find_where(byte => byte is '[' | ']') else return text.size
  at = 1 + skipped
  if narrow_byte(text, at) == ']' { at + utf8_width(text[at]) } else { at }
}

// The text, cut before each [ and after each ] that doesn't begin a piece.
pub spec fn pieces_of(text: [u8]) -> [[u8]] {
  decreases text.size

  if text.size == 0 { return [] }
  size = first_piece_size(text)
  [text[..size]] + pieces_of(text[size..])
}
