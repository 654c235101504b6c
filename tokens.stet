// How tokens are spelled, and how they're recognized after an outside process has had them.
//
// A token is a key and a number in square brackets, such as [ZQX12].
import unicode

// No character outside ASCII turns into one of a key's letters when its case is changed.
const key_stem = "ZQX"
const key_endings = ["V", "Q", "X"]

const brackets = ascii_set("[]")
const digits = ascii_set("0123456789")

// The tokens for one text. They're numbered from `first`, which gives every number the same width.
// So a token that loses or gains a digit never turns into another one.
pub type Tokens { key: Text, first: Int, pub readonly count: Size }

pub type Reading =
  | ordinary      // It isn't a token.
  | issued(Size)  // It's the token with this index, apart from case and spaces.
  | invented      // It has a token's form, but its number was never given out.
  | garbled       // It begins as a token does, but can't be read as one.

// Chooses `count` tokens that can't be mistaken for any part of `source`.
pub fn Tokens.new(source: Str, count: Size) -> Tokens {
  var first = 1
  while 9 * first < count { first *= 10 }

  Tokens { key: unused_key(source), first, count }
}

// Adding the rarest ending leaves at most a third of the key's occurrences, so even a text that's
// full of keys gets a short one.
fn unused_key(source: Str) -> Text {
  squeezed = squeeze(source)
  var key: Text = key_stem
  while squeezed.contains(key) {
    ending = key_endings.min_by(letter => squeezed.count(key + letter))
    key.add(ending else panic("there are no endings"))
  }

  key
}

pub fn Tokens.spell(self, index: Size) -> Text {
  require index < @count

  "[{@key}{@first + index}]"
}

// Returns the size of the first piece of `text`, which runs through the next ] or up to the next [.
// A token in the text is therefore always a piece of its own.
pub fn piece_size(text: [u8]) -> Size {
  require text.size > 0

  at = 1 + (text[1..].find_in(brackets) else return text.size)
  if text[at] == ']' { at + 1 } else { at }
}

pub fn Tokens.read(self, piece: Str) -> Reading {
  if piece.get(0) != '[' { return :ordinary }
  squeezed = squeeze(piece)
  after_key = squeezed.bytes[1..].strip_prefix(@key) else return :ordinary
  numeral = after_key.strip_suffix("]") else return :garbled
  if numeral.is_empty() or not numeral.all(byte => digits.has(byte)) { return :garbled }
  if not piece.chars.all(char => Int(char) is '!'..='~' or is_spacing(char)) { return :garbled }

  number = numeral.parse_digits(10) else return :invented
  if numeral[0] == '0' or number < @first or number - @first >= @count { return :invented }
  :issued(number - @first)
}

// Keeps just the visible ASCII characters, in capitals. Changed case and added spaces make no
// difference to the result.
fn squeeze(text: Str) -> Text {
  var squeezed = ""
  for byte in text.bytes {
    if byte is '!'..='~' { squeezed.push(byte.upper_ascii()) }
  }

  squeezed
}

// Translators also add characters that have no width, such as U+200B and the marks of direction.
fn is_spacing(char: Char) -> Bool { char.is_space() or unicode.is_default_ignorable(char) }
