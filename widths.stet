// The full-width forms that a token's characters may come back in.

// Returns the ASCII form of the full-width letter, digit or bracket that starts at this offset, or
// else the byte that's there. A text is read this way, and not converted, so its offsets still
// hold.
pub inline fn narrow_at(text: [u8], at: Int) -> u8 {
  require 0 <= at < text.size

  claim result == narrow_byte(text, at)

  if text[at] < 0xe3 { return text[at] }
  match text[at..] {
    [0xef, 0xbc, 0xbb, ..] | [0xe3, 0x80, 0x90, ..] => '['
    [0xef, 0xbc, 0xbd, ..] | [0xe3, 0x80, 0x91, ..] => ']'
    [0xef, 0xbc, last, ..] if last is 0x90..=0x99 => '0' + (last - 0x90)
    [0xef, 0xbc, last, ..] if last is 0xa1..=0xba => 'A' + (last - 0xa1)
    [0xef, 0xbd, last, ..] if last is 0x81..=0x9a => 'a' + (last - 0x81)
    else => text[at]
  }
}

// Returns the size of a token's letter, digit or bracket, in either width, from its first byte.
pub fn form_size(first: u8) -> Size {
  if first < 128 { 1 } else { 3 }
}

// The claims are written in terms of these definitions.

// The code point that this one counts as in a token.
pub spec fn narrow_code(code: Int) -> Int {
  match code {
    0xff3b | 0x3010 => '['
    0xff3d | 0x3011 => ']'
    0xff10..=0xff19 | 0xff21..=0xff3a | 0xff41..=0xff5a => code - 0xfee0
    else => code
  }
}

pub spec fn narrow_byte(text: [u8], at: Int) -> u8 {
  opaque

  claim if not 0 <= at < text.size {
    result == 0
  } else if result != text[at] {
    '0' <= result <= 'z'
      and text[at] is 0xe3 | 0xef
      and is_continuation_byte(text, at + 1)
      and is_continuation_byte(text, at + 2)
  }

  byte = text.get(at) else return 0
  if utf8_whole(text, at) and narrow_code(utf8_point(text, at)) < 128 {
    u8(narrow_code(utf8_point(text, at)))
  } else {
    byte
  }
}

// The text, with the first byte of each full-width form replaced by its ASCII form.
pub spec fn narrowed(text: [u8]) -> [u8] {
  opaque

  claim result.size == text.size
  claim every at in 0..text.size { result[at] == narrow_byte(text, at) }

  range_list(0, text.size).map(at => narrow_byte(text, at))
}

pub spec fn differ_only_in_width(a: [u8], b: [u8]) -> Bool {
  is_utf8(a) and is_utf8(b) and narrow_codes(a) == narrow_codes(b)
}

pub spec fn narrow_codes(text: [u8]) -> [Int] { utf8_chars(text).map(code => narrow_code(code)) }

// A part of a text reads as it does in the whole, unless its end cuts a full-width form short.
pub proof fn part_reads_alike(text: [u8], start: Int, end: Int) {
  require 0 <= start <= end <= text.size

  claim every at in 0..end - start {
    narrow_byte(text[start..end], at)
      == if start + at + 3 <= end { narrow_byte(text, start + at) } else { text[start + at] }
  }
}

pub proof fn narrowed_joins(before: [u8], after: [u8]) {
  require not is_continuation_byte(after, 0)

  claim narrowed(before + after) == narrowed(before) + narrowed(after)
  claim every at in 0..before.size { narrow_byte(before + after, at) == narrow_byte(before, at) }
  claim narrow_byte(before + after, before.size) == narrow_byte(after, 0)
}
