// A text's tokens, and how they're spelled. The parts in tokens/ choose their key, and recognize
// them after an outside process has had them.
//
// A token is a key and a number in square brackets, such as [ZQX12]. It's sent in ASCII, but may
// come back in full width, so [ and ] in this module's comments stand for any of their forms.

part tokens/chars, tokens/keys, tokens/pieces, tokens/reading, tokens/remains, tokens/words
part proofs/tokens

import unicode
import ./widths { form_size, narrow_at, narrow_byte, narrow_code, narrowed }

// All of a text's tokens, or just one part's. They have the indexes `start..end`.
//
// A text's tokens are numbered from `first`, which gives every number the same width. So a token
// that loses or gains a digit never turns into another one.
pub type Tokens { key: Text, first: Int, pub readonly start: Size, pub readonly end: Size }
  claim 1 <= @first <= 1 << 60 and is_key(@key)
  claim is_power_of_ten(@first) and @start <= @end <= 9 * @first

// Chooses `count` tokens that can't be mistaken for any part of these texts.
pub fn Tokens.new(texts: [Str], count: Size) -> Tokens {
  claim result.start == 0 and result.end == count
  claim every text in texts { result.avoids(text) }

  var first = 1
  while 9 * first < count { first *= 10 }

  var key: Text = key_stem
  for at, text in texts {
    // A key only grows, so it stays out of the earlier texts.
    invariant is_key(key) and every done in 0..at { not squeezed_form(texts[done]).contains(key) }

    key = unused_key(text, key)
  }

  Tokens { key, first, start: 0, end: count }
}

// Returns just the tokens with these indexes. They read any of the others as invented.
pub fn Tokens.only(self, start: Size, end: Size) -> Tokens {
  require @start <= start <= end <= @end

  Tokens { ..self, start, end }
}

pub fn Tokens.spell(self, index: Size) -> Text {
  require index < @end

  claim result == @spelling(index)

  "[{@key}{@first + index}]"
}

// The claims are written in terms of these definitions.

pub spec fn Tokens.spelling(self, index: Int) -> [u8] {
  ['['] + @key.bytes + decimal(@first + index) + [']']
}

spec fn is_power_of_ten(n: Int) -> Bool {
  n == 1 or (n >= 10 and n % 10 == 0 and is_power_of_ten(n / 10))
}
