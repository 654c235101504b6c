// Tells a text that has words from one that has only tokens and spaces.
part of tokens

// Whether the text has anything but these tokens and spaces.
pub fn Tokens.has_words(self, text: Str) -> Bool {
  claim result == not @is_only_tokens_and_spaces(text)

  var rest = text
  while not rest.is_empty() {
    invariant @is_only_tokens_and_spaces(text) == @is_only_tokens_and_spaces(rest)

    proof piece_is_whole(rest)
    piece = rest[..piece_size(rest)]
    if @read(piece) is not :own(_) and not is_all_spacing(piece) { return true }
    rest = rest[piece.size..]
  }

  false
}

fn is_all_spacing(piece: Str) -> Bool {
  claim result == is_only_spaces(piece)

  for char in piece.chars {
    if not is_spacing(char) { return false }
  }

  true
}

// The claims are written in terms of these definitions.

pub spec fn Tokens.is_only_tokens_and_spaces(self, text: [u8]) -> Bool {
  every piece in pieces_of(text) { @index_in(piece) is not none or is_only_spaces(piece) }
}

spec fn is_only_spaces(text: [u8]) -> Bool {
  every code in utf8_chars(text) { is_space_code(code) }
}
