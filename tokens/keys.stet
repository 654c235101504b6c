// Chooses a key that the text doesn't have.
part of tokens

// No other letter turns into one of a key's, in either width, when its case is changed.
const key_stem = "ZQX"
const key_endings = ["V", "Q", "X"]

// Adding the rarest ending leaves at most a third of the key's occurrences, so even a text that's
// full of keys gets a short one.
fn unused_key(text: Str, stem: Str) -> Text {
  claim if is_key(stem) { is_key(result) }
  claim appears_at(result, stem, 0) and not squeezed_form(text).contains(result)

  squeezed = squeeze(text)
  var key: Text = stem
  while squeezed.contains(key) {
    decreases squeezed.size + 1 - key.size

    ending = key_endings.min_by(letter => squeezed.count(key + letter))
    key.add(ending else panic("there are no endings"))
  }

  key
}

// The claims are written in terms of these definitions.

spec fn is_key(key: [u8]) -> Bool {
  key.size > 0 and every byte in key { 'A' <= byte <= 'Z' }
}

// The text doesn't have the tokens' key, in any case, spacing or width.
pub spec fn Tokens.avoids(self, text: [u8]) -> Bool { not squeezed_form(text).contains(@key) }
