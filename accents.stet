// The characters that belong to the one before them.
import unicode

// An invisible mark, such as the one that asks for an emoji's style, doesn't change a letter.
pub fn is_accent(char: Char) -> Bool {
  match char {
    '\u{ff9e}' | '\u{ff9f}' => true  // The half-width voicing marks.
    '\u{1161}'..='\u{11ff}' => true  // The vowels and final consonants of decomposed Korean.
    else => {
      unicode.category(char) is :nonspacing_mark | :spacing_mark | :enclosing_mark
        and not unicode.is_default_ignorable(char)
    }
  }
}
