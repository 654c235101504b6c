// Finds the marks for the usual fragile things, so that a caller needn't count bytes.
import unicode
import ./marks { Mark, Span }

// A pattern with an empty text in it matches nothing.
pub type Pattern =
  | phrase(Text)         // This exact text, unless it's part of a longer word.
  | between(Text, Text)  // From one delimiter through the next of the other, such as ` and `.

// Searches from left to right, and takes the longest match at each place. Nothing is looked for
// inside a match, so the marks never overlap.
pub fn find(source: Str, patterns: [Pattern]) -> List<Mark> {
  var by_first_byte = List.filled(256, List<Pattern>())
  for pattern in patterns {
    if first_byte(pattern) is some(byte) { by_first_byte[byte].push(pattern) }
  }

  var found = List<Mark>(), start = 0
  while start < source.size {
    var end = start
    by_first_byte[source[start]].retain(pattern => {
      match try_at(source, start, pattern) {
        :ends_at(at) => end = max(end, at)
        :not_here => {}
        :never_again => return false
      }

      true
    })

    if end > start { found.push(:single(Span { start, end })) }
    start = max(end, start + 1)
  }

  found
}

fn first_byte(pattern: Pattern) -> u8? {
  match pattern {
    :phrase(phrase) => phrase.get(0)
    :between(open, close) => if close.is_empty() { none } else { open.get(0) }
  }
}

// Without never_again, each unclosed delimiter would cost a search of the rest of the text.
type Attempt = ends_at(Int) | not_here | never_again

fn try_at(source: Str, start: Size, pattern: Pattern) -> Attempt {
  match pattern {
    :phrase(phrase) => {
      if not source[start..].starts_with(phrase) { return :not_here }
      end = start + phrase.size
      if is_inside_word(source, start) or is_inside_word(source, end) { return :not_here }
      :ends_at(end)
    }
    :between(open, close) => {
      inside = source[start..].strip_prefix(open) else return :not_here
      inside_size = inside.find_bytes(close) else return :never_again
      :ends_at(start + open.size + inside_size + close.size)
    }
  }
}

fn is_inside_word(source: Str, at: Size) -> Bool {
  var before = source[..at], after = source[at..]
  before.next_back() is some(left)
    and after.next_char() is some(right)
    and joins_word(left)
    and joins_word(right)
}

// Letters that have no case don't count. Chinese, Japanese and Thai put no spaces around a name.
fn joins_word(char: Char) -> Bool {
  unicode.is_upper(char) or unicode.is_lower(char) or char.is_digit()
}
