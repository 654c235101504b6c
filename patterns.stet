// Finds the marks for the usual fragile things, so that a caller needn't count bytes.
import unicode
import ./accents { is_accent }
import ./marks { Mark, Span }
import ./tags { Reader, Tag }

// A pattern with an empty text in it matches nothing.
pub type Pattern =
  | phrase(Text)         // This exact text, unless it's in a longer word or cuts off an accent.
  | between(Text, Text)  // From one delimiter through the next of the other, such as ` and `.
  | tags                 // Paired HTML or XML tags, and whole comments, scripts and styles.

// Searches from left to right, and takes the longest match at each place. Nothing is looked for
// inside a match, so the marks never overlap. They're returned in the order that they start.
pub fn find(source: Str, patterns: [Pattern]) -> List<Mark> {
  // Only :tags makes pairs.
  claim patterns.has(:tags) or every mark in result { mark is :single(_) }

  var by_first_byte = List.filled(256, List<Pattern>())
  for pattern in patterns {
    if first_byte(pattern) is some(byte) { by_first_byte[byte].push(pattern) }
  }

  var found = List<Mark>(), found_tags = List<Tag>(), start = 0
  var reader = Reader(source)
  finds_tags = patterns.has(:tags)
  while start < source.size {
    decreases source.size - start

    end = longest_match(source, start, edit by_first_byte[source[start]], edit reader)
    if end == start {
      start += 1
      continue
    }

    // A match that's longer than its first tag, as a script is, never pairs with anything.
    span = Span { start, end }
    if finds_tags and reader.tag_at(start) is some(tag) and tag.span == span {
      found_tags.push(tag)
    } else {
      found.push(:single(span))
    }

    start = end
  }

  found.append(tags.pair_up(found_tags))
  found.sort_by_int(mark => match mark {
    :single(span) | :pair(span, _) | :loose_pair(span, _) => span.start
  })

  found
}

// Returns where the longest match ends, or `start` if there's none. It drops the candidates that
// can't match from here on.
fn longest_match(
  source: Str,
  start: Size,
  edit candidates: List<Pattern>,
  edit reader: Reader,
) -> Int {
  claim result >= start

  var end: Int = start
  candidates.retain(pattern => {
    match try_at(source, start, pattern, edit reader) {
      :ends_at(at) => end = max(end, at)
      :not_here => {}
      :never_again => return false
    }

    true
  })

  end
}

fn first_byte(pattern: Pattern) -> u8? {
  match pattern {
    :phrase(phrase) => phrase.get(0)
    :between(open, close) => if close.is_empty() { none } else { open.get(0) }
    :tags => '<'
  }
}

// Without never_again, each unclosed delimiter would cost a search of the rest of the text.
type Attempt = ends_at(Int) | not_here | never_again

fn try_at(source: Str, start: Size, pattern: Pattern, edit reader: Reader) -> Attempt {
  match pattern {
    :phrase(phrase) => {
      if not source[start..].starts_with(phrase) { return :not_here }
      end = start + phrase.size
      if not (can_bound_phrase(source, start) and can_bound_phrase(source, end)) {
        return :not_here
      }

      :ends_at(end)
    }
    :between(open, close) => {
      inside = source[start..].strip_prefix(open) else return :not_here
      inside_size = inside.find_bytes(close) else return :never_again
      :ends_at(start + open.size + inside_size + close.size)
    }
    :tags => if reader.markup_end(start) is some(end) { :ends_at(end) } else { :not_here }
  }
}

// Whether a phrase may begin or end at this offset.
fn can_bound_phrase(source: Str, at: Size) -> Bool {
  if at == 0 { return true }
  var after = source[at..]
  next = after.next_char() else return true

  // A character stays with its accent, even if it's in no word, as with = and U+0338. This rule
  // comes first so that a long run of accents is only searched from its end.
  if is_accent(next) { return false }

  not continues_word(source[..at], next)
}

// Whether the text ends in a word that `next` would make longer. Any accents at its end count as
// the character that they follow.
fn continues_word(text: Str, next: Char) -> Bool {
  var rest = text
  while rest.next_back() is some(last) {
    decreases rest.size

    if not is_accent(last) { return joins_word(last) and joins_word(next) }
  }

  false
}

// Letters that have no case don't count. Chinese, Japanese and Thai put no spaces around a name.
// Nor do symbols, though some have case, as Ⓡ does.
fn joins_word(char: Char) -> Bool {
  match unicode.category(char) {
    :math_symbol | :currency_symbol | :modifier_symbol | :other_symbol => false
    :titlecase_letter | :decimal_number => true
    else => unicode.is_upper(char) or unicode.is_lower(char)
  }
}
