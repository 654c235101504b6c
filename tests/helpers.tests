// What several files of tests share. It uses only what a caller can.
import shield { Fallback, Joined, Pattern, Problem, Restored, Shielded, Span, Split }

pub fn span(start: Int, end: Int) -> Span { Span { start, end } }

// Protects what the patterns find. It also expects the untouched text to give the original, with
// nothing to report.
pub fn shielded(source: Str, patterns: [Pattern] = [:tags]) -> Shielded {
  sent = shield.protect(source, shield.find_marks(source, patterns))
  expect sent.restore(sent.text) == Restored { text: source, problems: [], repaired: [] }
  sent
}

// Protects the tags, and splits the text. It also expects the untouched parts to join to the
// original, with nothing listed.
pub fn split(source: Str, limit: Int) -> Split {
  sent = shielded(source).split(limit)
  expect sent.join(sent.parts.map(part => some(part.text)))
    == Joined { text: source, fallbacks: [] }
  sent
}

pub fn damaged(index: Size, problems: [Problem]) -> Fallback {
  Fallback { index, is_unanswered: false, problems }
}

pub fn unanswered(index: Size) -> Fallback { Fallback { index, is_unanswered: true, problems: [] } }
