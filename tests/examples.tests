// Takes examples of markup through a caller's steps: what's sent, what's paired and what's
// reported.
import shield { Mark, Pattern, Shielded, Span }

fn span(start: Int, end: Int) -> Span { Span { start, end } }

// Also expects the marks that are found, and that the untouched text comes back with no problems.
fn shielded(source: Str, marks: [Mark], patterns: [Pattern] = [:tags]) -> Shielded {
  expect shield.find_marks(source, patterns) == marks
  sent = shield.protect(source, marks)
  expect sent.restore(sent.text).text == source and sent.restore(sent.text).problems == []
  sent
}

test "a closing tag in a comment doesn't take the real one's place" {
  sent = shielded("<b>x<!-- </b> -->y</b>", [:pair(span(0, 3), span(18, 22)), :single(span(4, 17))])
  expect sent.text == "[ZQX1]x[ZQX2]y[ZQX3]"

  restored = sent.restore("[ZQX3]y[ZQX1]x[ZQX2]")
  expect restored.text == "</b>y<b>x<!-- </b> -->"
  expect restored.problems == [:closer_first(span(0, 3), span(18, 22))]
}
