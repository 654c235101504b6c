// Moves the tags of texts whose own tags don't nest. It uses only what a caller can.
import shield { Fallback, Joined, Problem, Restored, Shielded, Span }

fn span(start: Int, end: Int) -> Span { Span { start, end } }

fn shielded(source: Str) -> Shielded { shield.protect(source, shield.find_marks(source, [:tags])) }

const overlapping = "<b><i>x</b></i>"

test "tags that didn't nest may come back as they were, or nested" {
  sent = shielded(overlapping)
  expect sent.text == "[ZQX1][ZQX2]x[ZQX3][ZQX4]"
  expect sent.restore(sent.text) == Restored { text: overlapping, problems: [], repaired: [] }
  expect sent.restore("[ZQX1][ZQX2]x[ZQX4][ZQX3]").problems == []
}

test "a leftover closing tag that lands first is reported, in a whole reply or a part's" {
  reply = "[ZQX4][ZQX1][ZQX2]x[ZQX3]"
  problems: List<Problem> = [:closer_first(span(3, 6), span(11, 15))]
  expect shielded(overlapping).restore(reply)
    == Restored { text: "</i><b><i>x</b>", problems, repaired: [] }
  expect shielded(overlapping).split(30).join([reply]) == Joined {
    text: overlapping,
    fallbacks: [Fallback { index: 0, is_unanswered: false, problems }],
  }
}

test "a leftover closing tag belongs to the nearest opening tag of its name, in any case" {
  sent = shielded("<b><i><I>x</b></i></i>")
  expect sent.text == "[ZQX1][ZQX2][ZQX3]x[ZQX4][ZQX5][ZQX6]"
  expect sent.restore("[ZQX1][ZQX2][ZQX5][ZQX3]x[ZQX4][ZQX6]").problems
    == [:closer_first(span(6, 9), span(14, 18))]
}

test "it doesn't belong to a later tag, or to one that closes itself" {
  expect shielded("</i>x<i>").restore("[ZQX1]x[ZQX2]").problems == []
  expect shielded("<i/>x</i>").restore("[ZQX2]x[ZQX1]").problems == []
}
