// Takes examples of markup through a caller's steps: what's sent, what's paired and what's
// reported.
import shield { Mark, Pattern, Shielded }
import ./helpers { shielded, span }

// Expects the patterns to find just these marks.
fn shielded_with_marks(source: Str, marks: [Mark], patterns: [Pattern] = [:tags]) -> Shielded {
  expect shield.find_marks(source, patterns) == marks
  shielded(source, patterns)
}

test "a closing tag in a comment doesn't take the real one's place" {
  sent = shielded_with_marks("<b>x<!-- </b> -->y</b>", [
    :pair(span(0, 3), span(18, 22)),
    :single(span(4, 17)),
  ])
  expect sent.text == "[ZQX1]x[ZQX2]y[ZQX3]"

  restored = sent.restore("[ZQX3]y[ZQX1]x[ZQX2]")
  expect restored.text == "</b>y<b>x<!-- </b> -->"
  expect restored.problems == [:closer_first(span(0, 3), span(18, 22))]
}

test "a script or a style is one span, whatever it holds" {
  source = `<p>Hi<script>if (a<b && c>d) say("</p><!--")</script></p>`
    + `<STYLE>p { color: red }</style >-->`
  marks: List<Mark> = [:pair(span(0, 3), span(53, 57)), :single(span(5, 53)), :single(span(57, 89))]
  expect shielded_with_marks(source, marks).text == "[ZQX1]Hi[ZQX2][ZQX3][ZQX4]-->"
}

test "a script needs its whole name at both ends, and one that closes itself stands alone" {
  source = `<scripture>Amen</scripture><script src="a.js"/>Hi<script>x("</scripts>")</script>`
  marks: List<Mark> = [
    :pair(span(0, 11), span(15, 27)),
    :single(span(27, 47)),
    :single(span(49, 81)),
  ]
  expect shielded_with_marks(source, marks).text == "[ZQX1]Amen[ZQX2][ZQX3]Hi[ZQX4]"
}

test "what follows a comment or a style that never closes is searched as usual" {
  source = `<!-->a<i title="<!--">b</i> --> c <!-- d <style>e`
  marks: List<Mark> = [:single(span(0, 5)), :pair(span(6, 22), span(23, 27)), :single(span(41, 48))]
  expect shielded_with_marks(source, marks).text == "[ZQX1]a[ZQX2]b[ZQX3] --> c <!-- d [ZQX4]e"
}

test "a script or a comment can't begin inside an earlier match" {
  source = "Put `<script>` or `<!--` first, and `</script>` or `-->` last."
  marks = [span(4, 14), span(18, 24), span(36, 47), span(51, 56)].map(code => Mark.single(code))
  expect shielded_with_marks(source, marks, [:tags, :between("`", "`")]).text
    == "Put [ZQX1] or [ZQX2] first, and [ZQX3] or [ZQX4] last."
}

test "a link that's wrapped in a Windows file keeps its partner" {
  sent = shielded_with_marks("<a\r\nhref=\"/\">x</a>", [:pair(span(0, 13), span(14, 18))])
  expect sent.text == "[ZQX1]x[ZQX2]"
  expect sent.restore("[ZQX2]x[ZQX1]").problems == [:closer_first(span(0, 13), span(14, 18))]
}

test "a line break ends an unquoted value, so the next value is read as quoted" {
  sent = shielded_with_marks("<a id=top\ntitle=\"a > b\">x</a>", [:pair(span(0, 24), span(25, 29))])
  expect sent.text == "[ZQX1]x[ZQX2]"
}

test "a closing tag that ends in a slash still closes its pair" {
  restored =
    shielded_with_marks("<i>x</i/>", [:pair(span(0, 3), span(4, 9))]).restore("[ZQX2]x[ZQX1]")
  expect restored.text == "</i/>x<i>"
  expect restored.problems == [:closer_first(span(0, 3), span(4, 9))]
}

test "tags that another pattern finds aren't paired" {
  sent = shielded_with_marks(
    "<b>x</b>",
    [:single(span(0, 3)), :single(span(4, 8))],
    [:between("<", ">")],
  )
  restored = sent.restore("[ZQX2]x[ZQX1]")
  expect restored.text == "</b>x<b>" and restored.problems == []
}
