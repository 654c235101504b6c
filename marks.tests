import ./tests/helpers { span }

test "marks may come in any order, and may touch" {
  marks: List<Mark> = [:single(span(3, 4)), :pair(span(0, 3), span(4, 8))]
  expect arrange("<b>x</b>", marks)
    == [Slot { span: span(0, 3), closer: 2 }, Slot { span: span(3, 4) }, Slot { span: span(4, 8) }]
}

test "a span has to be inside the text" {
  bad = each(span(-1, 2), span(1, 4), span(2, 1), span(Int.min_value(), Int.max_value()))
  expect arrange("abc", [:single(bad)]) fails :out_of_range(_)
}

expect arrange("abc", [:single(span(1, 1))]) fails :empty(_)
expect arrange("é", [:single(span(0, 1))]) fails :splits_character(_)
expect arrange("é", [:single(span(1, 2))]) fails :splits_character(_)

test "spans can't overlap" {
  other = each(span(0, 2), span(1, 3), span(2, 3), span(0, 4))
  expect arrange("abcd", [:single(span(1, 3)), :single(other)]) fails :overlap(_, _)
  expect arrange("abcd", [:pair(span(1, 3), other)]) fails :overlap(_, _)
}

test "pairs have to be in order, and have to nest" {
  expect arrange("abcd", [:pair(span(2, 3), span(0, 1))]) fails :closer_first(_, _)

  crossing: List<Mark> = [:pair(span(1, 2), span(3, 4)), :pair(span(0, 1), span(2, 3))]
  expect arrange("abcd", crossing) fails :crossed(Span { start: 0, .. }, Span { start: 1, .. })
}

test "a loose pair has to be in order too, but may cross any other" {
  expect arrange("abcd", [:loose_pair(span(2, 3), span(0, 1))]) fails :closer_first(_, _)

  other: Mark = each(:pair(span(0, 1), span(2, 3)), :loose_pair(span(0, 1), span(2, 3)))
  expect arrange("abcd", [:loose_pair(span(1, 2), span(3, 4)), other])[1]
    == Slot { span: span(1, 2), closer: 3, is_loose: true }
}

fn refusal(marks: [Mark]) -> Text {
  _ = arrange("abcdé", marks) catch e { return "{e}" }
  "accepted"
}

test refusal {
  [:single(span(1, 1))]                      => "the span 1..1 is empty"
  [:single(span(4, 7))]                      => "the span 4..7 isn't inside the text"
  [:single(span(4, 5))]                      => "the span 4..5 starts or ends inside a character"
  [:single(span(1, 3)), :single(span(0, 2))] => "the spans 0..2 and 1..3 overlap"
  [:pair(span(2, 3), span(0, 1))]            => "the closer at 0..1 is before its opener at 2..3"
  [:pair(span(1, 2), span(3, 4)), :pair(span(0, 1), span(2, 3))] => "the pairs that open at 0..1 and 1..2 don't nest"
}
