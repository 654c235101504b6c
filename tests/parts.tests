// Examples of sending a text in parts, through the calls that a caller makes.
import shield { LimitTooSmall, Split }

fn split(source: Str, limit: Int) -> Split {
  shield.protect(source, shield.find_marks(source, [:tags])).split(limit)
}

// Each part's text, and then its range.
fn parts(source: Str, limit: Int) -> List<Text> {
  split(source, limit).parts.map(part => "{part.text} {part.range}")
}

fn texts(source: Str, limit: Int) -> List<Text> {
  split(source, limit).parts.map(part => part.text)
}

const steps = " Run <b>sync</b> now.  Then <i>wait</i>.\n"
const paragraphs = "<p>Tap <b>Save</b>. Then quit.</p><p>Bye.</p>"
const shopping = "<ul>\n<li>Milk</li>\n</ul>\n"
const farewell = "你好。再见了朋友们"

test "a part has the whole text's tokens, and no blanks at its ends" {
  expect parts(steps, 30) == ["Run [ZQX1]sync[ZQX2] now. 1..21", "Then [ZQX3]wait[ZQX4]. 23..40"]
}

test "a part ends at a sentence, or else a line, or else a word, or else anywhere" {
  source = "Hi. To\r\ndo 3.14 or so internationally"
  expect parts(source, 14)
    == ["Hi. 0..3", "To 4..6", "do 3.14 or so 8..21", "internationall 22..36", "y 36..37"]
  expect parts(source, each(37, Int.max_value())) == ["{source} 0..37"]
}

test "a sentence keeps the closers that follow it" {
  expect parts(paragraphs, 30)
    == ["[ZQX1]Tap [ZQX2]Save[ZQX3]. 0..19", "Then quit.[ZQX4] 20..34", "[ZQX5]Bye.[ZQX6] 34..45"]
}

test "a stretch of only tokens and blanks isn't a part" {
  expect parts(shopping, 16) == ["[ZQX2]Milk[ZQX3] 5..18"]
  expect parts(each("", " <br>\n"), 6) == []
  expect parts("a<br>b", 6) == ["a 0..1", "b 5..6"]
}

test "a wide stop needs no blank after it, and a character is never cut" {
  expect parts(farewell, 15) == ["你好。 0..9", "再见了朋友 9..24", "们 24..27"]
}

test "a limit is refused if it's below 1, or a token or a character won't fit" {
  expect split(farewell, 2) fails LimitTooSmall { limit: 2, smallest: 3 }
  expect split("a<br>b", 5) fails LimitTooSmall { limit: 5, smallest: 6 }
  expect split("", each(0, -1, Int.min_value())) fails LimitTooSmall { smallest: 1, .. }
  expect texts("ab", 1) == ["a", "b"]
  expect "{LimitTooSmall { limit: 5, smallest: 6 }}"
    == "the limit is 5, but this text needs at least 6"
}

expect texts("A. b\n", 4) == ["A. b"]
expect texts("Ask Dr. Lee today.", 12) == ["Ask Dr.", "Lee today."]

test "a sentence has no end in a part unless all of its closers fit" {
  expect texts("<b><i>a b.</i></b> c d e f g h", 27)
    == ["[ZQX1][ZQX2]a", "b.[ZQX3][ZQX4] c d e f g h"]
  expect texts("<b>abcdefghi.</b> c defghijk", 16) == ["[ZQX1]abcdefghi.", "[ZQX2] c", "defghijk"]
}
