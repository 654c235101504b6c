// Examples of sending a text in parts, through the calls that a caller makes.
import shield { Joined, LimitTooSmall, Problem, Restored, WrongReplyCount }
import ./helpers { damaged, span, split, unanswered }

// Each part's text, and then its range.
fn parts(source: Str, limit: Int) -> List<Text> {
  split(source, limit).parts.map(part => "{part.text} {part.range}")
}

fn texts(source: Str, limit: Int) -> List<Text> {
  split(source, limit).parts.map(part => part.text)
}

const steps = " Run <b>sync</b> now.  Then <i>wait</i>.\n"
const paragraphs = "<p>Tap <b>Save</b>. Then quit.</p><p>Bye.</p>"
const shopping = "<ul>\n<li>Milk</li>\n</ul>\n"
const farewell = "你好。再见了朋友们"

test "a part has the whole text's tokens, and no blanks at its ends" {
  expect parts(steps, 30) == ["Run [ZQX1]sync[ZQX2] now. 1..21", "Then [ZQX3]wait[ZQX4]. 23..40"]
}

test "a part ends at a sentence, or else a line, or else a word, or else anywhere" {
  source = "Hi. To\r\ndo 3.14 or so internationally"
  expect parts(source, 14)
    == ["Hi. 0..3", "To 4..6", "do 3.14 or so 8..21", "internationall 22..36", "y 36..37"]
  expect parts(source, each(37, Int.max_value())) == ["{source} 0..37"]
}

test "a sentence keeps the closers that follow it" {
  expect parts(paragraphs, 30)
    == ["[ZQX1]Tap [ZQX2]Save[ZQX3]. 0..19", "Then quit.[ZQX4] 20..34", "[ZQX5]Bye.[ZQX6] 34..45"]
}

test "a sentence doesn't keep a loose pair's closer" {
  expect parts("<b><i>Hi</b>.</i> Bye now", 30)
    == ["[ZQX1][ZQX2]Hi[ZQX3]. 0..13", "[ZQX4] Bye now 13..25"]
  expect parts("<b><i>Hi</i>.</b> Bye now", 30)
    == ["[ZQX1][ZQX2]Hi[ZQX3].[ZQX4] 0..17", "Bye now 18..25"]
}

test "a stretch of only tokens and blanks isn't a part" {
  expect parts(shopping, 16) == ["[ZQX2]Milk[ZQX3] 5..18"]
  expect parts(each("", " <br>\n"), 6) == []
  expect parts("a<br>b", 6) == ["a 0..1", "b 5..6"]
}

test "a wide stop needs no blank after it, and a character is never cut" {
  expect parts(farewell, 15) == ["你好。 0..9", "再见了朋友 9..24", "们 24..27"]
}

test "a letter isn't cut off from its accent, unless there's no other place" {
  expect parts("สวัสดีครับ", 24) == ["สวัสดีค 0..21", "รับ 21..30"]
  expect texts("สวัสดีครับ", 3) == "สวัสดีครับ".char_list().map(char => "{char}")
}

test "a part may end before an accent that's inside a span" {
  source = "abcdefg\u{301}"
  expect parts(source, 7) == ["abcdef 0..6", "g\u{301} 6..9"]

  sent = shield.protect(source, [:single(span(7, 9))]).split(7)
  expect sent.parts.map(part => (part.text, part.range)) == [("abcdefg", span(0, 7))]
}

test "a limit is refused if it's below 1, or a token or a character won't fit" {
  expect split(farewell, 2) fails LimitTooSmall { limit: 2, smallest: 3 }
  expect split("a<br>b", 5) fails LimitTooSmall { limit: 5, smallest: 6 }
  expect split("", each(0, -1, Int.min_value())) fails LimitTooSmall { smallest: 1, .. }
  expect texts("ab", 1) == ["a", "b"]
  expect "{LimitTooSmall { limit: 5, smallest: 6 }}"
    == "the limit is 5, but this text needs at least 6"
}

test "blanks at the end of a text don't count against the limit" {
  expect texts("A. b\n", 4) == ["A. b"]
}

test "a sentence has no end in a part unless all of its closers fit" {
  expect texts("<b><i>a b.</i></b> c d e f g h", 27)
    == ["[ZQX1][ZQX2]a", "b.[ZQX3][ZQX4] c d e f g h"]
  expect texts("<b>abcdefghi.</b> c defghijk", 16) == ["[ZQX1]abcdefghi.", "[ZQX2] c", "defghijk"]
}

test "a part's reply is restored and repaired alone, and keeps its own blanks" {
  expect split(steps, 30).check(0, "Lancez [zqx1]sync[ZQX 2].")
    == Restored { text: "Lancez <b>sync</b>.", problems: [], repaired: [span(5, 8), span(12, 16)] }
  expect split(steps, 30).check(1, " [ZQX3]a[zqx4]\n")
    == Restored { text: " <i>a</i>\n", problems: [], repaired: [span(35, 39)] }
}

test "spans are places in the whole original, and offsets count in the part's restored text" {
  expect split(steps, 30).check(1, "[ZQX3][ZQX3] [ZQX4").problems
    == [:repeated(span(28, 31), 2), :missing(span(35, 39)), :garbled(7)]
}

test "another part's token is invented, and left as it came" {
  reply = "Puis [ZQX3]attendez[ZQX4]."
  expect split(steps, 30).check(0, reply) == Restored {
    text: reply,
    problems: [
      :missing(span(5, 8)),
      :missing(span(12, 16)),
      :invented(5, "[ZQX3]"),
      :invented(19, "[ZQX4]"),
    ],
    repaired: [],
  }
}

test "a token that's in no part is invented too, and isn't repaired" {
  expect split(shopping, 16).check(0, "[zqx 1][ZQX2]Lait[ZQX3]")
    == Restored { text: "[zqx 1]<li>Lait</li>", problems: [:invented(0, "[zqx 1]")], repaired: [] }
}

test "a token from elsewhere in the text isn't said to be one that was never given out" {
  sent = split("a<br>b", 6)
  problems = sent.check(0, "x【zqx 1】[ZQX2]").problems
  expect problems == [:invented(1, "【zqx 1】"), :invented(12, "[ZQX2]")]
  expect problems.map(problem => sent.shielded.describe(problem)) == [
    "the token 【zqx 1】 at byte 1 of the result belongs elsewhere in the text",
    "the token [ZQX2] at byte 12 of the result was never given out",
  ]
}

test "a pair that closes in a later part can be crossed" {
  sent = split(paragraphs, 30)
  expect sent.check(0, "[ZQX2]Sichern[ZQX1] tippen[ZQX3].").problems
    == [:crossed(span(7, 10), span(0, 3))]
  expect sent.check(0, "[ZQX1][ZQX2]Sichern[ZQX3] tippen.").problems == []
  expect sent.check(1, "[ZQX4]Dann Ende.").problems == []
}

test "a blank reply is checked like any other" {
  expect split(farewell, 15).check(0, " ") == Restored { text: " ", problems: [], repaired: [] }
  expect split(paragraphs, 30).check(1, "").problems == [:missing(span(30, 34))]
}

const second_step = "Puis [ZQX3]attendez[ZQX4]."
const half_done = " Run <b>sync</b> now.  Puis <i>attendez</i>.\n"

test "sound replies are joined, with what lay between their parts" {
  expect split(steps, 30).join(["Lancez [zqx1]sync[ZQX 2].", second_step])
    == Joined { text: " Lancez <b>sync</b>.  Puis <i>attendez</i>.\n", fallbacks: [] }
  expect split(shopping, 16).join(["[ZQX2]Lait[ZQX3]"])
    == Joined { text: "<ul>\n<li>Lait</li>\n</ul>\n", fallbacks: [] }
  expect split("a<br>b", 6).join(["x", "y"]) == Joined { text: "x<br>y", fallbacks: [] }
}

test "a part with a problem falls back, and the others are kept" {
  expect split(steps, 30).join(["Lancez [ZQX1]sync.", second_step])
    == Joined { text: half_done, fallbacks: [damaged(0, [:missing(span(12, 16))])] }
}

test "a reply that's given to the wrong part doesn't spoil the right one" {
  sent = split(steps, 30)
  expect sent.join([second_step, second_step])
    == Joined { text: half_done, fallbacks: [damaged(0, sent.check(0, second_step).problems)] }
}

test "a part with no reply, or only blanks, is unanswered" {
  expect split(steps, 30).join([none, each(" \n", "", "\t\r")])
    == Joined { text: steps, fallbacks: [unanswered(0), unanswered(1)] }
}

test "a form feed isn't a blank, but it is a space" {
  expect split("a<br>\u{a0}", 6).join(["", "\u{c}"])
    == Joined { text: "a<br>\u{c}", fallbacks: [unanswered(0)] }
  expect split("a<br>b", 6).join(["", "\u{c}"])
    == Joined { text: "a<br>b", fallbacks: [unanswered(0), unanswered(1)] }
}

const warning = "Do <b>not</b> delete. Bye."

test "a reply that has lost all its words is unanswered, though it has no problems" {
  sent = split(warning, 28)
  expect sent.check(0, "[ZQX1] 【zqx2】").problems == []
    and sent.check(1, "\u{3000}").problems == []
  expect sent.join([each("[ZQX1] 【zqx2】", "[ZQX1][ZQX2]"), "\u{3000}"])
    == Joined { text: warning, fallbacks: [unanswered(0), unanswered(1)] }
}

test "if it has problems, it's listed for those, and a lone mark counts as a word" {
  expect split(warning, 28).join(["\u{a0}", "!"]) == Joined {
    text: "Do <b>not</b> delete. !",
    fallbacks: [damaged(0, [:missing(span(3, 6)), :missing(span(9, 13))])],
  }
}

test "a part that has no words needs none in its reply, but a blank one is still unanswered" {
  expect split("<td>\u{a0}</td>", 30).join(["[ZQX1][ZQX2]"])
    == Joined { text: "<td></td>", fallbacks: [] }
  expect split("\u{a0}", 30).join([" "]) == Joined { text: "\u{a0}", fallbacks: [unanswered(0)] }
}

test "one join can have parts that are unanswered in each way, damaged and kept" {
  sent = split("<b>A</b>. <b>B</b>. <b>C</b>. <b>D</b>. E.", 14)
  expect sent.join([none, " ", "[ZQX5][ZQX6]", "[ZQX8][ZQX7]", "Fin."]) == Joined {
    text: "<b>A</b>. <b>B</b>. <b>C</b>. <b>D</b>. Fin.",
    fallbacks: [
      unanswered(0),
      unanswered(1),
      unanswered(2),
      damaged(3, [:closer_first(span(30, 33), span(34, 38))]),
    ],
  }
}

test "the wrong number of replies is refused" {
  expect split(steps, 30).join(["a"]) fails WrongReplyCount { parts: 2, replies: 1 }
  expect split(steps, 30).join(["a", "b", none]) fails WrongReplyCount { parts: 2, replies: 3 }
  expect "{WrongReplyCount { parts: 2, replies: 1 }}" == "got 1 reply for 2 parts"
}

test "only the part that crosses a pair falls back" {
  sent = split(paragraphs, 30)
  rest: List<Text?> = ["Dann Ende.[ZQX4]", "[ZQX5]Ade.[ZQX6]"]
  expect sent.join([some("[ZQX2]Sichern[ZQX1] tippen[ZQX3].")] + rest) == Joined {
    text: "<p>Tap <b>Save</b>. Dann Ende.</p><p>Ade.</p>",
    fallbacks: [damaged(0, [:crossed(span(7, 10), span(0, 3))])],
  }

  expect sent.join([some("[ZQX1][ZQX2]Sichern[ZQX3] tippen.")] + rest)
    == Joined { text: "<p><b>Sichern</b> tippen. Dann Ende.</p><p>Ade.</p>", fallbacks: [] }
}

test "two parts that would only nest together both fall back" {
  source = "<b><i>One. Two</i></b>"
  crossed: List<Problem> = [:crossed(span(3, 6), span(0, 3)), :crossed(span(0, 3), span(3, 6))]
  expect split(source, 16).join(["[ZQX2][ZQX1]Eins.", "Zwei[ZQX4][ZQX3]"])
    == Joined { text: source, fallbacks: [damaged(0, crossed[..1]), damaged(1, crossed[1..])] }
}

test "a token that two replies spell between them isn't restored" {
  expect split("abcdefg<br>", 6).join(["[ZQ", "X1]"])
    == Joined { text: "[ZQX1]<br>", fallbacks: [] }
}
