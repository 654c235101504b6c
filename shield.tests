import unicode

const acme = Span { start: 4, end: 8 }
const make = Span { start: 14, end: 20 }

fn sentence() -> Shielded {
  protect("Get Acme with `make`.", [:single(acme), :single(make)])
}

test "spans are swapped for tokens, and come back" {
  expect sentence().text == "Get [ZQX1] with [ZQX2]."
  expect sentence().restore("Holen Sie [ZQX1] mit [ZQX2].")
    == Restored { text: "Holen Sie Acme mit `make`.", problems: [], repaired: [] }
}

test "tokens may move" {
  expect sentence().restore("[ZQX2]で[ZQX1]を入手")
    == Restored { text: "`make`でAcmeを入手", problems: [], repaired: [] }
}

test "changed case and added spaces are repaired, and listed" {
  expect sentence().restore("[ zqx\u{a0}1 ] , [ZQX2]")
    == Restored { text: "Acme , `make`", problems: [], repaired: [acme] }
}

test "missing tokens are reported" {
  expect sentence().restore("[ZQX2]").problems == [:missing(acme)]
  expect sentence().restore("").problems == [:missing(acme), :missing(make)]
}

test "a repeated token is restored each time, and reported once" {
  restored = sentence().restore("[ZQX1] [ZQX2] [zqx1][ZQX1]")
  expect restored.text == "Acme `make` AcmeAcme"
  expect restored.problems == [:repeated(acme, 3)]
}

test "an invented token is left in place, and reported with its offset" {
  restored = sentence().restore("[ZQX1] [zqx 3] [ZQX2]")
  expect restored.text == "Acme [zqx 3] `make`"
  expect restored.problems == [:invented(5, "[zqx 3]")]
}

test "a garbled token isn't guessed at, and doesn't hide the next one" {
  restored = sentence().restore("a [ZQX1 b [ZQX2]")
  expect restored.text == "a [ZQX1 b `make`"
  expect restored.problems == [:missing(acme), :garbled(2)]
}

test "a token whose brackets were lost or changed isn't left in the text unreported" {
  restored = sentence().restore("[ZQX1] [ZQX2] (zqx2) 「ZQX3」 ZQX")
  expect restored.text == "Acme `make` (zqx2) 「ZQX3」 ZQX"
  expect restored.problems == [:garbled(13), :garbled(22), :garbled(30)]
  expect sentence().restore("[ZQX1] [ZQX2] jazz Q x").problems == []
}

test "a token that lost its ] doesn't hide what remains of others" {
  restored = sentence().restore("[ZQX1 and ZQX2]")
  expect restored.problems == [:missing(acme), :missing(make), :garbled(0), :garbled(10)]
}

test "a token that lost a digit could stand for several spans, so it isn't restored" {
  shielded =
    protect("abcdefghijkl", List.filled_by(12, at => :single(Span { start: at, end: at + 1 })))
  restored = shielded.restore(shielded.text.replace("[ZQX12]", "[ZQX1]"))
  expect restored.text == "ab[ZQX1]defghijkl"
  expect restored.problems == [:missing(Span { start: 2, end: 3 }), :invented(2, "[ZQX1]")]
}

test "a text with no marks can still gain a token" {
  expect protect("", []).restore("[ZQX1]").problems == [:invented(0, "[ZQX1]")]
}

test "a shielded text can be shielded again" {
  inner = sentence()
  outer = protect(inner.text, [:single(Span { start: 0, end: 3 })])
  expect outer.text == "[ZQXV1] [ZQX1] with [ZQX2]."
  expect inner.restore(outer.restore(outer.text).text).text == "Get Acme with `make`."
}

expect protect("ab", [:single(acme)]) fails :out_of_range(_)

// Generated texts are made of these, so that they often come close to spelling a token.
const fragments = [
  "[",
  "]",
  "[ZQX",
  "[ZQX1]",
  "[zqx 7]",
  "[zqxv 2]",
  "z",
  "Q",
  "x",
  "V",
  "1",
  " ",
  "\u{200b}",
  "ß",
  "【",
  "］",
  "［ＺＱＸ１］",
  "ｚ",
  "Ｑ",
  "ｘ",
  "Ｖ",
  "１",
]

type Fragment = Int where 0 <= it < fragments.size

// Returns a text and its marks. A part's Bool says whether it's marked.
fn build(parts: [(Fragment, Bool)]) -> (Text, List<Mark>) {
  var source = "", marked = List<Mark>()
  for (fragment, is_marked) in parts {
    start = source.size
    source.add(fragments[fragment])
    if is_marked { marked.push(:single(Span { start, end: source.size })) }
  }

  (source, marked)
}

test "shielding and restoring gives the original" (parts: [(Fragment, Bool)], tail: Str) {
  (head, marked) = build(parts)
  shielded = protect(head + tail, marked)
  expect shielded.restore(shielded.text)
    == Restored { text: head + tail, problems: [], repaired: [] }
}

test "no token is in the text, in any case or spacing" (parts: [(Fragment, Bool)]) {
  (source, marked) = build(parts)
  shielded = protect(source, marked)
  plain = unicode.upper(source).replace(" ", "").replace("\u{200b}", "")
  for index in 0..marked.size {
    token = shielded.tokens.spell(index)
    expect shielded.text.count(token) == 1 and not plain.contains(token.trim_chars(ascii_set("[]")))
  }
}

const spacings = ["", " ", "\n", "\u{a0}", "\u{200b}"]

// Puts a space after each character, and changes its case, as `noise` says.
fn rough_up(text: Str, noise: [u8]) -> Text {
  var rough = ""
  for at, char in text.char_list() {
    choice = if noise.is_empty() { 0 } else { Int(noise[at % noise.size]) }
    rough.add(if choice % 2 == 0 { unicode.lower("{char}") } else { unicode.upper("{char}") })
    rough.add(spacings[choice % spacings.size])
  }

  rough
}

test "case and spaces never lose a token or make one" (parts: [(Fragment, Bool)], noise: [u8]) {
  (source, marked) = build(parts)
  shielded = protect(source, marked)
  expect shielded.restore(rough_up(shielded.text, noise)).problems == []
}

test "any reply can be read" (reply: Str, parts: [(Fragment, Bool)]) {
  restored = sentence().restore(build(parts).0 + reply)
  for problem in restored.problems {
    if problem is :invented(at, token) { expect restored.text[at..].starts_with(token) }
    if problem is :garbled(at) {
      expect restored.text[at..].char_list()[0] is '[' | '［' | '【' | 'Z' | 'z' | 'Ｚ' | 'ｚ'
    }
  }
}

const remains = ["[ZQX1", "[ zqx 2", "[Z QX", "[語ZQX1", "ZQX2]", "(zqx1)", "「ZQX9」", "zQx"]

type Remains = Int where 0 <= it < remains.size

test "what remains of each token is reported once, where it is" (parts: [(Remains, Bool)]) {
  var reply = "", text = "", expected = List<Problem>()
  for (pick, follows_token) in parts {
    reply.add(if follows_token { "[ZQX1]" } else { " é " })
    text.add(if follows_token { "Acme" } else { " é " })

    // The offset is that of the token's own bracket if it still has one, and otherwise its key's.
    left = remains[pick]
    expected.push(:garbled(text.size + (left.find_in(ascii_set("[Zz")) else panic("no key"))))
    reply.add(left)
    text.add(left)
  }

  restored = sentence().restore(reply)
  expect restored.text == text
  expect restored.problems.filter(problem => problem is not :missing(_) | :repeated(_, _))
    == expected
}

test "a closing tag that lands before its opener is restored, and reported" {
  opener = Span { start: 0, end: 3 }
  closer = Span { start: 7, end: 11 }
  shielded = protect("<b>bold</b>", [:pair(opener, closer)])
  expect shielded.restore("[ZQX1]fett[ZQX2]").problems == []

  restored = shielded.restore("[zqx 2]fett[ZQX1]")
  expect restored.text == "</b>fett<b>"
  expect restored.problems == [:closer_first(opener, closer)]
}

test "a link whose unquoted address ends in a slash is still paired with its closer" {
  source = each("<a href=/docs/>docs</a>", "<a href=/>home</a>")
  shielded = protect(source, find_marks(source, [:tags]))
  expect shielded.restore("[ZQX2]Doku[ZQX1]").problems is [:closer_first(_, _)]
}

test "marks can be found by patterns" {
  source = "Get Acme with `make`."
  expect find_marks(source, [:between("`", "`"), :phrase("Acme")]) == [:single(acme), :single(make)]
}

test "each problem can be described" {
  source = "<a><b></b></a><i></i><br><hr>"
  shielded = protect(source, find_marks(source, [:tags]))
  restored = shielded.restore("[ZQX1][ZQX2][ZQX4][ZQX3][ZQX6][ZQX5][ZQX7][ZQX7][ZQX9][ZQX8")
  expect restored.problems.map(problem => shielded.describe(problem)) == [
    `"<br>" (bytes 21..25) came back 2 times`,
    `"<hr>" (bytes 25..29) is missing`,
    `"</i>" (bytes 17..21) came back before "<i>" (bytes 14..17)`,
    `"<a>" (bytes 0..3) now closes while "<b>" (bytes 3..6) is open`,
    "the token [ZQX9] at byte 29 of the result was never given out",
    "the token at byte 35 of the result can't be read",
  ]
}

// The text's six tags, and then two numbers that stand for none.
type Pick = Int where 0 <= it < 8

test "a reply of any tokens gets what a plain count expects" (picks: [Pick], noise: [u8]) {
  tags = ["<a>", "<b>", "</b>", "</a>", "<i>", "</i>"]
  source = tags.join("")
  shielded = protect(source, find_marks(source, [:tags]))

  var reply = "", expected_text = ""
  for pick in picks {
    token = rough_up("[ZQX{pick + 1}", noise) + "]"
    reply.add("{token}é")
    expected_text.add(if pick < tags.size { "{tags[pick]}é" } else { "{token}é" })
  }

  restored = shielded.restore(reply)
  expect restored.text == expected_text
  expect restored.problems.count(problem => problem is :invented(_, _))
    == picks.count(pick => pick >= tags.size)

  spans = tags.map(tag => {
    start = source.find_bytes(tag) else panic("the source has every tag")
    Span { start, end: start + tag.size }
  })

  for index, span in spans {
    count = picks.count(pick => pick == index)
    expect restored.problems.has(:missing(span)) == (count == 0)
    expect restored.problems.has(:repeated(span, count)) == (count > 1)
  }

  for (opener, closer) in [(0, 3), (1, 2), (4, 5)] {
    if picks.find(closer) is some(closes) and picks.find(opener) is some(opens) and closes < opens {
      expect restored.problems.has(:closer_first(spans[opener], spans[closer]))
    }
  }
}

test "a text with thousands of nested pairs comes back in lower case" {
  source = "<a>".repeat(10_000) + "x" + "</a>".repeat(10_000)
  shielded = protect(source, find_marks(source, [:tags]))
  restored = shielded.restore(shielded.text.lower_ascii())
  expect restored.text == source and restored.problems == [] and restored.repaired.size == 20_000
}
