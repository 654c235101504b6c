// Tokens that come back in full-width characters, through the calls that a caller makes.
import shield { Joined, Problem, Restored }
import unicode
import ./helpers { damaged, shielded, span, split }

const opener = span(4, 7)
const closer = span(11, 15)

fn restore(reply: Str) -> Restored {
  sent = shielded("Run <b>sync</b> now.")
  expect sent.text == "Run [ZQX1]sync[ZQX2] now."
  sent.restore(reply)
}

test "full-width brackets are repaired" {
  expect restore("今すぐ【ZQX1】同期【ZQX2】を実行。")
    == Restored { text: "今すぐ<b>同期</b>を実行。", problems: [], repaired: [opener, closer] }
}

test "so are letters and digits, in any mix with changed case and added spaces" {
  expect restore("［ＺＱＸ１］同期[ZQX2]")
    == Restored { text: "<b>同期</b>", problems: [], repaired: [opener] }
  expect restore("【 ｚQx１]同期[ZQＸ 2］")
    == Restored { text: "<b>同期</b>", problems: [], repaired: [opener, closer] }
}

test "full-width prose is kept as it came" {
  expect restore("【注意】ＯＳ２を［ZQX1］同期［ZQX2］")
    == Restored { text: "【注意】ＯＳ２を<b>同期</b>", problems: [], repaired: [opener, closer] }
}

test "an invented token is left in full width" {
  restored = restore("[ZQX1]同期[ZQX2]［ＺＱＸ９］")
  expect restored.text == "<b>同期</b>［ＺＱＸ９］"
  expect restored.problems == [:invented(13, "［ＺＱＸ９］")]
}

test "a full-width token counts when order, repeats and nesting are checked" {
  reversed = restore("【ZQX2】同期［ＺＱＸ１］")
  expect reversed.text == "</b>同期<b>" and reversed.problems == [:closer_first(opener, closer)]

  repeated = restore("[ZQX1]【ZQX1】同期[ZQX2]")
  expect repeated.text == "<b><b>同期</b>" and repeated.problems == [:repeated(opener, 2)]

  crossed = shielded("<a><b></b></a>").restore("【ZQX1】[ZQX２][ＺQX4][ZQX3］")
  expect crossed.text == "<a><b></a></b>" and crossed.problems is [:crossed(_, _)]
}

test "a lost bracket, or any other bracket or digit, leaves a token garbled" {
  (left, at) =
    each(("［ＺＱＸ１", 0), ("[ZQX①]", 0), ("（ＺＱＸ１）", 3), ("（ZQX1）", 3), ("「ZQX1」", 3))
  restored = restore("{left}同期[ZQX2]")
  expect restored.text == "{left}同期</b>"
  expect restored.problems == [:missing(opener), :garbled(at)]
}

test "a token that lost its bracket is reported once, and doesn't hide what remains of others" {
  expect restore("【　ＺＱＸ１とｚQｘ２】").problems
    == [:missing(opener), :missing(closer), :garbled(0), :garbled(21)]
}

test "a part's own tokens are repaired, and another part's are invented" {
  sent = split("Run <b>sync</b> now. Then <i>wait</i>.", 30)
  first = "【ZQX1】同期【ZQX2】。"
  second = "［ＺＱＸ３］待機［ＺＱＸ４］。"
  expect sent.check(0, first)
    == Restored { text: "<b>同期</b>。", problems: [], repaired: [opener, closer] }
  expect sent.join([first, second]) == Joined { text: "<b>同期</b>。 <i>待機</i>。", fallbacks: [] }

  joined = sent.join(["[ZQX1]同期[ZQX2]。［ＺＱＸ３］", second])
  expect joined.text == "Run <b>sync</b> now. <i>待機</i>。"
  expect joined.fallbacks == [damaged(0, [:invented(16, "［ＺＱＸ３］")])]
}

test "what my own text says in full width is never taken for a token" {
  source = each("［ＺＱＸ１］", "【ZQX1】", "【ｚ Qｘ２]", "ｚｑｘ") + "<br>"
  sent = shielded(source)
  expect sent.text.ends_with("[ZQXV1]")
  expect sent.restore(sent.text) == Restored { text: source, problems: [], repaired: [] }
}

test "nor is the full-width text around a dropped token" {
  restored = shielded("［ＺＱ<br>Ｘ１］").restore("［ＺＱＸ１］")
  expect restored.text == "［ＺＱＸ１］" and restored.problems is [:missing(_)]
}

test "a token's form in circled characters is prose, and doesn't change the key" {
  source = "[ⓏⓆⓍ①]<br>"
  sent = shielded(source)
  expect sent.text == "[ⓏⓆⓍ①][ZQX1]"
  expect sent.restore(sent.text) == Restored { text: source, problems: [], repaired: [] }

  restored = sent.restore("[ZQX1][ZQX1]")
  expect restored.text == "<br><br>"
  expect restored.problems == [:repeated(span(14, 18), 2)]
}

// Generated replies are made of these, so that they have whole tokens, remains and prose.
const fragments = [
  "[ZQX1]", "[ zqx 2]", "[ZQX9]", "[ZQX", "[Z Q", "zQx", "Z", "X", "1]", "0", "[", "]", "(", " ",
  "語",
]

type Fragment = Int where 0 <= it < fragments.size
type Width = ascii | full | lenticular

fn widen(char: Char, width: Width) -> Char {
  match (width, char) {
    (:ascii, _) => char
    (:lenticular, '[') => '【'
    (:lenticular, ']') => '】'
    (_, '[' | ']' | '0'..='9' | 'A'..='Z' | 'a'..='z') => {
      Char.of(u32(Int(char) + 0xfee0)) else panic("each has a full-width form")
    }
    else => char
  }
}

fn narrow(text: Str) -> Text { unicode.nfkc(text).replace("【", "[").replace("】", "]") }

test "a reply in any mix of widths is read as it would be in ASCII" (
  picks: [Fragment],
  widths: [Width; 7],
) {
  plain = picks.map(pick => fragments[pick]).join("")
  var mixed = ""
  for at, char in plain.char_list() { mixed.push_char(widen(char, widths[at % widths.size])) }

  expected = restore(plain)
  restored = restore(mixed)
  expect narrow(restored.text) == expected.text
  expect expected.problems == restored.problems.map(problem => match problem {
    :invented(at, token) => Problem.invented(narrow(restored.text[..at]).size, narrow(token))
    :garbled(at) => Problem.garbled(narrow(restored.text[..at]).size)
    else => problem
  })

  // Everything between the spans is just as it came.
  for prose in restored.text.replace("</b>", "<b>").split_text("<b>") {
    expect mixed.contains(prose)
  }
}
