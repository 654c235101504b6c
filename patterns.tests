// Shows what's found as a list of texts, with a pair's two tags joined by an ellipsis, or by a
// tilde if the pair is loose.
fn found_in(source: Str, patterns: [Pattern]) -> List<Text> {
  find(source, patterns).map(mark => match mark {
    :single(span) => "{source[span.start..span.end]}"
    :pair(a, b) => "{source[a.start..a.end]}…{source[b.start..b.end]}"
    :loose_pair(a, b) => "{source[a.start..a.end]}~{source[b.start..b.end]}"
  })
}

const code: Pattern = :between("`", "`")

test "a phrase is found as a whole word, in its own case" {
  expect find("Go, Good, ergo, go, éGo, Go2, (Go)", [:phrase("Go")])
    == [:single(Span { start: 0, end: 2 }), :single(Span { start: 32, end: 34 })]
  expect found_in("用Go写, 微信支付", [:phrase("Go"), :phrase("微信")]) == ["Go", "微信"]
  expect found_in("C++17 on ASP.NET", [:phrase("C++"), :phrase(".NET")]) == ["C++", ".NET"]
}

test "a phrase isn't found in a longer word whose accents are written separately" {
  expect find(each("Cafe\u{301}", "Cafe\u{301}s", "e\u{301}Cafe"), [:phrase("Cafe")]) == []
  expect find("Cafe\u{301}s", [:phrase("Cafe\u{301}")]) == []
}

test "a phrase isn't cut off from an accent, even if its last character has no case" {
  expect find("カート\u{3099}で払う", [:phrase("カート")]) == []
  expect find("कमला", [:phrase("कमल")]) == []
  expect find("ｶｰﾄ\u{ff9e}", [:phrase("ｶｰﾄ")]) == []
  expect find("=\u{338}", [:phrase("=")]) == []
  expect find("\u{110b}\u{1169}\u{11ab}", [:phrase("\u{110b}\u{1169}")]) == []
  expect find("カートで払う", [:phrase("カート")]) == [:single(Span { start: 0, end: 9 })]
}

expect found_in("Acme\u{fe0f}", [:phrase("Acme")]) == ["Acme"]

test "an accent only belongs to the character directly before it" {
  expect find("1\u{fe0f}\u{20e3}", [:phrase("1")]) == [:single(Span { start: 0, end: 1 })]
  expect find("1\u{20e3}", [:phrase("1")]) == []
}

test "a name is found beside a circled or squared sign, but not beside a letter or a digit" {
  acme: List<Pattern> = [:phrase("Acme")]
  expect find(each("AcmeⓇ Cloud", "Acme\u{1f170}\u{fe0f}", "Acme®"), acme)
    == [:single(Span { start: 0, end: 4 })]
  expect find("ⒸAcme 2027", acme) == [:single(Span { start: 3, end: 7 })]
  expect find(each("AcmeR", "AcmeＲ", "Acme2"), acme) == []
}

fn chars_with(property: Str) -> List<Char> {
  var chars = List<Char>()
  ranges = unicode.property_ranges(property) else panic("no such property")
  for range in ranges.chunks(2) {
    for point in range[0]..=range[1] { chars.push(Char.of(u32(point)) else panic("a surrogate")) }
  }

  chars
}

// Of a name before the character and one after it, how many are found.
fn names_found_beside(char: Char) -> Int { find("Acme{char} {char}Acme", [:phrase("Acme")]).size }

test "no symbol in Unicode makes a longer word, and every other digit or cased character does" {
  symbols = Set.of(chars_with("Symbol"))
  expect symbols.count(char => names_found_beside(char) != 2) == 0

  // U+0345 has case, but it's an accent, so it counts as whatever comes before it.
  others = (chars_with("Cased") + chars_with("Nd")).filter(
    char => not symbols.has(char) and char != '\u{345}'
  )
  expect others.count(char => names_found_beside(char) != 0) == 0
}

test "a long run of accents doesn't make the search slow" {
  expect find("e" + "\u{301}".repeat(300_000), [:phrase("\u{301}")]) == []
}

// Characters as a reader sees them, and whether each is a digit or a letter that has case.
table Symbol | text: Str   | joins: Bool {
  plain      | "e"         | true
  accented   | "é"         | true
  twice      | "ệ"         | true
  cyrillic   | "Й"         | true
  title_case | "ǅ"         | true
  digit      | "2"         | true
  wide_digit | "２"        | true
  chinese    | "写"        | false
  thai       | "ที่"         | false
  space      | " "         | false
  not_equal  | "≠"         | false
  emoji      | "™\u{fe0f}" | false
}

fn spelled(symbols: [Symbol], is_decomposed: Bool) -> Text {
  text = symbols.map(symbol => symbol.text).join("")
  if is_decomposed { unicode.nfd(text) } else { text }
}

type Name = List<Symbol> where 1 <= it.size <= 2

test "a phrase is found just where it's a whole word, however accents are written" (
  text: [Symbol],
  name: Name,
  is_decomposed: Bool,
) {
  var expected = List<Mark>(), at = 0
  while at <= text.size - name.size {
    end = at + name.size
    is_in_word =
      [at, end].any(cut => 0 < cut < text.size and text[cut - 1].joins and text[cut].joins)
    if text[at..end] != name or is_in_word {
      at += 1
      continue
    }

    start = spelled(text[..at], is_decomposed).size
    expected.push(:single(Span { start, end: spelled(text[..end], is_decomposed).size }))
    at = end
  }

  expect find(spelled(text, is_decomposed), [:phrase(spelled(name, is_decomposed))]) == expected
}

// Each is one character as a reader sees it, and none is a digit or has case.
const clusters = [
  "ト",
  "ト\u{3099}",
  "ﾊ",
  "ﾊ\u{ff9e}",
  "ﾊ\u{ff9f}",
  "ल",
  "ला",
  "ท",
  "ที่",
  "=",
  "=\u{338}",
  "#\u{20e3}",
  " ",
  " \u{301}",
  "\u{1100}",
  "\u{1100}\u{1161}",
  "\u{1100}\u{1161}\u{11ff}",
]

type Cluster = Int where 0 <= it < clusters.size
type Clusters = List<Cluster> where it.size <= 6

test "any stretch of a text is found as a phrase just where it cuts off no accent" (
  picks: Clusters,
) {
  var source = "", edges: List<Int> = [0]
  for pick in picks {
    source.add(clusters[pick])
    edges.push(source.size)
  }

  for end in 0..=source.size {
    for start in 0..end {
      phrase = source.slice(start, end) else continue
      var expected = List<Mark>(), done = 0
      for at in edges {
        if at >= done and source[at..].starts_with(phrase) and edges.has(at + phrase.size) {
          done = at + phrase.size
          expected.push(:single(Span { start: at, end: done }))
        }
      }

      expect find(source, [:phrase(phrase)]) == expected
    }
  }
}

test "the longest match wins, whatever the order of the patterns" {
  short: Pattern = :phrase("Acme")
  long: Pattern = :phrase("Acme Cloud")
  expect found_in("Acme Cloud, Acme Cloudy", [short, long]) == ["Acme Cloud", "Acme"]
  expect found_in("Acme Cloud, Acme Cloudy", [long, short]) == ["Acme Cloud", "Acme"]
  expect found_in("```a `b` c``` `d`", [code, :between("```", "```")]) == ["```a `b` c```", "`d`"]
}

expect found_in("`Acme` Acme", [:phrase("Acme"), code]) == ["`Acme`", "Acme"]
expect found_in("`a` and `Acme", [code, :phrase("Acme")]) == ["`a`", "Acme"]
expect found_in("a b", [:phrase(""), :between("", "b"), :between("a", "")]) == []

test "unclosed delimiters don't make the search slow" {
  expect find("(".repeat(300_000), [:between("(", ")")]) == []
}

test "whatever is found can be protected" (source: Str, patterns: [Pattern]) {
  _ = marks.arrange(source, find(source, patterns))
}

test "tags are paired by name, in any case" {
  expect found_in("<B>a<i>b</i><b>c</b></b >", [:tags]) == ["<B>…</b >", "<i>…</i>", "<b>…</b>"]
}

test "a tag with no partner stands alone" {
  expect found_in("<p>a<br><p/></p></p><hr>", [:tags])
    == ["<p>…</p>", "<br>", "<p/>", "</p>", "<hr>"]
}

test "tags that are left over make loose pairs" {
  expect found_in("<b><i></b></i>", [:tags]) == ["<b>…</b>", "<i>~</i>"]
}

test "a quoted value may hold brackets" {
  link = `<a title = "1 > 0" alt='<"' id=it's>`
  expect found_in("{link}x</a>", [:tags]) == ["{link}…</a>"]
}

test "a quote inside an unquoted value doesn't begin another" {
  expect found_in("<a href=/find?q='tis>it's</a>", [:tags]) == ["<a href=/find?q='tis>…</a>"]
}

const html_whitespace = [" ", "\t", "\r", "\n", "\u{c}"]

test "each kind of HTML's whitespace ends a name or an unquoted value, and may follow an =" {
  space = each(html_whitespace)
  opener = each("<a{space}id>", "<a id=top{space}title='>'>", "<a title={space}'>'>")
  expect found_in("{opener}x</a{space}>", [:tags]) == ["{opener}…</a{space}>"]

  script = "<script{space}>a</script{space}>"
  expect found_in(script, [:tags]) == [script]
}

test "no other space does" {
  space = each("\u{b}", "\u{85}", "\u{a0}")
  expect found_in("<a{space}id>x</a>", [:tags]) == ["<a{space}id>", "</a>"]
  opener = each("<a id=top{space}title='>", "<a title={space}'>")
  expect found_in("{opener}'>x</a>", [:tags]) == ["{opener}…</a>"]
}

test "a < in prose isn't a tag" {
  expect found_in("1 < 2 > 0, <3, a<b then <i>x</i> <a x=\"> </", [:tags]) == ["<i>…</i>"]
}

test "a comment ends at the first -->, which may share its dashes" {
  expect found_in("<!-->a--> <!--->b--> <!-- --!> <!-- --->c-->", [:tags])
    == ["<!-->", "<!--->", "<!-- --!> <!-- --->"]
}

test "a script ends at its first closing tag, even in quotes or a comment" {
  expect found_in(`<script>"<!--</SCRIPT x='>'>-->"</script>`, [:tags])
    == ["<script>\"<!--</SCRIPT x='>'>", "</script>"]
  expect found_in("<script></script <b></script>", [:tags]) == ["<script></script <b></script>"]
}

test "a slash ends a script's name, in either of its tags" {
  expect found_in("<script/>a<script/async>b</script/>c", [:tags])
    == ["<script/>", "<script/async>b</script/>"]
}

test "a script that never closes doesn't keep a later style from closing" {
  expect found_in("<b><script><style></b></style></b>", [:tags])
    == ["<b>…</b>", "<script>", "<style></b></style>"]
}

test "a comment or a script competes with other patterns by its whole length" {
  patterns: List<Pattern> = [:between("<", ">"), :tags, :between("<!--", "!"), :phrase("Acme")]
  expect found_in("<script>Acme</script> <!-- > Acme --> Acme! <!--! Acme -->", patterns)
    == ["<script>Acme</script>", "<!-- > Acme --> Acme!", "<!--! Acme -->"]
}

test "declarations and CDATA markers are ordinary text" {
  expect found_in("<?xml version='1.0'?><!DOCTYPE html><![CDATA[<b>x</b>]]>", [:tags])
    == ["<b>…</b>"]
}

test "tags and other patterns don't look inside each other" {
  patterns: List<Pattern> = [:tags, code, :phrase("Acme"), :between("<code>", "</code>")]
  expect found_in("`<b>` <a id=Acme>Acme</a> <code><i></code>", patterns)
    == ["`<b>`", "<a id=Acme>…</a>", "Acme", "<code><i></code>"]
}

test "unfinished and unmatched tags don't make the search slow" {
  expect find(each("<a ", "<a x=\"", "<a x='<a y=\"", "<a").repeat(50_000), [:tags]) == []
  expect find("<a>".repeat(20_000) + "</b>".repeat(20_000), [:tags]).size == 40_000
}

test "nor do tags that start inside the quoted values of an unfinished one" {
  value = each(`x="<a " `, `x='<a ' `, `x="<a y='<a ' " `, `x="</a y='" `, `="<a="<a='<a='<a`)
  expect find("<a " + value.repeat(100_000), [:tags]) == []
}

test "nor do comments that never close" {
  expect find(each("<!--", "<!-- -- >").repeat(100_000) + "<br>", [:tags]).size == 1
}

test "nor do scripts and styles that never close" {
  opener = each("<script>", "<style></script ", "<script></script x='", "<script></scripts ")
  expect find((opener + "<STYLE>").repeat(20_000), [:tags]).size == 40_000
}

test "nor do closing tags that overlap inside a script" {
  name = each("a", "scripts")
  inside = "</{name} \" x=\"".repeat(50_000)
  expect find("<script>{inside}\"></script>", [:tags]).size == 1
}

test "a tag is found inside the quoted value of an unfinished one" {
  expect found_in(`<a x="<b y='1'>" z="2" <i>`, [:tags]) == ["<b y='1'>", "<i>"]
  expect found_in(`<a x="<b y='" z="2" <'>`, [:tags]) == [`<b y='" z="2" <'>`]
}

const fragments = [
  "<a>", "</a>", "<b>", "</b>", "<a/>", "<a x=", "<", ">", "\"", "`", "é", "Go", " ",
]

type Fragment = Int where 0 <= it < fragments.size

test "whatever is found in tangled markup can be protected" (parts: [Fragment]) {
  source = parts.map(part => fragments[part]).join("")
  _ = marks.arrange(source, find(source, [:tags, code, :phrase("Go"), :phrase("é")]))
}
