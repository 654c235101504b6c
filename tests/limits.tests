// The owner has settled these limits, and README.md gives each with the same example.
import shield { Pattern, Restored }

fn restored(source: Str, reply: Str) -> Restored {
  shield.protect(source, shield.find_marks(source, [:tags])).restore(reply)
}

test "a token that lost a bracket or a digit isn't restored, even if it's the only one" {
  reply = each("[ZQX1", "ZQX1]", "[ZQX]")
  expect restored("<br>", reply).text == reply
  expect restored("<br>", reply).problems is [:missing(_), :garbled(_)]
}

expect restored("<b>bold</b>", "[ZQX1] bold [ZQX2]")
  == Restored { text: "<b> bold </b>", problems: [], repaired: [] }

test "some remains of a token are missed, and some prose is taken for them" {
  expect restored("<br>", "[ZQX1] " + each("Z QX9]", "[ZX2]")).problems == []
  expect restored("<br>", "[ZQX1][Z轴与Q值和X轴]").problems == [:garbled(4)]
  expect restored("<br>", "[ZQX1]【Z轴与Q值和X轴】").problems == [:garbled(4)]
}

test "a pair with a repeated tag isn't checked for crossing, and every copy is restored" {
  crossed = restored("<a><b></b></a>", "[ZQX1][ZQX2][ZQX4][ZQX3][ZQX1][ZQX4]")
  expect crossed.text == "<a><b></a></b><a></a>"
  expect crossed.problems is [:repeated(_, 2), :repeated(_, 2)]
}

expect restored("<ul><li></li></ul>", "[ZQX2][ZQX1][ZQX4][ZQX3]")
  == Restored { text: "<li><ul></ul></li>", problems: [], repaired: [] }

expect shield.find_marks("<élève><Документ><_id>", [:tags]) == []
expect shield.find_marks("שלומית", [:phrase("שלומי")]).size == 1

fn sent(source: Str, patterns: [Pattern] = [:tags]) -> Text {
  shield.protect(source, shield.find_marks(source, patterns)).text
}

expect sent("Go\u{ad}pher", [:phrase("Go")]) == "[ZQX1]\u{ad}pher"

test "a phrase is missed where it touches a code that ends in a letter" {
  expect sent("\u{1b}[1mAcme", [:between("\u{1b}[", "m"), :phrase("Acme")]) == "[ZQX1]Acme"
  expect shield.find_marks("%dMB", [:phrase("%d")]) == []
}

test "a phrase has to match byte for byte" {
  source = each("Acme\nCloud", "Acme\u{a0}Cloud", "Cafe\u{301}")
  expect shield.find_marks(source, [:phrase("Acme Cloud"), :phrase("Café")]) == []
}

test "prose can be taken for a tag, and code in a tag can be sent" {
  expect sent("If a<b, stop.\n\nMore.\n\n> quote") == "If a[ZQX1] quote"
  expect sent(`<button onClick={() => go()}>`) == `[ZQX1] go()}>`
  expect shield.find_marks(`<a <?php echo $x ?> href="x">`, [:tags]) == []
}

test "a doubled or stray backtick sends code" {
  expect sent("``ls``", [:between("`", "`")]) == "[ZQX1]ls[ZQX2]"
  expect sent("Don`t run `ls`.", [:between("`", "`")]) == "Don[ZQX1]ls`."
}

expect sent(`5$ <a href="?$top=1">go</a>`, [:tags, :between("$", "$")]) == `5[ZQX1]top=1">go[ZQX2]`

expect shield.find_marks(`{% if a %}x{% endif %}`, [:between(`{%`, `%}`)])
  is [:single(_), :single(_)]

test "an unclosed tag or words can leave their pair, and a reply can add markup" {
  expect restored("<ul><li></ul>", "[ZQX2][ZQX1][ZQX3]").problems == []
  expect restored("<a>Click</a> here", "[ZQX1][ZQX2]Cliquez ici").problems == []
  expect restored("<b>Bye</b>", "<!-- </b>[ZQX1]Bye[ZQX2]").problems == []
}

expect shield.protect("他说：“你好。”然后走了。", []).split(30).parts.map(part => part.text)
  == ["他说：“你好。", "”然后走了。"]
