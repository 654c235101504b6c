// The owner has settled these limits, and README.md gives each with the same example.
import shield { Restored }
import ./helpers { shielded }

test "a token that lost a bracket or a digit isn't restored, even if it's the only one" {
  reply = each("[ZQX1", "ZQX1]", "[ZQX]")
  expect shielded("<br>").restore(reply).text == reply
  expect shielded("<br>").restore(reply).problems is [:missing(_), :garbled(_)]
}

expect shielded("<b>bold</b>").restore("[ZQX1] bold [ZQX2]")
  == Restored { text: "<b> bold </b>", problems: [], repaired: [] }

test "some remains of a token are missed, and some prose is taken for them" {
  expect shielded("<br>").restore("[ZQX1] " + each("Z QX9]", "[ZX2]")).problems == []
  expect shielded("<br>").restore("[ZQX1][Z轴与Q值和X轴]").problems == [:garbled(4)]
  expect shielded("<br>").restore("[ZQX1]【Z轴与Q值和X轴】").problems == [:garbled(4)]
}

test "a pair with a repeated tag isn't checked for crossing, and every copy is restored" {
  crossed = shielded("<a><b></b></a>").restore("[ZQX1][ZQX2][ZQX4][ZQX3][ZQX1][ZQX4]")
  expect crossed.text == "<a><b></a></b><a></a>"
  expect crossed.problems is [:repeated(_, 2), :repeated(_, 2)]
}

expect shielded("<ul><li></li></ul>").restore("[ZQX2][ZQX1][ZQX4][ZQX3]")
  == Restored { text: "<li><ul></ul></li>", problems: [], repaired: [] }

expect shield.find_marks("<élève><Документ><_id>", [:tags]) == []
expect shield.find_marks("שלומית", [:phrase("שלומי")]).size == 1

expect shielded("Go\u{ad}pher", [:phrase("Go")]).text == "[ZQX1]\u{ad}pher"

test "a phrase is missed where it touches a code that ends in a letter" {
  expect shielded("\u{1b}[1mAcme", [:between("\u{1b}[", "m"), :phrase("Acme")]).text == "[ZQX1]Acme"
  expect shield.find_marks("%dMB", [:phrase("%d")]) == []
}

test "a phrase has to match byte for byte" {
  source = each("Acme\nCloud", "Acme\u{a0}Cloud", "Cafe\u{301}")
  expect shield.find_marks(source, [:phrase("Acme Cloud"), :phrase("Café")]) == []
}

test "prose can be taken for a tag, and code in a tag can be sent" {
  expect shielded("If a<b, stop.\n\nMore.\n\n> quote").text == "If a[ZQX1] quote"
  expect shielded(`<button onClick={() => go()}>`).text == `[ZQX1] go()}>`
  expect shield.find_marks(`<a <?php echo $x ?> href="x">`, [:tags]) == []
}

test "a doubled or stray backtick sends code" {
  expect shielded("``ls``", [:between("`", "`")]).text == "[ZQX1]ls[ZQX2]"
  expect shielded("Don`t run `ls`.", [:between("`", "`")]).text == "Don[ZQX1]ls`."
}

expect shielded(`5$ <a href="?$top=1">go</a>`, [:tags, :between("$", "$")]).text
  == `5[ZQX1]top=1">go[ZQX2]`

expect shield.find_marks(`{% if a %}x{% endif %}`, [:between(`{%`, `%}`)])
  is [:single(_), :single(_)]

test "an unclosed tag or words can leave their pair, and a reply can add markup" {
  expect shielded("<ul><li></ul>").restore("[ZQX2][ZQX1][ZQX3]").problems == []
  expect shielded("<a>Click</a> here").restore("[ZQX1][ZQX2]Cliquez ici").problems == []
  expect shielded("<b>Bye</b>").restore("<!-- </b>[ZQX1]Bye[ZQX2]").problems == []
}

expect shield.protect("他说：“你好。”然后走了。", []).split(30).parts.map(part => part.text)
  == ["他说：“你好。", "”然后走了。"]
