// Shows the limits that README.md lists, in its order and with its examples. The sizes and times
// that it quotes aren't tested.
import shield { Joined, Restored }
import ./helpers { shielded, split }

// Finding phrases

test "letters without case don't make a word" {
  expect shield.find_marks("שלומית", [:phrase("שלומי")]).size == 1
}

test "a soft hyphen ends a word" {
  expect shielded("Go\u{ad}pher", [:phrase("Go")]).text == "[ZQX1]\u{ad}pher"
}

test "a phrase is missed where it touches a code that ends in a letter" {
  expect shielded("\u{1b}[1mAcme", [:between("\u{1b}[", "m"), :phrase("Acme")]).text == "[ZQX1]Acme"
  expect shield.find_marks("%dMB", [:phrase("%d")]) == []
}

test "a phrase has to match byte for byte" {
  source = each("Acme\nCloud", "Acme\u{a0}Cloud", "Cafe\u{301}")
  expect shield.find_marks(source, [:phrase("Acme Cloud"), :phrase("Café")]) == []
}

// Finding tags and delimiters

test "a tag's name begins with an ASCII letter" {
  expect shield.find_marks("<élève><Документ><_id>", [:tags]) == []
}

test "prose that has a tag's form is taken for one" {
  expect shielded("If a<b, stop.\n\nMore.\n\n> quote").text == "If a[ZQX1] quote"
}

test "code in a tag, or in double backticks, can be sent" {
  expect shielded(`<button onClick={() => go()}>`).text == `[ZQX1] go()}>`
  expect shield.find_marks(`<a <?php echo $x ?> href="x">`, [:tags]) == []
  expect shielded("``ls``", [:between("`", "`")]).text == "[ZQX1]ls[ZQX2]"
}

test "one stray delimiter swaps prose and code from there on" {
  expect shielded("Don`t run `ls`.", [:between("`", "`")]).text == "Don[ZQX1]ls`."
}

test "a delimiter can end inside a tag" {
  expect shielded(`5$ <a href="?$top=1">go</a>`, [:tags, :between("$", "$")]).text
    == `5[ZQX1]top=1">go[ZQX2]`
}

test "only :tags finds pairs, and a tag that has no partner can leave its parent" {
  expect shield.find_marks(`{% if a %}x{% endif %}`, [:between(`{%`, `%}`)])
    is [:single(_), :single(_)]
  expect shielded("<ul><li></ul>").restore("[ZQX2][ZQX1][ZQX3]").problems == []
}

// Restoring a reply

test "a token that lost a bracket or a digit isn't restored, even if it's the only one" {
  reply = each("[ZQX1", "ZQX1]", "[ZQX]")
  restored = shielded("<br>").restore(reply)
  expect restored.text == reply
  expect restored.problems is [:missing(_), :garbled(_)]
}

test "a space that's added outside a token's brackets is kept" {
  expect shielded("<b>bold</b>").restore("[ZQX1] bold [ZQX2]")
    == Restored { text: "<b> bold </b>", problems: [], repaired: [] }
}

test "some remains of a token are missed, and some prose is taken for them" {
  sent = shielded("<br>")
  expect sent.restore("[ZQX1] " + each("Z QX9]", "[ZX2]")).problems == []
  expect sent.restore("[ZQX1][Z轴与Q值和X轴]").problems == [:garbled(4)]
  expect sent.restore("[ZQX1]【Z轴与Q值和X轴】").problems == [:garbled(4)]
}

test "every copy of a repeated token is restored, and its pair isn't checked for crossing" {
  crossed = shielded("<a><b></b></a>").restore("[ZQX1][ZQX2][ZQX4][ZQX3][ZQX1][ZQX4]")
  expect crossed.text == "<a><b></a></b><a></a>"
  expect crossed.problems is [:repeated(_, 2), :repeated(_, 2)]
}

test "a pair may leave its parent, or move into another pair" {
  expect shielded("<ul><li></li></ul>").restore("[ZQX2][ZQX1][ZQX4][ZQX3]")
    == Restored { text: "<li><ul></ul></li>", problems: [], repaired: [] }
}

test "words can leave their pair" {
  expect shielded("<a>Click</a> here").restore("[ZQX1][ZQX2]Cliquez ici").problems == []
}

test "markup that the service writes isn't checked" {
  expect shielded("<b>Bye</b>").restore("<!-- </b>[ZQX1]Bye[ZQX2]").problems == []
}

// Splitting and joining

test "a sentence's end is a simple guess" {
  expect split("Ask Dr. Lee today.", 12).parts.map(part => part.text) == ["Ask Dr.", "Lee today."]
}

test "a part can begin with the last one's closing quote" {
  expect split("他说：“你好。”然后走了。", 30).parts.map(part => part.text)
    == ["他说：“你好。", "”然后走了。"]
}

test "no space is added between parts" {
  expect split("你好。再见了朋友们", 15).join(["Hello. ", "Bye", "all"])
    == Joined { text: "Hello. Byeall", fallbacks: [] }
}
