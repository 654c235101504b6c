// The owner has settled these limits, and README.md gives each with the same example.
import shield { Restored }

fn restored(source: Str, reply: Str) -> Restored {
  shield.protect(source, shield.find_marks(source, [:tags])).restore(reply)
}

test "a token that lost a bracket or a digit isn't restored, even if it's the only one" {
  reply = each("[ZQX1", "ZQX1]", "[ZQX]")
  expect restored("<br>", reply).text == reply
  expect restored("<br>", reply).problems is [:missing(_), :garbled(_)]
}

expect restored("<b>bold</b>", "[ZQX1] bold [ZQX2]")
  == Restored { text: "<b> bold </b>", problems: [], repaired: [] }

test "some remains of a token are missed, and some prose is taken for them" {
  expect restored("<br>", "[ZQX1] " + each("Z QX9]", "[ZX2]")).problems == []
  expect restored("<br>", "[ZQX1][Z轴与Q值和X轴]").problems == [:garbled(4)]
  expect restored("<br>", "[ZQX1]【Z轴与Q值和X轴】").problems == [:garbled(4)]
}

test "a pair with a repeated tag isn't checked for crossing, and every copy is restored" {
  crossed = restored("<a><b></b></a>", "[ZQX1][ZQX2][ZQX4][ZQX3][ZQX1][ZQX4]")
  expect crossed.text == "<a><b></a></b><a></a>"
  expect crossed.problems is [:repeated(_, 2), :repeated(_, 2)]
}

expect restored("<ul><li></li></ul>", "[ZQX2][ZQX1][ZQX4][ZQX3]")
  == Restored { text: "<li><ul></ul></li>", problems: [], repaired: [] }

expect shield.find_marks("<élève><Документ><_id>", [:tags]) == []
expect shield.find_marks("שלומית", [:phrase("שלומי")]).size == 1
