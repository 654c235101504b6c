import unicode

test "every token of a text has the same width" {
  expect Tokens([], 9).spell(8) == "[ZQX9]"
  expect Tokens([], 10).spell(0) == "[ZQX10]"
  expect Tokens([], 90).spell(89) == "[ZQX99]"
  expect Tokens([], 91).spell(0) == "[ZQX100]"
}

test "the key isn't one that the text has, in any case, spacing or width" {
  source = each("[ZQX1]", "zqx", "Z q\nX", "z\u{a0}q\u{200b}x", "ＺＱＸ", "ｚ Qｘ")
  expect Tokens([source], 1).spell(0) == "[ZQXV1]"
}

expect Tokens(["ZQX", "ZQXV"], 1).key == "ZQXVV"
expect Tokens(["ZQXＶ"], 1).key == "ZQXQ"
expect Tokens(["Z1QX", "Z１QX"], 1).key == "ZQX"

test "a text that's full of keys still gets a short one" {
  var keys: List<Text> = ["ZQX"]
  for _ in 0..7 {
    keys = keys.flat_map(key => [key + "V", key + "Q", key + "X"])
  }

  expect Tokens([keys.join(" ")], 1).key.size == 11
  expect Tokens(["ZQX" + "V".repeat(10_000)], 1).key == "ZQXQ"
}

test "no other character changes case into a letter of a key" {
  letters = key_stem + key_endings.join("")
  var others = ""
  for code in 128..0x20000 {
    char = Char.of(u32(code)) else continue
    if not "ＺＱＸＶｚｑｘｖ".contains("{char}") { others.push_char(char) }
  }

  changed = squeeze(unicode.upper(others) + unicode.lower(others))
  expect not changed.bytes.any(byte => letters.has(byte))
}

test "changed case and added spaces don't hide a token" {
  piece = each(
    "[ZQX12]",
    "[zqx12]",
    "[Zqx 12]",
    "[ z Q x 1 2 ]",
    "[ZQX\r\n\t12]",
    "[\u{a0}ZQX\u{202f}12\u{3000}]",
    "[ZQX\u{200b}12\u{200f}]",
  )
  expect Tokens([], 20).read(piece) == :own(2)
}

test "every mix of widths and cases is the same token" {
  tokens = Tokens([], 20)
  var pieces: List<Text> = [""]
  for forms in ["[［【", "ZzＺｚ", "QqＱｑ", "XxＸｘ", "1１", "2２", "]］】"] {
    pieces = pieces.flat_map(piece => forms.char_list().map(form => "{piece}{form}"))
  }

  for piece in pieces { expect tokens.read(piece) == :own(2) }
}

test "a number that wasn't given out is invented" {
  piece = each("[ZQX30]", "[ZQX9]", "[ZQX0]", "[ZQX012]", "[ZQX99999999999999999999999]")
  expect Tokens([], 20).read(piece) == :invented
}

test "some of a text's tokens read the others as invented" {
  tokens = Tokens([], 20).only(2, 4)
  expect tokens.read("[ZQX12]") == :own(2) and tokens.read("[zqx 13]") == :own(3)
  expect tokens.read(each("[ZQX11]", "[ZQX14]")) == :invented
}

test "a token that loses or gains a digit doesn't turn into another" {
  count = each(1, 9, 10, 90, 91, 200)
  tokens = Tokens([], count)
  for index in 0..count {
    token = tokens.spell(index)
    for at in 4..token.size - 1 {
      expect tokens.read(token[..at] + token[at + 1..]) is not :own(_)
      expect tokens.read(token[..at + 1] + token[at..]) == :invented
    }
  }
}

test "other damage leaves a token garbled" {
  piece = each("[ZQX12", "[ZQX1 2 apples", "[ZQX]", "[ZQX-12]", "[ZQX1é2]", "[語ZQX12]", "[ZQX①②]")
  expect Tokens([], 20).read(piece) == :garbled
}

test "other text is ordinary" {
  expect Tokens([], 20).read(each("", "[", "[12]", "[ZQ12]", "ZQX12]", "[a ZQX12]")) == :ordinary
}

expect piece_size("[ab]c]") == 4
expect piece_size("[ab[c]") == 3
expect piece_size("[ab") == 3
expect piece_size("ab[c]") == 2
expect piece_size("【ab］c]") == 8
expect piece_size("[ab】c]") == 6
expect piece_size("［ab【c]") == 5
expect piece_size("「a」［c]") == 7
