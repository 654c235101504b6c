test "just the full-width letters and digits, and four brackets, are read as ASCII" {
  var wide = "", narrow = ""
  for code in 0..=0x10ffff {
    char = Char.of(u32(code)) else continue
    text = "{char}"
    byte = narrow_at(text, 0)
    if byte != text[0] {
      wide.push_char(char)
      narrow.push_char(Char(byte))
    }
  }

  expect wide
    == "【】０１２３４５６７８９ＡＢＣＤＥＦＧＨＩＪＫＬＭＮＯＰＱＲＳＴＵＶＷＸＹＺ"
      + "［］ａｂｃｄｅｆｇｈｉｊｋｌｍｎｏｐｑｒｓｔｕｖｗｘｙｚ"
  expect narrow == "[]0123456789ABCDEFGHIJKLMNOPQRSTUVWXYZ[]abcdefghijklmnopqrstuvwxyz"
}

expect List.filled_by(5, at => narrow_at("aＺb", at)) == ['a', 'Z', 0xbc, 0xba, 'b']
