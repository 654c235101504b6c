// Tokens that come back in full-width characters, through the calls that a caller makes.
import shield { Restored, Shielded }

fn protect(source: Str) -> Shielded { shield.protect(source, shield.find_marks(source, [:tags])) }

test "what my own text says in full width is never taken for a token" {
  source = each("［ＺＱＸ１］", "【ZQX1】", "【ｚ Qｘ２]", "ｚｑｘ") + "<br>"
  shielded = protect(source)
  expect shielded.text.ends_with("[ZQXV1]")
  expect shielded.restore(shielded.text) == Restored { text: source, problems: [], repaired: [] }
}

test "nor is the full-width text around a dropped token" {
  restored = protect("［ＺＱ<br>Ｘ１］").restore("［ＺＱＸ１］")
  expect restored.text == "［ＺＱＸ１］" and restored.problems is [:missing(_)]
}
