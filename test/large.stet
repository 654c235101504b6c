// Runs the size that the README quotes, and texts that are built to be slow, through a real build.
// Work that grew with the square of the size would take hours on any of them.
import shield

data Mismatch { name: Text }

fn round_trip(name: Str, source: Str, mark_count: Int) {
  marks = shield.find_marks(source, [:tags, :phrase("Acme"), :between("`", "`")])
  shielded = shield.protect(source, marks)
  restored = shielded.restore(shielded.text)
  if marks.size != mark_count or restored.text != source or not restored.problems.is_empty() {
    fail Mismatch { name }
  }
}

// The reply has no ASCII bracket, so a search for just those would run to its end each time.
fn full_width_reply(count: Int) {
  source = "【注意】ＯＳ２を<b>同期</b>。".repeat(count)
  shielded = shield.protect(source, shield.find_marks(source, [:tags]))
  restored = shielded.restore(shielded.text.replace("[ZQX", "［ＺｑＸ").replace("]", "】"))
  if restored.text != source or restored.repaired.size != 2 * count or restored.problems != [] {
    fail Mismatch { name: "a reply in full width" }
  }
}

fn main() {
  line = "Get Acme from <a href=\"acme.html\" id='get'>this page</a>, and then run `make`.\n\n"
  round_trip("80 MB with four million spans", line.repeat(1_000_000), 3_000_000)

  count = 500_000
  round_trip("tags in quoted values", "<a " + "x=\"<a \" ".repeat(count), 0)
  round_trip("one long unquoted value", "<a " + "x=\"<a \"".repeat(count) + "=".repeat(count), 0)
  round_trip("comments that never close", "<!-- <br> -- >".repeat(count), count)
  round_trip("scripts that never close", "<script><style></script x='".repeat(count), 2 * count)
  round_trip("many scripts and comments", "<script>a<b</script><!--c-->".repeat(count), 2 * count)
  round_trip("deep nesting", "<a>".repeat(count) + "</a>".repeat(count), count)
  round_trip("tags that don't nest", "<b><i></b>".repeat(count) + "</i>".repeat(count), 2 * count)
  round_trip("keys split by spans", "[Z<br>QXV1] [ZQ<br>XQ2] [zqx<br>x3]".repeat(count), 3 * count)
  round_trip("only brackets", "[]][".repeat(count), 0)
  round_trip("only full-width brackets and keys", "【］】［ＺＱＸ".repeat(count), 0)
  full_width_reply(2_000_000)
}
