// Splits, checks and joins texts with a million parts, and others that are built to be slow,
// through a real build. Work that grew with the square of the size would take hours on any of them.
import shield

data Mismatch { name: Text, parts: Size }

fn round_trip(name: Str, source: Str, limit: Int, part_count: Int) {
  split = shield.protect(source, shield.find_marks(source, [:tags])).split(limit)
  mismatch = Mismatch { name, parts: split.parts.size }
  if split.parts.size != part_count { fail mismatch }
  for index, part in split.parts {
    if not split.check(index, part.text).problems.is_empty() { fail mismatch }
  }

  // Every other reply has a problem.
  replies = List<Text?>.filled_by(part_count, index => {
    if index % 2 == 0 { split.parts[index].text } else { "[ZQX0]" }
  })

  joined = split.join(replies)
  if joined.text != source or joined.fallbacks.size != part_count / 2 { fail mismatch }
}

fn main() {
  count = 1_000_000
  line = "Get Acme from <a href=\"acme.html\" id='get'>this page</a>, and then run `make`.\n\n"
  round_trip("80 MB in a million parts", line.repeat(count), 100, count)
  round_trip("deep nesting", "<a>x. ".repeat(count / 2) + "x.</a> ".repeat(count / 2), 20, count)
  round_trip(
    "loose pairs",
    "<b><i>x.</b> ".repeat(count / 2) + "</i>xxxxxxxxx. ".repeat(count / 2),
    38,
    count,
  )
  round_trip("one part", "<a>x</a> ".repeat(count), Int.max_value(), 1)
  round_trip(
    "many shared pairs",
    "<a>".repeat(count) + "x. x" + "</a>".repeat(count),
    12_000_002,
    2,
  )
  round_trip("a long run of closers", "<a>".repeat(count) + "x." + "</a>".repeat(count), 14, 1)
  round_trip("long runs of blanks", ("x" + " ".repeat(count)).repeat(10), count / 2, 10)
  round_trip("nowhere to break", "語".repeat(count), 3, count)
  round_trip("only accents", "\u{301}".repeat(count), 4, count / 2)
  round_trip("long runs of accents", ("ab" + "\u{301}".repeat(count)).repeat(5), count, 16)
  round_trip("a part with no words", "<td>\u{a0}</td>".repeat(count), Int.max_value(), 1)
  round_trip("early breaks", ("a. b\nc " + "d".repeat(count)).repeat(5), count, 20)
}
