// Compares splitting with a slow model that's written from the rules' words. It uses only what a
// caller can.
import shield { LimitTooSmall, Mark, Shielded, Span }

const stops: List<Text> = [".", "!", "?"]
const wide_stops: List<Text> = ["。", "！", "？"]
const blanks: List<Text> = [" ", "\t", "\r", "\n"]
const others: List<Text> = ["a", "é", "語", "😀", "[", "]", ",", "\u{a0}", "\u{c}"]

const accents: List<Text> = [
  "\u{300}",
  "\u{93e}",
  "\u{20e3}",
  "\u{ff9e}",
  "\u{ff9f}",
  "\u{1161}",
  "\u{11ff}",
]

const near_accents: List<Text> = [
  "\u{2ff}",
  "\u{fe0f}",
  "\u{ff9d}",
  "\u{ffa0}",
  "\u{1160}",
  "\u{1200}",
]

const chars = stops + wide_stops + blanks + others + accents + near_accents

type Pick = Int where 0 <= it < chars.size

// A span hides the text "<. \n>", whose stop and blanks mustn't count.
type Step = char(Pick) | word | space | single | open | close
type Steps = List<Step> where it.size <= 40
type Limit = Int where 0 <= it <= 48

type Kind = char | token | closer

// A character or a token of the shielded text.
data Item { kind: Kind, sent: Text, span: Span }

data Sample { shielded: Shielded, items: List<Item> }

fn sample_of(steps: [Step]) -> Sample {
  var source = "", items = List<Item>(), marks = List<Mark>(), open = List<Span>()
  for step in steps {
    texts: List<Text> = match step {
      :char(pick) => [chars[pick]]
      :word => ["a", "b"]
      :space => [" "]
      :single | :open | :close => ["<. \n>"]
    }

    for text in texts {
      span = Span { start: source.size, end: source.size + text.size }
      source.add(text)
      var kind: Kind = if step is :single | :open | :close { :token } else { :char }
      if step == :open {
        open.push(span)
      } else if step == :close and open.pop() is some(opener) {
        marks.push(:pair(opener, span))
        kind = :closer
      } else if kind == :token {
        marks.push(:single(span))
      }

      items.push(Item { kind, sent: text, span })
    }
  }

  for span in open { marks.push(:single(span)) }

  var number = if items.count(item => item.kind != :char) < 10 { 1 } else { 10 }
  for edit item in items {
    if item.kind == :char { continue }
    item.sent = "[ZQX{number}]"
    number += 1
  }

  Sample { shielded: shield.protect(source, marks), items }
}

fn text_of(items: [Item]) -> Text { items.map(item => item.sent).join("") }

fn is_blank(item: Item) -> Bool { blanks.any(blank => blank == item.sent) }

fn trimmed(items: [Item]) -> [Item] {
  first = items.find_where(item => not is_blank(item)) else return items[..0]
  last = items.find_last_where(item => not is_blank(item)) else panic("one isn't blank")
  items[first..last + 1]
}

// Returns the places of each of the four kinds, with the fourth's given twice: without those before
// an accent, and then with them. A place counts the items before it.
fn places_in(rest: [Item]) -> List<List<Int>> {
  var sentences = List<Int>(), lines = List<Int>(), words = List<Int>(), all = List<Int>()
  for at, item in rest {
    var end = at + 1
    while end < rest.size and rest[end].kind == :closer { end += 1 }

    is_set_off = end < rest.size and (is_blank(rest[end]) or rest[end].kind != :char)
    if stops.any(stop => stop == item.sent) and is_set_off { sentences.push(end) }
    if wide_stops.any(stop => stop == item.sent) { sentences.push(end) }

    run = rest[at..].find_where(other => not is_blank(other)) else panic("the rest is trimmed")
    if text_of(rest[at..at + run]).has('\n') { lines.push(at) }
    if is_blank(item) { words.push(at) }
    all.push(at + 1)
  }

  unaccented = all.filter(at => at == rest.size or not accents.has(rest[at].sent))
  [sentences, lines, words, unaccented, all]
}

fn model_parts(items: [Item], limit: Int) -> List<(Text, Span)> {
  var found = List<(Text, Span)>(), rest = trimmed(items)
  while not rest.is_empty() {
    ends = ([[rest.size]] + places_in(rest)).filter_map(
      places => places.filter(at => text_of(rest[..at]).size <= limit).max()
    )
    stretch = trimmed(rest[..ends[0]])
    if stretch.any(item => item.kind == :char and not is_blank(item)) {
      span = Span { start: stretch[0].span.start, end: stretch[stretch.size - 1].span.end }
      found.push((text_of(stretch), span))
    }

    rest = trimmed(rest[ends[0]..])
  }

  found
}

fn expect_model_parts(sample: Sample, limit: Int) {
  expect sample.shielded.text == text_of(sample.items)

  smallest = sample.items.map(item => item.sent.size).max() else 1
  if limit < smallest {
    expect sample.shielded.split(limit) fails LimitTooSmall { smallest, .. }
  } else {
    expect sample.shielded.split(limit).parts.map(part => (part.text, part.range))
      == model_parts(sample.items, limit)
  }
}

test "any text is split as the rules say" (steps: Steps, limit: Limit) {
  expect_model_parts(sample_of(steps), limit)
}

fn step_for(char: Text) -> Step {
  :char(chars.find(char) else panic("it isn't one of `chars`"))
}

test "each character is a stop, a blank or neither, whatever follows it" {
  pick = each(0..chars.size)
  line_feed = step_for("\n")
  follows: List<Step> = each([], [:space], [:single], [:open], [line_feed], [:space, line_feed])
  closers = List.filled(each(0..3), Step.close)
  head: List<Step> = [:open, :open, :word, :space, :word, :char(pick)]
  sample = sample_of(head + closers + follows + [:word, :space, :word, :word])
  for limit in 16..=sample.shielded.text.size { expect_model_parts(sample, limit) }
}

test "each character is an accent or not, whatever it follows" {
  char = Step.char(each(0..chars.size))
  follows: List<Step> = each([], [:single], [:space], [step_for("。")])
  sample = sample_of([Step.word, :word, :word] + follows + [char, char, :word])
  for limit in 0..=sample.shielded.text.size { expect_model_parts(sample, limit) }
}
