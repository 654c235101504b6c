// Moves, drops, repeats and invents tokens in texts whose unmarked parts nearly spell one, and
// compares what's restored with a plain model. It uses only what a caller can.
import shield { Mark, Problem, Shielded, Span }

// The prose is made of these, and spans are put anywhere in it, so they often split a token's form.
const near_tokens = ["[ZQX1]", "[zqx 2]", "[ZQXV1]", "[ZQXQ2]", "zqx", "[Z", "QX3]", "é]", " "]
const contents = ["<b>", "é", "]", "[", "V", "[zqx1]"]

type NearToken = Int where 0 <= it < near_tokens.size
type Content = Int where 0 <= it < contents.size

// A place counts characters of the prose, and wraps around at its end.
type Place = Int where 0 <= it < 40
type Role = alone | opens | closes
type Fate = stays | dropped | moved(Place) | repeated(Place)

data Plan { place: Place, content: Content, role: Role, fate: Fate, is_rough: Bool }

// With at most eight, every token has one digit, and the number 9 is never given out.
type Plans = List<Plan> where it.size <= 8
type Prose = List<NearToken> where it.size <= 5

// Puts each text at its place in the prose, and returns the whole and where each one landed.
fn weave(prose: Str, texts: [(Place, Text)]) -> (Text, List<Span>) {
  chars = prose.char_list()
  var whole = "", spans = List.filled(texts.size, Span { start: 0, end: 0 })
  for at in 0..=chars.size {
    for index, (place, text) in texts {
      if place % (chars.size + 1) != at { continue }
      spans[index] = Span { start: whole.size, end: whole.size + text.size }
      whole.add(text)
    }

    if at < chars.size { whole.push_char(chars[at]) }
  }

  (whole, spans)
}

// Returns the indexes of each opener and its closer. The plans are in the order of the text.
fn pairs_in(plans: [Plan]) -> List<(Int, Int)> {
  var pairs = List<(Int, Int)>(), open = List<Int>()
  for index, plan in plans {
    if plan.role == :opens { open.push(index) }
    if plan.role == :closes and open.pop() is some(opener) { pairs.push((opener, index)) }
  }

  pairs
}

fn marks_for(spans: [Span], pairs: [(Int, Int)]) -> List<Mark> {
  var marked = pairs.map(((opener, closer)) => Mark.pair(spans[opener], spans[closer]))
  for index, span in spans {
    if not pairs.any(pair => pair.0 == index or pair.1 == index) { marked.push(:single(span)) }
  }

  marked
}

// Reads the key from the first token that was sent.
fn key_of(shielded: Shielded, first: Span) -> Text { shielded.text[first.start + 1..].cut('1').0 }

test "tokens move and vanish in prose that nearly spells one" (
  near: Prose,
  unsorted: Plans,
  invented_at: Place?,
) {
  if unsorted.is_empty() { return }
  prose = near.map(pick => near_tokens[pick]).join("")
  plans = unsorted.sorted_by(plan => plan.place % (prose.char_count() + 1))
  (source, spans) = weave(prose, plans.map(plan => (plan.place, contents[plan.content])))
  pairs = pairs_in(plans)
  shielded = shield.protect(source, marks_for(spans, pairs))
  key = key_of(shielded, spans[0])

  var sent = List<(Place, Text)>(), tokens = List<(Place, Text)>(), meant = List<(Place, Text)>()
  var owners = List<Int>()
  for index, plan in plans {
    token = "[{key}{index + 1}]"
    sent.push((plan.place, token))
    places: List<Place> = match plan.fate {
      :stays => [plan.place]
      :dropped => []
      :moved(to) => [to]
      :repeated(to) => [plan.place, to]
    }

    for place in places {
      tokens.push(
        (place, if plan.is_rough { "[ {key.lower_ascii()}\u{a0}{index + 1}]" } else { token })
      )
      meant.push((place, contents[plan.content]))
      owners.push(index)
    }
  }

  if invented_at is some(place) {
    tokens.push((place, "[{key}9]"))
    meant.push((place, "[{key}9]"))
  }

  expect shielded.text == weave(prose, sent).0

  restored = shielded.restore(weave(prose, tokens).0)
  (expected_text, landed) = weave(prose, meant)
  expect restored.text == expected_text

  order =
    List.filled_by(owners.size, at => at).sorted_by(at => landed[at].start).map(at => owners[at])
  expect restored.repaired
    == order.filter(index => plans[index].is_rough).map(index => spans[index])

  var expected = miscounts(spans, order) + early_closers(spans, pairs, order)
  if invented_at is not none {
    expected.push(:invented(landed[owners.size].start, "[{key}9]"))
  }

  others = restored.problems.filter(problem => problem is not :crossed(_, _))
  expect others.size == expected.size and expected.all(problem => others.has(problem))

  // Not every crossing is listed, but there's at least one if any pairs cross, and each is real.
  crossed = restored.problems.filter(problem => problem is :crossed(_, _))
  real = crossings(spans, pairs, order)
  expect crossed.is_empty() == real.is_empty() and crossed.all(problem => real.has(problem))
}

fn miscounts(spans: [Span], order: [Int]) -> List<Problem> {
  var found = List<Problem>()
  for index, span in spans {
    count = order.count(other => other == index)
    if count == 0 { found.push(:missing(span)) }
    if count > 1 { found.push(:repeated(span, count)) }
  }

  found
}

// Cancels each opener against the closer after it. A closer is early if an opener is left after it.
fn early_closers(spans: [Span], pairs: [(Int, Int)], order: [Int]) -> List<Problem> {
  var found = List<Problem>()
  for (opener, closer) in pairs {
    var brackets = ""
    for index in order {
      if index == opener { brackets.add("(") }
      if index == closer { brackets.add(")") }
    }

    while brackets.starts_with("(") and brackets.contains("()") {
      (before, after) = brackets.cut_text("()")
      brackets = before + (after else "")
    }

    if brackets.starts_with(")") and brackets.has('(') {
      found.push(:closer_first(spans[opener], spans[closer]))
    }
  }

  found
}

fn crossings(spans: [Span], pairs: [(Int, Int)], order: [Int]) -> List<Problem> {
  var found = List<Problem>()
  for (a, a_end) in pairs {
    for (b, b_end) in pairs {
      tags = [a, b, a_end, b_end]
      if a != b and order.filter(index => tags.has(index)) == tags {
        found.push(:crossed(spans[a], spans[b]))
      }
    }
  }

  found
}

test "the text around a dropped token doesn't pass for it" {
  prose = each("[ZQX1]", "[ z q x 1 ]", "[ZQXV1] ZQX", "[ZQX2]")
  (source, spans) = weave(prose, [(each(0..7), "<br>")])
  shielded = shield.protect(source, [:single(spans[0])])
  restored = shielded.restore(prose)
  expect restored.text == prose and restored.problems == [:missing(spans[0])]
}

test "the text that a token moves out of isn't taken for a garbled one" {
  span = Span { start: 4, end: 8 }
  shielded = shield.protect("quiz<br>qx", [:single(span)])
  restored = shielded.restore("quizqx[{key_of(shielded, span)}1]")
  expect restored.text == "quizqx<br>" and restored.problems == []
}
