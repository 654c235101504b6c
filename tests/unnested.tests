// Moves the tags of texts whose own tags don't nest. It uses only what a caller can.
import shield { Joined, Mark, Problem, Restored, Span }
import ./helpers { damaged, shielded, span }

const overlapping = "<b><i>x</b></i>"

test "tags that didn't nest may come back as they were, or nested" {
  sent = shielded(overlapping)
  expect sent.text == "[ZQX1][ZQX2]x[ZQX3][ZQX4]"
  expect sent.restore(sent.text) == Restored { text: overlapping, problems: [], repaired: [] }
  expect sent.restore("[ZQX1][ZQX2]x[ZQX4][ZQX3]").problems == []
}

test "a loose pair's closer that lands first is reported, in a whole reply or a part's" {
  reply = "[ZQX4][ZQX1][ZQX2]x[ZQX3]"
  problems: List<Problem> = [:closer_first(span(3, 6), span(11, 15))]
  expect shielded(overlapping).restore(reply)
    == Restored { text: "</i><b><i>x</b>", problems, repaired: [] }
  expect shielded(overlapping).split(30).join([reply])
    == Joined { text: overlapping, fallbacks: [damaged(0, problems)] }
}

test "a leftover closing tag belongs to the nearest opening tag of its name, in any case" {
  sent = shielded("<b><i><I>x</b></i></i>")
  expect sent.text == "[ZQX1][ZQX2][ZQX3]x[ZQX4][ZQX5][ZQX6]"
  expect sent.restore("[ZQX1][ZQX2][ZQX5][ZQX3]x[ZQX4][ZQX6]").problems
    == [:closer_first(span(6, 9), span(14, 18))]
}

test "it doesn't belong to a later tag, or to one that closes itself" {
  expect shielded("</i>x<i>").restore("[ZQX1]x[ZQX2]").problems == []
  expect shielded("<i/>x</i>").restore("[ZQX2]x[ZQX1]").problems == []
}

test "a caller's own loose pair may cross another pair, but its closer can't land first" {
  marks: List<Mark> = [:pair(span(0, 1), span(2, 3)), :loose_pair(span(1, 2), span(3, 4))]
  sent = shield.protect("abcd", marks)
  expect sent.text == "[ZQX1][ZQX2][ZQX3][ZQX4]" and sent.restore(sent.text).problems == []

  restored = sent.restore("[ZQX4][ZQX1][ZQX2][ZQX3]")
  expect restored.text == "dabc"
  expect restored.problems.map(problem => sent.describe(problem))
    == [`"d" (bytes 3..4) came back before "b" (bytes 1..2)`]
}

type Name = a | b | c
type Kind = opening | closing | self_closing
type Rank = Int where 0 <= it < 20

// In a reply, the tags are in the order of their ranks.
data Tag { name: Name, kind: Kind, is_upper: Bool, rank: Rank }

// With two more, every token has one digit.
type Inside = List<Tag> where it.size <= 4
type After = List<Tag> where it.size <= 3

// A pair, loose or not, is the indexes of an opening tag and of the closing tag that belongs to it.
data Sample {
  source: Text,
  spans: List<Span>,
  pairs: List<(Int, Int)>,
  loose_pairs: List<(Int, Int)>,
}

// A slow model of which tags belong together, written from the rules' words.
fn sample_of(tags: [Tag]) -> Sample {
  var source = "", spans = List<Span>(), pairs = List<(Int, Int)>(), open = List<Int>()
  for index, tag in tags {
    name: Text = if tag.is_upper { tag.name.name.upper_ascii() } else { tag.name.name }
    text = match tag.kind {
      :opening => "<{name}>"
      :closing => "</{name}>"
      :self_closing => "<{name}/>"
    }

    spans.push(span(source.size, source.size + text.size))
    source.add("{text}x.")
    if tag.kind == :opening { open.push(index) }
    if tag.kind == :closing
        and open.find_last_where(at => tags[at].name == tag.name) is some(depth) {
      pairs.push((open[depth], index))
      open.truncate(depth)
    }
  }

  var loose_pairs = List<(Int, Int)>()
  for closer, tag in tags {
    for opener in reverse 0..closer {
      if (pairs + loose_pairs).any(((a, b)) => a == opener or b == closer) { continue }
      if tag.kind == :closing and tags[opener].kind == :opening and tags[opener].name == tag.name {
        loose_pairs.push((opener, closer))
      }
    }
  }

  Sample { source, spans, pairs, loose_pairs }
}

fn token(index: Int) -> Text { "[ZQX{index + 1}]" }

// `order` has the index of each of the text's tags, in the order that they landed.
fn Sample.expect_problems(self, order: [Int], problems: [Problem]) {
  early = (@pairs + @loose_pairs)
    .filter(((opener, closer)) => are_in_order(order, [closer, opener]))
    .map(((opener, closer)) => Problem.closer_first(@spans[opener], @spans[closer]))
  others = problems.filter(problem => problem is not :crossed(_, _))
  expect others.size == early.size and early.all(problem => others.has(problem))

  var real = List<Problem>()
  for (a, a_end) in @pairs {
    for (b, b_end) in @pairs {
      if are_in_order(order, [a, b, a_end, b_end]) { real.push(:crossed(@spans[a], @spans[b])) }
    }
  }

  crossed = problems.filter(problem => problem is :crossed(_, _))
  expect crossed.is_empty() == real.is_empty() and crossed.all(problem => real.has(problem))
}

fn are_in_order(order: [Int], wanted: [Int]) -> Bool {
  order.filter(index => wanted.has(index)) == wanted
}

fn expect_as_in_model(tags: [Tag], limit: Int) {
  sample = sample_of(tags)
  sent = shielded(sample.source)
  expect sent.restore(sent.text) == Restored { text: sample.source, problems: [], repaired: [] }

  all = List.filled_by(tags.size, index => index)
  order = all.sorted_by(index => tags[index].rank)
  sample.expect_problems(order, sent.restore(order.map(token).join("y")).problems)

  split = sent.split(limit)
  for at, part in split.parts {
    own = order.filter(index => part.text.contains(token(index)))
    first = own.min() else continue
    sample.expect_problems(
      all[..first] + own[..] + all[first + own.size..],
      split.check(at, own.map(token).join("y")).problems,
    )
  }

  // The parts are the ones that the text would have if each loose pair were two single spans.
  unpaired = all.filter(index => not sample.pairs.any(((a, b)) => a == index or b == index))
  marks = sample.pairs.map(((a, b)) => Mark.pair(sample.spans[a], sample.spans[b]))
    + unpaired.map(index => Mark.single(sample.spans[index]))
  expect split.parts.map(part => part.text)
    == shield.protect(sample.source, marks).split(limit).parts.map(part => part.text)
}

type Limit = Int where 6 <= it <= 70

// The </a> leaves over whatever is still open inside its pair.
test "however tags are tangled and moved, just the closers that land first are reported" (
  inside: Inside,
  after: After,
  ranks: (Rank, Rank),
  limit: Limit,
) {
  opener = Tag { name: :a, kind: :opening, is_upper: false, rank: ranks.0 }
  closer = Tag { ..opener, kind: :closing, rank: ranks.1 }
  expect_as_in_model([opener] + inside + [closer] + after, limit)
}

test "so they are for every text of six tags with two names, if the reply reverses them" {
  limit = each(20, 33)
  for code in 0..4.pow(6) {
    tags = List.filled_by(6, at => {
      digit = code / 4.pow(at) % 4
      Tag {
        name: Name.all[digit / 2],
        kind: Kind.all[digit % 2],
        is_upper: at % 3 == 0,
        rank: 6 - at,
      }
    })

    expect_as_in_model(tags, limit)
  }
}
