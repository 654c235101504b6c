// Damages the replies to a text's parts, and looks at the joined text as its reader would. It uses
// only what a caller can.
import shield { Split }
import ./helpers { split }

type Step = open | close | single | word | stop | space
type Steps = List<Step> where it.size <= 40
type Limit = Int where 7 <= it <= 60

// It counts a part's tokens, and wraps around at their end.
type Pick = Int where 0 <= it < 12

type Fate =
  | untouched
  | absent
  | blank
  | reworded
  | widened
  | moved(Pick, Pick)
  | reversed
  | dropped(Pick)
  | repeated(Pick)
  | stolen(Pick)  // It gains the text of another part.

// Every tag has a name of its own, so that the joined text shows what became of each.
fn source_of(steps: [Step]) -> Text {
  var source = "", open = List<Int>()
  for at, step in steps {
    match step {
      :open => {
        source.add("<t{at}>")
        open.push(at)
      }
      :close => if open.pop() is some(name) { source.add("</t{name}>") }
      :single => source.add("<t{at}/>")
      :word => source.add("é")
      :stop => source.add(".")
      :space => source.add(" ")
    }
  }

  for name in reverse open { source.add("</t{name}>") }

  source
}

// Returns what's between each opening byte and the next closing one.
fn enclosed(text: Str, opening: Ascii, closing: Ascii) -> List<Text> {
  text.split(opening).list()[1..].map(rest => "{rest.cut(closing).0}")
}

fn reply_to(sent: Split, index: Int, fate: Fate) -> Text? {
  var tokens = enclosed(sent.parts[index].text, '[', ']').map(name => "[{name}]")
  count = tokens.size
  match fate {
    :untouched => return sent.parts[index].text
    :absent => return none
    :blank => return " \n"
    :reworded => {}
    :widened => tokens = tokens.map(token => token.replace("[Z", "【Ｚ").replace("]", "］"))
    :moved(from, to) => if count > 0 {
      token = tokens.remove(from % count)
      tokens.insert(to % count, token)
    }
    :reversed => tokens.reverse()
    :dropped(at) => if count > 0 { _ = tokens.remove(at % count) }
    :repeated(at) => if count > 0 { tokens.push(tokens[at % count]) }
    :stolen(other) => tokens.push(sent.parts[other % sent.parts.size].text)
  }

  "new " + tokens.join("x").lower_ascii()
}

// The fates are used over and over, until each part has one.
fn replies_to(sent: Split, fates: [Fate]) -> List<Text?> {
  List.filled_by(sent.parts.size, index => {
    reply_to(sent, index, if fates.is_empty() { :untouched } else { fates[index % fates.size] })
  })
}

fn expect_whole_markup(text: Str, source: Str) {
  tags = enclosed(text, '<', '>')
  expect tags.sorted() == enclosed(source, '<', '>').sorted() and not text.has('[')

  var open = List<Text>()
  for tag in tags {
    if tag.strip_prefix("/") is some(name) {
      expect open.pop() == name
    } else if not tag.ends_with("/") {
      open.push(tag)
    }
  }
}

test "whatever the replies, each tag is there once, and they nest" (
  steps: Steps,
  limit: Limit,
  fates: [Fate],
) {
  source = source_of(steps)
  sent = split(source, limit)
  expect_whole_markup(sent.join(replies_to(sent, fates)).text, source)
}

test "tags still nest after any one move in each of two parts that share pairs" {
  source = "<a><b><c>x</c><d>y. z</d></b><e></e></a>"
  sent = split(source, 38)
  expect sent.parts.size == 2

  var moves = List<Fate>()
  for code in 0..25 { moves.push(:moved(code / 5, code % 5)) }

  for first in moves {
    for second in moves {
      expect_whole_markup(sent.join(replies_to(sent, [first, second])).text, source)
    }
  }
}

test "parts that are untouched or absent give the original" (
  steps: Steps,
  limit: Limit,
  answered: [Bool],
) {
  source = source_of(steps)
  sent = split(source, limit)
  fates = answered.map(is_answered => if is_answered { Fate.untouched } else { :absent })
  replies = replies_to(sent, fates)
  joined = sent.join(replies)
  expect joined.text == source
  expect joined.fallbacks.size == replies.count(reply => reply is none)
}

test "a part is judged as it would be if it were the only one that came back" (
  steps: Steps,
  limit: Limit,
  fates: [Fate],
) {
  sent = split(source_of(steps), limit)
  replies = replies_to(sent, fates)
  fallbacks = sent.join(replies).fallbacks
  for index, reply in replies {
    var alone = List<Text?>.filled(replies.size, none)
    alone[index] = reply
    expect sent.join(alone).fallbacks.filter(fallback => fallback.index == index)
      == fallbacks.filter(fallback => fallback.index == index)
  }
}

const spaces = [
  " ",
  "\n",
  "\u{c}",
  "\u{85}",
  "\u{a0}",
  "\u{3000}",
  "\u{ad}",
  "\u{200b}",
  "\u{3164}",
  "\u{e0001}",
]

const words = ["x", "!", "[", "】", "語", "\u{301}", "\u{0}"]

type Space = Int where 0 <= it < spaces.size
type Word = Int where 0 <= it < words.size

test "a reply of tokens and spaces is kept only if it has a word somewhere too" (
  steps: Steps,
  limit: Limit,
  padding: [Space],
  word: (Word, Pick)?,
) {
  source = source_of(steps)
  sent = split(source, limit)
  gap = padding.map(space => spaces[space]).join("")
  replies = sent.parts.map(part => {
    var items = enclosed(part.text, '[', ']').map(name => "【{gap}{name.lower_ascii()}]")
    if word is some((pick, at)) { items.insert(at % (items.size + 1), words[pick]) }
    some("{gap}{items.join(gap)}{gap}")
  })

  joined = sent.join(replies)
  if word is none {
    expect joined == sent.join(List<Text?>.filled(replies.size, none)) and joined.text == source
  } else {
    expect joined.fallbacks == []
  }
}

type Number = Int where 0 <= it < 30

fn full_width(number: Int) -> Text {
  "{number}".bytes.map(digit => "{"０１２３４５６７８９".char_list()[digit - '0']}").join("")
}

test "a part's extra token is said to belong elsewhere exactly if the text has it" (
  steps: Steps,
  limit: Limit,
  number: Number,
  space: Space,
) {
  sent = split(source_of(steps), limit)
  token = "[ZQX{number}]"
  ending = if sent.shielded.text.contains(token) {
    "belongs elsewhere in the text"
  } else {
    "was never given out"
  }

  for index, part in sent.parts {
    if part.text.contains(token) { continue }
    for extra in [token, "[z{spaces[space]}qx {number}]", "【ＺｑX{full_width(number)}］"] {
      expect sent.check(index, extra + part.text).problems
          .map(problem => sent.shielded.describe(problem))
        == ["the token {extra} at byte 0 of the result {ending}"]
    }
  }
}
