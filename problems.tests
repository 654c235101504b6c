// In these tests, a capital letter opens a pair and its small letter closes it.
const letters = "AaBbCc"

fn span_of(letter: u8) -> Span {
  at = letters.bytes.find(letter) else panic("no such tag")
  Span { start: at, end: at + 1 }
}

// Audits a reply to a text that had the first `pair_count` pairs.
fn audit_tags(pair_count: Int, reply: Str) -> List<Problem> {
  slots = List.filled_by(2 * pair_count, at => {
    Slot { span: span_of(letters[at]), closer: if at % 2 == 0 { at + 1 } else { none } }
  })

  audit(slots, reply.bytes.map(letter => Size(span_of(letter).start)))
}

const a_reversed: Problem = :closer_first(span_of('A'), span_of('a'))

test "pairs may move, and may move into each other" {
  expect audit_tags(2, each("AaBb", "BbAa", "ABba", "BAab")) == []
}

expect audit_tags(1, "aA") == [a_reversed]
expect audit_tags(2, "aBAb") == [a_reversed]
expect audit_tags(2, "BAba") == [:crossed(span_of('B'), span_of('A'))]

test "an early closer is reported once, even if the tags are repeated" {
  reply = each("aAa", "aAA", "aaAA", "AaaA", "AaaAAa")
  expect audit_tags(1, reply).count(problem => problem == a_reversed) == 1
}

test "a pair that's only repeated, or half missing, isn't also called misplaced" {
  expect audit_tags(1, "AaAa") == [:repeated(span_of('A'), 2), :repeated(span_of('a'), 2)]
  expect audit_tags(1, "a") == [:missing(span_of('A'))]
  expect audit_tags(2, "ABa") == [:missing(span_of('b'))]
}

test "damage to one pair doesn't hide a crossing of others" {
  expect audit_tags(3, "ACBab") == [:missing(span_of('c')), :crossed(span_of('A'), span_of('B'))]
}

// A slow model: tags nest if deleting empty pairs over and over leaves nothing.
fn nests(reply: Str) -> Bool {
  var left: Text = reply
  for _ in 0..reply.size {
    left = left.replace("Aa", "").replace("Bb", "").replace("Cc", "")
  }

  left.is_empty()
}

test "every reply of six tags is passed exactly if it has each tag once and they nest" {
  for code in 0..6.pow(6) {
    var reply = ""
    for place in 0..6 { reply.push(letters[code / 6.pow(place) % 6]) }

    is_sound = letters.bytes.all(letter => reply.has(letter)) and nests(reply)
    expect audit_tags(3, reply).is_empty() == is_sound
  }
}
