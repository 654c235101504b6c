import ./marks { Span }

// A ( opens a pair, a ) closes the nearest open one, and anything else stands alone.
fn slots_of(shape: [u8]) -> List<Slot> {
  var slots = List<Slot>(), open = List<Int>()
  for at, byte in shape {
    slots.push(Slot { span: Span { start: at, end: at + 1 } })
    if byte == '(' { open.push(at) }
    if byte == ')' and open.pop() is some(opener) { slots[opener].closer = at }
  }

  slots
}

// The slow way is to audit the whole text, with the part's reply in its place.
fn expect_as_in_whole(slots: [Slot], start: Size, end: Size, order: [Size]) {
  all = List.filled_by(slots.size, index => Size(index))
  expect audit(slots, marks.openers_of(slots), start, end, order)
    == problems.audit(slots, all[..start] + order + all[end..])
}

test "every order of up to four tokens gets the problems that it would in the whole text" {
  slots = slots_of(each("((()(()).)(()))", "(((())))", "(())(())", "()()()"))
  for size in 1..=4 {
    for start in 0..=slots.size - size {
      for code in 0..size.pow(size) {
        order = List.filled_by(size, at => Size(start + code / size.pow(at) % size))
        expect_as_in_whole(slots, start, start + size, order)
      }
    }
  }
}

type Tag = open | close | single
type Pick = Int where 0 <= it < 24

test "a shuffled part gets the problems that it would in the whole text" (
  tags: [(Tag, Pick)],
  ends: (Pick, Pick),
  dropped: Pick?,
  repeated: Pick?,
) {
  slots = slots_of(tags.map(((tag, _)) => "()."[Int(tag)]))
  start = ends.0 % (slots.size + 1)
  end = start + ends.1 % (slots.size - start + 1)
  var order = List.filled_by(end - start, at => Size(start + at)).sorted_by(index => tags[index].1)
  if dropped is some(at) and at < order.size { order.remove(at) }
  if repeated is some(at) and at < order.size { order.push(order[at]) }
  expect_as_in_whole(slots, start, end, order)
}
