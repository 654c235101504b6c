// What an outside process can do wrong with tokens, and how that's found from their order.
import ./marks { Slot, Span }
import ./nesting { Extent }

// A Span here is a place in the original text. An Int is a byte offset in the restored text.
pub type Problem =
  | missing(Span)
  | repeated(Span, Size)      // How many times it came back. Every copy is restored.
  | closer_first(Span, Span)  // A pair's opener, and the closer that landed before it.
  | crossed(Span, Span)       // The openers of two pairs that no longer nest, in their new order.
  | invented(Int, Text)       // A token that was never given out. It's left as it came.
  | garbled(Int)              // The start of a token that can't be read. It's left as it came.

// `order` has the slot's index for each token that came back, in the order that they did.
pub fn audit(slots: [Slot], order: [Size]) -> List<Problem> {
  require every index in order { index < slots.size }

  counts = tally(slots.size, order)
  miscounts(slots, counts) + early_closers(slots, order) + crossed_pairs(slots, order, counts)
}

fn tally(slot_count: Size, order: [Size]) -> List<Size> {
  require every index in order { index < slot_count }

  var counts = List<Size>.filled(slot_count, 0)
  for index in order { counts[index] += 1 }

  counts
}

fn miscounts(slots: [Slot], counts: [Size]) -> List<Problem> {
  require counts.size == slots.size

  var found = List<Problem>()
  for index, count in counts {
    if count == 0 { found.push(:missing(slots[index].span)) }
    if count > 1 { found.push(:repeated(slots[index].span, count)) }
  }

  found
}

// A closer is early if it's still waiting for an opener when one comes. That holds for a repeated
// tag too, so <b></b></b><b> has an early closer and <b></b><b></b> doesn't.
fn early_closers(slots: [Slot], order: [Size]) -> List<Problem> {
  var found = List<Problem>(), seen = List<Size>.filled(slots.size, 0)
  var is_reported = List.filled(slots.size, false)
  for index in order {
    if slots[index].closer is some(closer)
        and seen[closer] > seen[index]
        and not is_reported[index] {
      found.push(:closer_first(slots[index].span, slots[closer].span))
      is_reported[index] = true
    }

    seen[index] += 1
  }

  found
}

// Only pairs that came back once and in order take part. Any other has no clear extent, and is
// reported for that.
fn crossed_pairs(slots: [Slot], order: [Size], counts: [Size]) -> List<Problem> {
  var positions = List<Size>.filled(slots.size, 0)
  for at, index in order { positions[index] = at }

  var extents = List<Extent>()
  for at, index in order {
    closer = slots[index].closer else continue
    if counts[index] == 1 and counts[closer] == 1 and at < positions[closer] {
      extents.push(Extent { from: at, to: positions[closer] })
    }
  }

  nesting.crossings(extents).map(((a, b)) => {
    Problem.crossed(slots[order[extents[a].from]].span, slots[order[extents[b].from]].span)
  })
}
