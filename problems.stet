// What an outside process can do wrong with tokens, and how that's found from their order.
import ./marks { Slot, Span }

// A Span here is a place in the original text. An Int is a byte offset in the restored text.
pub type Problem =
  | missing(Span)
  | repeated(Span, Size)  // How many times it came back. Every copy is restored.
  | invented(Int, Text)   // A token that was never given out. It's left as it came.
  | garbled(Int)          // The start of a token that can't be read. It's left as it came.

// `order` has the slot's index for each token that came back, in the order that they did.
pub fn audit(slots: [Slot], order: [Size]) -> List<Problem> {
  require every index in order { index < slots.size }

  miscounts(slots, tally(slots.size, order))
}

fn tally(slot_count: Size, order: [Size]) -> List<Size> {
  require every index in order { index < slot_count }

  var counts = List<Size>.filled(slot_count, 0)
  for index in order { counts[index] += 1 }

  counts
}

fn miscounts(slots: [Slot], counts: [Size]) -> List<Problem> {
  require counts.size == slots.size

  var found = List<Problem>()
  for index, count in counts {
    if count == 0 { found.push(:missing(slots[index].span)) }
    if count > 1 { found.push(:repeated(slots[index].span, count)) }
  }

  found
}
