// What an outside process can do wrong with tokens, and how that's found from their order.
import ./marks { Slot, Span, closers_exist }
import ./nesting { Extent }

// A Span here is a place in the original text. An Int is a byte offset in the restored text.
pub type Problem =
  | missing(Span)
  | repeated(Span, Size)  // How many times it came back. Every copy is restored.
  | closer_first(Span, Span)  // A pair's opener, and the closer that landed before it.
  | crossed(Span, Span)  // The openers of two pairs that no longer nest, in their new order.
  | invented(Int, Text)  // A token that wasn't sent in this text or part. It's left as it came.
  | garbled(Int)  // What remains of a token that can't be read. It's left as it came.

// `order` has the slot's index for each token that came back, in the order that they did.
pub fn audit(slots: [Slot], order: [Size]) -> List<Problem> {
  require every index in order { index < slots.size }
  proved require closers_exist(slots)

  claim reports_miscounts(slots, order, result)
  claim reports_early_closers(slots, order, result)
  claim reports_crossing(slots, order, result)
  claim every problem in result { is_real(slots, order, problem) }

  // Nothing harmful goes unreported, and nothing harmless is reported.
  claim result.is_empty() == is_sound(slots, order)

  prove if has_each_once(slots, order) {
    opens_first(slots, order) == not any at in 0..order.size { is_late_opener(slots, order, at) }
  } by {
    early_means_reversed(slots, order)
  }

  counts = tally(slots.size, order)
  miscounts(slots, counts) + early_closers(slots, order) + crossed_pairs(slots, order, counts)
}

fn tally(slot_count: Size, order: [Size]) -> List<Size> {
  require every index in order { index < slot_count }

  claim result.size == slot_count
    and every index, count in result { count == order.count_of(index) }

  var counts = List<Size>.filled(slot_count, 0)
  for index in order { counts[index] += 1 }

  counts
}

fn miscounts(slots: [Slot], counts: [Size]) -> List<Problem> {
  require counts.size == slots.size

  claim every index, count in counts {
    (if count == 0 { result.has(:missing(slots[index].span)) })
      and if count > 1 { result.has(:repeated(slots[index].span, count)) }
  }

  claim result.is_empty() == every count in counts { count == 1 }
  claim every problem in result {
    any index, count in counts {
      (count == 0 and problem == :missing(slots[index].span))
        or (count > 1 and problem == :repeated(slots[index].span, count))
    }
  }

  var found = List<Problem>()
  for index, count in counts {
    if count == 0 { found.push(:missing(slots[index].span)) }
    if count > 1 { found.push(:repeated(slots[index].span, count)) }
  }

  found
}

// A closer is early if it's still waiting for an opener when one comes. That holds for a repeated
// tag too, so <b></b></b><b> has an early closer and <b></b><b></b> doesn't.
fn early_closers(slots: [Slot], order: [Size]) -> List<Problem> {
  proved require fits(slots, order)

  claim reports_early_closers(slots, order, result)
  claim every problem in result { is_real(slots, order, problem) }
  claim if not result.is_empty() {
    any at in 0..order.size { is_late_opener(slots, order, at) }
  }

  var found = List<Problem>(), seen = List<Size>.filled(slots.size, 0)
  var is_reported = List.filled(slots.size, false)
  for at, index in order {
    invariant every other, count in seen { count == order[..at].count_of(other) }
    invariant every other, slot in slots {
      if is_reported[other] {
        slot.closer is some(closer)
          and closer < slots.size
          and found.has(:closer_first(slot.span, slots[closer].span))
      }
    }

    if slots[index].closer is some(closer)
        and seen[closer] > seen[index]
        and not is_reported[index] {
      found.push(:closer_first(slots[index].span, slots[closer].span))
      is_reported[index] = true
    }

    seen[index] += 1
  }

  found
}

fn crossed_pairs(slots: [Slot], order: [Size], counts: [Size]) -> List<Problem> {
  proved require fits(slots, order) and is_tally(slots, order, counts)

  claim if has_each_once(slots, order) { result.is_empty() == nests_unless_loose(slots, order) }
  claim every problem in result { problem is :crossed(_, _) and is_real(slots, order, problem) }

  extents = whole_non_loose_pairs(slots, order, counts)
  nesting.crossings(extents).map(((a, b)) => {
    Problem.crossed(slots[order[extents[a].from]].span, slots[order[extents[b].from]].span)
  })
}

// Returns the extents of the pairs that are checked for crossing, which loose ones never are. A
// pair is whole if it came back once and in order. Any other has no clear extent, and is reported
// for that.
fn whole_non_loose_pairs(slots: [Slot], order: [Size], counts: [Size]) -> List<Extent> {
  proved require fits(slots, order) and is_tally(slots, order, counts)

  claim nesting.is_in_order(result)
  claim every extent in result {
    0 <= extent.from < extent.to < order.size
      and is_non_loose_pair(slots, order, extent.from, extent.to)
  }

  claim if has_each_once(slots, order) {
    every to in 0..order.size {
      every from in 0..to {
        if is_non_loose_pair(slots, order, from, to) { result.has(Extent { from, to }) }
      }
    }
  }

  positions = last_positions(slots.size, order)
  var extents = List<Extent>()
  for at, index in order {
    invariant every extent in extents {
      extent.from < at
        and 0 <= extent.from < extent.to < order.size
        and is_non_loose_pair(slots, order, extent.from, extent.to)
    }

    invariant if has_each_once(slots, order) {
      every to in 0..order.size {
        every from in 0..at {
          if from < to and is_non_loose_pair(slots, order, from, to) {
            extents.has(Extent { from, to })
          }
        }
      }
    }

    closer = slots[index].closer else continue
    if slots[index].is_loose { continue }
    if counts[index] == 1 and counts[closer] == 1 and at < positions[closer] {
      extents.push(Extent { from: at, to: positions[closer] })
    }
  }

  extents
}

fn last_positions(slot_count: Size, order: [Size]) -> List<Size> {
  proved require every index in order { index < slot_count }

  claim result.size == slot_count
  claim every index in 0..slot_count {
    if order.count_of(index) > 0 { result[index] < order.size and order[result[index]] == index }
  }

  claim every at, index in order {
    index < slot_count and if order.count_of(index) == 1 { result[index] == at }
  }

  var positions = List<Size>.filled(slot_count, 0)
  for at, index in order { positions[index] = at }

  positions
}

// The claims are written in terms of these definitions.

pub spec fn reports_miscounts(slots: [Slot], order: [Size], problems: [Problem]) -> Bool {
  every index, slot in slots {
    count = order.count_of(index)
    (if count == 0 { problems.has(:missing(slot.span)) })
      and if count > 1 { problems.has(:repeated(slot.span, count)) }
  }
}

// More of this opener's closers than of itself have come before it.
spec fn is_late_opener(slots: [Slot], order: [Size], at: Int) -> Bool {
  slots[order[at]].closer is some(closer)
    and order[..at].count_of(closer) > order[..at].count_of(order[at])
}

pub spec fn reports_early_closers(slots: [Slot], order: [Size], problems: [Problem]) -> Bool {
  every at, index in order {
    if is_late_opener(slots, order, at) and slots[index].closer is some(closer) {
      problems.has(:closer_first(slots[index].span, slots[closer].span))
    }
  }
}

pub spec fn reports_crossing(slots: [Slot], order: [Size], problems: [Problem]) -> Bool {
  not has_each_once(slots, order)
    or nests_unless_loose(slots, order)
    or any problem in problems { problem is :crossed(_, _) }
}

// The tokens that came back do have this problem, with the very spans that it names.
pub spec fn is_real(slots: [Slot], order: [Size], problem: Problem) -> Bool {
  match problem {
    :missing(span) => any index, slot in slots { slot.span == span and order.count_of(index) == 0 }
    :repeated(span, count) => {
      count > 1
        and any index, slot in slots { slot.span == span and order.count_of(index) == count }
    }
    :closer_first(opener, closer) => any at in 0..order.size {
      is_late_opener(slots, order, at)
        and slots[order[at]].span == opener
        and slots[order[at]].closer is some(index)
        and slots[index].span == closer
    }
    :crossed(outer, inner) => any a in 0..order.size {
      slots[order[a]].span == outer and any b in a + 1..order.size {
        slots[order[b]].span == inner and any c in b + 1..order.size {
          is_non_loose_pair(slots, order, a, c)
            and any d in c + 1..order.size { is_non_loose_pair(slots, order, b, d) }
        }
      }
    }
    :invented(_, _) | :garbled(_) => false
  }
}

pub spec fn is_sound(slots: [Slot], order: [Size]) -> Bool {
  has_each_once(slots, order) and opens_first(slots, order) and nests_unless_loose(slots, order)
}

// Every index in the order, and every closer, is that of a slot.
spec fn fits(slots: [Slot], order: [Size]) -> Bool {
  closers_exist(slots) and every index in order { index < slots.size }
}

spec fn is_tally(slots: [Slot], order: [Size], counts: [Size]) -> Bool {
  counts.size == slots.size and every index, count in counts { count == order.count_of(index) }
}

pub spec fn has_each_once(slots: [Slot], order: [Size]) -> Bool {
  every index in 0..slots.size { order.count_of(index) == 1 }
}

// The tokens at these two positions are a pair's opener and its closer.
spec fn is_pair(slots: [Slot], order: [Size], opener_at: Int, closer_at: Int) -> Bool {
  slots[order[opener_at]].closer == order[closer_at]
}

spec fn is_non_loose_pair(slots: [Slot], order: [Size], opener_at: Int, closer_at: Int) -> Bool {
  is_pair(slots, order, opener_at, closer_at) and not slots[order[opener_at]].is_loose
}

pub spec fn opens_first(slots: [Slot], order: [Size]) -> Bool {
  every later in 0..order.size {
    every earlier in 0..later { not is_pair(slots, order, later, earlier) }
  }
}

// No four tokens are in the order <a> <b> </a> </b>, unless one of the two pairs is loose.
pub spec fn nests_unless_loose(slots: [Slot], order: [Size]) -> Bool {
  every d in 0..order.size {
    every c in 0..d {
      every b in 0..c {
        every a in 0..b {
          not (is_non_loose_pair(slots, order, a, c) and is_non_loose_pair(slots, order, b, d))
        }
      }
    }
  }
}

proof fn early_means_reversed(slots: [Slot], order: [Size]) {
  require every index in order { index < slots.size }
  require has_each_once(slots, order)

  claim opens_first(slots, order)
    == not any at in 0..order.size { is_late_opener(slots, order, at) }

  prove every at in 0..order.size { order[..at].count_of(order[at]) == 0 }

  prove every later in 0..order.size {
    every earlier in 0..later { order[..later].count_of(order[earlier]) > 0 }
  }
}
