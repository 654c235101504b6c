// Finds what's wrong with one part's tokens, as if the rest of the text came back untouched.

part proofs/in_context

import ./marks { Slot }
import ./problems { Problem }

// The part has the slots `start..end`, and `order` has the index of each of those that came back.
//
// Of the other slots, only the partners of the part's own can be involved in a problem. The rest
// are left out, so the time doesn't depend on how long the text is, or how deep the part is in it.
pub fn audit(
  slots: [Slot],
  openers: [Size?],
  start: Size,
  end: Size,
  order: [Size],
) -> List<Problem> {
  proved require is_part(slots, start, end, order) and marks.are_openers(openers, slots)

  claim result.is_empty() == problems.is_sound(slots, whole_order(slots.size, start, end, order))

  before = earlier_partners(openers, start, end)
  after = later_partners(slots, start, end)
  involved = before + List.filled_by(end - start, at => Size(start + at)) + after
  prove involved == before + indexes(start, end) + after
  proof partners_are_involved(slots, openers, start, end, before, order, after)

  in_place = before[..] + order + after[..]
  few_slots = renumber(slots, involved)
  few_order = in_place.map(index => position_in(involved, index))
  prove are_within(few_order, 0, involved.size)
  prove few_order.map(at => involved[at]) == in_place
  proof few_are_enough(slots, start, end, order, before, after, few_slots, few_order)
  problems.audit(few_slots, few_order)
}

fn earlier_partners(openers: [Size?], start: Size, end: Size) -> List<Size> {
  claim are_within(result, 0, start)
  claim every index in 0..start {
    result.has(index) == any own in start..end { openers[own] == index }
  }

  claim if every b in start..end {
    every a in start..b { openers[a] is none or openers[a] != openers[b] }
  } {
    is_ascending(result)
  }

  openers[start..end].filter_map(opener => opener).filter(opener => opener < start).sorted()
}

fn later_partners(slots: [Slot], start: Size, end: Size) -> List<Size> {
  proved require marks.are_paired(slots)

  claim are_within(result, end, slots.size) and is_ascending(result)
  claim every index in end..slots.size {
    result.has(index) == any own in start..end { slots[own].closer == index }
  }

  slots[start..end].filter_map(slot => slot.closer).filter(closer => closer >= end).sorted()
}

// Returns just the involved slots, linked by their positions among those.
fn renumber(slots: [Slot], involved: [Size]) -> List<Slot> {
  proved require is_closed(slots, involved)

  claim is_renumbered(slots, involved, result)

  involved.map(index => {
    Slot {
      ..slots[index],
      closer: slots[index].closer.map(closer => position_in(involved, closer)),
    }
  })
}

fn position_in(sorted: [Size], index: Size) -> Size {
  claim if is_ascending(sorted) and sorted.has(index) { sorted.get(result) == index }

  sorted.partition_point(other => other < index)
}

// The claims are written in terms of these definitions.

// The order of all the text's tokens, if those outside the part are untouched.
pub spec fn whole_order(count: Size, start: Size, end: Size, order: [Size]) -> [Size] {
  indexes(0, start) + order + indexes(end, count)
}

pub spec fn indexes(start: Size, end: Size) -> [Size] {
  claim result.size == max(end - start, 0) and every at, index in result { index == start + at }
  decreases end - start

  if end <= start { [] } else { indexes(start, end - 1) + [end - 1] }
}

pub spec fn is_part(slots: [Slot], start: Size, end: Size, order: [Size]) -> Bool {
  marks.are_paired(slots)
    and marks.are_nested_unless_loose(slots)
    and start <= end <= slots.size
    and are_within(order, start, end)
}

spec fn are_within(order: [Size], start: Int, end: Int) -> Bool {
  every index in order { start <= index < end }
}

spec fn is_ascending(order: [Size]) -> Bool {
  every j in 0..order.size {
    every i in 0..j { order[i] < order[j] }
  }
}

// The list is of slots, in order, and has the closer of each of its openers.
spec fn is_closed(slots: [Slot], involved: [Size]) -> Bool {
  is_ascending(involved) and every index in involved {
    index < slots.size and if slots[index].closer is some(closer) { involved.has(closer) }
  }
}

// It also has the opener of every pair that has an end in the part.
spec fn are_involved(slots: [Slot], start: Int, end: Int, involved: [Size]) -> Bool {
  is_closed(slots, involved) and every index, slot in slots {
    if slot.closer is some(closer) and (start <= index < end or start <= closer < end) {
      involved.has(index)
    }
  }
}

spec fn is_renumbered(slots: [Slot], involved: [Size], few: [Slot]) -> Bool {
  few.size == involved.size and every at, index in involved {
    index < slots.size
      and few[at].is_loose == slots[index].is_loose
      and if few[at].closer is some(closer) {
        closer < few.size and slots[index].closer == involved[closer]
      } else {
        slots[index].closer is none
      }
  }
}
