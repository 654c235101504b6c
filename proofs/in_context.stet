// Why it's enough to audit a part's tokens with their partners.
//
// Each slot gets a rank, which says how soon its token comes. Whether pairs nest depends only on
// the ranks, so it's the same for any list that's in their order.
part of in_context

// By these ranks, each pair opens before it closes, and two only cross if one of them is loose.
spec fn nest_by(slots: [Slot], ranks: [Int]) -> Bool {
  ranks.size == slots.size and marks.closers_exist(slots) and every a, outer in slots {
    if outer.closer is some(a_end) {
      ranks[a] <= ranks[a_end] and every b, inner in slots {
        not (inner.closer is some(b_end)
          and ranks[a] < ranks[b] < ranks[a_end] < ranks[b_end]
          and marks.neither_is_loose(outer, inner))
      }
    }
  }
}

spec fn is_in_order(order: [Size], ranks: [Int]) -> Bool {
  (every index in order { index < ranks.size }) and every later in 0..order.size {
    every earlier in 0..later { ranks[order[earlier]] < ranks[order[later]] }
  }
}

spec fn place_in(order: [Size], index: Int) -> Int {
  opaque

  claim if any other in order { other == index } {
    0 <= result < order.size and order[result] == index
  }

  order.find_where(other => other == index) else 0
}

spec fn ranks_of(count: Int, start: Int, end: Int, order: [Size]) -> [Int] {
  opaque

  claim result.size == max(count, 0)
  claim every index, rank in result {
    rank
      == if index < start {
        index - start
      } else if index < end {
        place_in(order, index)
      } else {
        order.size + index - end
      }
  }

  range_list(0, count).map(index => if index < start {
    index - start
  } else if index < end {
    place_in(order, index)
  } else {
    order.size + index - end
  })
}

spec fn has_own_once(start: Size, end: Size, order: [Size]) -> Bool {
  every index in start..end { order.count_of(index) == 1 }
}

proof fn ranks_decide(slots: [Slot], order: [Size], ranks: [Int]) {
  require ranks.size == slots.size, marks.closers_exist(slots), is_in_order(order, ranks)
  require problems.has_each_once(slots, order)

  claim problems.is_sound(slots, order) == nest_by(slots, ranks)

  if problems.is_sound(slots, order) { ranks_of_sound(slots, order, ranks) }
}

proof fn ranks_of_sound(slots: [Slot], order: [Size], ranks: [Int]) {
  require ranks.size == slots.size, marks.closers_exist(slots), is_in_order(order, ranks)
  require problems.is_sound(slots, order)

  claim nest_by(slots, ranks)

  prove every index in 0..slots.size {
    0 <= place_in(order, index) < order.size and order[place_in(order, index)] == index
  }

  prove every a in 0..slots.size {
    every b in 0..slots.size {
      (ranks[a] < ranks[b]) == (place_in(order, a) < place_in(order, b))
    }
  }
}

proof fn count_in_indexes(start: Size, end: Size, index: Size) {
  decreases end - start

  claim indexes(start, end).count_of(index) == if start <= index < end { 1 } else { 0 }
}

proof fn ascending_has_each_once(order: [Size], index: Size) {
  require is_ascending(order), order.has(index)

  claim order.count_of(index) == 1
}

proof fn counts_carry_over(involved: [Size], few_order: [Size], at: Size) {
  require is_ascending(involved), are_within(few_order, 0, involved.size), at < involved.size

  claim few_order.count_of(at) == few_order.map(other => involved[other]).count_of(involved[at])
}

proof fn partners_are_involved(
  slots: [Slot],
  openers: [Size?],
  start: Size,
  end: Size,
  before: [Size],
  order: [Size],
  after: [Size],
) {
  spec involved = before + indexes(start, end) + after

  require is_part(slots, start, end, order), marks.are_openers(openers, slots)
  require are_within(before, 0, start), are_within(after, end, slots.size)
  require is_ascending(before), is_ascending(after)
  require every index in 0..start {
    before.has(index) == any own in start..end { openers[own] == index }
  }

  require every index in end..slots.size {
    after.has(index) == any own in start..end { slots[own].closer == index }
  }

  claim are_involved(slots, start, end, involved)
  claim every index in before + order + after { involved.has(index) }

  prove is_ascending(involved)
  prove every index in start..end { involved[before.size + index - start] == index }
  prove every index in 0..slots.size {
    involved.has(index) == (before.has(index) or start <= index < end or after.has(index))
  }

  prove is_closed(slots, involved)
}

proof fn follows_ranks(
  count: Int,
  start: Size,
  end: Size,
  before: [Size],
  order: [Size],
  after: [Size],
) {
  require start <= end <= count, has_own_once(start, end, order)
  require are_within(before, 0, start), are_within(order, start, end), are_within(after, end, count)
  require is_ascending(before), is_ascending(after)

  claim is_in_order(before + order + after, ranks_of(count, start, end, order))

  prove every at, index in order { place_in(order, index) == at }
}

proof fn whole_is_ranked(slots: [Slot], start: Size, end: Size, order: [Size]) {
  spec whole = whole_order(slots.size, start, end, order)
  spec ranks = ranks_of(slots.size, start, end, order)

  require is_part(slots, start, end, order)

  claim problems.is_sound(slots, whole)
    == (has_own_once(start, end, order) and nest_by(slots, ranks))

  prove every index in 0..slots.size {
    whole.count_of(index) == if start <= index < end { order.count_of(index) } else { 1 }
  } by {
    count_in_indexes(0, start, index)
    count_in_indexes(end, slots.size, index)
  }

  if has_own_once(start, end, order) {
    follows_ranks(slots.size, start, end, indexes(0, start), order, indexes(end, slots.size))
    ranks_decide(slots, whole, ranks)
  }
}

// A pair that's outside the part can't cross any other.
proof fn few_nest_as_all_do(
  slots: [Slot],
  start: Size,
  end: Size,
  order: [Size],
  involved: [Size],
  few_slots: [Slot],
) {
  spec ranks = ranks_of(slots.size, start, end, order)

  require is_part(slots, start, end, order), has_own_once(start, end, order)
  require are_involved(slots, start, end, involved), is_renumbered(slots, involved, few_slots)

  claim nest_by(few_slots, involved.map(index => ranks[index])) == nest_by(slots, ranks)

  prove every index in start..end { 0 <= ranks[index] < order.size }
}

proof fn few_are_enough(
  slots: [Slot],
  start: Size,
  end: Size,
  order: [Size],
  before: [Size],
  after: [Size],
  few_slots: [Slot],
  few_order: [Size],
) {
  spec involved = before + indexes(start, end) + after
  spec in_place = before + order + after
  spec ranks = ranks_of(slots.size, start, end, order)

  require is_part(slots, start, end, order), are_involved(slots, start, end, involved)
  require are_within(before, 0, start), are_within(after, end, slots.size)
  require is_ascending(before), is_ascending(after)
  require is_renumbered(slots, involved, few_slots)
  require are_within(few_order, 0, involved.size), few_order.map(at => involved[at]) == in_place

  claim marks.closers_exist(few_slots)
    and problems.is_sound(few_slots, few_order)
      == problems.is_sound(slots, whole_order(slots.size, start, end, order))

  whole_is_ranked(slots, start, end, order)
  prove every at, index in involved {
    few_order.count_of(at) == if start <= index < end { order.count_of(index) } else { 1 }
  } by {
    counts_carry_over(involved, few_order, at)
    if index >= end { ascending_has_each_once(after, index) }
  }

  prove every index in start..end { involved[before.size + index - start] == index }
  prove problems.has_each_once(few_slots, few_order) == has_own_once(start, end, order)
  if has_own_once(start, end, order) {
    follows_ranks(slots.size, start, end, before, order, after)
    ranks_decide(few_slots, few_order, involved.map(index => ranks[index]))
    few_nest_as_all_do(slots, start, end, order, involved, few_slots)
  }
}

// The text is sound with its first `middle` tokens in the order `done`, and it's sound with a later
// part's in `order`. So it's sound with both.
pub proof fn sound_parts_add_up(
  slots: [Slot],
  middle: Size,
  done: [Size],
  start: Size,
  end: Size,
  order: [Size],
) {
  spec before = done + indexes(middle, start)

  require is_sound_part(slots, 0, middle, done),
    is_sound_part(slots, start, end, order),
    middle <= start

  claim is_sound_part(slots, 0, end, before + order)

  neighbors_add_up(slots, start, end, before, order)
}

pub spec fn is_sound_part(slots: [Slot], start: Size, end: Size, order: [Size]) -> Bool {
  is_part(slots, start, end, order)
    and problems.is_sound(slots, whole_order(slots.size, start, end, order))
}

proof fn neighbors_add_up(slots: [Slot], start: Size, end: Size, before: [Size], order: [Size]) {
  spec both = before + order
  spec first = ranks_of(slots.size, 0, start, before)
  spec second = ranks_of(slots.size, start, end, order)
  spec ranks = ranks_of(slots.size, 0, end, both)

  require is_sound_part(slots, 0, start, before), is_sound_part(slots, start, end, order)

  claim is_sound_part(slots, 0, end, both)

  whole_is_ranked(slots, 0, start, before)
  whole_is_ranked(slots, start, end, order)
  whole_is_ranked(slots, 0, end, both)
  prove has_own_once(0, end, both)

  ranks_add_up(slots, start, before.size, first, second, ranks)
}

// If two pairs cross only once both sides have moved, then they both open on the first side and
// close on the second. But neither side may swap the tokens of such pairs, since it would then
// cross them by itself.
proof fn ranks_add_up(
  slots: [Slot],
  start: Size,
  size: Int,
  first: [Int],
  second: [Int],
  ranks: [Int],
) {
  require marks.are_nested_unless_loose(slots),
    nest_by(slots, first),
    nest_by(slots, second),
    ranks.size == slots.size
  require every index, rank in ranks {
    if index < start {
      rank == first[index] and rank < size and second[index] == index - start
    } else {
      rank == size + second[index] and rank >= size and first[index] == size + index - start
    }
  }

  claim nest_by(slots, ranks)
}
