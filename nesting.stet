// Finds pairs that overlap without one being inside the other.

// Where a pair opens and where it closes.
pub data Extent { from: Int, to: Int }

// The second opens inside the first, and closes outside it.
pub spec fn crosses(first: Extent, second: Extent) -> Bool {
  first.from < second.from < first.to < second.to
}

// Returns the indexes of extents that cross, the earlier one first. If any cross, it finds at least
// one case. It doesn't list them all, since n extents can cross in about n * n / 2 ways.
pub fn crossings(extents: [Extent]) -> List<(Size, Size)> {
  claim if is_in_order(extents) {
    every (a, b) in result { a < b < extents.size and crosses(extents[a], extents[b]) }
  }

  claim if is_in_order(extents) and result.is_empty() { all_nest(extents) }

  var found = List<(Size, Size)>(), open = List<Size>()
  for index, extent in extents {
    invariant every earlier in open { earlier < index }

    // Until a crossing is found, the top of the stack closes first, so only it needs to be tested.
    invariant if found.is_empty() { is_chain(extents, open) }

    while open.last() is some(top) and extents[top].to <= extent.from {
      invariant if is_in_order(extents) { holds_all_open(extents, open, index) }

      _ = open.pop()
    }

    if open.last() is some(top) and extents[top].to < extent.to { found.push((top, index)) }
    open.push(index)
  }

  found
}

pub spec fn is_in_order(extents: [Extent]) -> Bool {
  every j in 0..extents.size {
    every i in 0..j { extents[i].from < extents[j].from }
  }
}

pub spec fn all_nest(extents: [Extent]) -> Bool {
  every j in 0..extents.size {
    every i in 0..j { not crosses(extents[i], extents[j]) }
  }
}

// Each extent on the stack closes no later than those below it.
spec fn is_chain(extents: [Extent], open: [Size]) -> Bool {
  every j in 0..open.size {
    every i in 0..j { extents[open[j]].to <= extents[open[i]].to }
  }
}

// The stack has every earlier extent that's still open where this one starts.
spec fn holds_all_open(extents: [Extent], open: [Size], index: Int) -> Bool {
  every i in 0..index { open.has(i) or extents[i].to <= extents[index].from }
}
