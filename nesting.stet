// Finds pairs that overlap without one being inside the other.

// Where a pair opens and where it closes.
pub data Extent { from: Int, to: Int }

// Returns the indexes of extents that cross, the earlier one first. If any cross, it finds at least
// one case. It doesn't list them all, since n extents can cross in about n * n / 2 ways.
//
// The extents have to be in the order that they open.
pub fn crossings(extents: [Extent]) -> List<(Size, Size)> {
  var found = List<(Size, Size)>(), open = List<Size>()
  for index, extent in extents {
    while open.last() is some(top) and extents[top].to <= extent.from { _ = open.pop() }
    if open.last() is some(top) and extents[top].to < extent.to { found.push((top, index)) }
    open.push(index)
  }

  found
}
