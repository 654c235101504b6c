fn extents_of(ends: [(Int, Int)]) -> List<Extent> { ends.map(((from, to)) => Extent { from, to }) }

expect crossings([]) == []
expect crossings(extents_of([(0, 9), (1, 4), (2, 3), (5, 8), (10, 11)])) == []
expect crossings(extents_of([(0, 2), (1, 3)])) == [(0, 1)]

test "a crossing is found past pairs that have closed" {
  expect crossings(extents_of([(0, 6), (1, 4), (2, 3), (5, 7)])) == [(0, 3)]
}

test "separate crossings are each found" {
  expect crossings(extents_of([(0, 2), (1, 3), (4, 6), (5, 7)])) == [(0, 1), (2, 3)]
}
