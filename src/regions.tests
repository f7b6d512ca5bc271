fn gaps_of(barriers: [(Int, Int)]) -> List<(Int, Int)> {
  gaps(Region { start: 10, end: 20 }, barriers.map(((start, end)) => Region { start, end }))
    .map(gap => (gap.start, gap.end))
}

test "barriers may overlap, touch and come in any order" {
  expect gaps_of([]) == [(10, 20)]
  expect gaps_of([(10, 20)]) == []
  expect gaps_of([(17, 18), (11, 16), (12, 13), (18, 19)]) == [(10, 11), (16, 17), (19, 20)]
}

test "an empty barrier splits only a gap that it's inside" {
  expect gaps_of([(15, 15), (15, 15)]) == [(10, 15), (15, 20)]
  at = each(0, 10, 12, 13, 14, 20)
  expect gaps_of([(12, 14), (at, at)]) == [(10, 12), (14, 20)]
}
