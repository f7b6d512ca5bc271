// Works with many regions or addresses at once, by keeping them in order.
must not panic

import ./ram { Region }

// Whether each ends before the next starts, or just as it does.
pub spec fn are_in_order(regions: [Region]) -> Bool {
  every later in 0..regions.size {
    every earlier in 0..later { regions[earlier].end <= regions[later].start }
  }
}

// Whether no barrier has one of these addresses, and no empty one lies between two of them.
pub spec fn is_clear(barriers: [Region], start: Int, end: Int) -> Bool {
  every barrier in barriers { barrier.end <= start or end <= barrier.start }
}

// Whether a region is clear, and can't be made longer at either end.
pub spec fn is_gap(extent: Region, barriers: [Region], gap: Region) -> Bool {
  extent.start <= gap.start < gap.end <= extent.end
    and is_clear(barriers, gap.start, gap.end)
    and (gap.start == extent.start or any barrier in barriers { barrier.end == gap.start })
    and (gap.end == extent.end or any barrier in barriers { barrier.start == gap.end })
}

// Returns the parts of `extent` that lie between the barriers, which may overlap and be in any
// order. An empty barrier takes up no room, but splits the gap that it's in.
pub fn gaps(extent: Region, take barriers: List<Region>) -> List<Region> {
  proved require every barrier in barriers { barrier.end <= extent.end }
  claim are_in_order(result)
  claim every gap: Region { result.has(gap) == is_gap(extent, old barriers, gap) }

  barriers.sort_by_int(barrier => barrier.start)
  var found = List<Region>(), start = extent.start
  for barrier in barriers {
    if start < barrier.start { found.push(Region { start, end: barrier.start }) }
    start = max(start, barrier.end)
  }

  if start < extent.end { found.push(Region { start, end: extent.end }) }
  found
}

// Returns the items whose addresses are from `start` up to `end`, which isn't included.
pub fn between<T: Any>(items: [T], start: Int, end: Int, address_of: fn(T) -> Int) -> [T] {
  first = items.partition_point(item => address_of(item) < start)
  rest = items[first..]
  rest[..rest.partition_point(item => address_of(item) < end)]
}
