// Works with many regions or addresses at once, by keeping them in order.
must not panic

import ./ram { Region }

// Whether each ends before the next starts, or just as it does.
pub spec fn are_in_order(regions: [Region]) -> Bool {
  every later in 0..regions.size {
    every earlier in 0..later { regions[earlier].end <= regions[later].start }
  }
}

// Whether no barrier has one of these addresses, and no empty one lies between two of them.
pub spec fn is_clear(barriers: [Region], start: Int, end: Int) -> Bool {
  every barrier in barriers { barrier.end <= start or end <= barrier.start }
}

// Whether a region is clear, and can't be made longer at either end.
pub spec fn is_gap(extent: Region, barriers: [Region], gap: Region) -> Bool {
  extent.start <= gap.start < gap.end <= extent.end
    and is_clear(barriers, gap.start, gap.end)
    and (gap.start == extent.start or any barrier in barriers { barrier.end == gap.start })
    and (gap.end == extent.end or any barrier in barriers { barrier.start == gap.end })
}

// Whether each address in a range is in a gap or a barrier.
pub spec fn covers(found: [Region], start: Int, end: Int, barriers: [Region]) -> Bool {
  every address in start..end {
    (any gap in found { gap.has(address) }) or any barrier in barriers { barrier.has(address) }
  }
}

// Returns the parts of `extent` that lie between the barriers, which may overlap and be in any
// order. An empty barrier takes up no room, but splits the gap that it's in.
pub fn gaps(extent: Region, take barriers: List<Region>) -> List<Region> {
  proved require every barrier in barriers { barrier.end <= extent.end }
  claim are_in_order(result)
  claim every gap: Region { result.has(gap) == is_gap(extent, old barriers, gap) }
  claim covers(result, extent.start, extent.end, old barriers)

  barriers.sort_by_int(barrier => barrier.start)
  prove every gap: Region {
    is_gap(extent, barriers, gap) == is_gap(extent, old barriers, gap)
  }

  var found = List<Region>(), start = extent.start
  for at, barrier in barriers {
    invariant extent.start <= start <= extent.end
    invariant every done in barriers[..at] { done.end <= start }
    invariant are_in_order(found) and every gap in found { gap.end <= start }
    invariant every gap in found { is_gap(extent, barriers, gap) }
    invariant every gap: Region {
      if is_gap(extent, barriers, gap) and gap.start < start { found.has(gap) }
    }

    invariant covers(found, extent.start, start, barriers)

    // Each barrier is either behind `start` or no lower than this one, so the space between is
    // clear.
    prove every other in barriers { other.end <= start or barrier.start <= other.start }
    if start < barrier.start { found.push(Region { start, end: barrier.start }) }
    start = max(start, barrier.end)
  }

  if start < extent.end { found.push(Region { start, end: extent.end }) }
  found
}

pub spec fn are_sorted<T: Exact>(items: [T], address_of: fn(T) -> Int) -> Bool {
  every later in 0..items.size {
    every earlier in 0..later { address_of(items[earlier]) <= address_of(items[later]) }
  }
}

// Returns the items whose addresses are from `start` up to `end`, which isn't included.
pub fn between<T: Equal>(items: [T], start: Int, end: Int, address_of: fn(T) -> Int) -> [T] {
  proved require are_sorted(items, address_of)
  claim every item: T {
    result.has(item) == (items.has(item) and start <= address_of(item) < end)
  }

  claim every item in result { result.count_of(item) <= items.count_of(item) }

  first = items.partition_point(item => address_of(item) < start)
  rest = items[first..]
  rest[..rest.partition_point(item => address_of(item) < end)]
}
