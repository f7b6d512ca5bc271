// Mends doubly linked lists from whichever direction survives. Nodes are just numbers here.
//
// Two nodes that point at each other are joined, whatever else points at them. A pointer that isn't
// answered proposes a join, unless either end is already taken. The proposal is accepted if no
// other wants either of its ends, and the pointer that should have answered is repaired.
import ./layout { Side }

// A node's surviving pointers. One that's lost, null or wild is none.
pub data Found { next: Int?, prev: Int? }

pub fn Found.on(self, side: Side) -> Int? {
  if side is :next { @next } else { @prev }
}

// The place where a node keeps one of its two pointers.
pub data Slot { node: Int, side: Side }

// A repaired link holds the surviving pointer that supports it, and leads to that pointer's node.
pub type Link = unknown | kept(Int) | repaired(Slot)

pub fn Link.target(self) -> Int? {
  match self {
    :unknown => none
    :kept(node) => node
    :repaired(support) => support.node
  }
}

pub data Mended { next: Link, prev: Link }

pub fn Mended.on(self, side: Side) -> Link {
  if side is :next { @next } else { @prev }
}

// The nodes that have been proposed for one slot.
type Proposed = nobody | only(Int) | rivals(Int, Int)

fn Proposed.and_also(self, node: Int) -> Proposed {
  match self {
    :nobody => :only(node)
    :only(first) if first != node => :rivals(first, node)
    else => self
  }
}

pub fn is_in_range(found: [Found]) -> Bool {
  found.all(
    pointers => 0 <= (pointers.next else 0) < found.size
      and 0 <= (pointers.prev else 0) < found.size
  )
}

pub spec fn points(found: [Found], node: Int, side: Side, other: Int) -> Bool {
  0 <= node < found.size and found[node].on(side) == other
}

// Whether either of two nodes says that `other` is on this side of `node`.
spec fn is_attested(found: [Found], node: Int, side: Side, other: Int) -> Bool {
  points(found, node, side, other) or points(found, other, side.opposite(), node)
}

spec fn is_confirmed(found: [Found], node: Int, side: Side) -> Bool {
  any other: Int {
    points(found, node, side, other) and points(found, other, side.opposite(), node)
  }
}

// Whether nothing that survives puts another node in either of the two places.
spec fn is_undisputed(found: [Found], node: Int, side: Side, other: Int) -> Bool {
  every rival: Int {
    (rival == other or not is_attested(found, node, side, rival))
      and (rival == node or not is_attested(found, rival, side, other))
  }
}

// Whether the two directions always agree, so that no node has two others before it, or after it.
pub spec fn is_two_way(mended: [Mended]) -> Bool {
  every node, links in mended {
    every side: Side {
      if links.on(side).target() is some(other) {
        0 <= other < mended.size and mended[other].on(side.opposite()).target() == node
      }
    }
  }
}

pub fn mend(found: [Found]) -> List<Mended> {
  require is_in_range(found)

  claim result.size == found.size

  // A link is either the node's own surviving pointer, or is marked with one that points at it.
  claim every node, links in result {
    every side: Side {
      match links.on(side) {
        :unknown => true
        :kept(other) => points(found, node, side, other)
        :repaired(support) => support.side == side.opposite()
          and points(found, support.node, support.side, node)
          and not points(found, node, side, support.node)
      }
    }
  }

  claim is_two_way(result)

  // One direction is enough if it's undisputed, and both are enough whatever else survives.
  claim every node, links in result {
    every side: Side, other: Int {
      if (is_attested(found, node, side, other) and is_undisputed(found, node, side, other))
          or (points(found, node, side, other) and points(found, other, side.opposite(), node)) {
        links.on(side).target() == other
      }
    }
  }

  // It never chooses between rivals: one loses only if the node that it involves is confirmed to
  // be somewhere else.
  claim every node, links in result {
    every side: Side, rival: Int {
      if links.on(side) is :repaired(support) and is_attested(found, node, side, rival) {
        rival == support.node or is_confirmed(found, rival, side.opposite())
      }
    }
  }

  successors = proposals(found, :next)
  predecessors = proposals(found, :prev)
  List.filled_by(found.size, node => Mended {
    next: decide(found, node, :next, successors, predecessors),
    prev: decide(found, node, :prev, predecessors, successors),
  })
}

// Whether a node's pointer leads to a node that points back.
fn is_answered(found: [Found], node: Int, side: Side) -> Bool {
  found[node].on(side) is some(other) and found[other].on(side.opposite()) == node
}

// Whether `other` could still go on this side of `node`.
fn can_join(found: [Found], node: Int, side: Side, other: Int) -> Bool {
  not is_answered(found, node, side) and not is_answered(found, other, side.opposite())
}

// Whether one of the first `seen` nodes proposes `other` for this side of `node`.
spec fn is_proposed(found: [Found], node: Int, side: Side, other: Int, seen: Int) -> Bool {
  0 <= node < found.size
    and 0 <= other < found.size
    and can_join(found, node, side, other)
    and ((node < seen and points(found, node, side, other))
      or (other < seen and points(found, other, side.opposite(), node)))
}

spec fn sums_up(proposed: Proposed, found: [Found], node: Int, side: Side, seen: Int) -> Bool {
  match proposed {
    :nobody => every other: Int { not is_proposed(found, node, side, other, seen) }
    :only(one) => is_proposed(found, node, side, one, seen) and every other: Int {
      other == one or not is_proposed(found, node, side, other, seen)
    }
    :rivals(a, b) =>
      a != b and is_proposed(found, node, side, a, seen) and is_proposed(found, node, side, b, seen)
  }
}

// Returns what's proposed for one side of each node, by its own pointer or by another's.
fn proposals(found: [Found], side: Side) -> List<Proposed> {
  proved require is_in_range(found)
  claim result.size == found.size
  claim every node, proposed in result { sums_up(proposed, found, node, side, found.size) }

  var proposed = List.filled(found.size, Proposed.nobody)
  for node, pointers in found {
    invariant every at, so_far in proposed { sums_up(so_far, found, at, side, node) }

    if pointers.on(side) is some(other) and can_join(found, node, side, other) {
      proposed[node] = proposed[node].and_also(other)
    }

    if pointers.on(side.opposite()) is some(other) and can_join(found, other, side, node) {
      proposed[other] = proposed[other].and_also(node)
    }
  }

  proposed
}

fn decide(found: [Found], node: Int, side: Side, outward: [Proposed], inward: [Proposed]) -> Link {
  own = found[node].on(side)
  if own is some(other) and is_answered(found, node, side) { return :kept(other) }
  :only(other) = outward[node] else return :unknown
  if inward[other] != :only(node) { return :unknown }
  if own == other { :kept(other) } else { :repaired(Slot { node: other, side: side.opposite() }) }
}
