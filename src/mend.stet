// Mends doubly linked lists from whichever direction survives. Nodes are just numbers here.
//
// Two nodes that point at each other are joined, whatever else points at them. A pointer that isn't
// answered proposes a join, unless either end is already taken. The proposal is accepted if no
// other wants either of its ends, and the pointer that should have answered is repaired.
import ./layout { Side }

// A node's surviving pointers. One that's lost, null or wild is none.
pub data Found { next: Int?, prev: Int? }

pub fn Found.on(self, side: Side) -> Int? {
  if side is :next { @next } else { @prev }
}

// The place where a node keeps one of its two pointers.
pub data Slot { node: Int, side: Side }

// A repaired link holds the surviving pointer that supports it, and leads to that pointer's node.
pub type Link = unknown | kept(Int) | repaired(Slot)

pub fn Link.target(self) -> Int? {
  match self {
    :unknown => none
    :kept(node) => node
    :repaired(support) => support.node
  }
}

pub data Mended { next: Link, prev: Link }

pub fn Mended.on(self, side: Side) -> Link {
  if side is :next { @next } else { @prev }
}

// The nodes that have been proposed for one slot.
type Proposed = nobody | only(Int) | rivals

fn Proposed.and_also(self, node: Int) -> Proposed {
  if self is :nobody or self == :only(node) { :only(node) } else { :rivals }
}

pub fn mend(found: [Found]) -> List<Mended> {
  successors = proposals(found, :next)
  predecessors = proposals(found, :prev)
  List.filled_by(found.size, node => Mended {
    next: decide(found, node, :next, successors, predecessors),
    prev: decide(found, node, :prev, predecessors, successors),
  })
}

// Whether a node's pointer leads to a node that points back.
fn is_answered(found: [Found], node: Int, side: Side) -> Bool {
  found[node].on(side) is some(other) and found[other].on(side.opposite()) == node
}

// Whether `other` could still go on this side of `node`.
fn can_join(found: [Found], node: Int, side: Side, other: Int) -> Bool {
  not is_answered(found, node, side) and not is_answered(found, other, side.opposite())
}

// Returns what's proposed for one side of each node, by its own pointer or by another's.
fn proposals(found: [Found], side: Side) -> List<Proposed> {
  var proposed = List.filled(found.size, Proposed.nobody)
  for node, pointers in found {
    if pointers.on(side) is some(other) and can_join(found, node, side, other) {
      proposed[node] = proposed[node].and_also(other)
    }

    if pointers.on(side.opposite()) is some(other) and can_join(found, other, side, node) {
      proposed[other] = proposed[other].and_also(node)
    }
  }

  proposed
}

fn decide(found: [Found], node: Int, side: Side, outward: [Proposed], inward: [Proposed]) -> Link {
  own = found[node].on(side)
  if own is some(other) and is_answered(found, node, side) { return :kept(other) }
  :only(other) = outward[node] else return :unknown
  if inward[other] != :only(node) { return :unknown }
  if own == other { :kept(other) } else { :repaired(Slot { node: other, side: side.opposite() }) }
}
