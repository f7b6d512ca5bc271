// Each pair is a node's next and prev.
fn mended(pairs: [(Int?, Int?)]) -> List<Mended> {
  mend(pairs.map(((next, prev)) => Found { next, prev }))
}

fn from(node: Int, side: Side) -> Link { :repaired(Slot { node, side }) }

test "a ring is mended from either direction" {
  expect mended([(1, none), (0, none)]) == [
    Mended { next: :kept(1), prev: from(1, :next) },
    Mended { next: :kept(0), prev: from(0, :next) },
  ]
  expect mended([(1, none), (none, none), (none, 1)])[1]
    == Mended { next: from(2, :prev), prev: from(0, :next) }
}

test "rivals for one place are both left unjoined" {
  expect mended([(2, none), (2, none), (none, none)])
    == List.filled(3, Mended { next: :unknown, prev: :unknown })
}

test "a pointer that loops back is overruled by the other direction" {
  links = mended([(1, 3), (2, 0), (1, 1), (0, 2)])
  expect links[2].next == from(3, :prev) and links[1].prev == :kept(0)
}

// Whether b follows a, worked out by looking at every other pair.
fn plain_follows(found: [Found], a: Int, b: Int) -> Bool {
  if found[a].next == b and found[b].prev == a { return true }
  plain_proposes(found, a, b) and every other in 0..found.size {
    (other == b or not plain_proposes(found, a, other))
      and (other == a or not plain_proposes(found, other, b))
  }
}

fn plain_proposes(found: [Found], a: Int, b: Int) -> Bool {
  (found[a].next == b or found[b].prev == a) and every other in 0..found.size {
    not (found[a].next == other and found[other].prev == a)
      and not (found[other].next == b and found[b].prev == other)
  }
}

// Numbers every way of setting the pointers of `size` nodes, from 0 to (size + 1)^(2 * size).
fn world(size: Size, number: Int) -> List<Found> {
  pointers: List<Int?> = List.filled_by(2 * size, i => {
    digit = number / (size + 1).pow(i) % (size + 1)
    if digit == size { none } else { digit }
  })

  List.filled_by(size, node => Found { next: pointers[2 * node], prev: pointers[2 * node + 1] })
}

fn expect_plain_answer(found: [Found]) {
  var expected = List.filled(found.size, Mended { next: :unknown, prev: :unknown })
  for a in 0..found.size {
    for b in 0..found.size {
      if not plain_follows(found, a, b) { continue }
      expected[a].next = if found[a].next == b { :kept(b) } else { from(b, :prev) }
      expected[b].prev = if found[b].prev == a { :kept(a) } else { from(a, :next) }
    }
  }

  expect mend(found) == expected
}

test "mending matches a plain version, for every way of linking three nodes" {
  for number in 0..4.pow(6) { expect_plain_answer(world(3, number)) }
}

test "mending matches a plain version, for five nodes" (number: u32) {
  expect_plain_answer(world(5, number))
}
