import ./mend { Found }

// Node 0 is the only head, and each number is where a node's next points.
fn chains_of(nexts: [Int?]) -> List<List<Int>> {
  links = mend.mend(nexts.map(next => Found { next, prev: none }))
  split(links, List.filled_by(nexts.size, node => node == 0))
}

test "a ring is one chain in list order, and a gap splits it" {
  expect chains_of([3, 2, 0, 1]) == [[3, 1, 2]]
  expect chains_of([3, none, 0, 1]) == [[2], [3, 1]]
  expect chains_of([0]) == []
}

test "a loop is walked once" {
  expect chains_of([0, 2, 3, 1]) == [[1, 2, 3]]
  expect chains_of([0, 1]) == [[1]]
  expect chains_of([1, 2, 3, 2]) == [[1], [2, 3]]
}

type Small = Int where 0 <= it < 6

test "every node is in one chain, and no chain is cut short" (
  pointers: [(Small?, Small?, Bool); 6],
) {
  links = mend.mend(pointers.map(((next, prev, _)) => Found { next, prev }))
  is_head = pointers.map(((_, _, head)) => head)
  chains = split(links, is_head)
  for node in 0..6 {
    expect chains.sum(chain => chain.count(member => member == node)) == Int(not is_head[node])
  }

  for chain in chains {
    for i in 1..chain.size { expect links[chain[i - 1]].next.target() == chain[i] }
    if links[chain[chain.size - 1]].next.target() is some(after) {
      expect is_head[after] or after == chain[0]
    }
  }
}
