// Follows mended links, and splits the nodes that aren't heads into unbroken chains.
import ./layout { Side }
import ./mend { Mended }

// Whether there's at least one member, and each one's next leads to the one after it.
pub spec fn is_path(links: [Mended], members: [Int]) -> Bool {
  members.size > 0
    and (every member in members { 0 <= member < links.size })
    and every at in 1..members.size { links[members[at - 1]].next.target() == members[at] }
}

// Whether there's a head or a gap on this side of a node.
pub spec fn is_end(links: [Mended], is_head: [Bool], node: Int, side: Side) -> Bool {
  if links[node].on(side).target() is some(other) { is_head.get(other) == true } else { true }
}

// Whether it's a path with no head in it, which goes all the way to an end if it starts at one.
pub spec fn is_chain(links: [Mended], is_head: [Bool], members: [Int]) -> Bool {
  is_path(links, members)
    and (every member in members { is_head.get(member) == false })
    and (not is_end(links, is_head, members[0], :prev)
      or is_end(links, is_head, members[members.size - 1], :next))
}

// Each chain is in list order. It stops at a head, at a gap, or where it would loop.
pub fn split(links: [Mended], is_head: [Bool]) -> List<List<Int>> {
  require is_head.size == links.size
  proved require mend.is_two_way(links)
  claim terminates
  claim never panics
  claim every chain in result { is_chain(links, is_head, chain) }
  claim result.sum(chain => chain.size) <= links.size

  // Whatever the links are, loops included, each node that isn't a head is in the chains just once.
  claim every node in 0..links.size {
    times_in(result, node) == if is_head[node] { 0 } else { 1 }
  }

  var chains = List<List<Int>>(), is_taken = copy is_head
  for node in 0..links.size {
    invariant every other in 0..node { is_taken[other] or not is_end(links, is_head, other, :prev) }
    invariant is_taken_in_order(links, is_head, is_taken)

    is_first = if links[node].prev.target() is some(before) { is_head[before] } else { true }
    if is_first and not is_taken[node] {
      spec earlier = is_taken
      chain = take_chain(links, edit is_taken, node)
      proof goes_to_an_end(links, is_head, earlier, chain)
      chains.push(chain)
    }
  }

  // What's left has no first node, so it's in loops that never reach a head.
  for node in 0..links.size {
    invariant every other in 0..links.size {
      Int(is_taken[other]) == Int(is_head[other]) + times_in(chains, other)
    }

    invariant chains.sum(chain => chain.size) <= is_taken.count(taken => taken)
    invariant every other in 0..links.size {
      is_taken[other] or not is_end(links, is_head, other, :prev)
    }

    if not is_taken[node] { chains.push(take_chain(links, edit is_taken, node)) }
  }

  chains
}

pub spec fn times_in(chains: [List<Int>], node: Int) -> Int {
  chains.sum(chain => chain.count(member => member == node))
}

// Whether no link has been taken before the one that leads to it.
spec fn is_taken_in_order(links: [Mended], is_head: [Bool], is_taken: [Bool]) -> Bool {
  every node in 0..links.size {
    if is_taken.get(node) == true
        and is_head.get(node) == false
        and links[node].prev.target() is some(before) {
      is_taken.get(before) == true
    }
  }
}

// Whether `chain` is a path of nodes that weren't taken, and stops only where it has to.
spec fn is_longest(links: [Mended], is_taken: [Bool], chain: [Int]) -> Bool {
  is_path(links, chain)
    and (every member in chain { is_taken.get(member) == false })
    and (every j in 0..chain.size {
      every i in 0..j { chain[i] != chain[j] }
    })
    and (if links[chain[chain.size - 1]].next.target() is some(after) {
      is_taken.get(after) == true or chain.has(after)
    })
}

proof fn goes_to_an_end(links: [Mended], is_head: [Bool], is_taken: [Bool], chain: [Int]) {
  require is_head.size == links.size and is_taken.size == links.size
  require mend.is_two_way(links) and is_taken_in_order(links, is_head, is_taken)
  require every node in 0..links.size { is_taken[node] or not is_head[node] }
  require is_longest(links, is_taken, chain) and is_end(links, is_head, chain[0], :prev)
  claim is_chain(links, is_head, chain)
  claim every member in chain {
    if links[member].prev.target() is some(before) { is_taken[before] or chain.has(before) }
  }

  prove every at in 1..chain.size { links[chain[at]].prev.target() == chain[at - 1] }
}

fn take_chain(links: [Mended], edit is_taken: [Bool], first: Int) -> List<Int> {
  proved require is_taken.size == links.size and 0 <= first < links.size and not is_taken[first]
  proved require mend.is_two_way(links)
  claim terminates
  claim never panics
  claim is_taken[first]
  claim every other in 0..is_taken.size {
    Int(is_taken[other]) == Int((old is_taken)[other]) + result.count(member => member == other)
  }

  claim every other in 0..is_taken.size {
    is_taken[other] == ((old is_taken)[other] or result.has(other))
  }

  claim is_longest(links, old is_taken, result) and result[0] == first
  claim is_taken.count(taken => taken) == (old is_taken).count(taken => taken) + result.size

  var chain = List<Int>(), node = first
  while not is_taken[node] {
    decreases is_taken.count(taken => not taken)
    invariant every other in 0..is_taken.size {
      is_taken[other] == ((old is_taken)[other] or chain.has(other))
    }

    invariant if chain.is_empty() {
      node == first
    } else {
      is_path(links, chain)
        and chain[0] == first
        and links[chain[chain.size - 1]].next.target() == node
    }

    invariant every j in 0..chain.size {
      every i in 0..j { chain[i] != chain[j] }
    }

    is_taken[node] = true
    chain.push(node)
    node = links[node].next.target() else break
  }

  chain
}
