// Follows mended links, and splits the nodes that aren't heads into unbroken chains.
import ./mend { Mended }

// Each chain is in list order. It stops at a head, at a gap, or where it would loop.
pub fn split(links: [Mended], is_head: [Bool]) -> List<List<Int>> {
  require is_head.size == links.size
  claim terminates

  // Whatever the links are, loops included, each node that isn't a head is in the chains just once.
  claim every node in 0..links.size {
    times_in(result, node) == if is_head[node] { 0 } else { 1 }
  }

  var chains = List<List<Int>>(), is_taken = copy is_head
  for node in 0..links.size {
    is_first = if links[node].prev.target() is some(before) { is_head[before] } else { true }
    if is_first and not is_taken[node] { chains.push(take_chain(links, edit is_taken, node)) }
  }

  // What's left has no first node, so it's in loops that never reach a head.
  for node in 0..links.size {
    invariant every other in 0..links.size {
      Int(is_taken[other]) == Int(is_head[other]) + times_in(chains, other)
    }

    invariant every other in 0..node { is_taken[other] }

    if not is_taken[node] { chains.push(take_chain(links, edit is_taken, node)) }
  }

  chains
}

spec fn times_in(chains: [List<Int>], node: Int) -> Int {
  chains.sum(chain => chain.count(member => member == node))
}

fn take_chain(links: [Mended], edit is_taken: [Bool], first: Int) -> List<Int> {
  claim terminates
  claim is_taken[first]
  claim every other in 0..is_taken.size {
    Int(is_taken[other]) == Int((old is_taken)[other]) + result.count(member => member == other)
  }

  var chain = List<Int>(), node = first
  while not is_taken[node] {
    decreases is_taken.count(taken => not taken)
    invariant node == first or is_taken[first]

    is_taken[node] = true
    chain.push(node)
    node = links[node].next.target() else break
  }

  chain
}
