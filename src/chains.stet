// Follows mended links, and splits the nodes that aren't heads into unbroken chains.
import ./mend { Mended }

// Each chain is in list order. It stops at a head, at a gap, or where it would loop.
pub fn split(links: [Mended], is_head: [Bool]) -> List<List<Int>> {
  require is_head.size == links.size

  var chains = List<List<Int>>(), is_taken = copy is_head
  for node in 0..links.size {
    is_first = if links[node].prev.target() is some(before) { is_head[before] } else { true }
    if is_first and not is_taken[node] { chains.push(take_chain(links, edit is_taken, node)) }
  }

  // What's left has no first node, so it's in loops that never reach a head.
  for node in 0..links.size {
    if not is_taken[node] { chains.push(take_chain(links, edit is_taken, node)) }
  }

  chains
}

fn take_chain(links: [Mended], edit is_taken: [Bool], first: Int) -> List<Int> {
  var chain = List<Int>(), node = first
  while not is_taken[node] {
    is_taken[node] = true
    chain.push(node)
    node = links[node].next.target() else break
  }

  chain
}
