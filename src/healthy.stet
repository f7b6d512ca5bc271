// Says what's left of a healthy kernel's lists after any overwriting, and proves that the findings
// are then true. It's written from KERNEL.md, and not from the rules that judge a record.
part proofs/healthy

import ./graph { Graph }
import ./layout { Node, Side }
import ./lists { Lists }
import ./ram { Ram }
import ./spares { is_pointed_at }

// Whether a word is lost, or else has this value.
spec fn may_be(ram: Ram, address: Int, value: Int) -> Bool {
  if ram.word(address) is some(word) { word == value }
}

// Whether the image agrees that a timer was stopped, or a message free. Its link was three zeros,
// no next or prev led to it, and a free message's fields were 0.
spec fn was_spare(ram: Ram, graph: Graph, link: Node) -> Bool {
  (link.role is :timer_link
      or (link.role is :message_link and not spares.holds_data(ram, link.record)))
    and may_be(ram, link.address(), 0)
    and may_be(ram, link.address() + 4, 0)
    and may_be(ram, link.address() + 8, 0)
    and not is_pointed_at(ram, graph, link.address(), graph.links.size)
}

// Whether the image agrees that a head's list has links at these addresses, in this order. Each
// node's next leads to the one after it, and no prev but that one's leads back.
spec fn is_true_list(ram: Ram, graph: Graph, head: Node, links: [Int]) -> Bool {
  ring = [head.address()] + links + [head.address()]
  not links.has(head.address()) and every at in 0..ring.size - 1 {
    may_be(ram, ring[at], ring[at + 1]) and every number in 0..graph.links.size {
      address = graph.node(number).address()
      if ram.word(address + 4) is some(prev) and prev == ring[at] { address == ring[at + 1] }
    }
  }
}

// Whether the image agrees that `armed` was the list of timers, and that this link was on it.
spec fn was_armed(ram: Ram, graph: Graph, armed: [Int], link: Node) -> Bool {
  is_true_list(ram, graph, Node { record: layout.kernel(ram), role: :timers }, armed)
    and link.role is :timer_link
    and armed.has(link.address())
    and every at in [0, 4, 8] { ram.word(link.address() + at) != 0 }
}

pub spec fn is_well_placed(ram: Ram, graph: Graph) -> Bool {
  every node: Node {
    if graph.has(node) { node.record.is_well_placed(ram) }
  }
}

// Whether no stopped timer or free message is put on a list, or taken to be in use.
pub spec fn keeps_spare_out_of_use(ram: Ram, graph: Graph, all: Lists) -> Bool {
  every number in 0..graph.links.size {
    if was_spare(ram, graph, graph.node(number)) {
      all.piece_with(number) is some(piece) and piece.list is none and piece.usage is not :in_use
    }
  }
}

// Whether no armed timer is taken to be stopped.
pub spec fn keeps_armed_from_spare(ram: Ram, graph: Graph, all: Lists) -> Bool {
  every number in 0..graph.links.size {
    every armed: List<Int> {
      if was_armed(ram, graph, armed, graph.node(number)) {
        all.piece_with(number) is some(piece) and piece.usage is not :spare
      }
    }
  }
}

// Whether a list that's called complete has a piece just if it really had links, and that piece is
// those links in their order.
pub spec fn has_true_complete_lists(ram: Ram, graph: Graph, all: Lists) -> Bool {
  every head, listing in all.by_head {
    every links: List<Int> {
      if listing.is_complete and is_true_list(ram, graph, head, links) {
        (links.is_empty() or any piece in all.pieces { piece.list == head })
          and every piece in all.pieces {
            if piece.list == head { are_at(graph, piece.members, links) }
          }
      }
    }
  }
}

spec fn are_at(graph: Graph, members: [Int], addresses: [Int]) -> Bool {
  members.size == addresses.size and every at, member in members {
    0 <= member < graph.links.size and graph.node(member).address() == addresses[at]
  }
}

pub proof fn findings_are_true(ram: Ram, graph: Graph, all: Lists) {
  require graph.is_supported(ram) and is_well_placed(ram, graph) and all.are_built_from(ram, graph)
  claim keeps_spare_out_of_use(ram, graph, all)
  claim keeps_armed_from_spare(ram, graph, all)
  claim has_true_complete_lists(ram, graph, all)

  prove every number in 0..graph.links.size {
    if was_spare(ram, graph, graph.node(number)) {
      all.piece_with(number) is some(piece) and piece.list is none and piece.usage is not :in_use
    }
  } by {
    spare_is_never_in_use(ram, graph, all, number)
  }

  prove every number in 0..graph.links.size {
    every armed: List<Int> {
      if was_armed(ram, graph, armed, graph.node(number)) {
        all.piece_with(number) is some(piece) and piece.usage is not :spare
      }
    }
  } by {
    armed_is_never_spare(ram, graph, all, armed, number)
  }

  prove every head: Node, links: List<Int>, members: List<Int> {
    if head.is_head() and is_true_list(ram, graph, head, links) and graph.is_ring(head, members) {
      are_at(graph, members, links)
    }
  } by {
    closed_ring_is_true(ram, graph, head, links, members)
  }

  prove every head: Node, members: List<Int> {
    if head.is_head() and graph.is_ring(head, members) and members.size > 0 {
      any piece in all.pieces { piece.list == head }
    }
  } by {
    if all.piece_with(members[0]) is some(piece) {
      prove piece.members.count_of(members[0]) == 1
      lists.starts_the_ring(graph, head, members, piece)
    }
  }
}
