// Judges whether a timer or a message is spare, once its piece has been placed or left unplaced.
import ./graph { Graph }
import ./layout { Field, Node, Record, Side }
import ./lists { Piece }
import ./ram { Ram }

// A free message or a stopped timer is spare. A record is unsettled if the image can't tell.
pub type Usage = in_use | spare | unsettled

// Whether a piece's usage is the one that the image gives evidence for.
pub spec fn is_judged_by_evidence(piece: Piece, ram: Ram, graph: Graph) -> Bool {
  link = graph.node(piece.members[0])
  kind = link.record.kind
  timers_close = graph.ring_closes(Node { record: layout.kernel(ram), role: :timers })
  if piece.list is not none or kind is :task or piece.members.size > 1 {
    return piece.usage is :in_use
  }

  if kind is :message and holds_data(ram, link.record) { return piece.usage is :in_use }
  if piece.is_floating() and says_unlinked(ram, link) { return piece.usage is :spare }
  if not is_traceless(ram, graph, link) { return piece.usage is :in_use }
  piece.usage == if kind is :timer and timers_close { :spare } else { :unsettled }
}

pub fn usage_of(
  piece: Piece,
  ram: Ram,
  graph: Graph,
  timers_close: Bool,
  traceless: Set<Int>,
) -> Usage {
  proved require piece.is_from(graph) and graph.is_supported(ram)
  proved require timers_close
    == graph.ring_closes(Node { record: layout.kernel(ram), role: :timers })
  proved require finds_traceless(traceless, ram, graph)
  claim never panics
  claim is_judged_by_evidence(Piece { ..piece, usage: result }, ram, graph)

  link = graph.node(piece.members[0])
  prove if piece.members.size > 1 { not is_traceless(ram, graph, link) } by {
    prove graph.links[piece.members[0]].on(:next).target() == piece.members[1]
  }

  if piece.list is not none or link.record.kind is :task { return :in_use }

  // A stopped timer's fields can look like an armed one's, but a free message's are all 0.
  if link.record.kind is :message and is_filled_in(ram, link.record) { return :in_use }
  if is_unlinked(piece, ram, graph) { return :spare }
  if not traceless.has(link.address()) { return :in_use }
  if link.record.kind is :timer and timers_close { :spare } else { :unsettled }
}

// Whether a message's sender, sent, code or value survives and isn't 0.
pub spec fn holds_data(ram: Ram, message: Record) -> Bool {
  any at in [16, 20, 24, 28] { ram.word(message.address + at) is some(word) and word != 0 }
}

pub fn is_filled_in(ram: Ram, message: Record) -> Bool {
  require message.kind is :message
  claim result == holds_data(ram, message)

  Field.all.any(
    field => field.owner is :message and message.get(ram, field) is some(word) and word != 0
  )
}

// Whether some of a link's next, prev and home survives, and all that does is 0.
pub spec fn says_unlinked(ram: Ram, link: Node) -> Bool {
  (any at in [0, 4, 8] { ram.word(link.address() + at) is not none })
    and every at in [0, 4, 8] { (ram.word(link.address() + at) else 0) == 0 }
}

// Whether a piece is just a link that says it's on no list, with nothing to say otherwise.
pub fn is_unlinked(piece: Piece, ram: Ram, graph: Graph) -> Bool {
  claim result
    == (piece.members.size == 1
      and piece.is_floating()
      and says_unlinked(ram, graph.node(piece.members[0])))

  if piece.members.size > 1 or not piece.is_floating() { return false }
  words = graph.node(piece.members[0]).words(ram)
  words.has(0) and words.all(word => word is none or word == 0)
}

// Whether a link's words are all lost, and no surviving next or prev holds its address.
pub spec fn is_traceless(ram: Ram, graph: Graph, link: Node) -> Bool {
  ram.word(link.address()) is none
    and ram.word(link.address() + 4) is none
    and ram.word(link.address() + 8) is none
    and not is_pointed_at(ram, graph, link.address(), graph.links.size)
}

// Whether the next or prev of one of the first `count` nodes survives, and holds an address.
pub spec fn is_pointed_at(ram: Ram, graph: Graph, address: Int, count: Int) -> Bool {
  any number in 0..min(count, graph.links.size) {
    (ram.word(graph.node(number).address()) is some(next) and next == address)
      or (ram.word(graph.node(number).address() + 4) is some(prev) and prev == address)
  }
}

pub spec fn finds_traceless(addresses: Set<Int>, ram: Ram, graph: Graph) -> Bool {
  every number in 0..graph.links.size {
    link = graph.node(number)
    if link.role is :timer_link | :message_link {
      addresses.has(link.address()) == is_traceless(ram, graph, link)
    }
  }
}

// Returns the addresses of the timers' and messages' links whose words are all lost, and which no
// surviving next or prev points at. The mended links won't do, as they leave out disputed pointers.
pub fn traceless_links(ram: Ram, graph: Graph) -> Set<Int> {
  claim never panics
  claim finds_traceless(result, ram, graph)

  var links = Set<Int>()
  for number in 0..graph.links.size {
    invariant every address in links {
      every at in [0, 4, 8] { ram.word(address + at) is none }
    }

    invariant every done in 0..number {
      node = graph.node(done)
      if node.role is :timer_link | :message_link and is_traceless(ram, graph, node) {
        links.has(node.address())
      }
    }

    node = graph.node(number)
    if node.role is :timer_link | :message_link and node.words(ram).all(word => word is none) {
      links.add(node.address())
    }
  }

  if links.is_empty() { return links }
  spec lost = links
  for number in 0..graph.links.size {
    invariant every address: Int {
      links.has(address) == (lost.has(address) and not is_pointed_at(ram, graph, address, number))
    }

    node = graph.node(number)
    if ram.word(node.address() + Side.next.offset) is some(target) {
      links.swap_remove(Int(target))
    }

    if ram.word(node.address() + Side.prev.offset) is some(target) {
      links.swap_remove(Int(target))
    }
  }

  links
}
