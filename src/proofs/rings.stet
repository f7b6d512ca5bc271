// Lemmas on how a ring that closes is split into pieces.
part of lists

// Two walks from the same link that stop at the first head or gap are the same walk.
proof fn walks_agree(graph: Graph, a: [Int], b: [Int]) {
  require chains.is_path(graph.links, a) and chains.is_path(graph.links, b) and a[0] == b[0]
  require every member in a { not graph.node(member).is_head() }
  require every member in b { not graph.node(member).is_head() }
  require is_end(graph, a[a.size - 1], :next) and is_end(graph, b[b.size - 1], :next)
  claim a == b
  decreases a.size

  if a.size > 1 and b.size > 1 { walks_agree(graph, a[1..], b[1..]) }
}

pub proof fn starts_the_ring(graph: Graph, head: Node, ring: [Int], piece: Piece) {
  require head.is_head() and graph.is_ring(head, ring) and ring.size > 0
  require piece.is_from(graph) and piece.members.has(ring[0])
  claim piece.members == ring and piece.after == head and piece.before == head

  prove graph.links[graph.number(head)].on(:next).target() == ring[0]
  prove graph.links[ring[0]].on(:prev).target() == graph.number(head)

  walks_agree(graph, piece.members, ring)
}

// A ring closes just when it's empty, or one piece goes all the way around it.
proof fn closes_by_a_piece(graph: Graph, pieces: [Piece], head: Node) {
  require has_every_link(pieces, graph) and graph.has(head) and head.is_head()
  claim graph.ring_closes(head)
    == (graph.links[graph.number(head)].next.target() == graph.number(head)
      or any piece in pieces { piece.after == head and piece.before == head })

  prove every piece in pieces {
    if piece.after == head and piece.before == head { graph.is_ring(head, piece.members) }
  }

  prove every ring: List<Int> {
    if graph.is_ring(head, ring) and ring.size > 0 {
      any piece in pieces { piece.after == head and piece.before == head }
    }
  } by {
    if pieces.first_where(piece => piece.members.has(ring[0])) is some(piece) {
      starts_the_ring(graph, head, ring, piece)
    }
  }
}

// Only the piece that goes all the way around a closed ring is linked to its head.
proof fn is_the_only_piece(graph: Graph, lists: Lists, head: Node, ring: [Int], number: Int) {
  require lists.has_each_link_once(graph) and every piece in lists.pieces { piece.is_from(graph) }
  require head.is_head() and graph.is_ring(head, ring) and 0 <= number < lists.pieces.size
  require lists.pieces[number].after == head or lists.pieces[number].before == head
  claim lists.pieces[number].members == ring

  members = lists.pieces[number].members
  last = members[members.size - 1]
  prove graph.links[graph.number(head)].on(:next).target() == members[0]
    or graph.links[graph.number(head)].on(:prev).target() == last
  if ring.is_empty() {
    prove graph.links[graph.number(head)].on(:next).target() == graph.number(head)
    prove graph.links[graph.number(head)].on(:prev).target() == graph.number(head)
  } else {
    prove graph.links[ring[ring.size - 1]].on(:next).target() == graph.number(head)
    prove graph.links[graph.number(head)].on(:prev).target() == ring[ring.size - 1]
    if lists.piece_numbers[ring[0]] is some(first) {
      prove lists.pieces[first].members.count_of(ring[0]) == 1
      starts_the_ring(graph, head, ring, lists.pieces[first])
      shared = if members[0] == ring[0] { ring[0] } else { last }
      prove members.count_of(shared) > 0 and lists.pieces[first].members.count_of(shared) > 0
      prove lists.piece_numbers[shared] == first and lists.piece_numbers[shared] == number
    }
  }
}
