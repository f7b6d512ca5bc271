// Rebuilds each list from the chains that belong to it.
part proofs/rings

import ./chains
import ./graph { Graph }
import ./layout { Node, Side }
import ./pointers
import ./ram { Ram }
import ./spares { Usage, is_judged_by_evidence }

// An unbroken chain of links. `after` and `before` are the heads that its ends reach, if they do.
// `list` is the head of the list that it belongs to, and `namers` counts the homes that say so.
pub data Piece {
  members: List<Int>,
  after: Node?,
  before: Node?,
  is_loop: Bool,
  list: Node? = none,
  namers: Int = 0,
  usage: Usage = :in_use,
}

pub fn Piece.is_floating(self) -> Bool { @after is none and @before is none }

// Whether its links show that it was on a list, even if they don't show which.
pub fn Piece.is_on_some_list(self) -> Bool { @list is not none or @members.size > 1 }

// `pieces` has positions in Lists.pieces: the one that starts the list, then the floating ones,
// whose order isn't known, and then the one that ends it. A complete list is a ring with no gap.
pub data Listing { pieces: List<Int> = [], size: Size = 0, is_complete: Bool = false }

pub type Lists {
  pub readonly pieces: List<Piece>,
  pub readonly by_head: Map<Node, Listing>,
  piece_numbers: List<Int?>,
}
  claim are_listed_once(@pieces, @by_head)

// Whether each piece that has a list is in that listing once, and no other piece is in any.
pub spec fn are_listed_once(pieces: [Piece], by_head: Map<Node, Listing>) -> Bool {
  (every piece in pieces {
    if piece.list is some(head) { by_head.has(head) }
  })
    and every head, listing in by_head {
      (every number in listing.pieces { 0 <= number < pieces.size })
        and every number, piece in pieces {
          listing.pieces.count_of(number) == Int(piece.list == head)
        }
    }
}

// Whether each link is in one piece, once, and no head is in any.
pub spec fn Lists.has_each_link_once(self, graph: Graph) -> Bool {
  @piece_numbers.size == graph.links.size
    and (every piece in @pieces { chains.is_path(graph.links, piece.members) })
    and (every node, found in @piece_numbers {
      if found is some(number) {
        0 <= number < @pieces.size and not graph.node(node).is_head()
      } else {
        graph.node(node).is_head()
      }
    })
    and every number, piece in @pieces {
      every node, found in @piece_numbers { piece.members.count_of(node) == Int(found == number) }
    }
}

pub spec fn has_each_head(by_head: Map<Node, Listing>, graph: Graph) -> Bool {
  every node: Node { by_head.has(node) == (graph.has(node) and node.is_head()) }
}

// Whether just the lists whose rings close are called complete, and each has only its ring on it.
pub spec fn Lists.knows_complete_lists(self, graph: Graph) -> Bool {
  (every head, listing in @by_head { listing.is_complete == graph.ring_closes(head) })
    and every piece in @pieces {
      if piece.list is some(head) and graph.ring_closes(head) { graph.is_ring(head, piece.members) }
    }
}

// Whether a piece is on the list of a head that it's linked to, if there is one, and otherwise on
// none or on one that has a gap and that a home in the piece names.
pub spec fn Piece.is_placed_by_evidence(self, ram: Ram, graph: Graph) -> Bool {
  if not @is_floating() { return @list == (@after else @before) }
  if @list is some(head) {
    not graph.ring_closes(head)
      and any member in @members { pointers.names_home(ram, graph.node(member), head) }
  }
}

// Whether the graph's nodes can be looked up here.
pub spec fn Lists.covers(self, graph: Graph) -> Bool {
  has_each_head(@by_head, graph) and @has_each_link_once(graph)
}

pub spec fn Lists.are_built_from(self, ram: Ram, graph: Graph) -> Bool {
  @covers(graph) and @knows_complete_lists(graph) and every piece in @pieces {
    piece.is_from(graph)
      and piece.is_placed_by_evidence(ram, graph)
      and is_judged_by_evidence(piece, ram, graph)
  }
}

pub fn Lists.of(ram: Ram, graph: Graph) -> Lists {
  proved require graph.has_all_heads(ram) and graph.is_supported(ram)
  claim never panics
  claim result.are_built_from(ram, graph)

  var pieces = pieces_of(graph)
  piece_numbers = number_members(pieces, graph)
  var by_head = empty_listings(graph, pieces)
  timers = Node { record: layout.kernel(ram), role: :timers }
  timers_close = by_head[timers].is_complete
  traceless = spares.traceless_links(ram, graph)
  for at, edit piece in pieces {
    invariant every each in pieces[..at] {
      if each.list is some(head) { by_head.has(head) }
    }

    invariant every each in pieces[..at] { each.is_placed_by_evidence(ram, graph) }
    invariant every each in pieces[..at] { is_judged_by_evidence(each, ram, graph) }

    place(edit piece, ram, graph, by_head)
    piece.usage = spares.usage_of(piece, ram, graph, timers_close, traceless)
  }

  prove every piece in pieces { piece.is_from(graph) }
  add_to_listings(edit by_head, pieces)
  lists = Lists { pieces, by_head, piece_numbers }
  prove lists.has_each_link_once(graph)
  prove every number, piece in lists.pieces {
    every ring: List<Int> {
      if piece.list is some(head) and graph.is_ring(head, ring) { piece.members == ring }
    }
  } by {
    if piece.list is some(head) and graph.is_ring(head, ring) {
      is_the_only_piece(graph, lists, head, ring, number)
    }
  }

  lists
}

// Whether a piece is a chain of the graph, and says truly which heads its ends reach.
pub spec fn Piece.is_from(self, graph: Graph) -> Bool {
  chains.is_path(graph.links, @members)
    and (every member in @members { not graph.node(member).is_head() })
    and @after == head_beside(graph, @members[0], :prev)
    and @before == head_beside(graph, @members[@members.size - 1], :next)
    and (not is_end(graph, @members[0], :prev) or is_end(graph, @members[@members.size - 1], :next))
}

spec fn is_end(graph: Graph, number: Int, side: Side) -> Bool {
  if graph.links[number].on(side).target() is some(other) { graph.node(other).is_head() }
}

spec fn has_every_link(pieces: [Piece], graph: Graph) -> Bool {
  (every piece in pieces { piece.is_from(graph) }) and every node in 0..graph.links.size {
    graph.node(node).is_head() or any piece in pieces { piece.members.has(node) }
  }
}

spec fn times_in(pieces: [Piece], node: Int) -> Int {
  pieces.sum(piece => piece.members.count_of(node))
}

fn pieces_of(graph: Graph) -> List<Piece> {
  claim never panics
  claim has_every_link(result, graph)
  claim result.sum(piece => piece.members.size) <= graph.links.size
  claim every node in 0..graph.links.size {
    times_in(result, node) == Int(not graph.node(node).is_head())
  }

  is_head = List.filled_by(graph.links.size, number => graph.node(number).is_head())
  var pieces = List<Piece>()
  found = chains.split(graph.links, is_head)
  spec all = found
  for at, members in take found {
    invariant every piece in pieces { piece.is_from(graph) }
    invariant every node in 0..graph.links.size {
      times_in(pieces, node) == chains.times_in(all[..at], node)
    }

    pieces.push(piece_from(graph, members))
  }

  pieces
}

// Returns the number of the piece that each node is in.
fn number_members(pieces: [Piece], graph: Graph) -> List<Int?> {
  proved require every piece in pieces { piece.is_from(graph) }
  proved require every node in 0..graph.links.size { times_in(pieces, node) <= 1 }
  claim never panics
  claim result.size == graph.links.size
  claim every node, found in result {
    if found is some(number) {
      0 <= number < pieces.size and pieces[number].members.has(node)
    } else {
      times_in(pieces, node) == 0
    }
  }

  claim every number, piece in pieces {
    every node, found in result { piece.members.count_of(node) == Int(found == number) }
  }

  var numbers: List<Int?> = List.filled(graph.links.size, none)
  for number, piece in pieces {
    spec earlier = numbers
    for at, member in piece.members {
      invariant numbers.size == earlier.size
      invariant every node, found in numbers {
        found == if piece.members[..at].has(node) { number } else { earlier[node] }
      }

      numbers[member] = number
    }
  }

  numbers
}

// Returns a listing for each head, which so far says only whether its ring closes.
fn empty_listings(graph: Graph, pieces: [Piece]) -> Map<Node, Listing> {
  proved require has_every_link(pieces, graph)
  claim never panics
  claim has_each_head(result, graph)
  claim every head, listing in result { listing.is_complete == graph.ring_closes(head) }
  claim every _, listing in result { listing.pieces.is_empty() and listing.size == 0 }

  var by_head = Map<Node, Listing>()
  for number, links in graph.links {
    invariant every node: Node {
      by_head.has(node) == (graph.has(node) and node.is_head() and graph.number(node) < number)
    }

    invariant every _, listing in by_head { listing.pieces.is_empty() and listing.size == 0 }
    invariant every head, listing in by_head {
      listing.is_complete == (graph.links[graph.number(head)].next.target() == graph.number(head))
    }

    head = graph.node(number)
    if head.is_head() {
      by_head[head] = Listing { is_complete: links.next.target() == number }
    }
  }

  for at, piece in pieces {
    invariant has_each_head(by_head, graph)
    invariant every head, listing in by_head {
      listing.is_complete
        == (graph.links[graph.number(head)].next.target() == graph.number(head)
          or any each in pieces[..at] { each.after == head and each.before == head })
    }

    invariant every _, listing in by_head { listing.pieces.is_empty() and listing.size == 0 }

    if piece.after is some(head) and piece.before == head { by_head[head].is_complete = true }
  }

  prove every head, listing in by_head { listing.is_complete == graph.ring_closes(head) } by {
    closes_by_a_piece(graph, pieces, head)
  }

  by_head
}

fn add_to_listings(edit by_head: Map<Node, Listing>, pieces: [Piece]) {
  proved require every _, listing in by_head { listing.pieces.is_empty() and listing.size == 0 }
  proved require every piece in pieces {
    if piece.list is some(head) { by_head.has(head) }
  }

  proved require pieces.sum(piece => piece.members.size) <= 1 << 56
  claim never panics
  claim are_listed_once(pieces, by_head)
  claim every head: Node {
    by_head.get(head)?.is_complete == (old by_head).get(head)?.is_complete
  }

  for number, piece in pieces {
    invariant every head: Node {
      by_head.get(head)?.is_complete == (old by_head).get(head)?.is_complete
    }

    invariant every head, listing in by_head {
      0 <= listing.size <= pieces[..number].sum(each => each.members.size)
        and (every n in listing.pieces { 0 <= n < number })
        and every n, each in pieces {
          listing.pieces.count_of(n) == Int(n < number and each.list == head)
        }
    }

    head = piece.list else continue
    edit listing = by_head[head]
    listing.pieces.push(number)
    listing.size += piece.members.size
  }

  for _, edit listing in by_head {
    listing.pieces.sort_by(
      number => (pieces[number].after is none, pieces[number].before is not none)
    )
  }
}

fn piece_from(graph: Graph, take members: List<Int>) -> Piece {
  first = members[0]
  last = members[members.size - 1]
  Piece {
    members,
    after: head_beside(graph, first, :prev),
    before: head_beside(graph, last, :next),
    is_loop: graph.links[last].next.target() == first,
  }
}

fn head_beside(graph: Graph, number: Int, side: Side) -> Node? {
  require 0 <= number < graph.links.size
  claim never panics

  node = graph.node(try graph.links[number].on(side).target())
  if node.is_head() { node } else { none }
}

// A piece belongs to the head that it's linked to. A floating one goes where most of its surviving
// homes say, as long as that list has a gap for it.
fn place(edit piece: Piece, ram: Ram, graph: Graph, by_head: Map<Node, Listing>) {
  proved require piece.is_from(graph) and graph.has_all_heads(ram) and has_each_head(by_head, graph)
  proved require every head, listing in by_head { listing.is_complete == graph.ring_closes(head) }
  claim never panics
  claim piece == Piece { ..old piece, list: piece.list, namers: piece.namers }
  claim if piece.list is some(head) { by_head.has(head) }
  claim piece.is_placed_by_evidence(ram, graph)

  piece.list = piece.after else piece.before
  if not piece.is_floating() { return }

  var votes = Map<Node, Int>(), voters = 0
  for at, member in piece.members {
    invariant 0 <= voters <= at
    invariant every head, count in votes { by_head.has(head) and 0 <= count <= voters }
    invariant every head, _ in votes {
      any voter in piece.members { pointers.names_home(ram, graph.node(voter), head) }
    }

    :to(head) = pointers.home(ram, graph.node(member)) else continue
    votes.increment(head)
    voters += 1
  }

  for head, count in votes {
    if 2 * count > voters and not by_head[head].is_complete {
      piece.list = head
      piece.namers = count
    }
  }
}

// The number of the piece that a node is in, or none if it's a head or no node.
pub spec fn Lists.piece_number(self, node: Int) -> Int? {
  if 0 <= node < @piece_numbers.size { @piece_numbers[node] } else { none }
}

// The piece that a node is in, if any.
pub spec fn Lists.piece_with(self, node: Int) -> Piece? { @pieces.get(try @piece_number(node)) }

pub fn Lists.piece_of(self, link: Int) -> read Piece {
  @pieces[@piece_numbers[link] else panic("every link is in a piece")]
}

// Returns the fewest links that a list can have. It's exact if the list is complete, or else if
// its count survives and is true.
pub fn Lists.least_size(self, ram: Ram, head: Node) -> Int {
  listing = @by_head[head]
  if not listing.is_complete and head.count(ram) is some(count) {
    max(listing.size, Int(count))
  } else {
    listing.size
  }
}
