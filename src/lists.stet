// Rebuilds each list from the chains that belong to it.
import ./chains
import ./graph { Graph }
import ./layout { Field, Node, Side }
import ./pointers
import ./ram { Ram }

// A free message or a stopped timer is spare. A record is unsettled if the image can't tell.
pub type Usage = in_use | spare | unsettled

// An unbroken chain of links. `after` and `before` are the heads that its ends reach, if they do.
// `list` is the head of the list that it belongs to, and `namers` counts the homes that say so.
pub data Piece {
  members: List<Int>,
  after: Node?,
  before: Node?,
  is_loop: Bool,
  list: Node? = none,
  namers: Int = 0,
  usage: Usage = :in_use,
}

pub fn Piece.is_floating(self) -> Bool { @after is none and @before is none }

// `pieces` has positions in Lists.pieces: the one that starts the list, then the floating ones,
// whose order isn't known, and then the one that ends it. A complete list is a ring with no gap.
pub data Listing { pieces: List<Int> = [], size: Int = 0, is_complete: Bool = false }

pub type Lists {
  pub readonly pieces: List<Piece>,
  pub readonly by_head: Map<Node, Listing>,
  piece_numbers: List<Int?>,
}

pub fn Lists.of(ram: Ram, graph: Graph) -> Lists {
  is_head = List.filled_by(graph.links.size, number => graph.node(number).is_head())
  var pieces = List<Piece>()
  for members in take chains.split(graph.links, is_head) { pieces.push(piece_from(graph, members)) }

  var by_head = Map<Node, Listing>()
  for number, links in graph.links {
    if not is_head[number] { continue }
    by_head[graph.node(number)] = Listing { is_complete: links.next.target() == number }
  }

  for piece in pieces {
    if piece.after is some(head) and piece.before == head { by_head[head].is_complete = true }
  }

  var piece_numbers: List<Int?> = List.filled(graph.links.size, none)
  traceless = traceless_links(ram, graph)
  for number, edit piece in pieces {
    place(edit piece, ram, graph, by_head)
    piece.usage = usage_of(piece, ram, graph, by_head, traceless)
    for member in piece.members { piece_numbers[member] = number }
    head = piece.list else continue
    edit listing = by_head[head]
    listing.pieces.push(number)
    listing.size += piece.members.size
  }

  for _, edit listing in by_head {
    listing.pieces.sort_by(
      number => (pieces[number].after is none, pieces[number].before is not none)
    )
  }

  Lists { pieces, by_head, piece_numbers }
}

fn piece_from(graph: Graph, take members: List<Int>) -> Piece {
  first = members[0]
  last = members[members.size - 1]
  Piece {
    members,
    after: head_beside(graph, first, :prev),
    before: head_beside(graph, last, :next),
    is_loop: graph.links[last].next.target() == first,
  }
}

fn head_beside(graph: Graph, number: Int, side: Side) -> Node? {
  node = graph.node(try graph.links[number].on(side).target())
  if node.is_head() { node } else { none }
}

// A piece belongs to the head that it's linked to. A floating one goes where most of its surviving
// homes say, as long as that list has a gap for it.
fn place(edit piece: Piece, ram: Ram, graph: Graph, by_head: Map<Node, Listing>) {
  piece.list = piece.after else piece.before
  if not piece.is_floating() { return }

  var votes = Map<Node, Int>(), voters = 0
  for member in piece.members {
    :to(head) = pointers.home(ram, graph.node(member)) else continue
    votes.increment(head)
    voters += 1
  }

  for head, count in votes {
    if 2 * count > voters and not by_head[head].is_complete {
      piece.list = head
      piece.namers = count
    }
  }
}

// Returns the addresses of the timers' and messages' links whose words are all lost, and which no
// surviving next or prev points at. The mended links won't do, as they leave out disputed pointers.
fn traceless_links(ram: Ram, graph: Graph) -> Set<Int> {
  var links = Set<Int>()
  for number in 0..graph.links.size {
    node = graph.node(number)
    if node.role is :timer_link | :message_link and node.words(ram).all(word => word is none) {
      links.add(node.address())
    }
  }

  if links.is_empty() { return links }
  for number in 0..graph.links.size {
    for side in Side.all {
      if ram.word(graph.node(number).address() + side.offset) is some(target) {
        links.swap_remove(Int(target))
      }
    }
  }

  links
}

fn usage_of(
  piece: Piece,
  ram: Ram,
  graph: Graph,
  by_head: Map<Node, Listing>,
  traceless: Set<Int>,
) -> Usage {
  // What's on a list is never called spare, or doubted.
  claim if piece.list is not none { result is :in_use }

  // Nothing is called spare for lack of evidence: a 0 in its link survives, or it's a timer and
  // kernel.timers has no gap to hide it.
  spec first = graph.node(piece.members[0])
  claim if result is :spare {
    first.words(ram).has(0)
      or (first.record.kind is :timer
        and by_head[Node { record: layout.kernel(ram), role: :timers }].is_complete)
  }

  // Nor is a record with no trace of a list called in use, unless it's a message that holds data.
  claim if result is :in_use and piece.list is none and traceless.has(first.address()) {
    first.record.kind is :task
      or (first.record.kind is not :timer and any at in [16, 20, 24, 28] {
        ram.word(first.record.address + at) is some(word) and word != 0
      })
  }

  link = graph.node(piece.members[0])
  if piece.list is not none or link.record.kind is :task { return :in_use }
  if piece.is_unlinked(ram, graph) { return :spare }
  if not traceless.has(link.address()) { return :in_use }

  // A stopped timer's fields can look like an armed one's, but a free message's are all 0.
  if link.record.kind is :timer {
    timers = by_head[Node { record: layout.kernel(ram), role: :timers }]
    if timers.is_complete { :spare } else { :unsettled }
  } else {
    was_sent = Field.all.any(
      field => field.owner is :message and link.record.get(ram, field) is some(word) and word != 0
    )
    if was_sent { :in_use } else { :unsettled }
  }
}

pub fn Lists.piece_of(self, link: Int) -> read Piece {
  @pieces[@piece_numbers[link] else panic("every link is in a piece")]
}

// Returns the fewest links that a list can have. It's exact if the list is complete, or else if
// its count survives and is true.
pub fn Lists.least_size(self, ram: Ram, head: Node) -> Int {
  listing = @by_head[head]
  if not listing.is_complete and head.count(ram) is some(count) {
    max(listing.size, Int(count))
  } else {
    listing.size
  }
}

// Whether a piece is just a link that says it's on no list, with nothing to say otherwise.
pub fn Piece.is_unlinked(self, ram: Ram, graph: Graph) -> Bool {
  if @members.size > 1 or not @is_floating() { return false }
  words = graph.node(@members[0]).words(ram)
  words.has(0) and words.all(word => word is none or word == 0)
}
