// Numbers the records' list nodes, reads their pointers and mends them.
import ./chains
import ./layout { Node, Record, Role, Side }
import ./mend { Found, Mended, Slot }
import ./pointers { is_credible, names_home, points, refers }
import ./ram { Ram }
import ./survey

// `links` has an item for each node, in the same order.
pub type Graph { nodes: Set<Node>, pub readonly links: List<Mended> }
  claim @links.size == @nodes.size
  claim mend.is_two_way(@links)

pub spec fn Graph.has(self, node: Node) -> Bool { @nodes.has(node) }

// Whether the nodes are just those that the records hold.
pub spec fn Graph.holds(self, records: [Record]) -> Bool {
  every node: Node { @has(node) == records.has(node.record) }
}

// Whether it has the kernel's heads, both heads of each queue, and each head that a home leads to.
pub spec fn Graph.has_all_heads(self, ram: Ram) -> Bool {
  @has(Node { record: layout.kernel(ram), role: :timers })
    and (every node: Node, other: Node {
      if @has(node) and other.record == node.record { @has(other) }
    })
    and every link: Node, head: Node {
      if @has(link) and names_home(ram, link, head) and is_credible(ram, head.record) { @has(head) }
    }
}

// Whether it has the waiters of each task's inbox.
pub spec fn Graph.has_all_inboxes(self, ram: Ram) -> Bool {
  every link: Node, head: Node {
    if @has(link)
        and refers(ram, link.record, :inbox, head.record)
        and is_credible(ram, head.record) {
      @has(head)
    }
  }
}

// Whether following next from a head visits just these links, in order, and comes back to it.
pub spec fn Graph.is_ring(self, head: Node, members: [Int]) -> Bool {
  @has(head)
    and if members.is_empty() {
      @links[@number(head)].next.target() == @number(head)
    } else {
      chains.is_path(@links, members)
        and (every member in members { not @node(member).is_head() })
        and @links[@number(head)].next.target() == members[0]
        and @links[members[members.size - 1]].next.target() == @number(head)
    }
}

pub spec fn Graph.ring_closes(self, head: Node) -> Bool {
  any members: List<Int> { @is_ring(head, members) }
}

// Whether each link is the node's own pointer in the image, or else is marked with the one there
// that leads back to it.
pub spec fn Graph.is_supported(self, ram: Ram) -> Bool {
  every number, links in @links {
    every side: Side {
      match links.on(side) {
        :unknown => true
        :kept(other) => @points(ram, number, side, other)
        :repaired(support) => support.side == side.opposite()
          and @points(ram, support.node, support.side, number)
          and not @points(ram, number, side, support.node)
      }
    }
  }
}

// Whether the image has a pointer from one numbered node to another.
pub spec fn Graph.points(self, ram: Ram, number: Int, side: Side, other: Int) -> Bool {
  0 <= number < @nodes.size
    and 0 <= other < @nodes.size
    and points(ram, @node(number), side, @node(other))
}

// Whether either of two nodes says that `other` is on this side of the first.
spec fn Graph.is_attested(self, ram: Ram, number: Int, side: Side, other: Int) -> Bool {
  @points(ram, number, side, other) or @points(ram, other, side.opposite(), number)
}

spec fn Graph.is_undisputed(self, ram: Ram, number: Int, side: Side, other: Int) -> Bool {
  every rival: Int {
    (rival == other or not @is_attested(ram, number, side, rival))
      and (rival == number or not @is_attested(ram, rival, side, other))
  }
}

spec fn Graph.is_confirmed(self, ram: Ram, number: Int, side: Side) -> Bool {
  any other: Int {
    @points(ram, number, side, other) and @points(ram, other, side.opposite(), number)
  }
}

// The claims are those of `mend`, said of the words in the image.
pub fn Graph.of(ram: Ram, records: [Record]) -> Graph {
  proved require survey.is_closed(records, ram)
  claim never panics
  claim result.holds(records) and result.has_all_heads(ram) and result.has_all_inboxes(ram)
  claim result.is_supported(ram)

  // One direction is enough if it's undisputed, and both are enough whatever else survives.
  claim every number, links in result.links {
    every side: Side, other: Int {
      if (result.is_attested(ram, number, side, other)
            and result.is_undisputed(ram, number, side, other))
          or (result.points(ram, number, side, other)
            and result.points(ram, other, side.opposite(), number)) {
        links.on(side).target() == other
      }
    }
  }

  // A repair passes over a rival only if that's linked both ways somewhere else.
  claim every number, links in result.links {
    every side: Side, rival: Int {
      if links.on(side) is :repaired(support) and result.is_attested(ram, number, side, rival) {
        rival == support.node or result.is_confirmed(ram, rival, side.opposite())
      }
    }
  }

  nodes = nodes_of(records)
  prove every node: Node, other: Node, side: Side {
    if nodes.has(node) and points(ram, node, side, other) and is_credible(ram, other.record) {
      nodes.has(other)
    }
  } by {
    prove survey.leads_to(ram, node.record, other.record)
  }

  prove every link: Node, head: Node {
    if nodes.has(link) and names_home(ram, link, head) and is_credible(ram, head.record) {
      nodes.has(head)
    }
  } by {
    prove survey.leads_to(ram, link.record, head.record)
  }

  found = read_pointers(ram, nodes)
  graph = Graph { nodes, links: mend.mend(found) }
  prove every number: Int, side: Side, other: Int {
    graph.points(ram, number, side, other) == mend.points(found, number, side, other)
  }

  graph
}

fn nodes_of(records: [Record]) -> Set<Node> {
  claim every node: Node { result.has(node) == records.has(node.record) }

  var nodes = Set<Node>()
  for at, record in records {
    for done, role in Role.all {
      invariant every node: Node {
        nodes.has(node)
          == (records[..at].has(node.record) or (node.record == record and Int(node.role) < done))
      }

      if record.node(role) is some(node) { nodes.add(node) }
    }
  }

  nodes
}

// Whether each node is credible, and no next or prev leads to a credible node that's left out.
spec fn is_closed(nodes: Set<Node>, ram: Ram) -> Bool {
  (every node in nodes { is_credible(ram, node.record) })
    and every node: Node, other: Node, side: Side {
      if nodes.has(node) and points(ram, node, side, other) and is_credible(ram, other.record) {
        nodes.has(other)
      }
    }
}

fn read_pointers(ram: Ram, nodes: Set<Node>) -> List<Found> {
  proved require is_closed(nodes, ram)
  claim result.size == nodes.size
  claim mend.is_in_range(result)
  claim every number, found in result {
    every side: Side, other: Int {
      (found.on(side) == other)
        == (0 <= other < nodes.size
          and points(ram, nodes.key_at(number), side, nodes.key_at(other)))
    }
  }

  nodes.map(node => Found {
    next: surviving_neighbor(ram, nodes, node, :next),
    prev: surviving_neighbor(ram, nodes, node, :prev),
  })
}

fn surviving_neighbor(ram: Ram, nodes: Set<Node>, node: Node, side: Side) -> Int? {
  proved require is_closed(nodes, ram) and nodes.has(node)
  claim every other: Int {
    (result == other) == (0 <= other < nodes.size and points(ram, node, side, nodes.key_at(other)))
  }

  :to(target) = pointers.neighbor(ram, node, side) else return none
  number_in(nodes, target)
}

fn number_in(nodes: Set<Node>, node: Node) -> Int {
  nodes.position(node) else panic("the survey follows every pointer")
}

pub fn Graph.node(self, number: Int) -> Node {
  require 0 <= number < @links.size
  claim never panics

  @nodes.key_at(number)
}

pub fn Graph.number(self, node: Node) -> Int {
  proved require @has(node)
  claim never panics
  claim 0 <= result < @links.size and @node(result) == node

  number_in(@nodes, node)
}

pub fn Graph.slot_label(self, ram: Ram, slot: Slot) -> Text {
  "{@node(slot.node).label(ram)}.{slot.side.name}"
}
