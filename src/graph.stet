// Numbers the records' list nodes, reads their pointers and mends them.
import ./layout { Node, Record, Role, Side }
import ./mend { Found, Mended, Slot }
import ./pointers
import ./ram { Ram }

// `links` has an item for each node, in the same order.
pub type Graph { nodes: Set<Node>, pub readonly links: List<Mended> }

// `records` has to include every record that a pointer leads to, as the survey's do.
pub fn Graph.of(ram: Ram, records: [Record]) -> Graph {
  var nodes = Set<Node>()
  for record in records {
    for role in Role.all {
      if record.node(role) is some(node) { nodes.add(node) }
    }
  }

  found = nodes.map(node => Found {
    next: surviving_neighbor(ram, nodes, node, :next),
    prev: surviving_neighbor(ram, nodes, node, :prev),
  })

  Graph { nodes, links: mend.mend(found) }
}

fn surviving_neighbor(ram: Ram, nodes: Set<Node>, node: Node, side: Side) -> Int? {
  :to(target) = pointers.neighbor(ram, node, side) else return none
  number_in(nodes, target)
}

fn number_in(nodes: Set<Node>, node: Node) -> Int {
  nodes.position(node) else panic("the survey follows every pointer")
}

pub fn Graph.node(self, number: Int) -> Node { @nodes.key_at(number) }

pub fn Graph.number(self, node: Node) -> Int { number_in(@nodes, node) }

pub fn Graph.slot_label(self, ram: Ram, slot: Slot) -> Text {
  "{@node(slot.node).label(ram)}.{slot.side.name}"
}
