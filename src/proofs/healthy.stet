// Lemmas that follow a healthy kernel's links.
part of healthy

proof fn spare_is_never_in_use(ram: Ram, graph: Graph, all: Lists, number: Int) {
  require graph.is_supported(ram)
    and all.are_built_from(ram, graph)
    and 0 <= number < graph.links.size
  require was_spare(ram, graph, graph.node(number))
  claim all.piece_with(number) is some(piece) and piece.list is none and piece.usage is not :in_use

  prove graph.links[number].on(:next) is :unknown and graph.links[number].on(:prev) is :unknown

  if all.piece_with(number) is some(piece) {
    prove piece.members.count_of(number) == 1
    prove every at in 1..piece.members.size {
      piece.members[at] != number and piece.members[at - 1] != number
    } by {
      prove graph.links[piece.members[at - 1]].on(:next).target() == piece.members[at]
    }

    prove piece.members == [number]
  }
}

// A list whose ring closes has just the links that it really had, in their order.
proof fn closed_ring_is_true(ram: Ram, graph: Graph, head: Node, links: [Int], members: [Int]) {
  require graph.is_supported(ram) and is_well_placed(ram, graph)
  require head.is_head() and is_true_list(ram, graph, head, links) and graph.is_ring(head, members)
  claim members.size == links.size
  claim every at, member in members {
    graph.node(member).address() == links[at] and graph.node(member).role.member == head.role.member
  }

  walk_is_true(ram, graph, head, links, members, members.size)
  last = if members.is_empty() { graph.number(head) } else { members[members.size - 1] }
  step_is_true(ram, graph, head, links, members.size, last, graph.number(head))
}

proof fn walk_is_true(
  ram: Ram,
  graph: Graph,
  head: Node,
  links: [Int],
  members: [Int],
  count: Int,
) {
  require graph.is_supported(ram) and is_well_placed(ram, graph)
  require head.is_head() and is_true_list(ram, graph, head, links) and graph.is_ring(head, members)
  require 0 <= count <= members.size
  claim count <= links.size
  claim every at in 0..count {
    graph.node(members[at]).address() == links[at]
      and graph.node(members[at]).role.member == head.role.member
  }

  decreases count

  if count == 0 { return }
  walk_is_true(ram, graph, head, links, members, count - 1)
  from = if count == 1 { graph.number(head) } else { members[count - 2] }
  step_is_true(ram, graph, head, links, count - 1, from, members[count - 1])
  prove graph.has(graph.node(members[count - 1]))
  prove graph.node(members[count - 1]).address() % 8 == 4 and head.address() % 8 == 0
}

// A mended next leads on from the node that has `passed` of the links up to and including it.
proof fn step_is_true(
  ram: Ram,
  graph: Graph,
  head: Node,
  links: [Int],
  passed: Int,
  from: Int,
  to: Int,
) {
  require graph.is_supported(ram) and is_true_list(ram, graph, head, links)
  require 0 <= passed <= links.size and 0 <= from < graph.links.size and 0 <= to < graph.links.size
  require graph.node(from).address() == if passed == 0 { head.address() } else { links[passed - 1] }
  require graph.links[from].next.target() == to
  claim graph.node(to).address()
    == if passed == links.size { head.address() } else { links[passed] }
  claim graph.node(to).role.member == graph.node(from).role.member
}

proof fn armed_is_never_spare(ram: Ram, graph: Graph, all: Lists, links: [Int], number: Int) {
  require graph.is_supported(ram) and is_well_placed(ram, graph)
  require all.are_built_from(ram, graph) and 0 <= number < graph.links.size
  require was_armed(ram, graph, links, graph.node(number))
  claim all.piece_with(number) is some(piece) and piece.usage is not :spare

  timers = Node { record: layout.kernel(ram), role: :timers }
  link = graph.node(number)
  prove every members: List<Int> {
    if graph.is_ring(timers, members) { not spares.is_traceless(ram, graph, link) }
  } by {
    closed_ring_is_true(ram, graph, timers, links, members)
    if links.find(link.address()) is some(at) {
      prove graph.node(members[at]) == link
      prove members[at] == number
      next = if at + 1 < members.size { members[at + 1] } else { graph.number(timers) }
      prove graph.links[number].on(:next).target() == next
    }
  }

  if all.piece_with(number) is some(piece) {
    prove piece.members.count_of(number) == 1
    prove if piece.members.size == 1 { piece.members[0] == number }
  }
}
