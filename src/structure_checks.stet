// Finds contradictions in how the records are laid out and linked. Missing evidence is never one.
import ./graph { Graph }
import ./layout { Field, Node, Record, Side }
import ./lists { Listing, Lists, Piece }
import ./mend { Slot }
import ./pointers
import ./ram { Ram, hex }
import ./spares

// `records` has to be in order of address.
pub fn contradictions(ram: Ram, records: [Record], graph: Graph, lists: Lists) -> List<Text> {
  proved require lists.covers(graph)
  claim never panics

  var out = List<Text>()
  for record in records { check_record(edit out, ram, record) }
  check_overlaps(edit out, ram, records)
  for node in 0..graph.links.size {
    for side in Side.all { check_pointer(edit out, ram, graph, Slot { node, side }) }
  }

  for piece in lists.pieces { check_piece(edit out, ram, graph, piece) }
  for head, listing in lists.by_head { check_list(edit out, ram, graph, head, listing) }
  out
}

fn check_record(edit out: List<Text>, ram: Ram, record: Record) {
  if record.opening_seal(ram) is :broken {
    out.push("{record.label(ram)} has a broken opening seal")
  }

  if record.closing_seal(ram) is :broken {
    out.push("{record.label(ram)} has a broken closing seal")
  }

  if record.end() > ram.extent.end {
    out.push("{record.label(ram)} runs past the end of the image")
  }

  for field in Field.all {
    if field.owner != record.kind { continue }
    kind = field.points_to else continue
    if pointers.follow(ram, record, field) is :wild(address) {
      out.push("{record.label(ram)}.{field.name} is {hex(address)}, where there's no {kind.name}")
    }
  }
}

fn check_overlaps(edit out: List<Text>, ram: Ram, records: [Record]) {
  var furthest: Record? = none
  for record in records {
    if furthest is some(earlier) {
      if record.address < earlier.end() {
        out.push("{record.label(ram)} overlaps {earlier.label(ram)}")
      }

      if record.end() <= earlier.end() { continue }
    }

    furthest = record
  }
}

fn check_pointer(edit out: List<Text>, ram: Ram, graph: Graph, slot: Slot) {
  node = graph.node(slot.node)
  match pointers.neighbor(ram, node, slot.side) {
    :lost => {}
    :null => if node.is_head() {
      out.push("{graph.slot_label(ram, slot)} is 0, which a head's never is")
    }
    :wild(address) => {
      member = node.role.member.name
      out.push(
        "{graph.slot_label(ram, slot)} is {hex(address)}, which is no node of a {member} list"
      )
    }
    :to(target) => if objection(ram, graph, slot, target) is some(reason) {
      out.push("{graph.slot_label(ram, slot)} is {target.label(ram)}, but {reason}")
    }
  }
}

// Returns what speaks against a surviving pointer, if anything does.
fn objection(ram: Ram, graph: Graph, slot: Slot, target: Node) -> Text? {
  back = slot.side.opposite()
  answer = match pointers.neighbor(ram, target, back) {
    :lost if graph.links[slot.node].on(slot.side) is :kept(_) => return none
    :lost => return "other surviving links dispute that"
    :to(other) if other == graph.node(slot.node) => return none
    :to(other) => other.label(ram)
    :null => "0"
    :wild(address) => hex(address)
  }

  "{target.label(ram)}.{back.name} is {answer}"
}

fn check_piece(edit out: List<Text>, ram: Ram, graph: Graph, piece: Piece) {
  if piece.is_loop {
    first = graph.node(piece.members[0]).label(ram)
    out.push("{first} is in a loop of {piece.members.size} that never reaches a head")
  }

  if piece.after is some(start) and piece.before is some(end) and start != end {
    out.push("{start.label(ram)} runs into {end.label(ram)}")
  }

  if spares.is_unlinked(piece, ram, graph) { return }
  for member in piece.members {
    check_membership(edit out, ram, graph.node(member), piece.list)
  }
}

// Checks a link that something says is on a list. `list` is the one that it was placed on.
fn check_membership(edit out: List<Text>, ram: Ram, link: Node, list: Node?) {
  zeros = link.words(ram).count(word => word == 0)
  if zeros > 0 {
    out.push(
      "{link.label(ram)} is half linked: {zeros} of its next, prev and home {if zeros == 1 { "is" } else { "are" }} 0"
    )
  }

  match pointers.home(ram, link) {
    :lost | :null => {}
    :wild(address) => {
      out.push(
        "{link.label(ram)}.home is {hex(address)}, which is no head of a {link.role.member.name} list"
      )
    }
    :to(home) => if home != list {
      place = if list is some(head) { "it's on {head.label(ram)}" } else { "it isn't on that list" }
      out.push("{link.label(ram)}.home is {home.label(ram)}, but {place}")
    }
  }
}

fn check_list(edit out: List<Text>, ram: Ram, graph: Graph, head: Node, listing: Listing) {
  proved require graph.has(head)

  if graph.links[graph.number(head)].next.target() is some(number) {
    first = graph.node(number)
    if first.is_head() and first != head {
      out.push("{head.label(ram)} runs into {first.label(ram)}")
    }
  }

  count = head.count(ram) else return
  if listing.size > count or (listing.is_complete and listing.size < count) {
    out.push("{head.label(ram)}.count is {count}, but it has {listing.size}")
  }
}
