// Finds pending messages that aren't oldest first.
import ./graph { Graph }
import ./layout { Node, Record }
import ./lists { Lists, Piece }
import ./ram { Ram }

// A message whose `sent` survives.
data Dated { message: Record, sent: u32 }

pub fn contradictions(ram: Ram, graph: Graph, lists: Lists) -> List<Text> {
  proved require lists.covers(graph)
  claim never panics

  var out = List<Text>()
  for piece in lists.pieces {
    messages = dated_messages(ram, graph, piece)
    for at in 1..messages.size { check_pair(edit out, ram, messages[at - 1], messages[at]) }
  }

  for head, listing in lists.by_head {
    if head.role is not :messages or listing.is_complete { continue }
    check_across_gaps(edit out, ram, graph, lists, head)
  }

  out
}

// All that's known of the pieces' order is which one starts the list, and which one ends it.
fn check_across_gaps(edit out: List<Text>, ram: Ram, graph: Graph, lists: Lists, head: Node) {
  proved require lists.covers(graph) and lists.by_head.has(head)

  var ahead_of_all = List<Dated>(), ahead_of_end = List<Dated>()
  for number in lists.by_head[head].pieces {
    piece = lists.pieces[number]
    messages = dated_messages(ram, graph, piece)
    first = messages.first() else continue
    last = messages[messages.size - 1]
    for ahead in if piece.before == head { ahead_of_end } else { ahead_of_all } {
      check_pair(edit out, ram, ahead, first)
    }

    if piece.after == head { ahead_of_all.push(last) }
    ahead_of_end.push(last)
  }
}

fn dated_messages(ram: Ram, graph: Graph, piece: Piece) -> List<Dated> {
  proved require every member in piece.members { 0 <= member < graph.links.size }

  piece.members.filter_map(member => {
    message = graph.node(member).record
    if message.kind is :message {
      Dated { message, sent: try message.get(ram, :sent) }
    } else {
      none
    }
  })
}

// How long before the kernel's tick a message was sent. Over 2^31, it's in the future.
spec fn Dated.age(self, now: u32) -> Int { (Int(now) - Int(@sent)).floor_mod(1 << 32) }

fn check_pair(edit out: List<Text>, ram: Ram, ahead: Dated, behind: Dated) {
  spec now = ram.word(ram.extent.start + 4)

  // Unless one is from the future, there's a contradiction just when the younger is ahead.
  claim if now is some(tick) and max(ahead.age(tick), behind.age(tick)) <= 1 << 31 {
    (out != old out) == (ahead.age(tick) < behind.age(tick))
  }

  // Without the kernel's tick, there's one just when the first is 1 to 2^31 - 1 ticks after.
  claim if now is none { (out != old out) == (0 < behind.age(ahead.sent) < 1 << 31) }

  ticks = ticks_after(ram, ahead.sent, behind.sent) else return
  if ticks > 0 {
    out.push(
      "{ahead.message.label(ram)} is ahead of {behind.message.label(ram)}, but was sent {ticks.with_noun("tick", "ticks")} after it"
    )
  }
}

// Returns how long one tick is after another. If they're exactly 2^31 apart, either could be the
// later, so only then does it take the kernel's tick to tell.
fn ticks_after(ram: Ram, tick: u32, other: u32) -> Int? {
  ticks = Int(i32.wrap(tick -% other))
  if ticks.abs() < 1 << 31 { return ticks }
  (try layout.ticks_until(ram, tick)) - (try layout.ticks_until(ram, other))
}
