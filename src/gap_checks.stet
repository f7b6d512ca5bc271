// Finds contradictions in the chains of tasks and timers that couldn't be placed. Each was still on
// a list, so one that suits it has to have a gap with room for it. Messages are left out, as they
// could always be on a queue that left no trace.
import ./graph { Graph }
import ./layout { Node, Record, Role }
import ./lists { Lists, Piece }
import ./pointers
import ./ram { Ram }
import ./spares
import ./states { Witnesses }

// The links that aren't placed, but can only be in the gaps of one list, by that list's head.
pub type Hidden { by_head: Map<Node, List<Int>> }

pub fn Hidden.count(self, head: Node) -> Size { @by_head.get(head)?.size else 0 }

pub fn check(edit out: List<Text>, ram: Ram, graph: Graph, lists: Lists) -> Hidden {
  proved require graph.has_all_heads(ram) and graph.has_all_inboxes(ram) and lists.covers(graph)
  claim never panics

  var hidden = Hidden { by_head: Map() }
  for piece in lists.pieces {
    if not is_unchecked(ram, graph, piece) { continue }
    suitable = suitable_lists(ram, graph, lists, piece) else continue
    match suitable.filter(head => has_room(ram, lists, hidden, head, piece.members.size)) {
      [] => out.push(misfit(ram, graph, piece, suitable))
      [only] => hidden.by_head.get_or_insert(only, []).extend(piece.members)
      else => {}
    }
  }

  hidden
}

// Whether a piece isn't placed, and has no surviving home for structure_checks to go by.
fn is_unchecked(ram: Ram, graph: Graph, piece: Piece) -> Bool {
  piece.list is none
    and not spares.is_unlinked(piece, ram, graph)
    and piece.members.all(
      member => ram.word(graph.node(member).address() + layout.home_offset) is none
    )
}

// Returns the heads of the lists that a piece's own words allow, or none if it needn't be on any
// list that's known.
fn suitable_lists(ram: Ram, graph: Graph, lists: Lists, piece: Piece) -> List<Node>? {
  proved require graph.has_all_heads(ram) and graph.has_all_inboxes(ram) and lists.covers(graph)
  proved require lists.pieces.has(piece)
  claim if result is some(heads) {
    every head in heads { lists.by_head.has(head) }
  }

  kernel = layout.kernel(ram)
  if graph.node(piece.members[0]).record.kind is :timer and piece.is_on_some_list() {
    return [Node { record: kernel, role: :timers }]
  }

  tasks = tasks_in(graph, piece)
  if tasks.is_empty() { return none }
  roles = tasks.filter_map(task => Witnesses.of(ram, graph, lists, task).likely_state().list)
  heads = [Role.ready, Role.sleeping, Role.suspended]
    .filter(role => roles.all(other => other == role))
    .filter_map(role => kernel.node(role))
  if roles.any(role => role is not :waiters) { return heads }
  heads + try shared_waiters(ram, graph, tasks)
}

spec fn has_task(graph: Graph, task: Record) -> Bool {
  task.kind is :task and graph.has(Node { record: task, role: :task_link })
}

fn tasks_in(graph: Graph, piece: Piece) -> List<Record> {
  proved require every member in piece.members { 0 <= member < graph.links.size }
  claim every task in result { has_task(graph, task) }

  piece.members.map(member => graph.node(member).record).filter(record => record.kind is :task)
}

// Returns the waiters of the inbox that the tasks agree on, or no head if they don't. If no inbox
// survives it returns none, since they could be waiting on a queue that left no trace.
fn shared_waiters(ram: Ram, graph: Graph, tasks: [Record]) -> List<Node>? {
  proved require graph.has_all_inboxes(ram) and every task in tasks { has_task(graph, task) }
  claim if result is some(heads) {
    every head in heads { graph.has(head) and head.is_head() }
  }

  var shared: Node? = none
  for task in tasks {
    match pointers.follow(ram, task, :inbox) {
      :lost | :wild(_) => {}
      :null => return []
      :to(queue) => {
        waiters = Node { record: queue, role: :waiters }
        if shared is not none and shared != waiters { return [] }
        shared = waiters
      }
    }
  }

  [try shared]
}

fn has_room(ram: Ram, lists: Lists, hidden: Hidden, head: Node, size: Size) -> Bool {
  proved require lists.by_head.has(head) and head.is_head()

  listing = lists.by_head[head]
  if listing.is_complete { return false }
  count = head.count(ram) else return true
  listing.size + hidden.count(head) + size <= count
}

fn misfit(ram: Ram, graph: Graph, piece: Piece, suitable: [Node]) -> Text {
  first = graph.node(piece.members[0]).label(ram)
  size = piece.members.size
  if suitable.is_empty() {
    // A task on its own always has a list that suits it, unless it has no queue to wait on.
    if size == 1 { return "{first} is waiting, but its inbox is 0" }
    return "{first} is in a chain of {size} whose states and inboxes don't suit any one list"
  }

  subject = if size == 1 { first } else { "the chain of {size} from {first}" }
  heads = suitable.map(head => head.label(ram)).join(" or ")
  "{subject} belongs on {heads}, but no gap there has room for it"
}
