// Finds contradictions in what the records say was happening, by the rules in KERNEL.md.
import ./details
import ./gap_checks { Hidden }
import ./graph { Graph }
import ./layout { Field, Node, Record }
import ./lists { Lists }
import ./order_checks
import ./pointers
import ./ram { Ram, hex }
import ./spares
import ./stack_limits
import ./states { Task }

pub fn contradictions(ram: Ram, tasks: [Task], graph: Graph, lists: Lists) -> List<Text> {
  proved require graph.has_all_heads(ram) and graph.has_all_inboxes(ram) and lists.covers(graph)
  proved require every task in tasks { task.record.kind is :task }
  claim never panics

  var out = List<Text>()
  for task in tasks {
    check_state(edit out, ram, task)
    check_inbox(edit out, ram, task)
    check_stack(edit out, ram, task.record)
    if task.state is :sleeping { check_not_overdue(edit out, ram, task.record, :wake) }
  }

  running = tasks.filter(task => task.state is :running)
  if running.size > 1 {
    out.push(
      "only one task can be running, but {running.map(task => task.record.label(ram)).join(" and ")} say they are"
    )
  }

  for piece in lists.pieces {
    is_unlinked = spares.is_unlinked(piece, ram, graph)
    for member in piece.members {
      record = graph.node(member).record
      match record.kind {
        :task if is_unlinked => out.push("{record.label(ram)} is on no list")
        :message if is_unlinked and piece.usage is :in_use => {
          out.push("{record.label(ram)} is on no list, but its fields aren't 0 as a free one's are")
        }
        :timer if piece.is_on_some_list() => check_not_overdue(edit out, ram, record, :due)
        :message if piece.is_on_some_list() or spares.is_filled_in(ram, record) =>
          check_sent(edit out, ram, record)
        else => {}
      }
    }
  }

  hidden = gap_checks.check(edit out, ram, graph, lists)
  for head, _ in lists.by_head {
    if head.role is :messages { check_queue(edit out, ram, lists, hidden, head) }
  }

  out + order_checks.contradictions(ram, graph, lists)
}

fn check_state(edit out: List<Text>, ram: Ram, task: Task) {
  label = task.record.label(ram)
  witnesses = task.witnesses
  list = task.list else witnesses.home
  place = if task.list is none { "its home is" } else { "it's on" }
  if witnesses.is_current == true and list is some(head) and head.role is not :ready {
    out.push("kernel.current is {label}, but {place} {head.label(ram)}")
  }

  value = task.record.get(ram, :state) else return
  word = witnesses.word else {
    out.push("{label}.state is {hex(value)}, which is no state")
    return
  }

  if list is some(head) and head.role != word.list {
    out.push("{label}.state is {word.name}, but {place} {head.label(ram)}")
  }

  if witnesses.is_current is some(is_current) and is_current != (word is :running) {
    out.push(
      "{label}.state is {word.name}, but it {if is_current { "is" } else { "isn't" }} kernel.current"
    )
  }
}

fn check_inbox(edit out: List<Text>, ram: Ram, task: Task) {
  awaited = task.awaited_queue() else return
  if task.list != awaited.node(:waiters) { return }
  inbox = match pointers.follow(ram, task.record, :inbox) {
    :null => "0"
    :to(queue) if queue != awaited => queue.label(ram)
    else => return
  }

  out.push("{task.record.label(ram)}.inbox is {inbox}, but it's waiting on {awaited.label(ram)}")
}

fn check_stack(edit out: List<Text>, ram: Ram, task: Record) {
  // A task is accused just when its own words show an overflow, and it wasn't run over itself.
  claim (out != old out)
    == (ram.word(task.address + 44) is some(lowest)
      and ram.word(task.address + 48) is some(reached)
      and reached < lowest
      and not task.has_broken_closing_seal(ram))

  limit = stack_limits.unless_closing_seal_broken(ram, task) else return
  pointer = task.get(ram, :stack_pointer) else return
  if pointer < limit {
    out.push(
      "{task.label(ram)} overflowed its stack: its stack pointer {hex(pointer)} is below its limit {hex(limit)}"
    )
  }
}

fn check_not_overdue(edit out: List<Text>, ram: Ram, record: Record, field: Field) {
  if record.ticks_until(ram, field) is some(ticks) and ticks < 0 {
    out.push(
      "{record.label(ram)} was due {details.time(ram, record, field)}, and still hasn't been run"
    )
  }
}

fn check_sent(edit out: List<Text>, ram: Ram, message: Record) {
  if message.ticks_until(ram, :sent) is some(ticks) and ticks > 0 {
    out.push("{message.label(ram)} was sent in the future, {details.time(ram, message, :sent)}")
  }
}

fn check_queue(edit out: List<Text>, ram: Ram, lists: Lists, hidden: Hidden, head: Node) {
  queue = head.record
  messages = lists.least_size(ram, head)
  waiting = Node { record: queue, role: :waiters }
  waiters = max(lists.least_size(ram, waiting), lists.by_head[waiting].size + hidden.count(waiting))
  holds = "{queue.label(ram)} has {messages.with_noun("message", "messages")}"
  if queue.get(ram, :capacity) is some(capacity) and messages > capacity {
    out.push("{holds}, but its capacity is {capacity}")
  }

  if messages > 0 and waiters > 0 {
    out.push("{holds}, but {waiters.with_noun("task is", "tasks are")} still waiting for one")
  }
}
