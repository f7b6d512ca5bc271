// Words the findings for a person to read.
import unicode
import ./autopsy { Findings }
import ./details
import ./graph { Graph }
import ./layout { Kind, Node, Record, Side }
import ./lists { Piece }
import ./mend { Slot }
import ./pages { Page }
import ./pointers
import ./ram { Ram, hex }
import ./states { Task }
import ./survey

const gap = "    (gap)\n"

pub fn write(ram: Ram, findings: Findings) -> Text {
  proved require findings.fit_together(ram)
  claim never panics
  claim terminates

  compose(ram, findings).into_text()
}

fn compose(ram: Ram, findings: Findings) -> Page {
  proved require findings.fit_together(ram)
  claim never panics

  // Each repaired link has one line that gives its support, and no other link has any.
  claim every slot: Slot {
    result.repairs.count_of(slot) == Int(is_repaired(findings.graph, slot))
  }

  var out = Page.new()
  add_summary(edit out, ram, findings.records)
  add_last_moment(edit out, ram, findings.tasks)
  add_section(edit out, "Tasks", (edit body) => add_tasks(edit body, ram, findings))
  add_section(edit out, "Task lists", (edit body) => add_lists(edit body, ram, findings, :task))
  add_section(
    edit out,
    "Pending messages",
    (edit body) => add_lists(edit body, ram, findings, :message),
  )
  add_section(edit out, "Timers", (edit body) => {
    add_lists(edit body, ram, findings, :timer)
    add_stopped_timers(edit body, ram, findings)
  })

  add_section(
    edit out,
    "Not placed on any list",
    (edit body) => add_unplaced(edit body, ram, findings),
  )
  add_section(
    edit out,
    "Repaired links",
    (edit body) => add_repairs(edit body, ram, findings.graph),
  )
  add_section(edit out, "Contradictions", (edit body) => {
    for contradiction in findings.contradictions { body.add("  {contradiction}\n") }
  })

  out
}

fn add_section(edit out: Page, title: Str, add_body: fn(edit Page)) {
  out.add("\n{title}\n")
  start = out.text.size
  add_body(edit out)
  if out.text.size == start { out.add("  none\n") }
}

fn add_summary(edit out: Page, ram: Ram, records: [Record]) {
  out.add("RAM {ram.extent}, overwritten {ram.overwritten.map(region => "{region}").join(", ")}\n")
  counts = [Kind.task, Kind.timer, Kind.queue, Kind.message].map(kind => {
    all = records.count(record => record.kind == kind).with_noun(kind.name, "{kind.name}s")
    lost = records.count(record => record.kind == kind and record.condition(ram) is :lost)
    if lost == 0 { all } else { "{all} ({lost} lost)" }
  })

  out.add("Found {counts.join(", ")}.\n")
}

fn add_last_moment(edit out: Page, ram: Ram, tasks: [Task]) {
  kernel = layout.kernel(ram)
  out.add(
    if kernel.get(ram, :tick) is some(tick) { "At tick {tick}, " } else { "At an unknown tick, " }
  )
  running = tasks.filter(task => task.state is :running)
  out.add(match running {
    [task] => "{task.record.label(ram)} was running.\n"
    [] if kernel.get(ram, :current) == 0 => "the processor was idle.\n"
    else => "it isn't known which task was running.\n"
  })
}

fn add_tasks(edit out: Page, ram: Ram, findings: Findings) {
  proved require findings.fit_together(ram)
  claim never panics

  if findings.tasks.is_empty() { return }
  var rows: List<List<Text>> = [
    ["task", "record", "priority", "likely state", "evidence", "pending"],
  ]
  for task in findings.tasks {
    evidence = task.witnesses.behind(task.state)
    rows.push([
      task.record.label(ram),
      task.record.condition(ram).text,
      details.number(ram, task.record, :priority),
      state_text(ram, task),
      if evidence.is_empty() { "none" } else { evidence.join("+") },
      pending_text(ram, findings, task),
    ])
  }

  for line in unicode.format_table(rows, []).lines() { out.add("  {line}\n") }
}

fn state_text(ram: Ram, task: Task) -> Text {
  if task.state is :sleeping and task.record.get(ram, :wake) is not none {
    return "sleeping, wakes {details.time(ram, task.record, :wake)}"
  }

  task.state.text
}

// A task can only wait on its inbox, so a lost inbox is known if the task was waiting.
fn pending_text(ram: Ram, findings: Findings, task: Task) -> Text {
  proved require findings.fit_together(ram) and findings.tasks.has(task)
  claim never panics

  inbox = pointers.follow(ram, task.record, :inbox)
  prove if inbox is :to(queue) { survey.leads_to(ram, task.record, queue) }
  if inbox is :null { return "no inbox" }
  queue = inbox.target() else task.witnesses.awaited_queue() else return "?"
  head = Node { record: queue, role: :messages }
  least = findings.lists.least_size(ram, head)
  is_exact =
    findings.lists.by_head[head].is_complete or (head.count(ram) is some(count) and count == least)
  amount = if is_exact { "{least}" } else if least > 0 { "at least {least}" } else { "?" }
  "{amount} in {queue.label(ram)}"
}

fn add_lists(edit out: Page, ram: Ram, findings: Findings, member: Kind) {
  for head, _ in findings.lists.by_head {
    if head.role.member == member { add_list(edit out, ram, findings, head) }
  }
}

fn add_list(edit out: Page, ram: Ram, findings: Findings, head: Node) {
  listing = findings.lists.by_head[head]
  out.add("  {head.label(ram)}: ")
  if listing.is_complete {
    out.add(if listing.size == 0 { "empty" } else { "{listing.size}, complete" })
  } else if head.count(ram) is some(count) {
    out.add("{listing.size} of {count} found")
  } else {
    out.add("{listing.size} found, count lost")
  }

  floating = listing.pieces.count(number => findings.lists.pieces[number].is_floating())
  if head.role is :messages {
    out.add(", capacity {details.number(ram, head.record, :capacity)}")
  }

  if floating > 1 { out.add(", with {floating} pieces in unknown order") }
  add_repair_marks(edit out, findings.graph, findings.graph.number(head))
  out.add("\n")

  var reaches_head = listing.is_complete
  for number in listing.pieces {
    piece = findings.lists.pieces[number]
    if piece.after != head { out.add(gap) }
    add_piece(edit out, ram, findings.graph, piece)
    reaches_head = piece.before == head
  }

  if not reaches_head { out.add(gap) }
}

fn add_stopped_timers(edit out: Page, ram: Ram, findings: Findings) {
  for piece in findings.lists.pieces {
    record = findings.graph.node(piece.members[0]).record
    if record.kind is :timer and piece.usage is :spare {
      out.add("  stopped: {record.label(ram)}\n")
    }
  }
}

// Free messages and stopped timers are meant to be on no list, so they're left out.
fn add_unplaced(edit out: Page, ram: Ram, findings: Findings) {
  for piece in findings.lists.pieces {
    if piece.list is not none or piece.usage is :spare { continue }
    kind = findings.graph.node(piece.members[0]).record.kind
    out.add("  {piece.members.size.with_noun(kind.name, "linked {kind.name}s")}\n")
    add_piece(edit out, ram, findings.graph, piece)
  }
}

fn add_piece(edit out: Page, ram: Ram, graph: Graph, piece: Piece) {
  for member in piece.members {
    record = graph.node(member).record
    out.add("    {record.label(ram)}")
    if details.of_member(ram, record) is some(text) {
      out.add(match piece.usage {
        :unsettled if record.kind is :message => ": may be free"
        :unsettled => ": stopped, or else {text}"
        else => ": {text}"
      })
    }

    add_repair_marks(edit out, graph, member)
    out.add("\n")
  }

  if piece.is_loop { out.add("    (loops back)\n") }
}

fn add_repair_marks(edit out: Page, graph: Graph, node: Int) {
  for side in Side.all {
    if graph.links[node].on(side) is :repaired(_) { out.add(" [{side.name} repaired]") }
  }
}

spec fn is_repaired(graph: Graph, slot: Slot) -> Bool {
  graph.links.get(slot.node) is some(links) and links.on(slot.side) is :repaired(_)
}

fn add_repairs(edit out: Page, ram: Ram, graph: Graph) {
  proved require graph.is_supported(ram)
  claim every slot: Slot {
    out.repairs.count_of(slot) == (old out).repairs.count_of(slot) + Int(is_repaired(graph, slot))
  }

  for node, links in graph.links {
    invariant every slot: Slot {
      out.repairs.count_of(slot)
        == (old out).repairs.count_of(slot) + Int(slot.node < node and is_repaired(graph, slot))
    }

    if links.next is :repaired(support) {
      add_repair(edit out, ram, graph, Slot { node, side: :next }, support)
    }

    if links.prev is :repaired(support) {
      add_repair(edit out, ram, graph, Slot { node, side: :prev }, support)
    }
  }
}

fn add_repair(edit out: Page, ram: Ram, graph: Graph, slot: Slot, support: Slot) {
  proved require graph.is_supported(ram) and 0 <= slot.node < graph.links.size
  proved require graph.links[slot.node].on(slot.side) == :repaired(support)

  // The address that's printed is that of the other node's opposite pointer, which survives in
  // the image and leads back to this node.
  spec node = graph.node(slot.node)
  spec other = graph.node(support.node).label(ram)
  spec at = graph.node(support.node).address() + if slot.side is :next { 4 } else { 0 }
  claim ram.word(at) is some(word) and word == node.address()
  claim out.repairs == old out.repairs + [slot]
  claim out.text
    == old out.text
      + "  {node.label(ram)}.{slot.side.name} -> {other}, supported by {other}.{slot.side.opposite().name} at {hex(at)}\n"

  supporter = graph.node(support.node)
  out.add_repair(
    proof_only(slot),
    "  {graph.slot_label(ram, slot)} -> {supporter.label(ram)}"
      + ", supported by {graph.slot_label(ram, support)}"
      + " at {hex(supporter.address() + support.side.offset)}\n",
  )
}
