// Words the findings for a person to read.
import unicode
import ./autopsy { Findings }
import ./damage { Damage }
import ./details
import ./graph { Graph }
import ./layout { Kind, Node, Record, SealWord, Side }
import ./lists { Piece }
import ./mend { Slot }
import ./pages { Page }
import ./pending
import ./pointers
import ./ram { Ram, Region, hex }
import ./stacks { Stack }
import ./states { Task }
import ./survey

const gap = "    (gap)\n"

// `named` has the regions that the user gave, which leaves out any damage.
pub fn write(ram: Ram, named: [Region], findings: Findings) -> Text {
  proved require findings.fit_together(ram)
  claim never panics
  claim terminates

  compose(ram, named, findings).into_text()
}

fn compose(ram: Ram, named: [Region], findings: Findings) -> Page {
  proved require findings.fit_together(ram)
  claim never panics

  // Each repaired link has one line that gives its support, and no other link has any.
  claim every slot: Slot {
    result.repairs.count_of(slot) == Int(is_repaired(findings.graph, slot))
  }

  // Each task, timer and message is shown once in all the lists together, unless it's a free
  // message.
  claim every node in 0..findings.graph.links.size {
    link = findings.graph.node(node)
    result.links.count_of(node) == Int(
      not link.is_head()
        and not (link.record.kind is :message and findings.lists.piece_with(node)?.usage == :spare)
    )
  }

  var out = Page.new()
  add_summary(edit out, ram, named, findings.records)
  add_last_moment(edit out, ram, findings.tasks)
  if findings.damage is some(found) {
    add_section(
      edit out,
      "Damage",
      (edit body) => add_damage(edit body, ram, findings.records, found),
    )
  }

  add_section(edit out, "Tasks", (edit body) => add_tasks(edit body, ram, findings))
  if findings.stacks is some(measured) {
    add_section(edit out, "Stacks", (edit body) => add_stacks(edit body, ram, measured))
  }

  add_section(edit out, "Task lists", (edit body) => add_lists(edit body, ram, findings, :task))
  add_section(
    edit out,
    "Pending messages",
    (edit body) => add_lists(edit body, ram, findings, :message),
  )
  add_section(edit out, "Timers", (edit body) => {
    add_lists(edit body, ram, findings, :timer)
    add_stopped_timers(edit body, ram, findings)
  })

  add_section(
    edit out,
    "Not placed on any list",
    (edit body) => add_unplaced(edit body, ram, findings),
  )
  add_section(
    edit out,
    "Repaired links",
    (edit body) => add_repairs(edit body, ram, findings.graph),
  )
  if not findings.strays.is_empty() {
    add_section(edit out, "Stray seals", (edit body) => add_strays(edit body, findings.strays))
  }

  add_section(edit out, "Contradictions", (edit body) => {
    for contradiction in findings.contradictions { body.add("  {contradiction}\n") }
  })

  out
}

fn add_section(edit out: Page, title: Str, add_body: fn(edit Page)) {
  out.add("\n{title}\n")
  start = out.text.size
  add_body(edit out)
  if out.text.size == start { out.add("  none\n") }
}

fn add_summary(edit out: Page, ram: Ram, named: [Region], records: [Record]) {
  out.add("RAM {ram.extent}, overwritten {named.map(region => "{region}").join(", ")}\n")
  counts = [Kind.task, Kind.timer, Kind.queue, Kind.message].map(kind => {
    all = records.count(record => record.kind == kind).with_noun(kind.name, "{kind.name}s")
    lost = records.count(record => record.kind == kind and record.condition(ram) is :lost)
    if lost == 0 { all } else { "{all} ({lost} lost)" }
  })

  out.add("Found {counts.join(", ")}.\n")
}

fn add_last_moment(edit out: Page, ram: Ram, tasks: [Task]) {
  kernel = layout.kernel(ram)
  out.add(
    if kernel.get(ram, :tick) is some(tick) { "At tick {tick}, " } else { "At an unknown tick, " }
  )
  running = tasks.filter(task => task.state is :running)
  out.add(match running {
    [task] => "{task.record.label(ram)} was running.\n"
    [] if kernel.get(ram, :current) == 0 => "the processor was idle.\n"
    else => "it isn't known which task was running.\n"
  })
}

fn add_damage(edit out: Page, ram: Ram, records: [Record], found: [Damage]) {
  proved require survey.are_by_address(records)

  has_lost_limit = damage.has_lost_limit(ram, records)
  for Damage { stretch, suspects } in found {
    out.add("  {stretch}\n")
    for record in damage.records_hit(stretch, records) { out.add("    hit: {record.label(ram)}\n") }

    for task in suspects {
      out.add("    suspect: {task.label(ram)}, whose stack is just above\n")
    }

    if has_lost_limit { out.add("    suspect: any task whose stack limit is lost\n") }
  }
}

fn add_tasks(edit out: Page, ram: Ram, findings: Findings) {
  proved require findings.fit_together(ram)
  claim never panics

  if findings.tasks.is_empty() { return }
  rows = task_rows(ram, findings)
  for line in unicode.format_table(rows, []).lines() { out.add("  {line}\n") }
}

fn task_rows(ram: Ram, findings: Findings) -> List<List<Text>> {
  proved require findings.fit_together(ram)
  claim never panics

  // After the headings, each task has one row, which has its label and its state.
  claim result.size == findings.tasks.size + 1
  claim every at, task in findings.tasks {
    row = result[at + 1]
    row.size == 6
      and row[0] == task.record.label(ram)
      and (row[3] == task.state.text
        or (task.state is :sleeping and row[3].starts_with("sleeping, wakes ")))
  }

  var rows: List<List<Text>> = [
    ["task", "record", "priority", "likely state", "evidence", "pending"],
  ]
  for task in findings.tasks {
    evidence = task.witnesses.behind(task.state)
    rows.push([
      task.record.label(ram),
      task.record.condition(ram).text,
      details.number(ram, task.record, :priority),
      state_text(ram, task),
      if evidence.is_empty() { "none" } else { evidence.join("+") },
      pending_text(ram, findings, task),
    ])
  }

  rows
}

fn state_text(ram: Ram, task: Task) -> Text {
  if task.state is :sleeping and task.record.get(ram, :wake) is not none {
    return "sleeping, wakes {details.time(ram, task.record, :wake)}"
  }

  task.state.text
}

fn pending_text(ram: Ram, findings: Findings, task: Task) -> Text {
  proved require findings.fit_together(ram) and findings.tasks.has(task)
  claim never panics

  // A task that wasn't waiting is shown a count only from an inbox that survives.
  claim if task.state is not :waiting
      and pointers.follow(ram, task.record, :inbox) is :lost | :wild(_) {
    result == "?"
  }

  match pending.of(ram, findings, task) {
    :no_inbox => "no inbox"
    :unknown_inbox => "?"
    :exactly(count, queue) => "{count} in {queue.label(ram)}"
    :at_least(0, queue) => "? in {queue.label(ram)}"
    :at_least(count, queue) => "at least {count} in {queue.label(ram)}"
  }
}

fn add_stacks(edit out: Page, ram: Ram, measured: [Stack]) {
  claim out.text == old out.text + measured.map(stack => stack_line(ram, stack)).join("")

  for stack in measured { out.add(stack_line(ram, stack)) }
}

fn stack_line(ram: Ram, stack: Stack) -> Text {
  spec start = "  {stack.task.label(ram)}: "
  claim match stack.unused {
    :exactly(Region { start: limit, end }) =>
      result == start + "{(end - limit).with_noun("byte")} never used\n"
    :at_least(Region { start: limit, end }) =>
      result == start + "at least {(end - limit).with_noun("byte")} never used\n"
    :unknown => result == start + "?\n"
  }

  amount = match stack.unused {
    :exactly(painted) => "{painted.size().with_noun("byte")} never used"
    :at_least(painted) => "at least {painted.size().with_noun("byte")} never used"
    :unknown => "?"
  }

  "  {stack.task.label(ram)}: {amount}\n"
}

// How many more lines show a link than did on an earlier page.
spec fn times_added(page: Page, earlier: Page, link: Int) -> Int {
  page.links.count_of(link) - earlier.links.count_of(link)
}

fn add_lists(edit out: Page, ram: Ram, findings: Findings, member: Kind) {
  proved require findings.fit_together(ram)
  claim every node: Int {
    times_added(out, old out, node)
      == Int(findings.lists.piece_with(node)?.list?.role.member == member)
  }

  for head, _ in findings.lists.by_head {
    invariant every node: Int {
      times_added(out, old out, node) == Int(
        findings.lists.piece_with(node)?.list is some(list)
          and list.role.member == member
          and not _rest.has(list)
      )
    }

    if head.role.member == member { add_list(edit out, ram, findings, head) }
  }
}

fn add_list(edit out: Page, ram: Ram, findings: Findings, head: Node) {
  proved require findings.fit_together(ram) and findings.lists.by_head.has(head)
  claim every node: Int {
    times_added(out, old out, node) == Int(findings.lists.piece_with(node)?.list == head)
  }

  listing = findings.lists.by_head[head]
  out.add("  {head.label(ram)}: ")
  if listing.is_complete {
    out.add(if listing.size == 0 { "empty" } else { "{listing.size}, complete" })
  } else if head.count(ram) is some(count) {
    out.add("{listing.size} of {count} found")
  } else {
    out.add("{listing.size} found, count lost")
  }

  floating = listing.pieces.count(number => findings.lists.pieces[number].is_floating())
  if head.role is :messages {
    out.add(", capacity {details.number(ram, head.record, :capacity)}")
  }

  if floating > 1 { out.add(", with {floating} pieces in unknown order") }
  add_repair_marks(edit out, findings.graph, findings.graph.number(head))
  out.add("\n")

  var reaches_head = listing.is_complete
  for at, number in listing.pieces {
    invariant every node: Int {
      times_added(out, old out, node)
        == if findings.lists.piece_number(node) is some(own) {
          listing.pieces[..at].count_of(own)
        } else {
          0
        }
    }

    piece = findings.lists.pieces[number]
    if piece.after != head { out.add(gap) }
    add_piece(edit out, ram, findings, number)
    reaches_head = piece.before == head
  }

  if not reaches_head { out.add(gap) }
}

fn add_stopped_timers(edit out: Page, ram: Ram, findings: Findings) {
  proved require findings.fit_together(ram)
  claim every node: Int {
    times_added(out, old out, node) == Int(
      findings.lists.piece_with(node)?.usage == :spare
        and findings.graph.node(node).record.kind is :timer
    )
  }

  for number, piece in findings.lists.pieces {
    invariant every node: Int {
      times_added(out, old out, node) == Int(
        findings.lists.piece_number(node) is some(own)
          and own < number
          and findings.lists.piece_with(node)?.usage == :spare
          and findings.graph.node(node).record.kind is :timer
      )
    }

    link = piece.members[0]
    record = findings.graph.node(link).record
    prove every node: Int {
      piece.members.count_of(node) == Int(findings.lists.piece_number(node) == number)
    }

    if record.kind is :timer and piece.usage is :spare {
      out.add_link(proof_only(link), "  stopped: {record.label(ram)}\n")
    }
  }
}

// Free messages and stopped timers are meant to be on no list, so they're left out.
fn add_unplaced(edit out: Page, ram: Ram, findings: Findings) {
  proved require findings.fit_together(ram)
  claim every node: Int {
    times_added(out, old out, node) == Int(
      findings.lists.piece_with(node) is some(piece)
        and piece.list is none
        and piece.usage is not :spare
    )
  }

  for number, piece in findings.lists.pieces {
    invariant every node: Int {
      times_added(out, old out, node) == Int(
        findings.lists.piece_number(node) is some(own)
          and own < number
          and findings.lists.piece_with(node) is some(its)
          and its.list is none
          and its.usage is not :spare
      )
    }

    if piece.list is not none or piece.usage is :spare { continue }
    kind = findings.graph.node(piece.members[0]).record.kind
    out.add("  {piece.members.size.with_noun(kind.name, "linked {kind.name}s")}\n")
    add_piece(edit out, ram, findings, number)
  }
}

fn add_piece(edit out: Page, ram: Ram, findings: Findings, number: Int) {
  proved require findings.fit_together(ram) and 0 <= number < findings.lists.pieces.size
  proved require findings.lists.pieces[number].usage is not :spare
  claim every node: Int {
    times_added(out, old out, node) == Int(findings.lists.piece_number(node) == number)
  }

  piece = findings.lists.pieces[number]
  for at, member in piece.members {
    invariant every node: Int {
      times_added(out, old out, node) == piece.members[..at].count_of(node)
    }

    add_member(edit out, ram, findings.graph, piece, member)
    add_repair_marks(edit out, findings.graph, member)
    out.add("\n")
  }

  if piece.is_loop { out.add("    (loops back)\n") }
}

fn add_member(edit out: Page, ram: Ram, graph: Graph, piece: Piece, member: Int) {
  proved require 0 <= member < graph.links.size and piece.usage is not :spare
  proved require if piece.list is not none { piece.usage is :in_use }
  claim out.links == old out.links + [member]

  // What's on a list is shown with its details, and what's in doubt is never said outright.
  spec shown = graph.node(member).record
  spec start = old out.text + "    {shown.label(ram)}"
  claim match details.of_member(ram, shown) {
    none => out.text == start
    some(text) if piece.list is not none or piece.usage is :in_use => out.text == start + ": {text}"
    some(_) if shown.kind is :message => out.text == start + ": may be free"
    some(text) => out.text == start + ": stopped, or else {text}"
  }

  record = graph.node(member).record
  out.add_link(proof_only(member), "    {record.label(ram)}")
  if details.of_member(ram, record) is some(text) {
    out.add(match piece.usage {
      :unsettled if record.kind is :message => ": may be free"
      :unsettled => ": stopped, or else {text}"
      else => ": {text}"
    })
  }
}

fn add_repair_marks(edit out: Page, graph: Graph, node: Int) {
  for side in Side.all {
    if graph.links[node].on(side) is :repaired(_) { out.add(" [{side.name} repaired]") }
  }
}

spec fn is_repaired(graph: Graph, slot: Slot) -> Bool {
  graph.links.get(slot.node) is some(links) and links.on(slot.side) is :repaired(_)
}

fn add_repairs(edit out: Page, ram: Ram, graph: Graph) {
  proved require graph.is_supported(ram)
  claim every slot: Slot {
    out.repairs.count_of(slot) == (old out).repairs.count_of(slot) + Int(is_repaired(graph, slot))
  }

  for node, links in graph.links {
    invariant every slot: Slot {
      out.repairs.count_of(slot)
        == (old out).repairs.count_of(slot) + Int(slot.node < node and is_repaired(graph, slot))
    }

    if links.next is :repaired(support) {
      add_repair(edit out, ram, graph, Slot { node, side: :next }, support)
    }

    if links.prev is :repaired(support) {
      add_repair(edit out, ram, graph, Slot { node, side: :prev }, support)
    }
  }
}

fn add_repair(edit out: Page, ram: Ram, graph: Graph, slot: Slot, support: Slot) {
  proved require graph.is_supported(ram) and 0 <= slot.node < graph.links.size
  proved require graph.links[slot.node].on(slot.side) == :repaired(support)

  // The address that's printed is that of the other node's opposite pointer, which survives in
  // the image and leads back to this node.
  spec node = graph.node(slot.node)
  spec other = graph.node(support.node).label(ram)
  spec at = graph.node(support.node).address() + if slot.side is :next { 4 } else { 0 }
  claim ram.word(at) is some(word) and word == node.address()
  claim out.repairs == old out.repairs + [slot]
  claim out.text
    == old out.text
      + "  {node.label(ram)}.{slot.side.name} -> {other}, supported by {other}.{slot.side.opposite().name} at {hex(at)}\n"

  supporter = graph.node(support.node)
  out.add_repair(
    proof_only(slot),
    "  {graph.slot_label(ram, slot)} -> {supporter.label(ram)}"
      + ", supported by {graph.slot_label(ram, support)}"
      + " at {hex(supporter.address() + support.side.offset)}\n",
  )
}

fn add_strays(edit out: Page, strays: [SealWord]) {
  for seal in strays {
    end = if seal.address == seal.record.address { "opening" } else { "closing" }
    out.add("  {hex(seal.address)} matches a {seal.record.kind.name}'s {end} seal\n")
  }
}
