// Examines generated kernels, and compares the findings with what was really there.
import random
import ./details
import ./layout { Side }
import ./test_support/dumps { Dump }
import ./test_support/firmware { ram_start }
import ./test_support/reading { between, hex_number, node_address, section }
import ./test_support/scenes {
  Scene, healthy_scene, image_size, pick, regions_over_nodes, scenes_per_seed, some_regions,
}
import ./test_support/smashing { corrupt }

test "overwriting alone never makes the findings false, and all that survives is used" (seed: u64) {
  var rng = random.new(seed)
  for _ in 0..scenes_per_seed {
    scene = healthy_scene(edit rng)
    dump = scene.dump(some_regions(edit rng, scene))
    ram = dump.load()
    sealed = scene.records.keys().filter(record => scene.has_a_seal(dump, record))
    if sealed.is_empty() {
      expect examine(ram) fails survey.NoRecords {}
      continue
    }

    findings = examine(ram)
    expect findings.contradictions == []
    for record in findings.records {
      expect scene.records[record.address].name == record.kind.name
    }

    for address in sealed {
      expect findings.records.any(record => record.address == address)
    }

    expect_true_links(scene, dump, findings.graph)
    expect_true_lists(scene, findings)
    for task in findings.tasks { expect_true_state(scene, dump, task) }
  }
}

fn expect_true_links(scene: Scene, dump: Dump, graph: Graph) {
  for number, links in graph.links {
    address = graph.node(number).address()
    for (side, at, back) in [(Side.next, 0, 4), (Side.prev, 4, 0)] {
      truth = scene.board.get(address + at)
      link = links.on(side)
      if link.target() is some(target) {
        expect graph.node(target).address() == truth
        expect (link is :repaired(_)) == not dump.survives(address + at)
      } else if truth != 0 {
        expect not dump.survives(address + at)

        // The other direction is no use only if nothing shows that its record is there.
        is_known = any other in 0..graph.links.size { graph.node(other).address() == truth }
        expect not (is_known and dump.survives(truth + back))
      }
    }
  }
}

fn expect_true_lists(scene: Scene, findings: Findings) {
  for head, listing in findings.lists.by_head {
    var truth = List<Int>(), link = scene.board.get(head.address())
    while link != head.address() {
      truth.push(link)
      link = scene.board.get(link)
    }

    shown = listing.pieces
      .flat_map(piece => findings.lists.pieces[piece].members)
      .map(member => findings.graph.node(member).address())
    expect shown.all(member => truth.has(member))
    if listing.is_complete { expect shown == truth }
  }
}

fn expect_true_state(scene: Scene, dump: Dump, task: Task) {
  truth = scene.states[task.record.address]
  has_word = dump.survives(task.record.address + 28)
  match task.state {
    :unknown => expect not has_word and not dump.survives(task.record.address + 12)
    :runnable => expect truth is :ready | :running and not has_word
    else => expect task.state.name == truth.name
  }
}

test "one bad next or prev is always reported, and mended" (seed: u64) {
  var rng = random.new(seed)
  for _ in 0..scenes_per_seed {
    var scene = healthy_scene(edit rng)
    expected = examine(scene.dump().load()).lists.by_head
    slot = pick(edit rng, scene.nodes.filter(node => scene.board.get(node) != 0)) + 4 * rng.below(2)
    value = pick(edit rng, scene.nodes + [0, 0xdead_beef])
    if value == scene.board.get(slot) { continue }
    healthy = copy scene
    scene.board.set(slot, value)
    findings = examine(scene.dump().load())
    expect not findings.contradictions.is_empty()
    for head, listing in findings.lists.by_head { expect listing.size == expected[head].size }
    expect_true_lists(healthy, findings)
  }
}

test "what's in the overwritten region makes no difference to the report" (seed: u64) {
  var rng = random.new(seed)
  var scene = healthy_scene(edit rng)
  corrupt(edit scene, edit rng)
  dump = scene.dump(some_regions(edit rng, scene))

  // Another kernel's records are the most misleading thing that could be there.
  filler = if rng.chance(0.5) { healthy_scene(edit rng).board.bytes } else { rng.bytes(image_size) }
  var other = copy dump
  for (start, end) in dump.regions {
    for at in start - ram_start..end - ram_start { other.board.bytes[at] = filler[at] }
  }

  expect other.report() == dump.report()
}

test "however the lists are tangled, each task is printed once and each repair has its support" (
  seed: u64,
) {
  var rng = random.new(seed)
  for _ in 0..scenes_per_seed {
    var scene = healthy_scene(edit rng)
    corrupt(edit scene, edit rng)
    dump = scene.dump(some_regions(edit rng, scene))
    text = dump.report() else continue
    rows = section(text, "Tasks").lines()
    lists = between(text, "\nTask lists\n", "\nRepaired links\n")
    members = lists.lines().filter(line => line.starts_with("    "))
    for task in examine(dump.load()).tasks {
      label = task.record.label(dump.load())
      expect rows.count(row => row.words().first() == label[..]) == 1
      expect members.count(line => line.words().first() == label[..]) == 1
    }

    repairs = section(text, "Repaired links").lines().filter(line => line != "  none")
    expect repairs.size == lists.count(" repaired]")
    for line in repairs {
      [slot, "->", target, "supported", "by", support, "at", at] =
        line.words().list() else panic("{line}")
      (node, side) = slot.cut_last('.')
      address = hex_number(at.trim_prefix("0x"))
      expect dump.survives(address) and scene.board.get(address) == node_address(node)
      expect support == "{target.trim_suffix(",")}.{if side == "next" { "prev" } else { "next" }}"
      expect address == node_address(target.trim_suffix(",")) + if side == "next" { 4 } else { 0 }
    }
  }
}

// Where a timer or a message is printed, and what's said of it there, without any repair marks.
type Printed = nowhere | stopped | listed(Text) | unplaced(Text)

fn printed(text: Str, label: Str) -> Printed {
  var places = List<Printed>(), is_unplaced = false
  for line in between(text, "\nPending messages\n", "\nRepaired links\n").lines() {
    if line == "Not placed on any list" { is_unplaced = true }
    if line == "  stopped: {label}" { places.push(:stopped) }
    rest = line.strip_prefix("    {label}: ") else continue
    said = rest.cut_text(" [").0
    places.push(if is_unplaced { :unplaced(said) } else { :listed(said) })
  }

  expect places.size <= 1
  places.first() else :nowhere
}

fn timer_and_message_links(graph: Graph) -> List<Int> {
  List
    .filled_by(graph.links.size, number => number)
    .filter(number => graph.node(number).role is :timer_link | :message_link)
}

fn details_of(ram: Ram, record: Record) -> Text {
  details.of_member(ram, record) else panic("timers and messages have details")
}

test "overwriting alone never makes the report wrong about a timer or a message" (seed: u64) {
  var rng = random.new(seed)
  for _ in 0..scenes_per_seed {
    scene = healthy_scene(edit rng)
    dump = scene.dump(regions_over_nodes(edit rng, scene))
    ram = dump.load()
    findings = examine(ram) catch survey.NoRecords {} { continue }
    expect findings.contradictions == []
    text = dump.report() else panic("a record was found")
    for link in timer_and_message_links(findings.graph) {
      record = findings.graph.node(link).record
      shown = printed(text, record.label(ram))
      was_on_a_list = scene.board.get(record.address + 12) != 0
      if findings.lists.piece_of(link).list is not none {
        expect was_on_a_list and shown == :listed(details_of(ram, record))
      } else if was_on_a_list {
        expect shown is :unplaced(_)
      } else if record.kind is :message {
        expect shown == :nowhere or shown == :unplaced("may be free")
      } else {
        expect shown == :stopped or shown == :unplaced("stopped, or else {details_of(ram, record)}")
      }
    }
  }
}

fn is_blank(ram: Ram, message: Record) -> Bool {
  [16, 20, 24, 28].all(at => (ram.word(message.address + at) else 0) == 0)
}

// Where the rules in NOTES.md put a record with no trace of its link, or none if there is a trace.
fn without_trace(ram: Ram, findings: Findings, text: Str, record: Record) -> Printed? {
  if [4, 8, 12].any(at => ram.word(record.address + at) is not none) { return none }
  for number in 0..findings.graph.links.size {
    node = findings.graph.node(number).address()
    if [node, node + 4].any(at => ram.word(at) == u32(record.address + 4)) { return none }
  }

  if record.kind is :message {
    return :unplaced(if is_blank(ram, record) { "may be free" } else { details_of(ram, record) })
  }

  timers = between(text, "\nTimers\n  kernel.timers: ", "\n")
  if timers.starts_with("empty") or timers.contains(", complete") { return :stopped }
  :unplaced("stopped, or else {details_of(ram, record)}")
}

test "however the lists are tangled, only a record with no trace of its link is doubted" (
  seed: u64,
) {
  var rng = random.new(seed)
  for _ in 0..scenes_per_seed {
    var scene = healthy_scene(edit rng)
    if rng.chance(0.7) { corrupt(edit scene, edit rng) }
    dump = scene.dump(regions_over_nodes(edit rng, scene))
    ram = dump.load()
    findings = examine(ram) catch survey.NoRecords {} { continue }
    text = dump.report() else panic("a record was found")
    for link in timer_and_message_links(findings.graph) {
      record = findings.graph.node(link).record
      shown = printed(text, record.label(ram))
      piece = findings.lists.piece_of(link)
      if without_trace(ram, findings, text, record) is some(expected) {
        expect shown == expected
      } else if piece.list is not none {
        expect shown == :listed(details_of(ram, record))
      } else if spares.is_unlinked(piece, ram, findings.graph)
          and (record.kind is :timer or is_blank(ram, record)) {
        expect shown == if record.kind is :timer { :stopped } else { :nowhere }
      } else {
        expect shown == :unplaced(details_of(ram, record))
      }
    }
  }
}

test "an image that's cut short anywhere is still examined" {
  var rng = random.new(7)
  var board = healthy_scene(edit rng).board
  for size in reverse 0..board.next_free - ram_start {
    board.bytes.truncate(size)
    expect (Dump { board }.report() is none) == (size < 4)
  }
}
