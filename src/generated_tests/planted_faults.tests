// Plants faults in generated kernels, and checks that the report doesn't miss them. It works from
// KERNEL.md, and shares no code with the command.
import random { Rng }
import ../test_support/firmware { Shape, ram_start }
import ../test_support/reading { between, cells, section }
import ../test_support/scenes { Scene, healthy_scene, pick, regions_over_nodes, scenes_per_seed }

fn Scene.get(self, word: Int) -> Int { @board.get(word) }

fn Scene.all_of(self, kind: Shape) -> List<Int> {
  @records.keys().filter(record => @records[record] == kind)
}

// Returns the heads of the lists that records of a kind can be on.
fn Scene.heads_for(self, kind: Shape) -> List<Int> {
  queues = @all_of(:queue)
  match kind {
    :task => [ram_start + 8, ram_start + 24, ram_start + 40] + queues.map(queue => queue + 32)
    :timer => [ram_start + 56]
    :message => queues.map(queue => queue + 16)
    else => []
  }
}

// Takes a record off its list or moves it to the end of one, or changes one word, or does both. The
// kernel may still be healthy afterward.
fn plant_fault(edit scene: Scene, edit rng: Rng) {
  record = pick(edit rng, scene.records.keys())
  kind = scene.records[record]
  heads = scene.heads_for(kind)
  if not heads.is_empty() and rng.chance(0.5) {
    scene.board.unlink(record + 4)
    if rng.chance(0.7) { scene.board.append(pick(edit rng, heads), record + 4) }
    if rng.chance(0.8) { return }
  }

  word = record + 4 * rng.below(kind.size / 4)
  values = [
    0,
    1 + rng.below(5),
    scene.get(word) + pick(edit rng, [-1, 1]),
    scene.get(ram_start + 4) + rng.below(19) - 9,
    pick(edit rng, scene.records.keys()),
    pick(edit rng, scene.nodes),
  ]
  scene.board.set(word, pick(edit rng, values))
}

// Returns the records on a list, unless its ring, its homes or its count is wrong.
fn Scene.members(self, head: Int, kind: Shape) -> List<Int>? {
  var members = List<Int>(), node = head
  loop {
    next = @get(node)
    if next != head and @records.get(next - 4) != kind { return none }
    if @get(next + 4) != node { return none }
    if next == head { break }
    if @get(next + 8) != head { return none }
    members.push(next - 4)
    node = next
  }

  if @get(head + 8) == members.size { members } else { none }
}

// Whether a pointer is 0, or leads to a record of this kind.
fn Scene.may_lead_to(self, word: Int, kind: Shape) -> Bool {
  @get(word) == 0 or @records.get(@get(word)) == kind
}

// How far the tick in a word is behind the kernel's.
fn Scene.age(self, word: Int) -> Int { (@get(ram_start + 4) - @get(word)).floor_mod(1 << 32) }

fn Scene.is_past(self, word: Int) -> Bool { 0 < @age(word) <= 1 << 31 }

fn Scene.is_healthy_task(self, task: Int, list: Int?) -> Bool {
  state = @get(task + 28)
  own_list = match state {
    1 | 2 => ram_start + 8
    3 => ram_start + 24
    4 => @get(task + 36) + 32
    5 => ram_start + 40
    else => return false
  }

  list == own_list
    and (state == 1) == (@get(ram_start + 20) == task)
    and not (state == 3 and @is_past(task + 40))
    and @may_lead_to(task + 36, :queue)
    and @get(task + 48) >= @get(task + 44)
}

fn Scene.is_healthy_queue(self, queue: Int) -> Bool {
  ages = @board.links_on(queue + 16).map(link => @age(link + 16))
  ages.size <= @get(queue + 28)
    and (ages.is_empty() or @get(queue + 40) == 0)
    and ages.all(age => age <= 1 << 31)
    and ages.reversed().is_sorted()
}

fn Scene.is_sealed(self, record: Int) -> Bool {
  kind = @records[record]
  [record, record + kind.size - 4].all(seal => @get(seal) == kind.seal_at(seal))
}

// Whether a timer or a message is known only by one seal, since its other is broken, it's on no
// list and it points at nothing.
fn Scene.is_stray(self, record: Int) -> Bool {
  pointer = match @records[record] {
    :timer => 36
    :message => 16
    else => return false
  }

  not @is_sealed(record) and [4, 8, 12, pointer].all(at => @get(record + at) == 0)
}

// Whether everything that KERNEL.md says of a healthy kernel holds, leaving out what's stray.
fn Scene.is_healthy(self) -> Bool {
  var list_of = Map<Int, Int>()
  for kind in Shape.all {
    for head in @heads_for(kind) {
      members = @members(head, kind) else return false
      for member in members { list_of[member] = head }
    }
  }

  @records.keys().filter(record => not @is_stray(record)).all(record => {
    list = list_of.get(record)
    is_unlinked = [4, 8, 12].all(at => @get(record + at) == 0)
    @is_sealed(record) and match @records[record] {
      :kernel => @may_lead_to(record + 20, :task)
      :task => @is_healthy_task(record, list)
      :queue => @is_healthy_queue(record)
      :timer => @may_lead_to(record + 36, :queue)
        and if list is none { is_unlinked } else { not @is_past(record + 28) }
      :message if list is none => is_unlinked and [16, 20, 24, 28].all(at => @get(record + at) == 0)
      :message => @may_lead_to(record + 16, :task)
    }
  })
}

fn finds_nothing(report: Str) -> Bool { report.ends_with("\nContradictions\n  none\n") }

test "with nothing overwritten, there's a contradiction just when KERNEL.md is broken" (seed: u64) {
  var rng = random.new(seed)
  for _ in 0..scenes_per_seed {
    var scene = healthy_scene(edit rng)
    expect scene.is_healthy()
    plant_fault(edit scene, edit rng)
    report = scene.dump().report() else panic("a seal survives")
    expect finds_nothing(report) == scene.is_healthy()
    expect report.contains("\nStray seals\n")
      == scene.records.keys().any(record => scene.is_stray(record))
  }
}

// Returns the most links that a list's heading allows, if it sets a limit.
fn most_on(report: Str, list: Str) -> Int? {
  match between(report, "\n  {list}: ", "\n").replace(",", "").words().list() {
    ["empty", ..] => 0
    [count, "complete", ..] | [_, "of", count, ..] => count.to_int()
    else => none
  }
}

// Returns the name of the list that a task's row puts it on, if it shows which.
fn list_in_row(state: Str, pending: Str) -> Text? {
  match state.cut(',').0 {
    "unknown" => none
    "running" | "ready" | "ready or running" => "kernel.ready"
    "waiting" => "{try pending.cut_text(" in ").1}.waiters"
    else => "kernel.{state.cut(',').0}"
  }
}

fn expect_healthy_tasks(report: Str) {
  var list_of = Map<Text, Text>()
  for row in section(report, "Tasks").lines()[1..] {
    [label, _, _, state, _, pending] = cells(row) else panic("{row}")
    expect not state.ends_with(" ago")
    if state == "waiting" {
      expect pending.starts_with("0 in ") or pending.starts_with("?")
    }

    if list_in_row(state, pending) is some(list) { list_of[label] = list }
  }

  for _, list in list_of {
    if most_on(report, list) is some(most) {
      expect list_of.values().count(other => other == list) <= most
    }
  }

  // The tasks of a chain that isn't placed are all on one list.
  var shared: Text? = none
  for line in section(report, "Not placed on any list").lines() {
    if not line.starts_with("    ") { shared = none }
    list = list_of.get(line.trim().cut(' ').0) else continue
    expect shared is none or shared == list
    shared = list
  }
}

fn expect_healthy_timers(report: Str) {
  due = report.lines().filter_map(line => line.cut_text(": due ").1)
  expect not due.any(details => details.contains(" ago,"))
  if most_on(report, "kernel.timers") is some(most) { expect due.size <= most }
}

test "whatever is overwritten, a report with no contradiction reads as a healthy kernel's" (
  seed: u64,
) {
  var rng = random.new(seed)
  for _ in 0..scenes_per_seed {
    var scene = healthy_scene(edit rng)
    plant_fault(edit scene, edit rng)
    report = scene.dump(regions_over_nodes(edit rng, scene)).report() else continue
    if not finds_nothing(report) { continue }
    expect_healthy_tasks(report)
    expect_healthy_timers(report)
    expect not report.contains(", sent in ")
  }
}
