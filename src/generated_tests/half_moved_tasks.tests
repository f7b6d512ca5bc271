// Generates kernels whose tasks' words disagree, as when a reset comes in the middle of a move, and
// checks that the parts of the printed report agree. It shares no code with the command.
import random { Rng }
import ../test_support/dumps { Dump }
import ../test_support/firmware { ram_start }
import ../test_support/reading { address_in, between, cells, hex_number, node_address, section }
import ../test_support/scenes { Scene, healthy_scene, pick, regions_over_nodes, scenes_per_seed }

const queues: List<Int> = [ram_start + 72, ram_start + 120]
const waiters: List<Int> = queues.map(queue => queue + 32)
const heads: List<Int> = [ram_start + 8, ram_start + 24, ram_start + 40] + waiters
const bad_pointer = 0xdead_bee0

// Leaves a task where it is, moves it or takes it off its list, and returns the words that it had.
fn move_task(edit scene: Scene, edit rng: Rng, task: Int) -> List<(Int, Int)> {
  words = [4, 8, 12].map(at => (task + at, scene.board.get(task + at)))
  if rng.chance(0.7) {
    scene.board.unlink(task + 4)
    if rng.chance(0.5) { scene.board.append(pick(edit rng, heads), task + 4) }
  }

  words
}

fn torn_dump(edit rng: Rng) -> Dump {
  var scene = healthy_scene(edit rng), regions = List<(Int, Int)>(), stale = List<(Int, Int)>()
  for task in scene.states.keys() {
    if rng.chance(0.5) { continue }
    stale.append(move_task(edit scene, edit rng, task).filter(_ => rng.chance(0.5)))
    if rng.chance(0.4) { stale.push((task + 12, pick(edit rng, heads))) }
    if rng.chance(0.4) { stale.push((task + 28, 1 + rng.below(5))) }
    if rng.chance(0.4) {
      stale.push((task + 36, pick(edit rng, queues + [0, bad_pointer])))
    }

    if rng.chance(0.1) { stale.push((ram_start + 20, task)) }
    if rng.chance(0.3) { regions.push((task + 36, task + 40)) }
  }

  for (address, value) in stale { scene.board.set(address, value) }
  if rng.chance(0.5) { regions.append(regions_over_nodes(edit rng, scene)) }
  scene.dump(regions)
}

// What the report shows of a task. `list` is the head that it's printed under, if any.
data Row { label: Text, task: Int, state: Text, pending: Text, list: Int? }

fn rows_of(report: Str) -> List<Row> {
  var lists = Map<Text, Int>(), head = 0
  for line in section(report, "Task lists").lines() {
    label = line.trim().cut(' ').0
    if line.starts_with("    ") {
      lists[label] = head
    } else {
      head = node_address(label.trim_suffix(":"))
    }
  }

  section(report, "Tasks").lines()[1..].map(line => {
    [label, _, _, state, _, pending] = cells(line) else panic("{line}")
    Row { label, task: address_in(label), state, pending, list: lists.get(label) }
  })
}

// Returns the queue whose messages a task's row should count, or 0 if it has no inbox.
fn inbox_of(dump: Dump, row: Row) -> Int? {
  if dump.word(row.task + 36) is some(inbox) and inbox != bad_pointer { return inbox }
  if row.state != "waiting" { return none }
  for named in [row.list, dump.word(row.task + 12)] {
    if named is some(head) and waiters.has(head) { return head - 32 }
  }

  none
}

test "a row counts the task's inbox, and only a waiting task's list stands in for that" (
  seed: u64,
) {
  var rng = random.new(seed)
  for _ in 0..scenes_per_seed {
    dump = torn_dump(edit rng)
    report = dump.report() else continue
    for row in rows_of(report) {
      match inbox_of(dump, row) {
        none => expect row.pending == "?"
        some(0) => expect row.pending == "no inbox"
        some(queue) => expect row.pending.ends_with("@{queue.hex(8)}")
      }
    }
  }
}

// Returns the task that a contradiction is about, which is the first that it names.
fn subject_of(line: Str, rows: [Row]) -> Row {
  task = hex_number(between(line, "@", ",").first_bytes(8))
  rows.first_where(row => row.task == task) else panic("{line}")
}

test "a contradiction puts a task only where the report shows it" (seed: u64) {
  var rng = random.new(seed)
  for _ in 0..scenes_per_seed {
    dump = torn_dump(edit rng)
    report = dump.report() else continue
    rows = rows_of(report)
    for line in section(report, "Contradictions").lines() {
      if line.cut_text(" it's on ").1 is some(list) {
        expect subject_of(line, rows).list == node_address(list)
      } else if line.cut_text(" it's waiting on ").1 is some(queue) {
        row = subject_of(line, rows)
        expect row.state == "waiting" and row.list == address_in(queue) + 32
      } else if line.cut_text(" its home is ").1 is some(list) {
        row = subject_of(line, rows)
        expect row.list is none and dump.word(row.task + 12) == node_address(list)
      }
    }
  }
}

fn suits(head: Int, state_word: Int) -> Bool {
  match state_word {
    1 | 2 => head == ram_start + 8
    3 => head == ram_start + 24
    4 => waiters.has(head)
    else => head == ram_start + 40
  }
}

test "a task's list, or else its home, is reported just when its other words disagree" (seed: u64) {
  var rng = random.new(seed)
  for _ in 0..scenes_per_seed {
    dump = torn_dump(edit rng)
    report = dump.report() else continue
    lines = section(report, "Contradictions")
      .lines()
      .filter(
        line => [" it's on ", " its home is ", " it's waiting on "].any(
          words => line.contains(words)
        )
      )
    for row in rows_of(report) {
      head = row.list else dump.word(row.task + 12) else 0
      is_current = dump.word(ram_start + 20) == row.task
      expect lines.any(line => line.starts_with("  kernel.current is {row.label},"))
        == (head != 0 and is_current and not suits(head, 1))
      expect lines.any(line => line.starts_with("  {row.label}.state is "))
        == (head != 0 and dump.word(row.task + 28) is some(word) and not suits(head, word))
      expect lines.any(line => line.starts_with("  {row.label}.inbox is "))
        == (row.state == "waiting"
          and row.list is some(list)
          and waiters.has(list)
          and inbox_of(dump, row) != list - 32)
    }
  }
}
