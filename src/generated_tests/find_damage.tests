// Tests --find-damage on generated kernels, against damage_model and against what really happened.
import random { Rng }
import ../layout { Record }
import ../survey
import ../test_support/damage_model { damaged_stretches, stack_limit }
import ../test_support/dumps { Dump }
import ../test_support/firmware { ram_start }
import ../test_support/reading { section }
import ../test_support/record_model { found_places, sealed_places, stray_section }
import ../test_support/scenes { healthy_scene, pick, regions_over_nodes, scenes_per_seed }
import ../test_support/smashing { damaged_dump }

// Returns the lines of "Damage". Only the labels are the command's, since they're tested elsewhere.
fn damage_lines(first: Dump, last: Dump, stretches: [(Int, Int)]) -> List<Text> {
  ram = last.load()
  records = survey.find_records(ram).records
  tasks = found_places(first).filter(place => place.shape is :task).sorted_by(place => place.start)
  has_lost_limit = found_places(last).any(it => it.shape is :task and stack_limit(last, it) is none)

  var lines = List<Text>()
  for (start, end) in stretches {
    lines.push("  0x{start.hex(8)}..0x{end.hex(8)}")
    for record in records {
      if start < record.end() and record.address < end {
        lines.push("    hit: {record.label(ram)}")
      }
    }

    for task in tasks {
      if not task.is_unbroken(first) or stack_limit(first, task) != end { continue }
      label = Record { kind: :task, address: task.start }.label(ram)
      lines.push("    suspect: {label}, whose stack is just above")
    }

    if has_lost_limit {
      lines.push("    suspect: any task whose stack limit is lost")
    }
  }

  if lines.is_empty() { ["  none"] } else { lines }
}

// Starts from the report that's given when the damaged stretches are named.
fn expected_report(first: Dump) -> Text? {
  heading = (try first.report()).cut('\n').0
  stretches = damaged_stretches(first)
  last = Dump { board: first.board, regions: first.regions + stretches }
  named = try last.report()
  found = found_places(last)
  strays = sealed_places(first)
    .filter(place => not found.has(place))
    .flat_map(place => place.intact_seals(first).map(seal => place.stray_line(seal)))

  (middle, contradictions) = named.cut_text("\nContradictions\n")
  (summary, sections) = (try middle.cut('\n').1).cut_text("\nStray seals\n").0.cut_text("\nTasks\n")
  "{heading}\n{summary}\nDamage\n{damage_lines(first, last, stretches).join("\n")}\n"
    + "\nTasks\n{try sections}{stray_section(strays)}\nContradictions\n{try contradictions}"
}

test "the report is as if the damage had been named, with its own section and every stray" (
  seed: u64,
) {
  var rng = random.new(seed)
  for _ in 0..3 {
    dump = damaged_dump(edit rng)
    expect dump.report(finds_damage: true) == expected_report(dump)
  }
}

test "overwriting alone never shows as damage" (seed: u64) {
  var rng = random.new(seed)
  for _ in 0..scenes_per_seed {
    scene = healthy_scene(edit rng)
    dump = scene.dump(regions_over_nodes(edit rng, scene))
    expect dump.report(finds_damage: true)
      == dump.report().map(text => text.replace("\nTasks\n", "\nDamage\n  none\n\nTasks\n"))
  }
}

test "what's in overwritten bytes never moves a stretch or picks a suspect" (seed: u64) {
  var rng = random.new(seed)
  dump = damaged_dump(edit rng)
  var other = Dump { ..dump, board: damaged_dump(edit rng).board }
  for at, byte in dump.board.bytes {
    if dump.survives(ram_start + at, 1) { other.board.bytes[at] = byte }
  }

  expect other.report(finds_damage: true) == dump.report(finds_damage: true)
}

// This goes by what really happened, and not by the rule for damage.
test "an overflow that stops inside a record is found and has its suspect, whatever it hit" (
  seed: u64,
) {
  var rng = random.new(seed)
  for _ in 0..scenes_per_seed {
    scene = healthy_scene(edit rng)
    var board = copy scene.board

    // The other stacks move up, to leave room for more records and the culprit's stack.
    board.bytes.grow_by(512, 0)
    for task in scene.states.keys() {
      for field in [44, 48] { board.set(task + field, board.get(task + field) + 512) }
    }

    culprit = board.add_task("culprit", :ready)
    queue = board.add_queue("inbox")
    victims = List.filled_by(1 + rng.below(4), _ => match rng.below(6) {
      0 => board.add_task("victim", :ready)
      1 => board.add_timer("victim", 0, pick(edit rng, [none, some(5)]))
      2 => board.add_queue("victim")
      3 => board.post(queue)
      else => board.add_free_message()
    })

    limit = board.next_free + 8 * rng.below(3)
    for field in [44, 48] { board.set(culprit + field, limit) }
    board.paint(pick(edit rng, victims) + 4 + rng.below(33), limit, pick(edit rng, [u8(0), 0x11]))
    text = Dump { board }.report(finds_damage: true) else panic("a seal survives")
    expect section(text, "Damage")
      .contains("suspect: culprit@{culprit.hex(8)}, whose stack is just above")
  }
}
