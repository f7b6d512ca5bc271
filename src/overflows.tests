// Tests --find-damage on generated kernels, against a slow statement of its rules that goes byte by
// byte. That works from KERNEL.md and README.md, and shares no code with the command.
import random { Rng }
import ./layout { Record }
import ./strays { smash }
import ./survey
import ./test_support/dumps { Dump }
import ./test_support/firmware { Shape, ram_start }
import ./test_support/reading { section }
import ./test_support/record_model {
  Place, found_places, pointers_of, sealed_places, stray_section,
}
import ./test_support/scenes {
  Scene, corrupt, healthy_scene, image_size, pick, regions_over_nodes, scenes_per_seed,
  some_regions,
}

const ram_end = ram_start + image_size
const chance_shapes: List<Shape> = [:task, :queue, :message]

fn stack_limit(dump: Dump, place: Place) -> Int? {
  if place.shape is :task { dump.word(place.start + 44) } else { none }
}

fn pointer_offsets(place: Place) -> List<Int> {
  Set.of(pointers_of(place.shape).map(pointer => pointer.0)).keys()
}

// Returns where each of a record's sound words starts.
fn sound_words(dump: Dump, place: Place) -> List<Int> {
  believed = pointer_offsets(place).filter(at => not place.targets(dump, at).is_empty())
  words = place.intact_seals(dump) + believed.map(at => place.start + at)
  if place.shape is :kernel | :message { return words }

  name = place.start + if place.shape is :queue { 4 } else { 16 }
  name_words: List<Int> = [name, name + 4, name + 8]
  if name_words.any(at => dump.word(at) is none) { return words }
  bytes = dump.board.bytes[name - ram_start..name - ram_start + 12]
  is_sound = any size in 1..=11 {
    bytes[..size].all(byte => 0x20 <= byte <= 0x7e) and bytes[size..].all(byte => byte == 0)
  }

  if is_sound { words + name_words } else { words }
}

pub fn damaged_stretches(dump: Dump) -> List<(Int, Int)> {
  found = found_places(dump)
  unbroken = found.filter(place => place.is_unbroken(dump))
  limits = unbroken.filter_map(place => stack_limit(dump, place))
  sound = Set.of(found
    .flat_map(place => sound_words(dump, place))
    .flat_map(at => [at, at + 1, at + 2, at + 3]))

  var stretches = List<(Int, Int)>()
  for at in ram_start..ram_end {
    if sound.has(at) { continue }
    if at == ram_start or sound.has(at - 1) or limits.has(at) { stretches.push((at, at)) }
    stretches[stretches.size - 1].1 += 1
  }

  broken = found.flat_map(
    place => place.seals()
      .filter(seal => dump.word(seal) is not none and not place.intact_seals(dump).has(seal))
  )
  misled = unbroken.flat_map(
    place => pointer_offsets(place)
      .filter(at => place.targets(dump, at).is_empty())
      .filter_map(at => dump.word(place.start + at))
  )
  stray_openings = sealed_places(dump)
    .filter(place => not found.has(place) and place.intact_seals(dump).has(place.start))
  stretches.filter(
    ((start, end)) => broken.any(seal => start < seal + 4 and seal < end)
      or (limits.has(end) and stray_openings.any(place => start <= place.start < end))
      or misled.count(address => start <= address < end) >= 2
  )
}

// Returns the lines of "Damage". Only the labels are the command's, since they're tested elsewhere.
fn damage_lines(first: Dump, last: Dump, stretches: [(Int, Int)]) -> List<Text> {
  ram = last.load()
  records = survey.find_records(ram).records
  tasks = found_places(first).filter(place => place.shape is :task).sorted_by(place => place.start)
  has_lost_limit = found_places(last).any(it => it.shape is :task and stack_limit(last, it) is none)

  var lines = List<Text>()
  for (start, end) in stretches {
    lines.push("  0x{start.hex(8)}..0x{end.hex(8)}")
    for record in records {
      if start < record.end() and record.address < end {
        lines.push("    hit: {record.label(ram)}")
      }
    }

    for task in tasks {
      if not task.is_unbroken(first) or stack_limit(first, task) != end { continue }
      label = Record { kind: :task, address: task.start }.label(ram)
      lines.push("    suspect: {label}, whose stack is just above")
    }

    if has_lost_limit {
      lines.push("    suspect: any task whose stack limit is lost")
    }
  }

  if lines.is_empty() { ["  none"] } else { lines }
}

// Starts from the report that's given when the damaged stretches are named.
fn expected_report(first: Dump) -> Text? {
  heading = (try first.report()).cut('\n').0
  stretches = damaged_stretches(first)
  last = Dump { board: first.board, regions: first.regions + stretches }
  named = try last.report()
  found = found_places(last)
  strays = sealed_places(first)
    .filter(place => not found.has(place))
    .flat_map(place => place.intact_seals(first).map(seal => place.stray_line(seal)))

  (middle, contradictions) = named.cut_text("\nContradictions\n")
  (summary, sections) = (try middle.cut('\n').1).cut_text("\nStray seals\n").0.cut_text("\nTasks\n")
  "{heading}\n{summary}\nDamage\n{damage_lines(first, last, stretches).join("\n")}\n"
    + "\nTasks\n{try sections}{stray_section(strays)}\nContradictions\n{try contradictions}"
}

fn somewhere(edit rng: Rng, scene: Scene) -> Int {
  ram_start + rng.below(scene.board.next_free + 64 - ram_start)
}

// Moves the stacks in among the records, and runs some of them below their limits.
fn overflow(edit scene: Scene, edit rng: Rng) {
  limits = List.filled_by(4, _ => somewhere(edit rng, scene) & pick(edit rng, [-1, -4, -8]))
  for task in scene.states.keys() {
    scene.board.set(task + 44, pick(edit rng, limits + [ram_end]) + pick(edit rng, [0, 0, 1, -1]))
  }

  for limit in limits[..rng.below(3)] {
    for at in max(ram_start, limit - rng.below(200)) & -4..limit & -4 by 4 {
      value = match rng.below(6) {
        0 => pick(edit rng, scene.nodes)
        1 => somewhere(edit rng, scene)
        2 if rng.chance(0.3) => pick(edit rng, chance_shapes).seal_at(at)
        else => pick(edit rng, [0, 2, 0x31, 0x0800_1235])
      }

      scene.board.set(at, value)
    }
  }
}

// Points a few of the nodes' words at about the same place.
fn mislead(edit scene: Scene, edit rng: Rng) {
  place = somewhere(edit rng, scene)
  for _ in 0..1 + rng.below(3) {
    scene.board.set(pick(edit rng, scene.nodes) + 4 * rng.below(3), place + rng.below(4))
  }
}

// Moves a stack to spare RAM, and puts a lone seal below its limit, above it or across it.
fn strand_seal(edit scene: Scene, edit rng: Rng) {
  task = rng.choice(scene.states.keys()) else return
  limit = ram_end - pick(edit rng, [0, rng.below(128), rng.below(128)])
  scene.board.set(task + 44, limit)
  at = min(limit + 8 - rng.below(pick(edit rng, [16, 16, 96])), ram_end - 4) & -4
  scene.board.set_seal(at, pick(edit rng, chance_shapes))
}

pub fn damaged_dump(edit rng: Rng) -> Dump {
  var scene = healthy_scene(edit rng)
  if rng.chance(0.3) { corrupt(edit scene, edit rng) }
  if rng.chance(0.2) { smash(edit scene, edit rng) }
  for _ in 0..rng.below(3) { mislead(edit scene, edit rng) }
  overflow(edit scene, edit rng)
  for _ in 0..rng.below(3) { strand_seal(edit scene, edit rng) }
  scene.dump(some_regions(edit rng, scene))
}

test "the report is as if the damage had been named, with its own section and every stray" (
  seed: u64,
) {
  var rng = random.new(seed)
  for _ in 0..3 {
    dump = damaged_dump(edit rng)
    expect dump.report(finds_damage: true) == expected_report(dump)
  }
}

test "overwriting alone never shows as damage" (seed: u64) {
  var rng = random.new(seed)
  for _ in 0..scenes_per_seed {
    scene = healthy_scene(edit rng)
    dump = scene.dump(regions_over_nodes(edit rng, scene))
    expect dump.report(finds_damage: true)
      == dump.report().map(text => text.replace("\nTasks\n", "\nDamage\n  none\n\nTasks\n"))
  }
}

test "what's in overwritten bytes never moves a stretch or picks a suspect" (seed: u64) {
  var rng = random.new(seed)
  dump = damaged_dump(edit rng)
  var other = Dump { ..dump, board: damaged_dump(edit rng).board }
  for at, byte in dump.board.bytes {
    if dump.survives(ram_start + at, 1) { other.board.bytes[at] = byte }
  }

  expect other.report(finds_damage: true) == dump.report(finds_damage: true)
}

// This goes by what really happened, and not by the rule for damage.
test "an overflow that stops inside a record is found and has its suspect, whatever it hit" (
  seed: u64,
) {
  var rng = random.new(seed)
  for _ in 0..scenes_per_seed {
    scene = healthy_scene(edit rng)
    var board = copy scene.board

    // The other stacks move up, to leave room for more records and the culprit's stack.
    board.bytes.grow_by(512, 0)
    for task in scene.states.keys() {
      for field in [44, 48] { board.set(task + field, board.get(task + field) + 512) }
    }

    culprit = board.add_task("culprit", :ready)
    queue = board.add_queue("inbox")
    victims = List.filled_by(1 + rng.below(4), _ => match rng.below(6) {
      0 => board.add_task("victim", :ready)
      1 => board.add_timer("victim", 0, pick(edit rng, [none, some(5)]))
      2 => board.add_queue("victim")
      3 => board.post(queue)
      else => board.add_free_message()
    })

    limit = board.next_free + 8 * rng.below(3)
    for field in [44, 48] { board.set(culprit + field, limit) }
    board.paint(pick(edit rng, victims) + 4 + rng.below(33), limit, pick(edit rng, [u8(0), 0x11]))
    text = Dump { board }.report(finds_damage: true) else panic("a seal survives")
    expect section(text, "Damage")
      .contains("suspect: culprit@{culprit.hex(8)}, whose stack is just above")
  }
}
