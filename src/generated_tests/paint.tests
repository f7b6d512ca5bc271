// Tests --paint on generated kernels, against a slow statement of its rules that goes byte by byte.
// That works from the report that's given without the option, and shares no code with the command.
import random { Rng }
import ../test_support/damage_model { damaged_stretches }
import ../test_support/dumps { Dump }
import ../test_support/firmware { Shape, ram_start }
import ../test_support/reading { address_in, cells, section }
import ../test_support/record_model { found_places }
import ../test_support/scenes { healthy_scene, pick, ram_end, scenes_per_seed, some_regions }
import ../test_support/smashing { damaged_dump }

const paints: List<u8> = [0, 0x55, 0xff]

fn amount_above(dump: Dump, limit: Int, paint: u8) -> Text {
  if limit == 0 or dump.byte(limit) is none { return "?" }
  var count = 0
  while dump.byte(limit + count) == paint { count += 1 }
  bound = if dump.byte(limit + count) is none { "at least " } else { "" }
  "{bound}{count.with_commas()} {if count == 1 { "byte" } else { "bytes" }} never used"
}

// Adds to the report that's given without --paint.
fn expected_report(plain: Str, dump: Dump, paint: u8) -> Text {
  var stacks = "", bare = ""
  for row in section(plain, "Tasks").lines()[1..] {
    label = copy cells(row)[0]
    task = address_in(label)
    limit = dump.word(task + 44) else 0
    is_run_over = dump.word(task + 52) is some(seal) and seal != Shape.task.seal_at(task + 52)
    amount = if is_run_over { "?" } else { amount_above(dump, limit, paint) }
    stacks.add("  {label}: {amount}\n")
    if amount == "0 bytes never used" {
      bare.add("  {label} has no paint left at its stack limit 0x{limit.hex(8)}\n")
    }
  }

  if stacks.is_empty() { stacks = "  none\n" }
  text = plain.replace("\nTask lists\n", "\nStacks\n{stacks}\nTask lists\n")
  if bare.is_empty() { return text }
  text.replace("\nContradictions\n  none\n", "\nContradictions\n") + bare
}

// Paints around the stack limits, which may be anywhere, and overwrites bytes near some of them.
fn painted_dump(edit rng: Rng, paint: u8) -> Dump {
  var dump = damaged_dump(edit rng)
  for task in found_places(dump).filter(place => place.shape is :task) {
    limit = dump.word(task.start + 44) else continue
    if not (ram_start + 1 < limit < ram_end) or rng.chance(0.5) { continue }
    size = rng.below(pick(edit rng, [3, 3, 24, 24, 200]))
    dump.board.paint(limit - rng.below(2), min(limit + size, ram_end), paint)
    at = min(limit + pick(edit rng, [-1, 0, 1, size, size + 1]), ram_end - 1)
    if rng.chance(0.3) { dump.regions.push((at, at + 1)) }
  }

  dump
}

test "the report gains a line for each task and the bare stacks, and nothing else" (seed: u64) {
  var rng = random.new(seed)
  for _ in 0..3 {
    paint = pick(edit rng, paints)
    dump = painted_dump(edit rng, paint)
    expect dump.report(paint: paint)
      == dump.report().map(plain => expected_report(plain, dump, paint))
  }
}

test "with --find-damage, paint is counted as if the damage had been named" (seed: u64) {
  var rng = random.new(seed)
  paint = pick(edit rng, paints)
  dump = painted_dump(edit rng, paint)
  plain = dump.report(finds_damage: true) else return
  named = Dump { ..dump, regions: dump.regions + damaged_stretches(dump) }
  expect dump.report(finds_damage: true, paint: paint) == expected_report(plain, named, paint)
}

test "overwriting a healthy kernel never gives a false count or a contradiction" (seed: u64) {
  var rng = random.new(seed)
  for _ in 0..scenes_per_seed {
    var scene = healthy_scene(edit rng), unused = Map<Int, Int>()
    var regions = some_regions(edit rng, scene)
    paint = pick(edit rng, paints)
    for task in scene.states.keys() {
      limit = ram_start + scene.board.bytes.size
      unused[task] = 1 + rng.below(8)
      scene.board.bytes.grow_by(unused[task], paint)
      scene.board.bytes.push(0x11)
      for field in [44, 48] { scene.board.set(task + field, limit) }
      at = limit + rng.below(unused[task] + 1)
      if rng.chance(0.5) { regions.push((at, at + 1)) }
    }

    for (start, end) in regions { scene.board.paint(start, end, pick(edit rng, paints)) }
    text = scene.dump(regions).report(paint: paint) else continue
    expect text.ends_with("\nContradictions\n  none\n")
    for line in section(text, "Stacks").lines() {
      (label, some(amount)) = line.cut_text(": ") else continue
      truth = unused[address_in(label)]
      expect amount == "?"
        or amount.starts_with("{truth} ")
        or any count in 1..=truth { amount.starts_with("at least {count} ") }
    }
  }
}

// This goes by what really happened. The culprit's stack is just above the records, and every
// other task has one of its own, with some paint left.
test "an overflow never gets another task accused, or gives one a false count" (seed: u64) {
  var rng = random.new(seed)
  for _ in 0..scenes_per_seed {
    var scene = healthy_scene(edit rng), unused = Map<Int, Int>()
    var rubbish: List<Int> = [0, 0x31, 0x0800_1235, 0xffff_ffff]
    culprit = rng.choice(scene.states.keys()) else continue
    lowest = scene.board.next_free - 4 * rng.below(40)
    for task in scene.states.keys() {
      limit = ram_start + scene.board.bytes.size
      unused[task] = 1 + rng.below(8)
      scene.board.bytes.grow_by(unused[task], 0x55)
      scene.board.bytes.push(0x11)
      for field in [44, 48] { scene.board.set(task + field, limit) }
      rubbish.extend([limit, limit + 1, limit + unused[task]])
    }

    unused[culprit] = 0
    scene.board.set(culprit + 44, scene.board.next_free)
    scene.board.set(culprit + 48, lowest - 4)
    for at in lowest..scene.board.next_free by 4 { scene.board.set(at, pick(edit rng, rubbish)) }

    finds_damage = rng.chance(0.3)
    text = scene.dump().report(finds_damage, paint: 0x55) else continue
    for task, truth in unused {
      label = "@{task.hex(8)}"
      is_spared = task + 56 <= lowest and not finds_damage
      for charge in ["overflowed its stack", "has no paint left"] {
        is_accused = text.contains("{label} {charge}")
        if task != culprit { expect not is_accused } else if is_spared { expect is_accused }
      }

      amount = section(text, "Stacks").cut_text("{label}: ").1 else "?"
      expect amount.starts_with("{truth} ") or (amount.starts_with("?") and not is_spared)
    }
  }
}
