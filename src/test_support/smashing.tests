// Ways to spoil a generated kernel.
import random { Rng }
import ./dumps { Dump }
import ./firmware { Shape, ram_start }
import ./scenes { Scene, healthy_scene, image_size, pick, ram_end, some_regions }

const chance_shapes: List<Shape> = [:task, :queue, :message]

// Points some of the nodes' words at other nodes, and spoils some other words.
pub fn corrupt(edit scene: Scene, edit rng: Rng) {
  for _ in 0..rng.below(20) {
    node = pick(edit rng, scene.nodes)
    other = pick(edit rng, scene.nodes)
    anywhere = ram_start + 4 * rng.below(image_size / 4)
    match rng.below(5) {
      0 => scene.board.set(node + 4 * rng.below(3), other)
      1 => scene.board.set(node + 4 * rng.below(3), pick(edit rng, [0, -1, anywhere]))
      2 => scene.board.set(anywhere, pick(edit rng, [0, -1, other, other - 4]))
      else => {
        scene.board.set(node, other)
        scene.board.set(other + 4, node)
      }
    }
  }
}

// Spoils one seal of some records, and most of their other words.
pub fn smash(edit scene: Scene, edit rng: Rng) {
  share = pick(edit rng, [0.2, 0.6, 1.0])
  for record in scene.records.keys() {
    if not rng.chance(share) { continue }
    last = record + scene.records[record].size - 4
    scene.board.set(pick(edit rng, [record, last]), 0)
    for word in record + 4..last by 4 {
      if rng.chance(0.9) { scene.board.set(word, pick(edit rng, [0, 6, 0x5a5a_5a5a])) }
    }
  }
}

fn somewhere(edit rng: Rng, scene: Scene) -> Int {
  ram_start + rng.below(scene.board.next_free + 64 - ram_start)
}

// Moves the stacks in among the records, and runs some of them below their limits.
fn overflow(edit scene: Scene, edit rng: Rng) {
  limits = List.filled_by(4, _ => somewhere(edit rng, scene) & pick(edit rng, [-1, -4, -8]))
  for task in scene.states.keys() {
    scene.board.set(task + 44, pick(edit rng, limits + [ram_end]) + pick(edit rng, [0, 0, 1, -1]))
  }

  for limit in limits[..rng.below(3)] {
    for at in max(ram_start, limit - rng.below(200)) & -4..limit & -4 by 4 {
      value = match rng.below(6) {
        0 => pick(edit rng, scene.nodes)
        1 => somewhere(edit rng, scene)
        2 if rng.chance(0.3) => pick(edit rng, chance_shapes).seal_at(at)
        else => pick(edit rng, [0, 2, 0x31, 0x0800_1235])
      }

      scene.board.set(at, value)
    }
  }
}

// Points a few of the nodes' words at about the same place.
fn mislead(edit scene: Scene, edit rng: Rng) {
  place = somewhere(edit rng, scene)
  for _ in 0..1 + rng.below(3) {
    scene.board.set(pick(edit rng, scene.nodes) + 4 * rng.below(3), place + rng.below(4))
  }
}

// Moves a stack to spare RAM, and puts a lone seal below its limit, above it or across it.
fn strand_seal(edit scene: Scene, edit rng: Rng) {
  task = rng.choice(scene.states.keys()) else return
  limit = ram_end - pick(edit rng, [0, rng.below(128), rng.below(128)])
  scene.board.set(task + 44, limit)
  at = min(limit + 8 - rng.below(pick(edit rng, [16, 16, 96])), ram_end - 4) & -4
  scene.board.set_seal(at, pick(edit rng, chance_shapes))
}

// Returns a kernel that may be spoiled in any of these ways, and is partly overwritten too.
pub fn damaged_dump(edit rng: Rng) -> Dump {
  var scene = healthy_scene(edit rng)
  if rng.chance(0.3) { corrupt(edit scene, edit rng) }
  if rng.chance(0.2) { smash(edit scene, edit rng) }
  for _ in 0..rng.below(3) { mislead(edit scene, edit rng) }
  overflow(edit scene, edit rng)
  for _ in 0..rng.below(3) { strand_seal(edit scene, edit rng) }
  scene.dump(some_regions(edit rng, scene))
}
