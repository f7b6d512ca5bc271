// Generates healthy kernels and regions to overwrite, for the tests that know what was really
// there.
import random { Rng }
import ./dumps { Dump }
import ./firmware { Firmware, Shape, TaskState, ram_start }

pub const image_size = 2048
pub const ram_end = ram_start + image_size
pub const scenes_per_seed = 10

// A healthy kernel, with the kind of each record by its address, and each task's state.
pub data Scene {
  board: Firmware,
  records: Map<Int, Shape>,
  states: Map<Int, TaskState>,
  nodes: List<Int>,
}

fn Scene.add(edit self, address: Int, kind: Shape, nodes: [Int]) {
  @records[address] = kind
  for offset in nodes { @nodes.push(address + offset) }
}

pub fn Scene.dump(self, regions: List<(Int, Int)> = []) -> Dump { Dump { board: @board, regions } }

// Whether either of a record's seals survives in a dump.
pub fn Scene.has_a_seal(self, dump: Dump, record: Int) -> Bool {
  dump.survives(record) or dump.survives(record + @records[record].size - 4)
}

pub fn pick<T: Copy>(edit rng: Rng, items: [T]) -> T { items[rng.below(items.size)] }

pub fn healthy_scene(edit rng: Rng) -> Scene {
  board = Firmware.new(image_size, tick: pick(edit rng, [0, 1000, 0x7fff_ffff, 0xffff_fffe]))
  var scene = Scene { board, records: Map(), states: Map(), nodes: [] }
  scene.add(ram_start, :kernel, [8, 24, 40, 56])

  // Messages go to the busy queue and waiters to the quiet one, as no queue has both.
  busy = scene.board.add_queue("busy", capacity: 30)
  scene.add(busy, :queue, [16, 32])
  quiet = scene.board.add_queue("quiet")
  scene.add(quiet, :queue, [16, 32])

  var links = List<Int>()
  for _ in 0..rng.below(28) {
    scene.board.next_free += 8 * rng.below(2)
    kind = pick(edit rng, [Shape.task, Shape.task, Shape.task, Shape.timer, Shape.message])
    address = match kind {
      :task => add_task(edit scene, edit rng, busy, quiet)
      :timer => add_timer(edit scene, edit rng, busy)
      _ if rng.chance(0.2) => scene.board.add_free_message()
      else => add_message(edit scene, edit rng, busy)
    }

    scene.add(address, kind, [4])
    links.push(address + 4)
    scene.board.requeue(pick(edit rng, links))
  }

  // The messages are dated last, so that they're oldest first however they were moved.
  pending = scene.board.links_on(busy + 16)
  ages = pending.map(_ => rng.below(9)).sorted().reversed()
  for at, link in pending {
    scene.board.set(link + 16, scene.board.get(ram_start + 4) - ages[at])
  }

  scene
}

fn add_task(edit scene: Scene, edit rng: Rng, busy: Int, quiet: Int) -> Int {
  var state = pick(edit rng, TaskState.all)
  if state is :running and scene.states.values().has(:running) { state = :ready }
  inbox = if state is :waiting { quiet } else { pick(edit rng, [0, busy, quiet]) }
  name = pick(edit rng, ["t", "nav", "twelve_bytes"])
  task =
    scene.board.add_task(name, state, priority: rng.below(9), inbox: inbox, wakes_in: rng.below(9))
  scene.states[task] = state
  task
}

// A stopped timer may still hold the tick at which it was last due.
fn add_timer(edit scene: Scene, edit rng: Rng, queue: Int) -> Int {
  if rng.chance(0.7) {
    return scene.board.add_timer(
      "timer",
      pick(edit rng, [queue, queue, 0]),
      rng.below(9),
      period: rng.below(3),
    )
  }

  timer = scene.board.add_timer("timer", queue, none)
  scene.board.set(timer + 28, pick(edit rng, [0, 990]))
  timer
}

// Any of a pending message's fields can be 0, as a free one's are.
fn add_message(edit scene: Scene, edit rng: Rng, queue: Int) -> Int {
  sender = if rng.chance(0.5) { rng.choice(scene.states.keys()) else 0 } else { 0 }
  scene.board.post(queue, sender, code: rng.below(2), value: rng.below(2))
}

// The regions start and end at any byte, and may overlap.
pub fn some_regions(edit rng: Rng, scene: Scene) -> List<(Int, Int)> {
  used = scene.board.next_free - ram_start
  List.filled_by(rng.below(8), _ => {
    start = if rng.chance(0.15) { 0 } else { rng.below(used) }
    size = rng.below(pick(edit rng, [8, 64, 400]))
    (ram_start + start, ram_start + min(start + size, image_size))
  })
}

// Adds regions over the list nodes, so that many records lose their link and keep their fields.
pub fn regions_over_nodes(edit rng: Rng, scene: Scene) -> List<(Int, Int)> {
  var regions = some_regions(edit rng, scene)
  share = pick(edit rng, [0.2, 0.5, 0.9])
  for node in scene.nodes {
    if not rng.chance(share) { continue }
    regions.push((node + pick(edit rng, [-4, 0, 3, 4]), node + pick(edit rng, [8, 9, 12, 20, 28])))
  }

  regions
}
