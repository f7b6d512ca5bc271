// Tests which seals give a record and which are stray. It works from KERNEL.md and README.md, and
// shares no code with the command.
import random { Rng }
import ./test_support/firmware { Firmware, Shape, ram_start }
import ./test_support/reading { between }
import ./test_support/scenes {
  Scene, corrupt, healthy_scene, image_size, pick, report_on, scenes_per_seed, some_regions,
  survives,
}

const counted: List<Shape> = [:task, :timer, :queue, :message]

// Where a record may be.
pub data Place { shape: Shape, start: Int }

pub fn Place.seals(self) -> List<Int> { [@start, @start + @shape.size - 4] }

pub fn Place.stray_line(self, seal: Int) -> Text {
  end = if seal == @start { "opening" } else { "closing" }
  "  0x{seal.hex(8)} matches a {@shape.name}'s {end} seal\n"
}

// Every address has the same width, so sorting the lines puts them in order of address.
pub fn stray_section(lines: [Text]) -> Text {
  if lines.is_empty() { "" } else { "\nStray seals\n{lines.sorted().join("")}" }
}

test "chance seals in spare RAM add their own lines to the report, and change nothing else" (
  seed: u64,
) {
  var rng = random.new(seed)
  for _ in 0..scenes_per_seed {
    var scene = healthy_scene(edit rng)
    regions = some_regions(edit rng, scene)
    scene.board.bytes.grow_by(256, pick(edit rng, [u8(0), 0x5a, 0xa5, 0xff]))
    before = report_on(scene.board, regions)

    var lines = Map<Int, Text>()
    for slot in 0..24 {
      if not rng.chance(0.2) { continue }
      place = Place { shape: pick(edit rng, counted), start: ram_start + image_size + 8 * slot }
      seal = pick(edit rng, place.seals())
      scene.board.set_seal(seal, place.shape)
      lines[seal] = place.stray_line(seal)
    }

    title = "\nContradictions\n"
    expect report_on(scene.board, regions)
      == before.map(text => text.replace(title, stray_section(lines.values()) + title))
  }
}

pub data Dump { board: Firmware, regions: List<(Int, Int)> }

pub fn Dump.word(self, at: Int) -> Int? {
  if at + 4 <= ram_start + image_size and survives(@regions, at) { @board.get(at) } else { none }
}

pub fn Dump.intact_seals(self, place: Place) -> List<Int> {
  place.seals().filter(seal => @word(seal) == place.shape.seal_at(seal))
}

pub fn Dump.lost_seals(self, place: Place) -> Int {
  place.seals().count(seal => @word(seal) is none)
}

fn Place.is_allowed(self) -> Bool {
  if @shape is :kernel { return @start == ram_start }
  @start % 8 == 0 and ram_start + 72 <= @start < ram_start + image_size
}

// Returns each of a record's pointers by its offset, with the kind of record that it may lead to,
// and how far into that record.
pub fn pointers_of(shape: Shape) -> List<(Int, Shape, Int)> {
  match shape {
    :kernel =>
      [(20, Shape.task, 0)] + [8, 24, 40].flat_map(at => ring(at, :task)) + ring(56, :timer)
    :task | :timer => [(36, Shape.queue, 0)] + link(shape)
    :queue => ring(16, :message) + ring(32, :task)
    :message => [(16, Shape.task, 0)] + link(shape)
  }
}

fn heads_for(member: Shape) -> List<(Shape, Int)> {
  match member {
    :task => [(:kernel, 8), (:kernel, 24), (:kernel, 40), (:queue, 32)]
    :timer => [(:kernel, 56)]
    else => [(:queue, 16)]
  }
}

fn ring(node: Int, member: Shape) -> List<(Int, Shape, Int)> {
  (heads_for(member) + [(member, 4)]).flat_map(((shape, into)) => [
    (node, shape, into),
    (node + 4, shape, into),
  ])
}

fn link(member: Shape) -> List<(Int, Shape, Int)> {
  ring(4, member) + heads_for(member).map(((shape, into)) => (12, shape, into))
}

// Returns where a record's believed pointers lead, or just the one at an offset.
pub fn Dump.targets(self, place: Place, offset: Int? = none) -> List<Place> {
  pointers_of(place.shape)
    .filter(((at, _, _)) => offset is none or offset == at)
    .filter_map(((at, shape, into)) => Place { shape, start: (try @word(place.start + at)) - into })
    .filter(
      target => target.is_allowed()
        and (target.shape is :kernel
          or not @intact_seals(target).is_empty()
          or @lost_seals(target) == 2)
    )
}

pub fn Dump.sealed(self) -> List<Place> {
  Shape.all
    .flat_map(shape => List.filled_by(image_size / 8, n => Place {
      shape,
      start: ram_start + 8 * n,
    }))
    .filter(place => place.is_allowed() and not @intact_seals(place).is_empty())
}

pub fn Dump.found(self) -> List<Place> {
  var found = @sealed().filter(
    place => @intact_seals(place).size + @lost_seals(place) == 2
      or not @targets(place).is_empty()
      or (place.shape is :task and @word(place.start + 28) is some(1..=5))
  )
  found.push_unique(Place { shape: :kernel, start: ram_start })
  var done = 0
  while done < found.size {
    for target in @targets(found[done]) { found.push_unique(target) }
    done += 1
  }

  found
}

// Spoils one seal of some records, and most of their other words.
pub fn smash(edit scene: Scene, edit rng: Rng) {
  share = pick(edit rng, [0.2, 0.6, 1.0])
  for record in scene.records.keys() {
    if not rng.chance(share) { continue }
    last = record + scene.records[record].size - 4
    scene.board.set(pick(edit rng, [record, last]), 0)
    for word in record + 4..last by 4 {
      if rng.chance(0.9) { scene.board.set(word, pick(edit rng, [0, 6, 0x5a5a_5a5a])) }
    }
  }
}

test "however records are smashed, each seal gives a record or is listed once as stray" (
  seed: u64,
) {
  var rng = random.new(seed)
  for _ in 0..scenes_per_seed {
    var scene = healthy_scene(edit rng)
    corrupt(edit scene, edit rng)
    smash(edit scene, edit rng)
    dump = Dump { board: scene.board, regions: some_regions(edit rng, scene) }
    found = dump.found()
    sealed = dump.sealed()
    report = report_on(dump.board, dump.regions)
    expect (report is not none) == sealed.any(place => found.has(place))

    text = report else continue
    expect between(text, "\nFound ", ".\n").split_text(", ").map(part => "{part.cut(' ').0}")
      == counted.map(shape => "{found.count(place => place.shape == shape)}")
    lines = sealed
      .filter(place => not found.has(place))
      .flat_map(place => dump.intact_seals(place).map(seal => place.stray_line(seal)))
    expect text.contains("{stray_section(lines)}\nContradictions\n")
    expect text.contains("Stray seals") == not lines.is_empty()
  }
}
