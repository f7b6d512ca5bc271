// A slow statement of which records are found, and which seals are stray. It works from KERNEL.md
// and NOTES.md, and shares no code with the command.
import ./dumps { Dump }
import ./firmware { Shape, ram_start }
import ./scenes { image_size, ram_end }

// Where a record may be.
pub data Place { shape: Shape, start: Int }

pub fn Place.seals(self) -> List<Int> { [@start, @start + @shape.size - 4] }

pub fn Place.intact_seals(self, dump: Dump) -> List<Int> {
  @seals().filter(seal => dump.word(seal) == @shape.seal_at(seal))
}

fn Place.lost_seals(self, dump: Dump) -> Int { @seals().count(seal => dump.word(seal) is none) }

pub fn Place.is_unbroken(self, dump: Dump) -> Bool {
  @intact_seals(dump).size + @lost_seals(dump) == 2
}

fn Place.is_allowed(self) -> Bool {
  if @shape is :kernel { return @start == ram_start }
  @start % 8 == 0 and ram_start + 72 <= @start < ram_end
}

// Returns each of a record's pointers by its offset, with the kind of record that it may lead to,
// and how far into that record.
pub fn pointers_of(shape: Shape) -> List<(Int, Shape, Int)> {
  match shape {
    :kernel =>
      [(20, Shape.task, 0)] + [8, 24, 40].flat_map(at => ring(at, :task)) + ring(56, :timer)
    :task | :timer => [(36, Shape.queue, 0)] + link(shape)
    :queue => ring(16, :message) + ring(32, :task)
    :message => [(16, Shape.task, 0)] + link(shape)
  }
}

fn heads_for(member: Shape) -> List<(Shape, Int)> {
  match member {
    :task => [(:kernel, 8), (:kernel, 24), (:kernel, 40), (:queue, 32)]
    :timer => [(:kernel, 56)]
    else => [(:queue, 16)]
  }
}

fn ring(node: Int, member: Shape) -> List<(Int, Shape, Int)> {
  (heads_for(member) + [(member, 4)]).flat_map(((shape, into)) => [
    (node, shape, into),
    (node + 4, shape, into),
  ])
}

fn link(member: Shape) -> List<(Int, Shape, Int)> {
  ring(4, member) + heads_for(member).map(((shape, into)) => (12, shape, into))
}

// Returns where a record's believed pointers lead, or just the one at an offset.
pub fn Place.targets(self, dump: Dump, offset: Int? = none) -> List<Place> {
  pointers_of(@shape)
    .filter(((at, _, _)) => offset is none or offset == at)
    .filter_map(((at, shape, into)) => Place { shape, start: (try dump.word(@start + at)) - into })
    .filter(
      target => target.is_allowed()
        and (target.shape is :kernel
          or not target.intact_seals(dump).is_empty()
          or target.lost_seals(dump) == 2)
    )
}

// Returns the places that have an intact seal.
pub fn sealed_places(dump: Dump) -> List<Place> {
  Shape.all
    .flat_map(shape => List.filled_by(image_size / 8, n => Place {
      shape,
      start: ram_start + 8 * n,
    }))
    .filter(place => place.is_allowed() and not place.intact_seals(dump).is_empty())
}

// Returns the places where the command should find a record.
pub fn found_places(dump: Dump) -> List<Place> {
  var found = sealed_places(dump).filter(
    place => place.is_unbroken(dump)
      or not place.targets(dump).is_empty()
      or (place.shape is :task and dump.word(place.start + 28) is some(1..=5))
  )
  found.push_unique(Place { shape: :kernel, start: ram_start })
  var done = 0
  while done < found.size {
    for target in found[done].targets(dump) { found.push_unique(target) }
    done += 1
  }

  found
}

pub fn Place.stray_line(self, seal: Int) -> Text {
  end = if seal == @start { "opening" } else { "closing" }
  "  0x{seal.hex(8)} matches a {@shape.name}'s {end} seal\n"
}

// Every address has the same width, so sorting the lines puts them in order of address.
pub fn stray_section(lines: [Text]) -> Text {
  if lines.is_empty() { "" } else { "\nStray seals\n{lines.sorted().join("")}" }
}
