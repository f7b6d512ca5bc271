// A slow statement of which stretches are damaged, which goes byte by byte. It works from KERNEL.md
// and NOTES.md, and shares no code with the command.
import ./dumps { Dump }
import ./firmware { ram_start }
import ./record_model { Place, found_places, pointers_of, sealed_places }
import ./scenes { ram_end }

pub fn stack_limit(dump: Dump, place: Place) -> Int? {
  if place.shape is :task { dump.word(place.start + 44) } else { none }
}

fn pointer_offsets(place: Place) -> List<Int> {
  Set.of(pointers_of(place.shape).map(pointer => pointer.0)).keys()
}

// Returns where each of a record's sound words starts.
fn sound_words(dump: Dump, place: Place) -> List<Int> {
  believed = pointer_offsets(place).filter(at => not place.targets(dump, at).is_empty())
  words = place.intact_seals(dump) + believed.map(at => place.start + at)
  if place.shape is :kernel | :message { return words }

  name = place.start + if place.shape is :queue { 4 } else { 16 }
  name_words: List<Int> = [name, name + 4, name + 8]
  if name_words.any(at => dump.word(at) is none) { return words }
  bytes = dump.board.bytes[name - ram_start..name - ram_start + 12]
  is_sound = any size in 1..=11 {
    bytes[..size].all(byte => 0x20 <= byte <= 0x7e) and bytes[size..].all(byte => byte == 0)
  }

  if is_sound { words + name_words } else { words }
}

pub fn damaged_stretches(dump: Dump) -> List<(Int, Int)> {
  found = found_places(dump)
  unbroken = found.filter(place => place.is_unbroken(dump))
  limits = unbroken.filter_map(place => stack_limit(dump, place))
  sound = Set.of(found
    .flat_map(place => sound_words(dump, place))
    .flat_map(at => [at, at + 1, at + 2, at + 3]))

  var stretches = List<(Int, Int)>()
  for at in ram_start..ram_end {
    if sound.has(at) { continue }
    if at == ram_start or sound.has(at - 1) or limits.has(at) { stretches.push((at, at)) }
    stretches[stretches.size - 1].1 += 1
  }

  broken = found.flat_map(
    place => place.seals()
      .filter(seal => dump.word(seal) is not none and not place.intact_seals(dump).has(seal))
  )
  misled = unbroken.flat_map(
    place => pointer_offsets(place)
      .filter(at => place.targets(dump, at).is_empty())
      .filter_map(at => dump.word(place.start + at))
  )
  stray_openings = sealed_places(dump)
    .filter(place => not found.has(place) and place.intact_seals(dump).has(place.start))
  stretches.filter(
    ((start, end)) => broken.any(seal => start < seal + 4 and seal < end)
      or (limits.has(end) and stray_openings.any(place => start <= place.start < end))
      or misled.count(address => start <= address < end) >= 2
  )
}
