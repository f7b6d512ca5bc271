// Divides the image into the stretches that lie between its sound bytes.
import ./layout { Record, SealWord, name_size }
import ./pointers { PointerWord }
import ./ram { Ram, Region }
import ./regions
import ./stack_limits { has_limit }

// Whether a name has 1 to 11 printable characters and then only zeros, and all of it survives.
spec fn is_good_name(ram: Ram, start: Int) -> Bool {
  any padding in start + 1..start + 12 {
    (every at in start..padding { ram.byte(at) is some(0x20..=0x7e) })
      and every at in padding..start + 12 { ram.byte(at) == 0 }
  }
}

// Whether a region is one of a record's intact seals, its believed pointers or its good name.
pub spec fn is_sound_part(ram: Ram, record: Record, part: Region) -> Bool {
  opaque

  (part.end == part.start + 4
      and (SealWord { record, address: part.start }.is_intact(ram) or any word: PointerWord {
        word.record == record
          and word.is_in(ram)
          and word.address == part.start
          and word.is_believed
      }))
    or (record.kind.name_offset is some(offset)
      and part.start == record.address + offset
      and part.end == part.start + 12
      and is_good_name(ram, part.start))
}

pub spec fn is_sound(ram: Ram, records: [Record], address: Int) -> Bool {
  any part: Region {
    part.has(address) and any record in records { is_sound_part(ram, record, part) }
  }
}

pub spec fn is_limit(ram: Ram, records: [Record], address: Int) -> Bool {
  any record in records { has_limit(ram, record, address) }
}

// Whether a region has no sound byte and no limit inside it, and can't be made longer.
pub spec fn is_stretch(ram: Ram, records: [Record], region: Region) -> Bool {
  Region { start, end } = region
  ram.extent.start <= start < end <= ram.extent.end
    and (every at in start..end { not is_sound(ram, records, at) })
    and (every at in start + 1..end { not is_limit(ram, records, at) })
    and (start == ram.extent.start
      or is_sound(ram, records, start - 1)
      or is_limit(ram, records, start))
    and (end == ram.extent.end or is_sound(ram, records, end) or is_limit(ram, records, end))
}

// Returns the longest runs of bytes that aren't sound, in order. They're split at each unbroken
// task's stack limit.
pub fn of(ram: Ram, records: [Record]) -> List<Region> {
  proved require every record in records { record.is_well_placed(ram) }
  claim never panics
  claim regions.are_in_order(result)
  claim every region: Region { result.has(region) == is_stretch(ram, records, region) }

  var barriers = List<Region>()
  for record in records {
    add_sound_parts(edit barriers, ram, record)
    if stack_limits.unless_either_seal_broken(ram, record) is some(limit)
        and limit <= ram.extent.end {
      barriers.push(Region { start: limit, end: limit })
    }
  }

  proof gaps_are_stretches(ram, records, barriers)
  regions.gaps(ram.extent, barriers)
}

spec fn is_barrier(ram: Ram, record: Record, region: Region) -> Bool {
  is_sound_part(ram, record, region)
    or (region.start == region.end <= ram.extent.end and has_limit(ram, record, region.start))
}

proof fn gaps_are_stretches(ram: Ram, records: [Record], barriers: [Region]) {
  require every barrier: Region {
    barriers.has(barrier) == any record in records { is_barrier(ram, record, barrier) }
  }

  claim every region: Region {
    regions.is_gap(ram.extent, barriers, region) == is_stretch(ram, records, region)
  }

  prove every at: Int {
    is_sound(ram, records, at) == any barrier in barriers { barrier.has(at) }
  }

  prove every at in ram.extent.start..=ram.extent.end {
    is_limit(ram, records, at) == barriers.has(Region { start: at, end: at })
  }

  prove every region: Region, barrier: Region {
    if is_stretch(ram, records, region) and barriers.has(barrier) {
      barrier.end <= region.start or region.end <= barrier.start
    }
  } by {
    shared = max(barrier.start, region.start)
    prove if barrier.has(shared) { is_sound(ram, records, shared) }
  }
}

fn add_sound_parts(edit parts: List<Region>, ram: Ram, record: Record) {
  proved require record.is_well_placed(ram)
  claim never panics
  claim every part in parts { (old parts).has(part) or part.end <= ram.extent.end }
  claim every part: Region {
    parts.has(part) == ((old parts).has(part) or is_sound_part(ram, record, part))
  }

  if record.opening_seal(ram) is :intact { parts.push(word_at(record.address)) }
  if record.closing_seal(ram) is :intact { parts.push(word_at(record.end() - 4)) }
  spec sealed = parts
  words = pointers.words_of(ram, record)
  for at, word in words {
    invariant every part: Region {
      parts.has(part)
        == (sealed.has(part) or any done in words[..at] {
          done.is_believed and part.start == done.address and part.end == done.address + 4
        })
    }

    if word.is_believed { parts.push(word_at(word.address)) }
  }

  start = record.address + (record.kind.name_offset else return)
  if is_sound_name(ram, start) { parts.push(Region { start, end: start + name_size }) }
}

fn word_at(address: Int) -> Region { Region { start: address, end: address + 4 } }

// A name that fills all its bytes isn't sound, since paint or any text would pass for one.
fn is_sound_name(ram: Ram, start: Int) -> Bool {
  claim result == is_good_name(ram, start)

  end = start + name_size
  var padding = start
  while padding < end and ram.byte(padding) is some(0x20..=0x7e) {
    invariant every at in start..padding { ram.byte(at) is some(0x20..=0x7e) }

    padding += 1
  }

  start < padding < end and every at in padding..end { ram.byte(at) == 0 }
}
