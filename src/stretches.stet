// Divides the image into the stretches that lie between its sound bytes.
import ./layout { Record, name_size }
import ./pointers
import ./ram { Ram, Region }
import ./regions

// Returns the longest runs of bytes that aren't sound, in order. They're split at each unbroken
// task's stack limit.
pub fn of(ram: Ram, records: [Record]) -> List<Region> {
  var barriers = List<Region>()
  for record in records {
    add_sound_parts(edit barriers, ram, record)
    if trusted_limit(ram, record) is some(limit) and limit <= ram.extent.end {
      barriers.push(Region { start: limit, end: limit })
    }
  }

  regions.gaps(ram.extent, barriers)
}

pub fn is_unbroken(ram: Ram, record: Record) -> Bool {
  record.opening_seal(ram) is not :broken and record.closing_seal(ram) is not :broken
}

// Returns an unbroken task's stack limit, if that survives.
pub fn trusted_limit(ram: Ram, record: Record) -> Int? {
  if record.kind is not :task or not is_unbroken(ram, record) { return none }
  Int(try record.get(ram, :stack_limit))
}

fn add_sound_parts(edit parts: List<Region>, ram: Ram, record: Record) {
  if record.opening_seal(ram) is :intact { parts.push(word_at(record.address)) }
  if record.closing_seal(ram) is :intact { parts.push(word_at(record.end() - 4)) }
  for word in pointers.words_of(ram, record) {
    if word.is_believed { parts.push(word_at(word.address)) }
  }

  start = record.address + (record.kind.name_offset else return)
  if is_sound_name(ram, start) { parts.push(Region { start, end: start + name_size }) }
}

fn word_at(address: Int) -> Region { Region { start: address, end: address + 4 } }

// A name that fills all its bytes isn't sound, since paint or any text would pass for one.
fn is_sound_name(ram: Ram, start: Int) -> Bool {
  end = start + name_size
  var padding = start
  while padding < end and ram.byte(padding) is some(0x20..=0x7e) { padding += 1 }
  start < padding < end and every at in padding..end { ram.byte(at) == 0 }
}
