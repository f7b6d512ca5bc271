// Finds the surviving records, in one pass over the image.
must not panic

import ./layout { Kind, Record, record_alignment }
import ./ram { Ram }

// Returns a record for each intact seal, so a record that has both comes twice.
pub fn sealed_records(ram: Ram) -> List<Record> {
  claim every record in result { record.is_sealed(ram) }
  claim every record: Record {
    if record.is_sealed(ram) { result.has(record) }
  }

  seals = find_seals(ram)
  prove every record: Record {
    if record.is_sealed(ram) {
      any address in seals { sealed_at(ram, address) == record }
    }
  } by {
    prove (seals.has(record.address) and sealed_at(ram, record.address) == record)
      or (seals.has(record.end() - 4) and sealed_at(ram, record.end() - 4) == record)
  }

  seals.filter_map(address => sealed_at(ram, address))
}

// Returns the address of each surviving word that looks like a seal.
fn find_seals(ram: Ram) -> List<Int> {
  claim every address in ram.extent.start..ram.extent.end {
    if address % 4 == 0 and ram.word(address) is some(word) and is_tag(word ^ u32.wrap(address)) {
      result.has(address)
    }
  }

  ram.find_words((address, word) => is_tag(word ^ address))
}

// This runs on every word, so it has no branches.
inline fn is_tag(value: u32) -> Bool {
  (value == Kind.kernel.tag)
    | (value == Kind.task.tag)
    | (value == Kind.timer.tag)
    | (value == Kind.queue.tag)
    | (value == Kind.message.tag)
}

// Every record's size is a multiple of its alignment, so a seal's address says which end it is.
fn sealed_at(ram: Ram, address: Int) -> Record? {
  claim if result is some(record) { record.is_sealed(ram) }

  tag = (try ram.word(address)) ^ u32.wrap(address)
  kind = try Kind.all.first_where(kind => kind.tag == tag)
  start = if address % record_alignment == 0 { address } else { address + 4 - kind.size }
  Record.placed(ram, kind, start)
}
