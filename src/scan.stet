// Finds the surviving records, in one pass over the image.
must not panic

import ./layout { Kind, Record, record_alignment }
import ./ram { Ram }

// Returns a record for each intact seal, so a record that has both comes twice.
pub fn sealed_records(ram: Ram) -> List<Record> {
  var records = List<Record>()
  for address in ram.find_words((address, word) => is_tag(word ^ address)) {
    if sealed_at(ram, address) is some(record) { records.push(record) }
  }

  records
}

// This runs on every word, so it has no branches.
inline fn is_tag(value: u32) -> Bool {
  (value == Kind.kernel.tag)
    | (value == Kind.task.tag)
    | (value == Kind.timer.tag)
    | (value == Kind.queue.tag)
    | (value == Kind.message.tag)
}

// Every record's size is a multiple of its alignment, so a seal's address says which end it is.
fn sealed_at(ram: Ram, address: Int) -> Record? {
  tag = (try ram.word(address)) ^ u32.wrap(address)
  kind = try Kind.all.first_where(kind => kind.tag == tag)
  start = if address % record_alignment == 0 { address } else { address + 4 - kind.size }
  Record.placed(ram, kind, start)
}
