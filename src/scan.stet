// Finds the surviving seals, in one pass over the image.
must not panic

import ./layout { Kind, Record, SealWord, record_alignment }
import ./ram { Ram }

// How many of the image's words before `end` are intact seals.
pub spec fn seal_count(ram: Ram, end: Int) -> Int {
  decreases end - ram.extent.start

  if end <= ram.extent.start { return 0 }
  seal_count(ram, end - 1) + Int(is_seal(ram, end - 1))
}

spec fn is_seal(ram: Ram, address: Int) -> Bool {
  any seal: SealWord { seal.address == address and seal.is_intact(ram) }
}

// Returns each intact seal, in order of its own address.
pub fn intact_seals(ram: Ram) -> List<SealWord> {
  claim every seal: SealWord { result.has(seal) == seal.is_intact(ram) }

  find_seals(ram).filter_map(address => seal_at(ram, address))
}

// Returns the address of each surviving word that looks like a seal.
fn find_seals(ram: Ram) -> List<Int> {
  claim every address in ram.extent.start..ram.extent.end {
    if address % 4 == 0 and ram.word(address) is some(word) and is_tag(word ^ u32.wrap(address)) {
      result.has(address)
    }
  }

  ram.find_words((address, word) => is_tag(word ^ address))
}

// This runs on every word, so it has no branches.
inline fn is_tag(value: u32) -> Bool {
  (value == Kind.kernel.tag)
    | (value == Kind.task.tag)
    | (value == Kind.timer.tag)
    | (value == Kind.queue.tag)
    | (value == Kind.message.tag)
}

// Every record's size is a multiple of its alignment, so a seal's address says which end it is.
fn seal_at(ram: Ram, address: Int) -> SealWord? {
  claim every seal: SealWord {
    (result == seal) == (seal.address == address and seal.is_intact(ram))
  }

  tag = (try ram.word(address)) ^ u32.wrap(address)
  kind = try Kind.all.first_where(kind => kind.tag == tag)
  start = if address % record_alignment == 0 { address } else { address + 4 - kind.size }
  SealWord { record: try Record.placed(ram, kind, start), address }
}
