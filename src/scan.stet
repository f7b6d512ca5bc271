// Finds the surviving seals, in one pass over the image.
must not panic

import ./layout { Kind, Record, SealWord, record_alignment }
import ./ram { Ram }

const max_seals = 500_000

pub type TooManySeals {}

pub TooManySeals is Shown {
  fn text(self) -> Text {
    "the image has too many seals: the limit is {max_seals.with_commas()}"
  }
}

// How many of the image's words before `end` are intact seals.
pub spec fn seal_count(ram: Ram, end: Int) -> Int {
  decreases end - ram.extent.start

  if end <= ram.extent.start { return 0 }
  seal_count(ram, end - 1) + Int(is_seal(ram, end - 1))
}

spec fn is_seal(ram: Ram, address: Int) -> Bool {
  any seal: SealWord { seal.address == address and seal.is_intact(ram) }
}

spec fn has_no_seal(ram: Ram, from: Int, to: Int) -> Bool {
  every seal: SealWord { not (from <= seal.address < to and seal.is_intact(ram)) }
}

// Whether they're in order of address, with none of them twice.
pub spec fn are_in_order(seals: [SealWord]) -> Bool {
  every later in 0..seals.size {
    every earlier in 0..later { seals[earlier].address < seals[later].address }
  }
}

// Returns each intact seal, in order of its own address. It stops at the first that's over the
// limit, so refusing an image takes little memory.
pub fn intact_seals(ram: Ram) -> List<SealWord> fails TooManySeals {
  claim fails == (seal_count(ram, ram.extent.end) > 500_000)
  claim if succeeds {
    every seal: SealWord { result.has(seal) == seal.is_intact(ram) }
  }

  claim if succeeds { are_in_order(result) }

  var seals = List<SealWord>(), from = ram.extent.start
  while find_candidate(ram, from) is some(address) {
    decreases ram.extent.end - from
    invariant seals.size == seal_count(ram, from) and seals.size <= max_seals
    invariant are_in_order(seals)
    invariant every seal: SealWord {
      seals.has(seal) == (seal.is_intact(ram) and seal.address < from)
    }

    proof count_between(ram, from, address)
    proof count_between(ram, address + 1, address + 4)
    proof count_between(ram, address + 4, ram.extent.end)
    if seal_at(ram, address) is some(seal) {
      if seals.size == max_seals { fail TooManySeals {} }
      seals.push(seal)
    }

    from = address + 4
  }

  seals
}

// The count never falls, and stays the same where there's no seal.
proof fn count_between(ram: Ram, from: Int, to: Int) {
  require from <= to
  decreases to - from
  claim seal_count(ram, from) <= seal_count(ram, to)
  claim if has_no_seal(ram, from, to) { seal_count(ram, from) == seal_count(ram, to) }

  if from < to { count_between(ram, from, to - 1) }
}

// Returns the address of the next surviving word that looks like a seal.
fn find_candidate(ram: Ram, from: Int) -> Int? {
  require ram.extent.start <= from <= ram.extent.end and from % 4 == 0
  claim if result is some(address) { from <= address <= ram.extent.end - 4 and address % 4 == 0 }
  claim has_no_seal(ram, from, result else ram.extent.end)

  start = u32.wrap(ram.extent.start)
  ram.find_word(from, (address, word) => is_tag(word ^ address, address -% start))
}

// This runs on every word, so it has no branches. The kernel's tag is passed over outside its own
// record, since it doesn't count toward the limit there, and an image could be full of it.
inline fn is_tag(value: u32, offset: u32) -> Bool {
  ((value == Kind.kernel.tag) & (offset < Kind.kernel.size))
    | (value == Kind.task.tag)
    | (value == Kind.timer.tag)
    | (value == Kind.queue.tag)
    | (value == Kind.message.tag)
}

// Every record's size is a multiple of its alignment, so a seal's address says which end it is.
fn seal_at(ram: Ram, address: Int) -> SealWord? {
  claim every seal: SealWord {
    (result == seal) == (seal.address == address and seal.is_intact(ram))
  }

  tag = (try ram.word(address)) ^ u32.wrap(address)
  kind = try Kind.all.first_where(kind => kind.tag == tag)
  start = if address % record_alignment == 0 { address } else { address + 4 - kind.size }
  SealWord { record: try Record.placed(ram, kind, start), address }
}
