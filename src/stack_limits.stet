// Reads a task's stack limit. Each use has its own rule for when the limit isn't to be trusted, and
// a limit that's lost is none for all three.
//
//   Use                            Reader                      Gives none for
//   saying that it overflowed      unless_closing_seal_broken  a broken closing seal
//   counting its paint             unless_uncountable          that, or no byte to count from
//   finding stretches or suspects  unless_either_seal_broken   a broken opening or closing seal
import ./layout { Record }
import ./ram { Address, Ram }

// The limit and the stack pointer lie just below the closing seal, so a stack that ran over that
// seal may have spoiled them.
pub fn unless_closing_seal_broken(ram: Ram, task: Record) -> u32? {
  if task.closing_seal(ram) is :broken { none } else { task.get(ram, :stack_limit) }
}

// There's no byte to count from if the limit is 0, or the byte there is overwritten or outside the
// image.
pub fn unless_uncountable(ram: Ram, task: Record) -> Address? {
  limit = try unless_closing_seal_broken(ram, task)
  if limit != 0 and ram.survives(limit, 1) { Int(limit) } else { none }
}

// This takes any record, and gives none for one that isn't a task.
pub fn unless_either_seal_broken(ram: Ram, record: Record) -> Int? {
  claim every address: Int { (result == address) == has_limit(ram, record, address) }
  claim if result is some(limit) { limit >= 0 }

  if record.kind is not :task or not record.is_unbroken(ram) { return none }
  Int(try record.get(ram, :stack_limit))
}

// Whether a record is an unbroken task, whose stack limit survives and is this address.
pub spec fn has_limit(ram: Ram, record: Record, address: Int) -> Bool {
  opaque

  record.kind is :task
    and not record.has_broken_seal(ram)
    and ram.word(record.address + 44) is some(limit)
    and limit == address
}
