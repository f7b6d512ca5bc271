// The record layouts of KERNEL.md.
must not panic

import ./ram { Address, Ram }

pub const record_alignment = 8
pub const name_size = 12

type Offset = Int where 0 <= it <= 72

// Each tag ends in the bits 10. So an aligned pointer is never a seal, and nor is a word of 0x00,
// 0xff or 0xa5 bytes, at any address.
pub table Kind | tag: u32    | size: Offset | name_offset: Offset? {
  kernel       | 0xC0DE_5EA2 | 72           | none
  task         | 0x7A5C_91B6 | 56           | 16
  timer        | 0x91CC_70CA | 48           | 16
  queue        | 0xB0A7_D3DE | 48           | 4
  message      | 0xE5A9_6E12 | 40           | none
}

pub data Record { kind: Kind, address: Address }

pub fn Record.end(self) -> Int { @address + @kind.size }

// The words of each record, apart from its seals, its name and its list nodes.
pub table Field | owner: Kind | offset: Offset | points_to: Kind? {
  tick          | :kernel     | 4              | none
  current       | :kernel     | 20             | :task
  state         | :task       | 28             | none
  priority      | :task       | 32             | none
  inbox         | :task       | 36             | :queue
  wake          | :task       | 40             | none
  stack_limit   | :task       | 44             | none
  stack_pointer | :task       | 48             | none
  due           | :timer      | 28             | none
  period        | :timer      | 32             | none
  queue         | :timer      | 36             | :queue
  capacity      | :queue      | 28             | none
  sender        | :message    | 16             | :task
  sent          | :message    | 20             | none
  code          | :message    | 24             | none
  value         | :message    | 28             | none
}

pub fn kernel(ram: Ram) -> Record { Record { kind: :kernel, address: ram.extent.start } }

pub fn Record.get(self, ram: Ram, field: Field) -> u32? {
  require field.owner == @kind

  ram.word(@address + field.offset)
}

// Returns how far a tick is ahead of the kernel's, allowing for the counter wrapping around.
pub fn ticks_until(ram: Ram, tick: u32) -> Int? {
  Int(i32.wrap(tick -% (try kernel(ram).get(ram, :tick))))
}

pub fn Record.ticks_until(self, ram: Ram, field: Field) -> Int? {
  require field.owner == @kind

  ticks_until(ram, try @get(ram, field))
}

// The list nodes that records hold. `member` is the kind of record that such a list is made of.
// A lost queue could seem to be anywhere, so the kernel's heads come first and are tried first.
pub table Role | owner: Kind | offset: Offset | member: Kind {
  ready        | :kernel     | 8              | :task
  sleeping     | :kernel     | 24             | :task
  suspended    | :kernel     | 40             | :task
  timers       | :kernel     | 56             | :timer
  messages     | :queue      | 16             | :message
  waiters      | :queue      | 32             | :task
  task_link    | :task       | 4              | :task
  timer_link   | :timer      | 4              | :timer
  message_link | :message    | 4              | :message
}

// The values of a task's state word, and the sort of list that goes with each.
pub table StateWord | value: u32 | list: Role {
  running           | 1          | :ready
  ready             | 2          | :ready
  sleeping          | 3          | :sleeping
  waiting           | 4          | :waiters
  suspended         | 5          | :suspended
}

pub fn StateWord.of(value: u32) -> StateWord? {
  StateWord.all.first_where(word => word.value == value)
}

pub data Node { record: Record, role: Role } where role.owner == record.kind

pub table Side | offset: Offset {
  next         | 0
  prev         | 4
}

pub fn Side.opposite(self) -> Side {
  claim result != self

  if self is :next { :prev } else { :next }
}

// A node's last word is the count in a head, and the home in a link.
const count_offset = 8
pub const home_offset = 8

pub fn Record.node(self, role: Role) -> Node? {
  if role.owner == @kind { Node { record: self, role } } else { none }
}

pub fn Node.address(self) -> Int { @record.address + @role.offset }

pub fn Node.is_head(self) -> Bool { @role.owner != @role.member }

// Returns the node's next, prev, and count or home.
pub fn Node.words(self, ram: Ram) -> [u32?; 3] {
  [ram.word(@address()), ram.word(@address() + 4), ram.word(@address() + 8)]
}

pub fn Node.count(self, ram: Ram) -> u32? {
  require @is_head()

  ram.word(@address() + count_offset)
}

pub fn Node.label(self, ram: Ram) -> Text {
  if @is_head() { "{@record.label(ram)}.{@role.name}" } else { @record.label(ram) }
}

pub type Seal = intact | broken | lost

pub fn Record.opening_seal(self, ram: Ram) -> Seal { seal_at(ram, @kind, @address) }

pub fn Record.closing_seal(self, ram: Ram) -> Seal { seal_at(ram, @kind, @end() - 4) }

// A seal that's lost doesn't make its record broken.
pub fn Record.is_unbroken(self, ram: Ram) -> Bool {
  claim result == not @has_broken_seal(ram)

  @opening_seal(ram) is not :broken and @closing_seal(ram) is not :broken
}

fn seal_at(ram: Ram, kind: Kind, address: Int) -> Seal {
  word = ram.word(address) else return :lost
  if word ^ u32.wrap(address) == kind.tag { :intact } else { :broken }
}

// A seal is its kind's tag, XORed with its own address.
pub spec fn Record.has_intact_seal(self, ram: Ram) -> Bool {
  (ram.word(@address) is some(first) and first ^ u32.wrap(@address) == @kind.tag)
    or (ram.word(@address + @kind.size - 4) is some(last)
      and last ^ u32.wrap(@address + @kind.size - 4) == @kind.tag)
}

// Whether either seal survives, and isn't what it should be.
pub spec fn Record.has_broken_seal(self, ram: Ram) -> Bool {
  (ram.word(@address) is some(first) and first ^ u32.wrap(@address) != @kind.tag)
    or @has_broken_closing_seal(ram)
}

pub spec fn Record.has_broken_closing_seal(self, ram: Ram) -> Bool {
  ram.word(@address + @kind.size - 4) is some(last)
    and last ^ u32.wrap(@address + @kind.size - 4) != @kind.tag
}

// Whether none of the record, some of it or all of it is left.
pub table Condition | text: Str {
  lost              | "lost"
  partial           | "partly lost"
  whole             | "whole"
}

pub fn Record.condition(self, ram: Ram) -> Condition {
  if ram.survives(@address, @kind.size) { return :whole }
  if any at in @address..@end() { ram.survives(at, 1) } { :partial } else { :lost }
}

// The kernel's record starts RAM, and the others start after it, at multiples of 8.
pub spec fn Record.is_well_placed(self, ram: Ram) -> Bool {
  @address < ram.extent.end
    and if @kind is :kernel {
      @address == ram.extent.start
    } else {
      @address % 8 == 0 and @address >= ram.extent.start + 72
    }
}

pub spec fn Record.is_sealed(self, ram: Ram) -> Bool {
  @is_well_placed(ram) and @has_intact_seal(ram)
}

// The word at one end of a record.
pub data SealWord { record: Record, address: Int }

// Whether it survives as it should be, in a place that KERNEL.md allows.
pub spec fn SealWord.is_intact(self, ram: Ram) -> Bool {
  @record.is_well_placed(ram)
    and (@address == @record.address or @address == @record.address + @record.kind.size - 4)
    and ram.word(@address) is some(word)
    and word ^ u32.wrap(@address) == @record.kind.tag
}

// Returns the record of this kind at an address, if the kernel could have put one there.
pub fn Record.placed(ram: Ram, kind: Kind, address: Int) -> Record? {
  if not ram.extent.has(address) { return none }
  is_allowed = if kind is :kernel {
    address == ram.extent.start
  } else {
    address % record_alignment == 0 and address >= ram.extent.start + Kind.kernel.size
  }

  if is_allowed { Record { kind, address } } else { none }
}

// Returns the record's name with ? for each lost byte, or none if nothing is known of it. Any byte
// that isn't plainly printable is escaped, since it may be garbage.
pub fn Record.name(self, ram: Ram) -> Text? {
  start = @address + try @kind.name_offset
  var name = "", is_known = false
  for at in start..start + name_size {
    match ram.byte(at) {
      none => name.push('?')
      some(0) => break
      some(byte) => {
        is_known = true
        is_plain = byte is '!'..='~' and byte is not '?' | '\\'
        name.add(if is_plain { "{Char(byte)}" } else { "\\x{byte.hex(2)}" })
      }
    }
  }

  if is_known { name } else { none }
}

// How the report refers to a record. Names can be lost or shared, so it always has the address.
pub fn Record.label(self, ram: Ram) -> Text {
  if @kind is :kernel { return "kernel" }
  "{@name(ram) else @kind.name}@{@address.hex(8)}"
}
