// The record layouts of KERNEL.md.
must not panic

import ./ram { Address, Ram }

pub const record_alignment = 8
pub const name_size = 12

type Offset = Int where 0 <= it <= 72

// Each tag ends in the bits 10. So an aligned pointer is never a seal, and nor is a word of 0x00,
// 0xff or 0xa5 bytes, at any address.
pub table Kind | tag: u32    | size: Offset | name_offset: Offset? {
  kernel       | 0xC0DE_5EA2 | 72           | none
  task         | 0x7A5C_91B6 | 56           | 16
  timer        | 0x91CC_70CA | 48           | 16
  queue        | 0xB0A7_D3DE | 48           | 4
  message      | 0xE5A9_6E12 | 40           | none
}

pub data Record { kind: Kind, address: Address }

pub type Seal = intact | broken | lost

pub fn Record.opening_seal(self, ram: Ram) -> Seal { seal_at(ram, @kind, @address) }

pub fn Record.closing_seal(self, ram: Ram) -> Seal {
  seal_at(ram, @kind, @address + @kind.size - 4)
}

fn seal_at(ram: Ram, kind: Kind, address: Int) -> Seal {
  word = ram.word(address) else return :lost
  if word ^ u32.wrap(address) == kind.tag { :intact } else { :broken }
}

// Returns the record of this kind at an address, if the kernel could have put one there.
pub fn Record.placed(ram: Ram, kind: Kind, address: Int) -> Record? {
  if not ram.extent.has(address) { return none }
  is_allowed = if kind is :kernel {
    address == ram.extent.start
  } else {
    address % record_alignment == 0 and address >= ram.extent.start + Kind.kernel.size
  }

  if is_allowed { Record { kind, address } } else { none }
}

// Returns the record's name with ? for each lost byte, or none if nothing is known of it. Any byte
// that isn't plainly printable is escaped, since it may be garbage.
pub fn Record.name(self, ram: Ram) -> Text? {
  start = @address + try @kind.name_offset
  var name = "", is_known = false
  for at in start..start + name_size {
    match ram.byte(at) {
      none => name.push('?')
      some(0) => break
      some(byte) => {
        is_known = true
        is_plain = byte is '!'..='~' and byte is not '?' | '\\'
        name.add(if is_plain { "{Char(byte)}" } else { "\\x{byte.hex(2)}" })
      }
    }
  }

  if is_known { name } else { none }
}

// How the report refers to a record. Names can be lost or shared, so it always has the address.
pub fn Record.label(self, ram: Ram) -> Text {
  if @kind is :kernel { return "kernel" }
  "{@name(ram) else @kind.name}@{@address.hex(8)}"
}
