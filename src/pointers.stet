// Works out what a record's pointers lead to.
must not panic

import ./layout { Field, Kind, Node, Record, Role, Side }
import ./ram { Address, Ram }

// A wild pointer survives, but leads to nothing of the kind that it should.
pub type Pointer<T> = lost | null | wild(u32) | to(T)

pub fn Pointer.target<T: Copy>(self) -> T? {
  if self is :to(target) { target } else { none }
}

// Whether a pointer to a record would be believed: it's the kernel's, a seal bears it out, or
// neither seal is left to deny it.
pub spec fn is_credible(ram: Ram, record: Record) -> Bool {
  record.is_well_placed(ram)
    and (record.kind is :kernel
      or record.has_intact_seal(ram)
      or (ram.word(record.address) is none
        and ram.word(record.address + record.kind.size - 4) is none))
}

// Whether a node's next or prev survives in the image, and holds the address of another node of
// the same sort of list.
pub spec fn points(ram: Ram, node: Node, side: Side, other: Node) -> Bool {
  node.role.member == other.role.member
    and ram.word(node.address() + side.offset) is some(word)
    and word == other.address()
}

// The same, of a link's home.
pub spec fn names_home(ram: Ram, link: Node, head: Node) -> Bool {
  not link.is_head()
    and head.is_head()
    and link.role.member == head.role.member
    and ram.word(link.address() + 8) is some(word)
    and word == head.address()
}

// The same, of one of a record's fields.
pub spec fn refers(ram: Ram, record: Record, field: Field, other: Record) -> Bool {
  field.owner == record.kind
    and field.points_to == other.kind
    and ram.word(record.address + field.offset) is some(word)
    and word == other.address
}

pub fn follow(ram: Ram, record: Record, field: Field) -> Pointer<Record> {
  require field.owner == record.kind and field.points_to is not none
  claim every other: Record {
    (result == :to(other)) == (refers(ram, record, field, other) and is_credible(ram, other))
  }

  kind = field.points_to else panic("only pointer fields are followed")
  resolve(record.get(ram, field), address => record_at(ram, kind, address))
}

pub fn neighbor(ram: Ram, node: Node, side: Side) -> Pointer<Node> {
  claim every other: Node {
    (result == :to(other)) == (points(ram, node, side, other) and is_credible(ram, other.record))
  }

  resolve(
    ram.word(node.address() + side.offset),
    address => node_at(ram, node.role.member, address),
  )
}

// Returns the head of the list that a link says it's on.
pub fn home(ram: Ram, link: Node) -> Pointer<Node> {
  require not link.is_head()
  claim every head: Node {
    (result == :to(head)) == (names_home(ram, link, head) and is_credible(ram, head.record))
  }

  resolve(ram.word(link.address() + layout.home_offset), address => {
    node = try node_at(ram, link.role.member, address)
    if node.is_head() { node } else { none }
  })
}

// One of a record's pointers that survives and isn't 0. It's at `address`, and holds `value`.
pub data PointerWord { record: Record, address: Int, value: Address, is_believed: Bool }

// Returns each next, prev, home and pointer field of a record, unless it's lost or 0.
pub fn words_of(ram: Ram, record: Record) -> List<PointerWord> {
  var words = List<PointerWord>()
  for field in Field.all {
    if field.owner != record.kind or field.points_to is none { continue }
    address = record.address + field.offset
    add_word(edit words, ram, record, address, follow(ram, record, field) is :to(_))
  }

  for role in Role.all {
    node = record.node(role) else continue
    for side in Side.all {
      address = node.address() + side.offset
      add_word(edit words, ram, record, address, neighbor(ram, node, side) is :to(_))
    }

    if node.is_head() { continue }
    address = node.address() + layout.home_offset
    add_word(edit words, ram, record, address, home(ram, node) is :to(_))
  }

  words
}

fn add_word(
  edit words: List<PointerWord>,
  ram: Ram,
  record: Record,
  address: Int,
  is_believed: Bool,
) {
  if ram.word(address) is some(value) and value != 0 {
    words.push(PointerWord { record, address, value, is_believed })
  }
}

fn resolve<T>(word: u32?, target_at: fn(Address) -> T?) -> Pointer<T> {
  address = word else return :lost
  if address == 0 { return :null }
  if target_at(address) is some(target) { :to(target) } else { :wild(address) }
}

fn record_at(ram: Ram, kind: Kind, address: Int) -> Record? {
  claim every record: Record {
    (result == record)
      == (record.kind == kind and record.address == address and is_credible(ram, record))
  }

  record = try Record.placed(ram, kind, address)
  opening = record.opening_seal(ram)
  if kind is :kernel or opening is :intact { return record }
  closing = record.closing_seal(ram)
  if closing is :intact or (opening is :lost and closing is :lost) { record } else { none }
}

// Heads and links are aligned differently, so even a lost node can't be taken for the other sort.
fn node_at(ram: Ram, member: Kind, address: Address) -> Node? {
  claim if result is some(node) {
    node.role.member == member and node.address() == address and is_credible(ram, node.record)
  }

  claim every node: Node {
    if node.role.member == member and node.address() == address and is_credible(ram, node.record) {
      result == node
    }
  }

  for role in Role.all {
    if role.member == member and record_at(ram, role.owner, address - role.offset) is some(record) {
      return Node { record, role }
    }
  }

  none
}
