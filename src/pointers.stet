// Works out what a record's pointers lead to.
import ./layout { Field, Kind, Node, Record, Role, Side }
import ./ram { Address, Ram }

// A wild pointer survives, but leads to nothing of the kind that it should.
pub type Pointer<T> = lost | null | wild(u32) | to(T)

pub fn Pointer.target<T: Copy>(self) -> T? {
  if self is :to(target) { target } else { none }
}

pub fn follow(ram: Ram, record: Record, field: Field) -> Pointer<Record> {
  kind = field.points_to else panic("only pointer fields are followed")
  resolve(record.get(ram, field), address => record_at(ram, kind, address))
}

pub fn neighbor(ram: Ram, node: Node, side: Side) -> Pointer<Node> {
  resolve(
    ram.word(node.address() + side.offset),
    address => node_at(ram, node.role.member, address),
  )
}

// Returns the head of the list that a link says it's on.
pub fn home(ram: Ram, link: Node) -> Pointer<Node> {
  require not link.is_head()

  resolve(ram.word(link.address() + layout.home_offset), address => {
    node = try node_at(ram, link.role.member, address)
    if node.is_head() { node } else { none }
  })
}

fn resolve<T>(word: u32?, target_at: fn(Address) -> T?) -> Pointer<T> {
  address = word else return :lost
  if address == 0 { return :null }
  if target_at(address) is some(target) { :to(target) } else { :wild(address) }
}

// A pointer is believed if a seal bears it out, or if neither seal is left to deny it.
fn record_at(ram: Ram, kind: Kind, address: Int) -> Record? {
  record = try Record.placed(ram, kind, address)
  opening = record.opening_seal(ram)
  if kind is :kernel or opening is :intact { return record }
  closing = record.closing_seal(ram)
  if closing is :intact or (opening is :lost and closing is :lost) { record } else { none }
}

// Heads and links are aligned differently, so even a lost node can't be taken for the other sort.
fn node_at(ram: Ram, member: Kind, address: Address) -> Node? {
  for role in Role.all {
    if role.member == member and record_at(ram, role.owner, address - role.offset) is some(record) {
      return Node { record, role }
    }
  }

  none
}
