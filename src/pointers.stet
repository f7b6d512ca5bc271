// Works out what a record's pointers lead to.
must not panic

import ./layout { Field, Kind, Node, Record, Role, Side }
import ./ram { Address, Ram }

// A wild pointer survives, but leads to nothing of the kind that it should.
pub type Pointer<T> = lost | null | wild(u32) | to(T)

pub fn Pointer.target<T: Copy>(self) -> T? {
  if self is :to(target) { target } else { none }
}

// Whether a pointer to a record would be believed: it's the kernel's, a seal bears it out, or
// neither seal is left to deny it.
pub spec fn is_credible(ram: Ram, record: Record) -> Bool {
  record.is_well_placed(ram)
    and (record.kind is :kernel
      or record.has_intact_seal(ram)
      or (ram.word(record.address) is none
        and ram.word(record.address + record.kind.size - 4) is none))
}

// Whether a node's next or prev survives in the image, and holds the address of another node of
// the same sort of list.
pub spec fn points(ram: Ram, node: Node, side: Side, other: Node) -> Bool {
  node.role.member == other.role.member
    and ram.word(node.address() + side.offset) is some(word)
    and word == other.address()
}

// The same, of a link's home.
pub spec fn names_home(ram: Ram, link: Node, head: Node) -> Bool {
  not link.is_head()
    and head.is_head()
    and link.role.member == head.role.member
    and ram.word(link.address() + 8) is some(word)
    and word == head.address()
}

// The same, of one of a record's fields.
pub spec fn refers(ram: Ram, record: Record, field: Field, other: Record) -> Bool {
  field.owner == record.kind
    and field.points_to == other.kind
    and ram.word(record.address + field.offset) is some(word)
    and word == other.address
}

pub fn follow(ram: Ram, record: Record, field: Field) -> Pointer<Record> {
  require field.owner == record.kind and field.points_to is not none
  claim every other: Record {
    (result == :to(other)) == (refers(ram, record, field, other) and is_credible(ram, other))
  }

  kind = field.points_to else panic("only pointer fields are followed")
  resolve(record.get(ram, field), address => record_at(ram, kind, address))
}

pub fn neighbor(ram: Ram, node: Node, side: Side) -> Pointer<Node> {
  claim every other: Node {
    (result == :to(other)) == (points(ram, node, side, other) and is_credible(ram, other.record))
  }

  resolve(
    ram.word(node.address() + side.offset),
    address => node_at(ram, node.role.member, address),
  )
}

// Returns the head of the list that a link says it's on.
pub fn home(ram: Ram, link: Node) -> Pointer<Node> {
  require not link.is_head()
  claim every head: Node {
    (result == :to(head)) == (names_home(ram, link, head) and is_credible(ram, head.record))
  }

  resolve(ram.word(link.address() + layout.home_offset), address => {
    node = try node_at(ram, link.role.member, address)
    if node.is_head() { node } else { none }
  })
}

// One of a record's pointers that survives and isn't 0. It's at `address`, and holds `value`.
pub data PointerWord { record: Record, address: Int, value: Address, is_believed: Bool }

// Whether the image has just such a pointer, as a field, a next, a prev or a home.
pub spec fn PointerWord.is_in(self, ram: Ram) -> Bool {
  opaque

  (any field: Field { @is_field(ram, field) }) or any role: Role { @is_in_node(ram, role) }
}

spec fn PointerWord.is_at(self, ram: Ram, address: Int) -> Bool {
  @address == address and ram.word(address) is some(word) and word == @value and word != 0
}

spec fn PointerWord.is_field(self, ram: Ram, field: Field) -> Bool {
  field.owner == @record.kind
    and field.points_to is not none
    and @is_at(ram, @record.address + field.offset)
    and @is_believed == any other: Record {
      refers(ram, @record, field, other) and is_credible(ram, other)
    }
}

spec fn PointerWord.is_in_node(self, ram: Ram, role: Role) -> Bool {
  @record.node(role) is some(node)
    and (@is_side(ram, node, :next) or @is_side(ram, node, :prev) or @is_home(ram, node))
}

spec fn PointerWord.is_side(self, ram: Ram, node: Node, side: Side) -> Bool {
  @is_at(ram, node.address() + side.offset)
    and @is_believed == any other: Node {
      points(ram, node, side, other) and is_credible(ram, other.record)
    }
}

spec fn PointerWord.is_home(self, ram: Ram, link: Node) -> Bool {
  not link.is_head()
    and @is_at(ram, link.address() + 8)
    and @is_believed == any head: Node {
      names_home(ram, link, head) and is_credible(ram, head.record)
    }
}

pub proof fn each_word_is_read_one_way(ram: Ram) {
  claim every one: PointerWord, other: PointerWord {
    if one.is_in(ram)
        and other.is_in(ram)
        and one.record == other.record
        and one.address == other.address {
      one == other
    }
  }
}

// Returns each next, prev, home and pointer field of a record, unless it's lost or 0.
pub fn words_of(ram: Ram, record: Record) -> List<PointerWord> {
  claim every word: PointerWord {
    result.has(word) == (word.record == record and word.is_in(ram))
  }

  claim every word in result { word.address <= ram.extent.end - 4 }

  var words = List<PointerWord>()
  for at, field in Field.all {
    invariant every word: PointerWord {
      words.has(word)
        == (word.record == record and any done in Field.all[..at] { word.is_field(ram, done) })
    }

    if field.owner != record.kind or field.points_to is none { continue }
    address = record.address + field.offset
    add_word(edit words, ram, record, address, follow(ram, record, field) is :to(_))
  }

  spec fields = words
  for at, role in Role.all {
    invariant every word: PointerWord {
      words.has(word)
        == (fields.has(word)
          or (word.record == record and any done in Role.all[..at] { word.is_in_node(ram, done) }))
    }

    if record.node(role) is some(node) { add_node_words(edit words, ram, node) }
  }

  words
}

fn add_node_words(edit words: List<PointerWord>, ram: Ram, node: Node) {
  claim every word: PointerWord {
    words.has(word)
      == ((old words).has(word) or (word.record == node.record and word.is_in_node(ram, node.role)))
  }

  start = node.address()
  add_word(
    edit words,
    ram,
    node.record,
    start + Side.next.offset,
    neighbor(ram, node, :next) is :to(_),
  )
  add_word(
    edit words,
    ram,
    node.record,
    start + Side.prev.offset,
    neighbor(ram, node, :prev) is :to(_),
  )
  if node.is_head() { return }
  add_word(edit words, ram, node.record, start + layout.home_offset, home(ram, node) is :to(_))
}

fn add_word(
  edit words: List<PointerWord>,
  ram: Ram,
  record: Record,
  address: Int,
  is_believed: Bool,
) {
  claim every word: PointerWord {
    words.has(word)
      == ((old words).has(word)
        or (word.record == record and word.is_at(ram, address) and word.is_believed == is_believed))
  }

  if ram.word(address) is some(value) and value != 0 {
    words.push(PointerWord { record, address, value, is_believed })
  }
}

fn resolve<T>(word: u32?, target_at: fn(Address) -> T?) -> Pointer<T> {
  address = word else return :lost
  if address == 0 { return :null }
  if target_at(address) is some(target) { :to(target) } else { :wild(address) }
}

fn record_at(ram: Ram, kind: Kind, address: Int) -> Record? {
  claim every record: Record {
    (result == record)
      == (record.kind == kind and record.address == address and is_credible(ram, record))
  }

  record = try Record.placed(ram, kind, address)
  opening = record.opening_seal(ram)
  if kind is :kernel or opening is :intact { return record }
  closing = record.closing_seal(ram)
  if closing is :intact or (opening is :lost and closing is :lost) { record } else { none }
}

// Heads and links are aligned differently, so even a lost node can't be taken for the other sort.
fn node_at(ram: Ram, member: Kind, address: Address) -> Node? {
  claim if result is some(node) {
    node.role.member == member and node.address() == address and is_credible(ram, node.record)
  }

  claim every node: Node {
    if node.role.member == member and node.address() == address and is_credible(ram, node.record) {
      result == node
    }
  }

  for role in Role.all {
    if role.member == member and record_at(ram, role.owner, address - role.offset) is some(record) {
      return Node { record, role }
    }
  }

  none
}
