// Lists the records that the image gives evidence of.
import ./layout { Field, Kind, Node, Record, Role, SealWord, Side, StateWord }
import ./pointers { is_credible, names_home, points, refers }
import ./ram { Ram }
import ./regions
import ./scan { TooManySeals }

// `records` has each record once. `seals` has the intact seals, and `strays` has those that belong
// to no record. All are in order of address.
pub data Survey { records: List<Record>, seals: List<SealWord>, strays: List<SealWord> }

pub type NoRecords {}

pub NoRecords is Shown {
  fn text(self) -> Text {
    "none of the kernel's records survives: check --base and --overwritten"
  }
}

// Whether a next, prev or home in `node` leads to a node of `other`.
pub spec fn links_to(ram: Ram, node: Node, other: Record) -> Bool {
  any target: Node {
    target.record == other
      and (points(ram, node, :next, target)
        or points(ram, node, :prev, target)
        or names_home(ram, node, target))
  }
}

// Whether `record` has a surviving pointer to `other` that's believed.
pub spec fn leads_to(ram: Ram, record: Record, other: Record) -> Bool {
  opaque

  is_credible(ram, other)
    and ((any field: Field { refers(ram, record, field, other) })
      or any node: Node { node.record == record and links_to(ram, node, other) })
}

// Whether a record's own words show that it's there, even if nothing points at it. Any data can
// equal one seal by chance, so that isn't enough if the other is broken.
pub spec fn is_self_evident(ram: Ram, record: Record) -> Bool {
  opaque

  record.is_sealed(ram)
    and (record.kind is :kernel
      or not record.has_broken_seal(ram)
      or (any other: Record { leads_to(ram, record, other) })
      or (record.kind is :task and ram.word(record.address + 28) is some(1..=5)))
}

// Whether the records include the kernel's, all are credible, and no pointer leads out of them.
pub spec fn is_closed(records: [Record], ram: Ram) -> Bool {
  records.has(layout.kernel(ram))
    and (every record in records { is_credible(ram, record) })
    and every record: Record, other: Record {
      if records.has(record) and leads_to(ram, record, other) { records.has(other) }
    }
}

pub spec fn are_by_address(records: [Record]) -> Bool {
  opaque

  regions.are_sorted(records, record => record.address)
}

// Whether each intact seal either belongs to one of the records or is listed as stray, and never
// both. The strays are in order, so none is listed twice.
pub spec fn accounts_for_seals(records: [Record], strays: [SealWord], ram: Ram) -> Bool {
  scan.are_in_order(strays) and every seal: SealWord {
    strays.has(seal) == (seal.is_intact(ram) and not records.has(seal.record))
  }
}

// A record whose seals were both overwritten is found too, if a surviving pointer leads to it.
pub fn find_records(ram: Ram) -> Survey fails NoRecords | TooManySeals {
  claim if succeeds {
    every record in result.records { result.records.count(other => other == record) == 1 }
  }

  claim if succeeds {
    is_closed(result.records, ram) and are_by_address(result.records)
  }

  claim if succeeds { accounts_for_seals([], result.seals, ram) }

  spec is_over_limit = scan.seal_count(ram, ram.extent.end) > 500_000
  claim (fails TooManySeals) == is_over_limit

  // Within the limit, no record that shows itself is left out, and such an image isn't refused.
  claim every record: Record {
    if is_self_evident(ram, record) and not is_over_limit {
      succeeds and result.records.has(record)
    }
  }

  claim if succeeds {
    any record in result.records { record.is_sealed(ram) }
  }

  claim if succeeds { accounts_for_seals(result.records, result.strays, ram) }

  // Only a surviving word can make a seal stray, and nothing can make the kernel's.
  claim if succeeds {
    every seal in result.strays {
      seal.record.has_broken_seal(ram) and seal.record.kind is not :kernel
    }
  }

  // No record is made up.
  claim if succeeds {
    every record in result.records {
      record.kind is :kernel
        or is_self_evident(ram, record)
        or any other in result.records { leads_to(ram, other, record) }
    }
  }

  seals = scan.intact_seals(ram)
  proof sealed_records_are_seen(ram, seals)
  var records = starting_records(ram, seals)

  // Even a kernel with no seal may point at a record, so only now is it known what's stray.
  follow_pointers(edit records, ram)
  if not seals.any(seal => records.has(seal.record)) { fail NoRecords {} }
  prove every record in records { is_credible(ram, record) }
  strays = strays_among(seals, records)
  spec found = records
  sorted = by_address(records)
  prove every record in sorted {
    if record.kind is not :kernel and not is_self_evident(ram, record) {
      any other in sorted { leads_to(ram, other, record) }
    }
  } by {
    prove found.has(record)
    prove any other in found { sorted.has(other) and leads_to(ram, other, record) }
  }

  Survey { records: sorted, seals, strays }
}

// Returns the seals that belong to none of the records.
pub fn strays_among(seals: [SealWord], records: Set<Record>) -> List<SealWord> {
  proved require scan.are_in_order(seals)
  claim scan.are_in_order(result)
  claim every seal: SealWord {
    result.has(seal) == (seals.has(seal) and not records.has(seal.record))
  }

  seals.filter(seal => not records.has(seal.record))
}

proof fn sealed_records_are_seen(ram: Ram, seals: [SealWord]) {
  require every seal: SealWord { seals.has(seal) == seal.is_intact(ram) }
  claim every record: Record {
    if record.is_sealed(ram) {
      any seal in seals { seal.record == record }
    }
  } by {
    prove seals.has(SealWord { record, address: record.address })
      or seals.has(SealWord { record, address: record.end() - 4 })
  }
}

// Returns the kernel's record, and each one whose own words show that it's there.
fn starting_records(ram: Ram, seals: [SealWord]) -> Set<Record> {
  proved require every seal: SealWord { seals.has(seal) == seal.is_intact(ram) }
  claim every record: Record {
    result.has(record) == (record == layout.kernel(ram) or is_self_evident(ram, record))
  }

  proof sealed_records_are_seen(ram, seals)
  var records = Set<Record>()
  records.add(layout.kernel(ram))
  for at, seal in seals {
    invariant every record: Record {
      records.has(record)
        == (record == layout.kernel(ram)
          or (is_self_evident(ram, record) and any done in seals[..at] { done.record == record }))
    }

    if needs_no_pointer_to_it(ram, seal.record) { records.add(seal.record) }
  }

  records
}

fn needs_no_pointer_to_it(ram: Ram, record: Record) -> Bool {
  proved require record.is_sealed(ram)
  claim result == is_self_evident(ram, record)

  if record.kind is :kernel or record.is_unbroken(ram) { return true }
  var targets = Set<Record>()
  add_targets(edit targets, ram, record)
  not targets.is_empty()
    or (record.kind is :task
      and record.get(ram, :state) is some(value)
      and StateWord.of(value) is not none)
}

fn by_address(take records: Set<Record>) -> List<Record> {
  claim every record in result { result.count(other => other == record) == 1 }
  claim are_by_address(result)
  claim every record: Record { result.has(record) == (old records).has(record) }

  var sorted = records.into_list()
  sorted.sort_by_int(record => record.address)
  sorted
}

// The middle of a record that's found by a pointer may survive too, so its own are followed.
fn follow_pointers(edit records: Set<Record>, ram: Ram) {
  claim terminates
  claim every record in old records { records.has(record) }
  claim every record: Record, other: Record {
    if records.has(record) and leads_to(ram, record, other) { records.has(other) }
  }

  claim every record in records {
    (old records).has(record) or any other in records { leads_to(ram, other, record) }
  }

  var visited = 0
  while visited < records.size {
    decreases (1 << 56) - visited  // No set is larger than this.

    // The pointers of the records that have been visited lead nowhere new.
    invariant every at in 0..visited {
      every other: Record {
        if leads_to(ram, records.key_at(at), other) { records.has(other) }
      }
    }

    record = copy records.key_at(visited)
    add_targets(edit records, ram, record)
    visited += 1
  }
}

// Whether a set has only had keys added to its end.
spec fn has_grown(records: Set<Record>, earlier: Set<Record>) -> Bool {
  earlier.size <= records.size
    and every at in 0..earlier.size { records.key_at(at) == earlier.key_at(at) }
}

fn add_targets(edit records: Set<Record>, ram: Ram, record: Record) {
  claim has_grown(records, old records)
  claim every other: Record {
    records.has(other) == ((old records).has(other) or leads_to(ram, record, other))
  }

  for at, field in Field.all {
    invariant every other: Record {
      records.has(other)
        == ((old records).has(other)
          or (is_credible(ram, other)
            and any done in Field.all[..at] { refers(ram, record, done, other) }))
    }

    if field.owner != record.kind or field.points_to is none { continue }
    if pointers.follow(ram, record, field) is :to(target) { records.add(target) }
  }

  spec referred = records
  for at, role in Role.all {
    invariant every other: Record {
      records.has(other)
        == (referred.has(other)
          or (is_credible(ram, other) and any node: Node {
            node.record == record and Int(node.role) < at and links_to(ram, node, other)
          }))
    }

    if record.node(role) is some(node) { add_linked(edit records, ram, node) }
  }
}

fn add_linked(edit records: Set<Record>, ram: Ram, node: Node) {
  claim has_grown(records, old records)
  claim every other: Record {
    records.has(other)
      == ((old records).has(other) or (is_credible(ram, other) and links_to(ram, node, other)))
  }

  if pointers.neighbor(ram, node, :next) is :to(target) { records.add(target.record) }
  if pointers.neighbor(ram, node, :prev) is :to(target) { records.add(target.record) }
  if not node.is_head() and pointers.home(ram, node) is :to(head) { records.add(head.record) }
}
