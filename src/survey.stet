// Lists the records that the image gives evidence of.
import ./layout { Field, Record, Side }
import ./pointers
import ./ram { Ram }
import ./scan

pub type NoRecords {}

pub NoRecords is Shown {
  fn text(self) -> Text {
    "none of the kernel's records survives: check --base and --overwritten"
  }
}

// Returns each record once, in order of address. That includes those whose seals were both
// overwritten, if a surviving pointer leads to them.
pub fn find_records(ram: Ram) -> List<Record> fails NoRecords {
  claim if succeeds {
    every record in result { result.count(other => other == record) == 1 }
  }

  sealed = scan.sealed_records(ram)
  if sealed.is_empty() { fail NoRecords {} }

  var records = Set<Record>()
  records.add(layout.kernel(ram))
  records.extend(sealed)

  // The middle of a record that's found this way may survive too, so its own pointers are followed.
  var visited = 0
  while visited < records.size {
    record = copy records.key_at(visited)
    add_targets(edit records, ram, record)
    visited += 1
  }

  var sorted = records.into_list()
  sorted.sort_by_int(record => record.address)
  sorted
}

fn add_targets(edit records: Set<Record>, ram: Ram, record: Record) {
  for field in Field.all {
    if field.owner != record.kind or field.points_to is none { continue }
    if pointers.follow(ram, record, field) is :to(target) { records.add(target) }
  }

  layout.each_node(record, node => {
    for side in Side.all {
      if pointers.neighbor(ram, node, side) is :to(target) { records.add(target.record) }
    }

    if not node.is_head() and pointers.home(ram, node) is :to(head) { records.add(head.record) }
  })
}
