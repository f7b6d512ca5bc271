// Lists the records that the image gives evidence of.
import ./layout { Record }
import ./ram { Ram }
import ./scan

pub type NoRecords {}

pub NoRecords is Shown {
  fn text(self) -> Text {
    "none of the kernel's records survives: check --base and --overwritten"
  }
}

// Returns each record once, in order of address.
pub fn find_records(ram: Ram) -> List<Record> fails NoRecords {
  sealed = scan.sealed_records(ram)
  if sealed.is_empty() { fail NoRecords {} }

  var records = Set<Record>()
  records.add(Record { kind: :kernel, address: ram.extent.start })
  records.extend(sealed)
  var sorted = records.into_list()
  sorted.sort_by_int(record => record.address)
  sorted
}
