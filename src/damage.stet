// Finds the stretches that are damaged, and the tasks whose stacks may have done it.
import ./layout { Record }
import ./pointers { PointerWord }
import ./ram { Ram, Region }
import ./regions { between }
import ./stretches { is_unbroken, trusted_limit }

// A damaged stretch. Its suspects are the unbroken tasks whose stack limit is its end.
pub data Damage { stretch: Region, suspects: List<Record> }

data Stack { task: Record, limit: Int }

// `records` has to be in order of address. The stretches are too, and so are the suspects of each.
pub fn find(ram: Ram, records: [Record]) -> List<Damage> {
  seals = broken_seals(ram, records)
  misled = misled_pointers(ram, records)
  stacks = trusted_stacks(ram, records)
  stretches.of(ram, records)
    .filter(stretch => has_seal_byte(stretch, seals) or has_two_targets(stretch, misled))
    .map(stretch => Damage { stretch, suspects: tasks_above(stretch, stacks) })
}

// Returns their addresses, in order.
fn broken_seals(ram: Ram, records: [Record]) -> List<Int> {
  var seals = List<Int>()
  for record in records {
    if record.opening_seal(ram) is :broken { seals.push(record.address) }
    if record.closing_seal(ram) is :broken { seals.push(record.end() - 4) }
  }

  seals.sort_by_int(address => address)
  seals
}

// A stack limit can split a seal, so one that starts just below the stretch counts too.
fn has_seal_byte(stretch: Region, seals: [Int]) -> Bool {
  not between(seals, stretch.start - 3, stretch.end, address => address).is_empty()
}

// Returns the unbroken records' pointers that aren't believed, in order of the address they hold.
fn misled_pointers(ram: Ram, records: [Record]) -> List<PointerWord> {
  var misled = Set<PointerWord>()
  for record in records {
    if not is_unbroken(ram, record) { continue }
    for word in pointers.words_of(ram, record) {
      if not word.is_believed { misled.add(word) }
    }
  }

  var sorted = misled.into_list()
  sorted.sort_by_int(word => word.value)
  sorted
}

fn has_two_targets(stretch: Region, misled: [PointerWord]) -> Bool {
  between(misled, stretch.start, stretch.end, word => word.value).size >= 2
}

// They're in order of limit, and any that share one stay in the records' order.
fn trusted_stacks(ram: Ram, records: [Record]) -> List<Stack> {
  var stacks = records.filter_map(task => Stack { task, limit: try trusted_limit(ram, task) })
  stacks.sort_by_int(stack => stack.limit)
  stacks
}

fn tasks_above(stretch: Region, stacks: [Stack]) -> List<Record> {
  between(stacks, stretch.end, stretch.end + 1, stack => stack.limit).map(stack => stack.task)
}
