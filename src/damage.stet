// Finds the stretches that are damaged, what they hit, and the tasks whose stacks may have done it.
import ./layout { Kind, Record, SealWord }
import ./pointers { PointerWord }
import ./ram { Ram, Region }
import ./regions { are_sorted, between }
import ./stack_limits { has_limit }
import ./stretches { is_limit, is_stretch }
import ./survey { accounts_for_seals }

// A damaged stretch. Its suspects are the unbroken tasks whose stack limit is its end.
pub data Damage { stretch: Region, suspects: List<Record> }

// An unbroken task and its stack limit. It's a suspect if a damaged stretch ends there.
data Candidate { task: Record, limit: Int }

// Whether one of a record's seals starts at this address, and survives and is wrong.
spec fn is_broken_seal(ram: Ram, record: Record, address: Int) -> Bool {
  (address == record.address or address == record.address + record.kind.size - 4)
    and ram.word(address) is some(word)
    and word ^ u32.wrap(address) != record.kind.tag
}

spec fn is_misled(ram: Ram, records: [Record], word: PointerWord) -> Bool {
  records.has(word.record)
    and not word.record.has_broken_seal(ram)
    and word.is_in(ram)
    and not word.is_believed
}

// Whether a record's opening seal is intact, though the record wasn't found.
spec fn has_stray_opening(ram: Ram, records: [Record], record: Record) -> Bool {
  SealWord { record, address: record.address }.is_intact(ram) and not records.has(record)
}

// Whether a region has a byte of a broken seal, or has the start of a stray opening seal and ends
// at a stack limit, or is where two misled pointers lead.
pub spec fn is_damaged(ram: Ram, records: [Record], region: Region) -> Bool {
  (any seal in region.start - 3..region.end {
    any record in records { is_broken_seal(ram, record, seal) }
  })
    or (is_limit(ram, records, region.end) and any record: Record {
      has_stray_opening(ram, records, record) and region.has(record.address)
    })
    or any one: PointerWord, other: PointerWord {
      (one.record != other.record or one.address != other.address)
        and is_misled(ram, records, one)
        and is_misled(ram, records, other)
        and region.has(one.value)
        and region.has(other.value)
    }
}

spec fn are_in_order(found: [Damage]) -> Bool {
  every later in 0..found.size {
    every earlier in 0..later { found[earlier].stretch.end <= found[later].stretch.start }
  }
}

spec fn Damage.has_its_suspects(self, ram: Ram, records: [Record]) -> Bool {
  every task: Record {
    @suspects.has(task) == (records.has(task) and has_limit(ram, task, @stretch.end))
  }
}

// Whether these are just the damaged stretches, in order, each with just its own suspects.
pub spec fn is_all_damage(ram: Ram, records: [Record], found: [Damage]) -> Bool {
  opaque

  are_in_order(found)
    and (every damage in found { damage.has_its_suspects(ram, records) })
    and every region: Region {
      (any damage in found { damage.stretch == region })
        == (is_stretch(ram, records, region) and is_damaged(ram, records, region))
    }
}

// `records` has to be in order of address. The stretches are too, and so are the suspects of each.
pub fn find(ram: Ram, records: [Record], strays: [SealWord]) -> List<Damage> {
  proved require every record in records { record.is_well_placed(ram) }
  proved require accounts_for_seals(records, strays, ram)
  proved require every seal in strays { seal.record.has_broken_seal(ram) }
  claim never panics
  claim is_all_damage(ram, records, result)
  claim every damage in result {
    ram.extent.start <= damage.stretch.start and damage.stretch.end <= ram.extent.end
  }

  // Missing evidence is never damage, so it takes a surviving word that's wrong.
  claim result.is_empty()
    or (any record in records { record.has_broken_seal(ram) })
    or (any seal in strays { seal.record.has_broken_seal(ram) })
    or any word: PointerWord {
      records.has(word.record) and word.is_in(ram) and not word.is_believed
    }

  proof pointers.each_word_is_read_one_way(ram)
  seals = broken_seals(ram, records)
  misled = misled_pointers(ram, records)
  candidates = candidates_among(ram, records)
  all = stretches.of(ram, records)
  var found = List<Damage>()
  for at, stretch in all {
    invariant every damage in found {
      all[..at].has(damage.stretch)
        and is_damaged(ram, records, damage.stretch)
        and damage.has_its_suspects(ram, records)
    }

    invariant every done in all[..at] {
      if is_damaged(ram, records, done) {
        any damage in found { damage.stretch == done }
      }
    }

    suspects = tasks_above(stretch, candidates)
    prove suspects.is_empty() != is_limit(ram, records, stretch.end) by {
      prove if not suspects.is_empty() {
        has_limit(ram, suspects[0], stretch.end) and records.has(suspects[0])
      }
    }

    prove has_opening_seal(stretch, strays) == any record: Record {
      has_stray_opening(ram, records, record) and stretch.has(record.address)
    }

    is_hit = has_seal_byte(stretch, seals)
      or (not suspects.is_empty() and has_opening_seal(stretch, strays))
      or has_two_targets(stretch, misled)
    prove is_hit == is_damaged(ram, records, stretch)
    if is_hit { found.push(Damage { stretch, suspects }) }
  }

  found
}

// Returns those that have a byte in a stretch. No record is larger than the kernel's.
pub fn records_hit(stretch: Region, records: [Record]) -> List<Record> {
  proved require survey.are_by_address(records)
  claim every record: Record {
    result.has(record)
      == (records.has(record) and record.address < stretch.end and stretch.start < record.end())
  }

  between(records, stretch.start - Kind.kernel.size, stretch.end, record => record.address)
    .filter(record => record.end() > stretch.start)
}

// Whether some task has no surviving stack limit, and so could be behind any damage. Like the hits,
// this goes by the records that are found once the damage is treated as overwritten.
pub fn has_lost_limit(ram: Ram, records: [Record]) -> Bool {
  records.any(record => record.kind is :task and record.get(ram, :stack_limit) is none)
}

// Returns their addresses, in order.
fn broken_seals(ram: Ram, records: [Record]) -> List<Int> {
  claim are_sorted(result, address => address)
  claim every seal: Int {
    result.has(seal) == any record in records { is_broken_seal(ram, record, seal) }
  }

  var seals = List<Int>()
  for at, record in records {
    invariant every seal: Int {
      seals.has(seal) == any done in records[..at] { is_broken_seal(ram, done, seal) }
    }

    if record.opening_seal(ram) is :broken { seals.push(record.address) }
    if record.closing_seal(ram) is :broken { seals.push(record.end() - 4) }
  }

  seals.sort_by_int(address => address)
  seals
}

// A stack limit can split a seal, so one that starts just below the stretch counts too.
fn has_seal_byte(stretch: Region, seals: [Int]) -> Bool {
  proved require are_sorted(seals, address => address)
  claim result == any seal in seals { stretch.start - 3 <= seal < stretch.end }

  not between(seals, stretch.start - 3, stretch.end, address => address).is_empty()
}

// A stack grows down, so the record that it stops in keeps its opening seal and loses the other.
fn has_opening_seal(stretch: Region, strays: [SealWord]) -> Bool {
  proved require are_sorted(strays, seal => seal.address)
  claim result == any seal in strays {
    seal.address == seal.record.address and stretch.has(seal.address)
  }

  between(strays, stretch.start, stretch.end, seal => seal.address)
    .any(seal => seal.address == seal.record.address)
}

// Returns the unbroken records' pointers that aren't believed, in order of the address they hold.
fn misled_pointers(ram: Ram, records: [Record]) -> List<PointerWord> {
  claim are_sorted(result, word => word.value)
  claim every word: PointerWord { result.has(word) == is_misled(ram, records, word) }
  claim every word in result { result.count_of(word) == 1 }

  var misled = Set<PointerWord>()
  for at, record in records {
    invariant every word: PointerWord { misled.has(word) == is_misled(ram, records[..at], word) }

    if not record.is_unbroken(ram) { continue }
    words = pointers.words_of(ram, record)
    for number, word in words {
      invariant every other: PointerWord {
        misled.has(other)
          == (is_misled(ram, records[..at], other)
            or (words[..number].has(other) and not other.is_believed))
      }

      if not word.is_believed { misled.add(word) }
    }
  }

  var sorted = misled.into_list()
  sorted.sort_by_int(word => word.value)
  sorted
}

fn has_two_targets(stretch: Region, misled: [PointerWord]) -> Bool {
  proved require are_sorted(misled, word => word.value)
  proved require every word in misled { misled.count_of(word) == 1 }
  claim result == any one in misled {
    any other in misled {
      one != other and stretch.has(one.value) and stretch.has(other.value)
    }
  }

  between(misled, stretch.start, stretch.end, word => word.value).size >= 2
}

// They're in order of limit, and any that share one stay in the records' order.
fn candidates_among(ram: Ram, records: [Record]) -> List<Candidate> {
  claim are_sorted(result, candidate => candidate.limit)
  claim every candidate: Candidate {
    result.has(candidate)
      == (records.has(candidate.task) and has_limit(ram, candidate.task, candidate.limit))
  }

  var candidates = records.filter_map(task => Candidate {
    task,
    limit: try stack_limits.unless_either_seal_broken(ram, task),
  })

  candidates.sort_by_int(candidate => candidate.limit)
  candidates
}

fn tasks_above(stretch: Region, candidates: [Candidate]) -> List<Record> {
  proved require are_sorted(candidates, candidate => candidate.limit)
  claim every task: Record {
    result.has(task) == candidates.has(Candidate { task, limit: stretch.end })
  }

  between(candidates, stretch.end, stretch.end + 1, candidate => candidate.limit)
    .map(candidate => candidate.task)
}
