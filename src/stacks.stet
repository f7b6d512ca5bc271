// Works out how close each stack came to its limit, from the paint that's left in it.
import ./layout { Record }
import ./ram { Address, Ram, Region, hex }

// The paint that's left, from a stack's limit upward. There's `at_least` that much if the next byte
// is overwritten or outside the image.
pub type Unused = exactly(Region) | at_least(Region) | unknown

pub data Stack { task: Record, unused: Unused }

pub fn measure(ram: Ram, tasks: [Record], paint: u8) -> List<Stack> {
  proved require every task in tasks { task.kind is :task }

  ends = paint_ends(ram, tasks.filter_map(task => usable_limit(ram, task)), paint)
  tasks.map(task => {
    limit = usable_limit(ram, task) else return Stack { task, unused: :unknown }
    painted = Region { start: limit, end: ends[limit] }
    is_exact = ram.survives(painted.end, 1)
    Stack { task, unused: if is_exact { :exactly(painted) } else { :at_least(painted) } }
  })
}

// Returns a task's stack limit, unless that's lost or 0, or the byte there is lost.
fn usable_limit(ram: Ram, task: Record) -> Address? {
  limit = try task.get(ram, :stack_limit)
  if limit != 0 and ram.survives(limit, 1) { Int(limit) } else { none }
}

// Returns where the paint ends above each limit. Any number of limits can lie in one long run of
// paint, so they're taken in order, and each run is read only once.
fn paint_ends(ram: Ram, take limits: List<Address>, paint: u8) -> Map<Address, Address> {
  limits.sort_by_int(limit => limit)
  var ends = Map<Address, Address>(), end: Address = 0
  for limit in limits {
    if limit >= end { end = ram.end_of_run(limit, paint) }
    ends[limit] = end
  }

  ends
}

pub fn contradictions(ram: Ram, stacks: [Stack]) -> List<Text> {
  var out = List<Text>()
  for stack in stacks {
    if stack.unused is :exactly(painted) and painted.size() == 0 {
      out.push("{stack.task.label(ram)} has no paint left at its stack limit {hex(painted.start)}")
    }
  }

  out
}
