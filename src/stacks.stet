// Works out how close each stack came to its limit, from the paint that's left in it.
import ./layout { Record }
import ./ram { Address, Ram, Region, hex, overwriting_only_hides }
import ./stack_limits

// The paint that's left, from a stack's limit upward. There's `at_least` that much if the next byte
// is overwritten or outside the image.
pub type Unused = exactly(Region) | at_least(Region) | unknown

pub data Stack { task: Record, unused: Unused }

// Whether the paint is counted from the task's limit, up to the first byte that's lost or isn't it.
// A task whose closing seal is broken has no count.
pub spec fn Stack.is_measured(self, ram: Ram, paint: u8) -> Bool {
  if @task.has_broken_closing_seal(ram) { return @unused is :unknown }
  limit = ram.word(@task.address + 44) else return @unused is :unknown
  if limit == 0 or ram.byte(limit) is none { return @unused is :unknown }
  match @unused {
    :exactly(painted) => painted.start == limit
      and ram.is_run(limit, painted.end, paint)
      and ram.byte(painted.end) is some(next)
      and next != paint
    :at_least(painted) => painted.start == limit
      and ram.is_run(limit, painted.end, paint)
      and ram.byte(painted.end) is none
    :unknown => false
  }
}

// Overwriting never changes an exact count, or makes a lower bound too high. So it never makes a
// stack seem to have no paint left. That leaves out overwriting a broken closing seal.
pub proof fn overwriting_never_misleads(
  earlier: Ram,
  later: Ram,
  more: [Region],
  paint: u8,
  before: Stack,
  after: Stack,
) {
  require later.is_overwriting_of(earlier, more) and before.task == after.task
  require before.is_measured(earlier, paint) and after.is_measured(later, paint)
  require if before.task.has_broken_closing_seal(earlier) {
    after.task.has_broken_closing_seal(later)
  }

  claim if after.unused is :exactly(_) { after.unused == before.unused }
  claim if after.unused is :at_least(least) {
    before.unused is :exactly(painted) | :at_least(painted) and 0 < least.size() <= painted.size()
  }

  overwriting_only_hides(earlier, later, more)
}

pub fn measure(ram: Ram, tasks: [Record], paint: u8) -> List<Stack> {
  proved require every task in tasks { task.kind is :task }
  claim never panics
  claim result.map(stack => stack.task) == tasks
  claim every stack in result { stack.is_measured(ram, paint) }

  limits = tasks.filter_map(task => stack_limits.unless_uncountable(ram, task))
  ends = paint_ends(ram, limits, paint)
  tasks.map(task => {
    limit = stack_limits.unless_uncountable(ram, task) else return Stack { task, unused: :unknown }
    painted = Region { start: limit, end: ends[limit] }
    is_exact = ram.survives(painted.end, 1)
    Stack { task, unused: if is_exact { :exactly(painted) } else { :at_least(painted) } }
  })
}

spec fn is_paint_end(ram: Ram, limit: Int, end: Int, paint: u8) -> Bool {
  limit <= end and ram.is_run(limit, end, paint) and ram.byte(end) != paint
}

// Returns where the paint ends above each limit. Any number of limits can lie in one long run of
// paint, so they're taken in order, and each run is read only once.
fn paint_ends(ram: Ram, take limits: List<Address>, paint: u8) -> Map<Address, Address> {
  claim every limit in old limits {
    result.get(limit) is some(end) and is_paint_end(ram, limit, end, paint)
  }

  limits.sort_by_int(limit => limit)
  var ends = Map<Address, Address>(), end: Address = 0
  for at, limit in limits {
    invariant if at == 0 { end == 0 } else { is_paint_end(ram, limits[at - 1], end, paint) }
    invariant every done in limits[..at] { ends.has(done) }
    invariant every done, its_end in ends { is_paint_end(ram, done, its_end, paint) }

    if limit >= end { end = ram.end_of_run(limit, paint) }
    ends[limit] = end
  }

  ends
}

// Returns what to say of a stack that has no paint left.
pub fn contradiction(ram: Ram, stack: Stack) -> Text? {
  // It takes a surviving limit, a surviving byte there that isn't the paint, and a closing seal
  // that isn't broken.
  claim every paint: u8 {
    if stack.is_measured(ram, paint) {
      if ram.word(stack.task.address + 44) is some(limit)
          and limit != 0
          and ram.byte(limit) is some(byte)
          and byte != paint
          and not stack.task.has_broken_closing_seal(ram) {
        result == "{stack.task.label(ram)} has no paint left at its stack limit {hex(limit)}"
      } else {
        result is none
      }
    }
  }

  :exactly(painted) = stack.unused else return none
  if painted.size() > 0 { return none }
  "{stack.task.label(ram)} has no paint left at its stack limit {hex(painted.start)}"
}
