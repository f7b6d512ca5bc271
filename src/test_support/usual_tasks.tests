// The kernel that most tests of the command start from. Its tasks are far apart, to leave room
// between them for stacks, other records and damage.
import ./firmware { Firmware, TaskState, ram_start }

pub const nav_task = ram_start + 0x130
pub const gps_task = ram_start + 0x230
pub const log_task = ram_start + 0x330
pub const imu_task = ram_start + 0x430

// A stack limit is given by how far into RAM it is.
table UsualTask | address: Int | priority: Int | stack_limit: Int {
  nav           | nav_task     | 7             | 0x400
  gps           | gps_task     | 5             | 0x440
  log           | log_task     | 1             | 0x500
  imu           | imu_task     | 9             | 0x580
}

// Returns a healthy kernel with one of the usual tasks for each state, starting with nav.
pub fn with_tasks(size: Size, states: [TaskState]) -> Firmware {
  var board = Firmware.new(size, tick: 10_000)
  for at, state in states {
    task = UsualTask.all[at]
    board.next_free = task.address
    board.add_task(task.name, state, priority: task.priority)
    set_stack(edit board, task.address, task.stack_limit)
  }

  board
}

pub fn set_stack(edit board: Firmware, task: Int, limit: Int) {
  board.set(task + 44, ram_start + limit)
  board.set(task + 48, ram_start + limit + 32)
}

// Regions that startup code might overwrite. Each pair is a start and an end.
pub const kernel_record = (ram_start, ram_start + 72)

pub const kernel_seals: List<(Int, Int)> = [
  (ram_start, ram_start + 4),
  (ram_start + 68, ram_start + 72),
]
