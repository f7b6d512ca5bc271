import ./autopsy
import ./firmware { Firmware, ram_start }

const imu = 0x2000_0048
const nav = 0x2000_0078
const led = 0x2000_00b0
const log = 0x2000_00e8
const poll = 0x2000_0120
const message = 0x2000_0150
const radio = 0x2000_0178
const current = 0x2000_0014

// Stores each pair's value at its address in a healthy image whose tick is 1000, and returns the
// contradictions, one on each line.
fn after_writing(writes: [(Int, Int)], overwritten: [(Int, Int)] = []) -> Text {
  var board = Firmware.new(1024)
  board.add_queue("imu")
  board.add_task("nav", :running, inbox: imu)
  board.add_task("led", :sleeping)
  board.add_task("log", :suspended)
  board.add_timer("poll", imu, 5)
  board.post(imu)
  board.add_queue("radio")
  board.add_task("link", :waiting, inbox: radio)
  for (address, value) in writes { board.set(address, value) }
  of_board(board.after_reset(overwritten))
}

fn of_board(ram: Ram) -> Text {
  findings = autopsy.examine(ram)
  contradictions(ram, findings.tasks, findings.graph, findings.lists).join("\n")
}

test after_writing {
  [], []                     => ""
  [(log + 28, 0)], []        => "log@200000e8.state is 0x00000000, which is no state"
  [(log + 28, 3)], []        => "log@200000e8.state is sleeping, but it's on kernel.suspended"
  [(nav + 28, 2)], []        => "nav@20000078.state is ready, but it is kernel.current"
  [(current, 0)], []         => "nav@20000078.state is running, but it isn't kernel.current"
  [(radio + 84, imu)], []    => "link@200001a8.inbox is imu@20000048, but it's waiting on radio@20000178"
  [(radio + 84, 0)], []      => "link@200001a8.inbox is 0, but it's waiting on radio@20000178"
  [(led + 40, 1000), (poll + 28, 1000), (log + 40, 5), (imu + 28, 1)], [] => ""
  [(led + 40, 999)], []      => "led@200000b0 was due 1 tick ago, and still hasn't been run"
  [(poll + 28, 990)], []     => "poll@20000120 was due 10 ticks ago, and still hasn't been run"
  [(message + 20, 1001)], [] => "message@20000150 was sent in the future, in 1 tick"
  [(imu + 28, 0)], []        => "imu@20000048 has 1 message, but its capacity is 0"
}

test "a stack may be full, but not past its limit" {
  expect after_writing([(nav + 44, 0x100), (nav + 48, 0x100)]) == ""
  expect after_writing([(nav + 44, 0x100), (nav + 48, 0xfc)])
    == "nav@20000078 overflowed its stack: its stack pointer 0x000000fc is below its limit 0x00000100"
}

test "the current task should be ready to run" {
  expect after_writing([(current, led), (nav + 28, 2)]) == """
    kernel.current is led@200000b0, but it's on kernel.sleeping
    led@200000b0.state is sleeping, but it is kernel.current
    """
}

test "a task is always on a list" {
  head = ram_start + firmware.suspended
  expect after_writing([(head, head), (head + 4, head), (log + 4, 0), (log + 8, 0), (log + 12, 0)])
    == "log@200000e8 is on no list"
}

test "two tasks can't both be running" {
  var board = Firmware.new(512)
  for name in ["a", "b"] { board.add_task(name, :running) }
  expect of_board(board.after_reset([(ram_start, ram_start + 72)]))
    == "only one task can be running, but a@20000048 and b@20000080 say they are"
}

test "a missed wakeup is reported, even if only the count of messages survives" {
  var board = Firmware.new(512)
  board.add_task("nav", :waiting, inbox: board.add_queue("imu"))
  posted = board.post(imu)
  expect of_board(board.after_reset(each([], [(imu + 16, imu + 24), (posted, posted + 40)])))
    == "imu@20000048 has 1 message, but 1 task is still waiting for one"
}

// Returns the contradictions in a queue of messages of these ages. The tick has just wrapped
// around, and the regions are offsets from the first message, each of which takes 40 bytes.
fn with_ages(ages: [Int], overwritten: [(Int, Int)]) -> Text {
  var board = Firmware.new(1024, tick: 3)
  queue = board.add_queue("imu")
  first = board.next_free
  for age in ages { board.post(queue, age: age) }
  of_board(board.after_reset(overwritten.map(((start, end)) => (first + start, first + end))))
}

test with_ages {
  [9, 2, 2, 0], []       => ""
  [1 << 31, 0], []       => ""
  [2, 9], []             => "message@20000078 is ahead of message@200000a0, but was sent 7 ticks after it"
  [2, 9], [(-116, -112)] => "message@20000078 is ahead of message@200000a0, but was sent 7 ticks after it"
  [1, 5, 2], [(60, 64)]  => "message@20000078 is ahead of message@200000c8, but was sent 1 tick after it"
}

test "messages are oldest first across a gap, but pieces between gaps can be in any order" {
  gaps = [(4, 8), (44, 52), (84, 92), (128, 132)]
  expect with_ages([9, 4, 5, 1], gaps) == ""
  expect with_ages([4, 4, 5, 1], gaps)
    == "message@20000078 is ahead of message@200000c8, but was sent 1 tick after it"
  expect with_ages([9, 4, 5, 5], gaps)
    == "message@200000a0 is ahead of message@200000f0, but was sent 1 tick after it"
}
