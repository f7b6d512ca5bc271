import ./autopsy
import ./test_support/firmware { Firmware, ram_start }

const imu = 0x2000_0048
const nav = 0x2000_0078
const led = 0x2000_00b0
const log = 0x2000_00e8
const poll = 0x2000_0120
const message = 0x2000_0150
const radio = 0x2000_0178
const current = 0x2000_0014

// Stores each pair's value at its address in a healthy image whose tick is 1000, and returns the
// contradictions, one on each line.
fn after_writing(writes: [(Int, Int)], overwritten: [(Int, Int)] = []) -> Text {
  var board = Firmware.new(1024)
  board.add_queue("imu")
  board.add_task("nav", :running, inbox: imu)
  board.add_task("led", :sleeping)
  board.add_task("log", :suspended)
  board.add_timer("poll", imu, 5)
  board.post(imu)
  board.add_queue("radio")
  board.add_task("link", :waiting, inbox: radio)
  for (address, value) in writes { board.set(address, value) }
  of_board(board.after_reset(overwritten))
}

fn of_board(ram: Ram) -> Text {
  findings = autopsy.examine(ram)
  contradictions(ram, findings.tasks, findings.graph, findings.lists).join("\n")
}

test after_writing {
  [], []                     => ""
  [(log + 28, 0)], []        => "log@200000e8.state is 0x00000000, which is no state"
  [(log + 28, 3)], []        => "log@200000e8.state is sleeping, but it's on kernel.suspended"
  [(nav + 28, 2)], []        => "nav@20000078.state is ready, but it is kernel.current"
  [(current, 0)], []         => "nav@20000078.state is running, but it isn't kernel.current"
  [(radio + 84, imu)], []    => "link@200001a8.inbox is imu@20000048, but it's waiting on radio@20000178"
  [(radio + 84, 0)], []      => "link@200001a8.inbox is 0, but it's waiting on radio@20000178"
  [(led + 40, 1000), (poll + 28, 1000), (log + 40, 5), (imu + 28, 1)], [] => ""
  [(led + 40, 999)], []      => "led@200000b0 was due 1 tick ago, and still hasn't been run"
  [(poll + 28, 990)], []     => "poll@20000120 was due 10 ticks ago, and still hasn't been run"
  [(message + 20, 1001)], [] => "message@20000150 was sent in the future, in 1 tick"
  [(imu + 28, 0)], []        => "imu@20000048 has 1 message, but its capacity is 0"
}

test "a stack may be full, but not past its limit" {
  expect after_writing([(nav + 44, 0x100), (nav + 48, 0x100)]) == ""
  expect after_writing([(nav + 44, 0x100), (nav + 48, 0xfc)])
    == "nav@20000078 overflowed its stack: its stack pointer 0x000000fc is below its limit 0x00000100"
}

test "the current task should be ready to run" {
  expect after_writing([(current, led), (nav + 28, 2)]) == """
    kernel.current is led@200000b0, but it's on kernel.sleeping
    led@200000b0.state is sleeping, but it is kernel.current
    """
}

test "a task isn't said to be waiting on a queue whose waiters don't have it" {
  task = radio + 48
  waiters = radio + 32
  expect after_writing([(task + 36, imu), (waiters, waiters), (waiters + 4, waiters)]) == ""
}

test "a task that's placed by its home alone is on that list" {
  head = ram_start + firmware.suspended
  expect after_writing([(log + 28, 3)], [head_at(head), (log + 4, log + 12)])
    == "log@200000e8.state is sleeping, but it's on kernel.suspended"
}

test "a task is always on a list" {
  head = ram_start + firmware.suspended
  expect after_writing([(head, head), (head + 4, head), (log + 4, 0), (log + 8, 0), (log + 12, 0)])
    == "log@200000e8 is on no list"
}

test "two tasks can't both be running" {
  var board = Firmware.new(512)
  for name in ["a", "b"] { board.add_task(name, :running) }
  expect of_board(board.after_reset([(ram_start, ram_start + 72)]))
    == "only one task can be running, but a@20000048 and b@20000080 say they are"
}

test "a missed wakeup is reported, even if only the count of messages survives" {
  var board = Firmware.new(512)
  board.add_task("nav", :waiting, inbox: board.add_queue("imu"))
  posted = board.post(imu)
  expect of_board(board.after_reset(each([], [(imu + 16, imu + 24), (posted, posted + 40)])))
    == "imu@20000048 has 1 message, but 1 task is still waiting for one"
}

// Returns the contradictions in a queue of messages of these ages. The tick has just wrapped
// around, and the regions are offsets from the first message, each of which takes 40 bytes.
fn with_ages(ages: [Int], overwritten: [(Int, Int)]) -> Text {
  var board = Firmware.new(1024, tick: 3)
  queue = board.add_queue("imu")
  first = board.next_free
  for age in ages { board.post(queue, age: age) }
  of_board(board.after_reset(overwritten.map(((start, end)) => (first + start, first + end))))
}

test with_ages {
  [9, 2, 2, 0], []       => ""
  [1 << 31, 0], []       => ""
  [2, 9], []             => "message@20000078 is ahead of message@200000a0, but was sent 7 ticks after it"
  [2, 9], [(-116, -112)] => "message@20000078 is ahead of message@200000a0, but was sent 7 ticks after it"
  [1, 5, 2], [(60, 64)]  => "message@20000078 is ahead of message@200000c8, but was sent 1 tick after it"
}

test "messages are oldest first across a gap, but pieces between gaps can be in any order" {
  gaps = [(4, 8), (44, 52), (84, 92), (128, 132)]
  expect with_ages([9, 4, 5, 1], gaps) == ""
  expect with_ages([4, 4, 5, 1], gaps)
    == "message@20000078 is ahead of message@200000c8, but was sent 1 tick after it"
  expect with_ages([9, 4, 5, 5], gaps)
    == "message@200000a0 is ahead of message@200000f0, but was sent 1 tick after it"
}

// A region over a record's link, and one over a list's head.
fn link_of(record: Int) -> (Int, Int) { (record + 4, record + 16) }

fn head_at(head: Int) -> (Int, Int) { (head, head + 12) }

test "a task whose link is lost still has to fit on the list that goes with its state" {
  var board = Firmware.new(512)
  task = board.add_task("nav", :sleeping)
  board.unlink(task + 4)
  head = ram_start + firmware.sleeping
  expect of_board(board.after_reset([link_of(task), head_at(head)])) == ""

  // The list is complete without it, or else its count is 0.
  expect of_board(board.after_reset([link_of(task), (head, head + each(0, 8))]))
    == "nav@20000048 belongs on kernel.sleeping, but no gap there has room for it"
}

test "the current task belongs on the ready list, and a task with no state on one or another" {
  var board = Firmware.new(512)
  task = board.add_task("nav", :running)
  board.unlink(task + 4)
  lost = [(task, task + 32)]
  expect of_board(board.after_reset(lost))
    == "task@20000048 belongs on kernel.ready, but no gap there has room for it"
  board.set(current, 0)
  expect of_board(board.after_reset(lost))
    == "task@20000048 belongs on kernel.ready or kernel.sleeping or kernel.suspended, but no gap there has room for it"

  // With its inbox lost too, it could have been waiting on a queue that left no trace.
  expect of_board(board.after_reset([(task, task + 40)])) == ""
}

test "tasks that aren't placed share the room that a count leaves" {
  var board = Firmware.new(512)
  head = ram_start + firmware.ready
  lost = ["a", "b"].map(name => link_of(board.add_task(name, :ready))) + [(head, head + 8)]
  expect of_board(board.after_reset(lost)) == ""
  board.set(head + 8, 1)
  expect of_board(board.after_reset(lost))
    == "b@20000080 belongs on kernel.ready, but no gap there has room for it"
}

test "a waiting task that isn't placed needs an inbox, with no message in it" {
  var board = Firmware.new(512)
  task = board.add_task("nav", :waiting, inbox: board.add_queue("imu"))
  lost = [link_of(task), head_at(imu + 32)]
  board.post(imu)
  expect of_board(board.after_reset(lost))
    == "imu@20000048 has 1 message, but 1 task is still waiting for one"
  board.set(task + 36, 0)
  expect of_board(board.after_reset(lost)) == "nav@20000078 is waiting, but its inbox is 0"
}

// Regions that leave only the pointers between two records.
fn only_joined(first: Int, second: Int) -> List<(Int, Int)> {
  [(first + 8, first + 16), (second + 4, second + 8), (second + 12, second + 16)]
}

test "tasks that are linked to each other can't belong on different lists" {
  var board = Firmware.new(512)
  queue = board.add_queue("imu")
  other = board.add_queue("radio")
  a = board.add_task("a", :waiting, inbox: queue)
  b = board.add_task("b", :waiting, inbox: queue)
  lost = only_joined(a, b) + [head_at(queue + 32)]
  expect of_board(board.after_reset(lost)) == ""
  (word, value) = each((28, 5), (36, other))
  board.set(b + word, value)
  expect of_board(board.after_reset(lost))
    == "a@200000a8 is in a chain of 2 whose states and inboxes don't suit any one list"
}

test "timers that are linked to each other are armed, even if they aren't placed" {
  var board = Firmware.new(512)
  a = board.add_timer("a", 0, 5)
  lost = only_joined(a, board.add_timer("b", 0, 5))
  head = ram_start + firmware.timers
  expect of_board(board.after_reset(lost + [head_at(head)])) == ""
  for at in [0, 4] { board.set(head + at, head) }
  expect of_board(board.after_reset(lost))
    == "the chain of 2 from a@20000048 belongs on kernel.timers, but no gap there has room for it"
  board.set(a + 28, 500)
  expect of_board(board.after_reset(lost + [head_at(head)]))
    == "a@20000048 was due 500 ticks ago, and still hasn't been run"
}

test "a message that isn't placed can't have been sent in the future" {
  var board = Firmware.new(512)
  posted = board.post(board.add_queue("imu"), age: -50)
  expect of_board(board.after_reset([(imu, posted + 16)]))
    == "message@20000078 was sent in the future, in 50 ticks"
}

// These are the ages that the report shows, and a negative one is in the future.
test "two messages are compared by the times shown, unless those are over 2^31 apart" {
  ages = [0, 1, 5, (1 << 31) - 1, 1 << 31, -1, -5, 5 - (1 << 31), 1 - (1 << 31)]
  (first, second) = (each(ages), each(ages))
  if (first - second).abs() > 1 << 31 { return }
  span = (second - first).with_noun("tick", "ticks")
  expect with_ages([first, second], []).lines().filter(line => line.contains(" is ahead of "))
    == if first < second {
      ["message@20000078 is ahead of message@200000a0, but was sent {span} after it"]
    } else {
      []
    }
}
