import ./test_support/firmware { Firmware, ram_start }
import ./test_support/reading

fn report_on(ram: Ram) -> Text { write(ram, ram.overwritten, autopsy.examine(ram)) }

// Returns the lines under a title, without their first indent.
fn section(ram: Ram, title: Str) -> Text {
  reading.section(report_on(ram), title).lines().map(line => line.trim_prefix("  ")).join("\n")
}

test "each repair names the surviving link that supports it, and where that is" {
  var board = Firmware.new(512)
  board.add_task("nav", :ready)
  lost = board.add_task("gyro", :ready)
  expect section(board.after_reset(), "Repaired links") == "none"
  expect section(board.after_reset([(lost, lost + 56)]), "Repaired links") == """
    task@20000080.next -> kernel.ready, supported by kernel.ready.prev at 0x2000000c
    task@20000080.prev -> nav@20000048, supported by nav@20000048.next at 0x2000004c
    """
}

// Returns a board with a ready task for each letter, and the tasks' addresses.
fn with_ready_tasks(letters: Str) -> (Firmware, List<Int>) {
  var board = Firmware.new(1024)
  tasks = letters.bytes.map(letter => board.add_task([letter], :ready))
  (board, tasks)
}

fn ready_list(ram: Ram) -> Text { section(ram, "Task lists").cut_text("\nkernel.sleeping").0 }

test "a list closes again over a lost task and a lost head" {
  (board, tasks) = with_ready_tasks("abc")
  expect ready_list(board.after_reset([(ram_start, tasks[0]), (tasks[1], tasks[2])])) == """
    kernel.ready: 3, complete [next repaired] [prev repaired]
      a@20000048
      task@20000080 [next repaired] [prev repaired]
      c@200000b8
    """
}

test "pieces between gaps are placed by their homes, and no link is made up" {
  (board, tasks) = with_ready_tasks("abcdefghi")
  ram = board.after_reset([(tasks[0], tasks[2]), (tasks[3], tasks[6]), (tasks[7], tasks[8] + 56)])
  expect ready_list(ram) == """
    kernel.ready: 8 of 9 found, with 2 pieces in unknown order
      task@20000048 [prev repaired]
      (gap)
      task@20000080 [next repaired]
      c@200000b8
      task@200000f0 [prev repaired]
      (gap)
      task@20000160 [next repaired]
      g@20000198
      task@200001d0 [prev repaired]
      (gap)
      task@20000208 [next repaired]
    """
}

test "a loop that's cut off from a complete list is shown once, apart from it" {
  var (board, tasks) = with_ready_tasks("ab")
  for at in [0, 4] {
    board.set(ram_start + firmware.ready + at, ram_start + firmware.ready)
    board.set(tasks[0] + 4 + at, tasks[1] + 4)
    board.set(tasks[1] + 4 + at, tasks[0] + 4)
  }

  expect ready_list(board.after_reset()) == "kernel.ready: empty"
  expect section(board.after_reset(), "Not placed on any list") == """
    2 linked tasks
      a@20000048
      b@20000080
      (loops back)
    """
}

test "a floating piece goes where most of its homes say, and nowhere on a tie" {
  var (board, tasks) = with_ready_tasks("abcdefg")
  lost = [(ram_start, tasks[2]), (tasks[5], tasks[6] + 56)]
  board.set(tasks[2] + 12, ram_start + firmware.sleeping)
  expect ready_list(board.after_reset(lost)).starts_with("kernel.ready: 5 found, count lost\n")
  tied = board.after_reset(lost + [(tasks[3] + 12, tasks[3] + 16)])
  expect ready_list(tied) == "kernel.ready: 0 found, count lost\n  (gap)"
  expect section(tied, "Not placed on any list").starts_with("5 linked tasks\n")
}

test "pending messages are shown oldest first, with what survives of each" {
  var board = Firmware.new(1024)
  queue = board.add_queue("imu", capacity: 4)
  gyro = board.add_task("gyro", :ready)
  board.post(queue, gyro, code: 7, value: 300, age: 12)
  board.add_free_message()
  cut = board.post(queue, code: 8, age: 1)
  lost = board.post(queue)
  expect section(board.after_reset([(cut + 28, lost + 40)]), "Pending messages") == """
    imu@20000048.messages: 3, complete, capacity 4
      message@200000b0: code 7, value 300, from gyro@20000078, sent 12 ticks ago
      message@20000100: code 8, value ?, from a timer or interrupt, sent 1 tick ago
      message@20000128: lost [next repaired] [prev repaired]
    """
  expect section(board.after_reset(), "Not placed on any list") == "none"
}

test "timers are timed across the tick's wraparound, or by tick if the kernel's is lost" {
  var board = Firmware.new(1024, tick: 0xffff_fffe)
  queue = board.add_queue("imu")
  board.add_timer("poll", queue, 5, period: 20)
  board.add_timer("off", queue, none)
  board.add_timer("kick", 0, 0)
  expect section(board.after_reset(), "Timers") == """
    kernel.timers: 2, complete
      poll@20000078: due in 5 ticks, period 20, posts to imu@20000048
      kick@200000d8: due this tick, once, posts to nothing
    stopped: off@200000a8
    """
  expect section(board.after_reset([(ram_start, ram_start + 8)]), "Timers")
    .contains("due at tick 3,")
}

test "each task has a row, with its state, the evidence for it and its pending messages" {
  var board = Firmware.new(1024)
  imu = board.add_queue("imu")
  radio = board.add_queue("radio")
  board.add_task("nav", :running, priority: 7, inbox: imu)
  board.add_task("led", :sleeping)
  cut = board.add_task("log", :suspended)
  lost = board.add_task("link", :waiting, inbox: radio)
  board.post(imu)
  expect section(board.after_reset([(cut + 12, lost + 56)]), "Tasks") == """
    task           record       priority  likely state                 evidence                 pending
    nav@200000a8   whole        7         running                      kernel+links+home+state  1 in imu@20000048
    led@200000e0   whole        1         sleeping, wakes in 10 ticks  links+home+state         no inbox
    task@20000118  partly lost  ?         suspended                    links                    ?
    task@20000150  lost         ?         waiting                      links                    0 in radio@20000078
    """
}

test "a task's own home isn't counted as its links too" {
  (board, tasks) = with_ready_tasks("a")
  expect section(board.after_reset([(ram_start, tasks[0] + 12)]), "Tasks")
    .contains("ready         home+state")
}

test "a broken queue's pending messages are its count, or else a lower limit" {
  var board = Firmware.new(1024)
  imu = board.add_queue("imu")
  board.add_task("nav", :ready, inbox: imu)
  messages = List.filled_by(4, _ => board.post(imu))
  lost = [(messages[1], messages[3] + 40)]
  expect section(board.after_reset(lost), "Tasks").ends_with("  4 in imu@20000048")
  expect section(board.after_reset(lost + [(imu, imu + 48)]), "Tasks")
    .ends_with("  at least 2 in queue@20000048")
  expect section(board.after_reset([(messages[0], messages[3] + 40), (imu, imu + 48)]), "Tasks")
    .ends_with("  ? in queue@20000048")
}

fn last_moment(ram: Ram) -> Text { report_on(ram).lines()[2] }

test "the summary says who was running, if anything shows it" {
  var (board, tasks) = with_ready_tasks("a")
  no_kernel = [(ram_start, tasks[0])]
  expect last_moment(board.after_reset()) == "At tick 1000, the processor was idle."
  expect last_moment(board.after_reset(no_kernel))
    == "At an unknown tick, it isn't known which task was running."
  board.add_task("b", :running)
  expect last_moment(board.after_reset(no_kernel)) == "At an unknown tick, b@20000080 was running."
}

fn idle_board() -> Firmware { Firmware.new(512, tick: 10_000) }

// Overwrites the regions and the kernel's opening seal, and expects no contradiction.
fn wiped(board: Firmware, regions: List<(Int, Int)>) -> Ram {
  ram = board.after_reset([(ram_start, ram_start + 4)] + regions)
  expect section(ram, "Contradictions") == "none"
  ram
}

// A region over the opening seal and the link of a timer or a message.
fn start_of(record: Int) -> (Int, Int) { (record, record + 16) }

fn unplaced(ram: Ram) -> Text { section(ram, "Not placed on any list") }

test "a message with no trace of its link, and no field but 0, may be free" {
  var board = idle_board()
  message = board.add_free_message()
  expect unplaced(wiped(board, [each(start_of(message), (ram_start, message + 36))]))
    == "1 message\n  message@20000048: may be free"

  // Its home survives here, and says that it's free.
  expect unplaced(wiped(board, [(message, message + 12)])) == "none"
}

const nozzle = ram_start + 0x48
const nozzle_message = ram_start + 0x78

fn with_one_message(age: Int) -> Firmware {
  var board = idle_board()
  board.post(board.add_queue("nozzle", capacity: 4), code: 0, age: age)
  board
}

test "a message with no trace of its link was sent if a field isn't 0" {
  expect unplaced(wiped(with_one_message(age: 10), [(nozzle, nozzle_message + 16)])) == """
    1 message
      message@20000078: code 0, value 0, from a timer or interrupt, sent 10 ticks ago
    """
}

test "a message that its queue points at is pending, even if every field is 0" {
  ram = wiped(with_one_message(age: 10_000), [(nozzle + 44, nozzle_message + 16)])
  expect section(ram, "Pending messages") == """
    nozzle@20000048.messages: 1, complete, capacity 4
      message@20000078: code 0, value 0, from a timer or interrupt, sent 10,000 ticks ago [next repaired] [prev repaired]
    """
  expect unplaced(ram) == "none"
}

const timers_head = ram_start + firmware.timers
const failsafe = ram_start + 0x48

fn with_stopped_failsafe() -> Firmware {
  var board = idle_board()
  board.add_timer("failsafe", 0, none)
  board
}

test "a timer with no trace of its link is stopped if kernel.timers is empty" {
  ram = wiped(with_stopped_failsafe(), [start_of(failsafe)])
  expect section(ram, "Timers") == "kernel.timers: empty\nstopped: failsafe@20000048"
  expect unplaced(ram) == "none"
}

test "a timer with no trace of its link is stopped if kernel.timers is complete without it" {
  var board = with_stopped_failsafe()
  heartbeat = board.add_timer("heartbeat", 0, 40, period: 100)
  ram = wiped(board, [start_of(failsafe), start_of(heartbeat)])
  expect section(ram, "Timers") == """
    kernel.timers: 1, complete
      heartbeat@20000078: due in 40 ticks, period 100, posts to nothing [next repaired] [prev repaired]
    stopped: failsafe@20000048
    """
  expect unplaced(ram) == "none"
}

test "a timer with no trace of its link may be stopped or armed if kernel.timers has a gap" {
  ram = wiped(with_stopped_failsafe(), [(timers_head, failsafe + 16)])
  expect section(ram, "Timers") == "kernel.timers: 0 found, count lost\n  (gap)"
  expect unplaced(ram) == """
    1 timer
      failsafe@20000048: stopped, or else due 10,000 ticks ago, once, posts to nothing
    """
}

test "any one of a message's fields shows that it was sent, unless part of it is lost" {
  var board = idle_board()
  message = board.add_free_message()
  field = each(16, 20, 24, 28)
  board.set(message + field, 1)
  no_link = [start_of(message)]
  expect unplaced(board.after_reset(no_link)).starts_with("1 message\n  message@20000048: code ")
  expect unplaced(board.after_reset(no_link + [(message + field + 3, message + field + 4)]))
    == "1 message\n  message@20000048: may be free"
}

test "stopped timers are in order of address, however they're known to be stopped" {
  var board = idle_board()
  timers = ["a", "b", "c"].map(name => board.add_timer(name, 0, none))
  expect section(wiped(board, [start_of(timers[0]), start_of(timers[2])]), "Timers")
    == "kernel.timers: empty\nstopped: a@20000048\nstopped: b@20000078\nstopped: c@200000a8"
}

test "a count of 0 doesn't show that a timer is stopped" {
  expect unplaced(wiped(with_stopped_failsafe(), [
    (timers_head, timers_head + 8),
    start_of(failsafe),
  ])).contains("failsafe@20000048: stopped, or else due ")
}

test "a timer keeps its details if the only pointers at it are disputed" {
  var board = with_stopped_failsafe()
  side = each(0, 4)
  for name in ["a", "b"] {
    board.set(board.add_timer(name, 0, none) + 4 + side, failsafe + 4)
  }

  ram = board.after_reset([start_of(failsafe)])
  expect section(ram, "Timers") == "kernel.timers: empty"
  expect unplaced(ram).starts_with("1 timer\n  failsafe@20000048: due 10,000 ticks ago,")
}

test "a message keeps its details if a node of another kind of list points at it" {
  var board = idle_board()
  message = board.add_free_message()
  board.set(ram_start + firmware.ready, message + 4)
  expect unplaced(board.after_reset([start_of(message)]))
    .starts_with("1 message\n  message@20000048: code 0,")
}

test "a message that's filled in but on no list is shown, and is a contradiction" {
  var board = Firmware.new(512)
  message = board.post(board.add_queue("nozzle"), code: 9, value: 77, age: 2)
  board.unlink(message + 4)
  ram = board.after_reset(each([], [(message, message + 12)]))
  expect unplaced(ram) == """
    1 message
      message@20000078: code 9, value 77, from a timer or interrupt, sent 2 ticks ago
    """
  expect section(ram, "Contradictions")
    == "message@20000078 is on no list, but its fields aren't 0 as a free one's are"
}
