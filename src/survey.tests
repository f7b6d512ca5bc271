import ./test_support/firmware { Firmware, ram_start }

fn labels(ram: Ram) -> Text {
  find_records(ram).records.map(record => record.label(ram)).join(" ")
}

test "each kind of record is found, once" {
  var board = Firmware.new(512)
  board.add_task("nav", :ready)
  queue = board.add_queue("imu")
  board.add_timer("watchdog", queue, 5)
  board.post(queue)
  expect labels(board.after_reset())
    == "kernel nav@20000048 imu@20000080 watchdog@200000b0 message@200000e0"
}

test "a record is found by either seal, and keeps what survives of its name" {
  var board = Firmware.new(256)
  task = board.add_task("navigation", :ready)
  expect labels(board.after_reset([(ram_start, task + 19)])) == "kernel ???igation@20000048"
  expect labels(board.after_reset([(ram_start, task + 52)])) == "kernel task@20000048"
  expect labels(board.after_reset([(task + 19, task + 56)])) == "kernel nav?????????@20000048"
  expect find_records(board.after_reset([(ram_start, task + 53)])) fails NoRecords {}
}

test "a record is found wherever it lies among the scan's blocks, even at the image's end" {
  padding = 8 * each(0..140)
  var board = Firmware.new(72 + padding + 48 + each(0, 3))
  board.next_free += padding
  queue = board.add_queue("q")
  expect labels(board.after_reset([each((queue, queue + 4), (queue + 44, queue + 48))]))
    == "kernel q@{queue.hex(8)}"
}

test "a stray copy of a record isn't a record" {
  var board = Firmware.new(256)
  task = board.add_task("nav", :ready)
  board.bytes.copy_items(task - ram_start, 128 + each(0, 4, 8), 56)
  expect labels(board.after_reset()) == "kernel nav@20000048"
}

test "a name can't carry control characters into the report" {
  var board = Firmware.new(256)
  board.add_task([0x1b, 'a', '\n', '?', 0xff], :ready)
  expect labels(board.after_reset()) == `kernel \x1ba\x0a\x3f\xff@20000048`
}

test "a lost record is known by any surviving pointer to it" {
  var board = Firmware.new(512)
  queue = board.add_queue("imu")
  running = board.add_task("nav", :running)
  sender = board.add_task("gyro", :suspended)
  message = board.post(queue, sender)

  // The message names its queue and its sender, and the kernel's lists name both tasks.
  expect labels(board.after_reset([(ram_start, message)]))
    == "kernel queue@20000048 task@200000b0 message@200000e8"
  expect labels(board.after_reset([(running, message + 40)]))
    == "kernel imu@20000048 task@20000078 task@200000b0 message@200000e8"
}

test "the pointers in the middle of a record with no seals are followed" {
  var board = Firmware.new(512)
  queue = board.add_queue("imu")
  task = board.add_task("nav", :ready, inbox: queue)
  expect labels(board.after_reset([(queue, task + 16), (task + 52, task + 56)]))
    == "kernel queue@20000048 nav@20000078"
}

test "a pointer to surviving bytes, or to no possible place, makes no record" {
  var board = Firmware.new(512)
  board.set(ram_start + 20, ram_start + each(-56, 8, 128, 260, 512))
  expect labels(board.after_reset([(ram_start + 256, ram_start + 512)])) == "kernel"
}

test "a kernel with no seal still bears out the seal that it points at" {
  var board = Firmware.new(256)
  task = board.add_task("nav", :ready)
  board.paint(task, task + 52)
  unsealed = [(ram_start, ram_start + 4), (ram_start + 68, task)]
  expect labels(board.after_reset(unsealed)) == "kernel ZZZZZZZZZZZZ@20000048"
  expect find_records(board.after_reset([(ram_start, task)])) fails NoRecords {}
}

test "the kernel's seal is never stray" {
  var board = Firmware.new(256)
  start = ram_start + each(0, 4)
  board.paint(start, start + 68)
  survey = find_records(board.after_reset())
  expect survey.records.size == 1 and survey.strays.is_empty()
}

test "an overwritten pointer or state word bears nothing out" {
  var board = Firmware.new(256)
  task = board.add_task("nav", :ready)
  board.paint(task, task + 4)
  survey = find_records(board.after_reset([(ram_start + 8, ram_start + 16), (task + 4, task + 29)]))
  expect survey.records.size == 1 and survey.strays.map(seal => seal.address) == [task + 52]
}

test "a pointer bears a seal out even if it leads to a lost record, or one with a broken seal" {
  var board = Firmware.new(256)
  queue = board.add_queue("imu")
  timer = board.add_timer("tick", queue, none)
  board.paint(queue, queue + 44)
  board.paint(timer, timer + 4)
  expect labels(board.after_reset()) == "kernel ZZZZZZZZZZZZ@20000048 tick@20000078"
  expect labels(board.after_reset([(queue, timer)])) == "kernel queue@20000048 tick@20000078"
}
