// Runs the command on queues and their messages.
import server/scenarios
import ../test_support/command { outline, run_after_reset }
import ../test_support/firmware { Firmware, ram_start }

const half_a_wrap = 1 << 31

// A queue with a message of each age, in this order.
fn queue_with_ages(ages: [Int]) -> Firmware {
  var board = Firmware.new(0x240)
  radio = board.add_queue("radio")
  for age in ages { board.post(radio, age: age) }
  board
}

test "messages that are out of order by exactly 2^31 ticks are a contradiction" with scenarios {
  wiped = [(ram_start, ram_start + 4)]
  expect outline(run_after_reset(queue_with_ages([0, half_a_wrap]), wiped)) == """
    exit 1
    Found 0 tasks, 0 timers, 1 queue, 2 messages.
    Contradictions
      message@20000078 is ahead of message@200000a0, but was sent 2,147,483,648 ticks after it
    """
  expect run_after_reset(queue_with_ages([half_a_wrap, 0]), wiped).exit_code == 0
}

test "without the kernel's tick, messages that are 2^31 apart may be in either order"
    with scenarios {
  board = queue_with_ages(each([0, half_a_wrap], [half_a_wrap, 0]))
  expect run_after_reset(board, [(ram_start + 4, ram_start + 8)]).exit_code == 0
}

test "messages between gaps can be in any order, and give a lower limit" with scenarios {
  var board = Firmware.new(0x240)
  nozzle = board.add_queue("nozzle")
  spray = board.add_task("spray", :ready, priority: 4, inbox: nozzle)
  var messages = List<Int>()
  for value, age in [9, 4, 5, 1] {
    messages.push(board.post(nozzle, code: 2, value: value, age: age))
  }

  // The queue's count is lost, and so is each pointer from one message to another.
  wiped = [(nozzle + 24, nozzle + 28), (spray, spray + 4)]
    + messages[..3].map(message => (message + 4, message + 8))
    + messages[1..].map(message => (message + 8, message + 12))
  result = run_after_reset(board, wiped)
  expect outline(result, also: ["Tasks", "Pending messages"]) == """
    exit 0
    Found 1 task, 0 timers, 1 queue, 4 messages.
    Tasks
      task            record       priority  likely state  evidence          pending
      spray@20000078  partly lost  4         ready         links+home+state  at least 4 in nozzle@20000048
    Pending messages
      nozzle@20000048.messages: 4 found, count lost, capacity 8, with 2 pieces in unknown order
        message@200000b0: code 2, value 0, from a timer or interrupt, sent 9 ticks ago
        (gap)
        message@200000d8: code 2, value 1, from a timer or interrupt, sent 4 ticks ago
        (gap)
        message@20000100: code 2, value 2, from a timer or interrupt, sent 5 ticks ago
        (gap)
        message@20000128: code 2, value 3, from a timer or interrupt, sent 1 tick ago
    Contradictions
      none
    """
}

test "each way that a queue and its messages disagree is a contradiction" with scenarios {
  var board = Firmware.new(0x240)
  nozzle = board.add_queue("nozzle", capacity: 1)
  radio = board.add_queue("radio")
  spray = board.add_task("spray", :waiting, priority: 4, inbox: nozzle)
  board.set(spray + 36, radio)
  board.post(nozzle, sender: 0x1234, code: 2, value: 10, age: 3)
  board.post(nozzle, code: 2, value: 11, age: -2)
  board.unlink(board.post(radio, code: 9, value: 77, age: 2) + 4)
  result = run_after_reset(board, [(spray, spray + 4)])
  expect outline(result, also: ["Tasks", "Pending messages", "Not placed on any list"]) == """
    exit 1
    Found 1 task, 0 timers, 2 queues, 3 messages.
    Tasks
      task            record       priority  likely state  evidence          pending
      spray@200000a8  partly lost  4         waiting       links+home+state  0 in radio@20000078
    Pending messages
      nozzle@20000048.messages: 2, complete, capacity 1
        message@200000e0: code 2, value 10, from bad pointer 0x00001234, sent 3 ticks ago
        message@20000108: code 2, value 11, from a timer or interrupt, sent in 2 ticks
      radio@20000078.messages: empty, capacity 8
    Not placed on any list
      1 message
        message@20000130: code 9, value 77, from a timer or interrupt, sent 2 ticks ago
    Contradictions
      message@200000e0.sender is 0x00001234, where there's no task
      spray@200000a8.inbox is radio@20000078, but it's waiting on nozzle@20000048
      message@20000108 was sent in the future, in 2 ticks
      message@20000130 is on no list, but its fields aren't 0 as a free one's are
      nozzle@20000048 has 2 messages, but its capacity is 1
      nozzle@20000048 has 2 messages, but 1 task is still waiting for one
    """
}
