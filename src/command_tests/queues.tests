// Runs the command on queues and their messages.
import server/scenarios
import ../test_support/command { outline, run_after_reset }
import ../test_support/firmware { Firmware, ram_start }

const half_a_wrap = 1 << 31

// A queue with a message of each age, in this order.
fn queue_with_ages(ages: [Int]) -> Firmware {
  var board = Firmware.new(0x240)
  radio = board.add_queue("radio")
  for age in ages { board.post(radio, age: age) }
  board
}

test "messages that are out of order by exactly 2^31 ticks are a contradiction" with scenarios {
  wiped = [(ram_start, ram_start + 4)]
  expect outline(run_after_reset(queue_with_ages([0, half_a_wrap]), wiped)) == """
    exit 1
    Found 0 tasks, 0 timers, 1 queue, 2 messages.
    Contradictions
      message@20000078 is ahead of message@200000a0, but was sent 2,147,483,648 ticks after it
    """
  expect run_after_reset(queue_with_ages([half_a_wrap, 0]), wiped).exit_code == 0
}

test "without the kernel's tick, messages that are 2^31 apart may be in either order"
    with scenarios {
  board = queue_with_ages(each([0, half_a_wrap], [half_a_wrap, 0]))
  expect run_after_reset(board, [(ram_start + 4, ram_start + 8)]).exit_code == 0
}
