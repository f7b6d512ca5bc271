// Runs the command on images where a record has only one good seal, or data equals a seal.
import server/scenarios { CommandResult }
import ../test_support/command { no_records, outline, refusal, run_after_reset, run_on }
import ../test_support/firmware { Firmware, ram_start }
import ../test_support/usual_tasks { gps_task, kernel_record, nav_task, with_tasks }

// At 0x2006cbec, a word of 0x5a bytes equals a task's closing seal.
test "painting a healthy kernel's spare RAM doesn't invent a task" with scenarios {
  var board = Firmware.new(512 * 1024)
  for number in 0..8 { board.add_task("task{number}", :ready) }
  board.paint(board.next_free, ram_start + board.bytes.size)
  result = run_after_reset(board, [(ram_start, ram_start)])
  expect result.stdout.lines()[1] == "Found 8 tasks, 0 timers, 0 queues, 0 messages."
  expect result.exit_code == 0 and result.stdout.ends_with("""

    Stray seals
      0x2006cbec matches a task's closing seal

    Contradictions
      none

    """)
}

test "an image with only a stray seal is refused" with scenarios {
  expect run_on([0x5a; 256], "ram.bin --base 2006cb00 --overwritten 2006cb00..2006cb00")
    == refusal(no_records)
}

test "a stray seal gets one line, just before the contradictions" with scenarios {
  var board = with_tasks(0x6_cc00, [:running, :sleeping])
  board.paint(gps_task + 56, ram_start + 0x6_cc00)
  expect run_after_reset(board, [kernel_record]) == CommandResult {
    stdout: """
      RAM 0x20000000..0x2006cc00, overwritten 0x20000000..0x20000048
      Found 2 tasks, 0 timers, 0 queues, 0 messages.
      At an unknown tick, nav@20000130 was running.

      Tasks
        task          record  priority  likely state                   evidence          pending
        nav@20000130  whole   7         running                        links+home+state  no inbox
        gps@20000230  whole   5         sleeping, wakes at tick 10010  links+home+state  no inbox

      Task lists
        kernel.ready: 1, complete [next repaired] [prev repaired]
          nav@20000130
        kernel.sleeping: 1, complete [next repaired] [prev repaired]
          gps@20000230
        kernel.suspended: 0 found, count lost
          (gap)

      Pending messages
        none

      Timers
        kernel.timers: 0 found, count lost
          (gap)

      Not placed on any list
        none

      Repaired links
        kernel.ready.next -> nav@20000130, supported by nav@20000130.prev at 0x20000138
        kernel.ready.prev -> nav@20000130, supported by nav@20000130.next at 0x20000134
        kernel.sleeping.next -> gps@20000230, supported by gps@20000230.prev at 0x20000238
        kernel.sleeping.prev -> gps@20000230, supported by gps@20000230.next at 0x20000234

      Stray seals
        0x2006cbec matches a task's closing seal

      Contradictions
        none

      """,
  }
}

test "a record's own pointer bears its seal out" with scenarios {
  var board = with_tasks(512, [:running])
  board.paint(nav_task + 28, nav_task + 56)
  expect outline(run_after_reset(board, [kernel_record])) == """
    exit 1
    Found 1 task, 0 timers, 0 queues, 0 messages.
    Contradictions
      nav@20000130 has a broken closing seal
      nav@20000130.inbox is 0x5a5a5a5a, where there's no queue
      nav@20000130.state is 0x5a5a5a5a, which is no state
    """
}

test "a found record's pointer bears a seal out" with scenarios {
  var board = with_tasks(768, [:running, :ready])
  board.paint(gps_task, gps_task + 32)
  expect outline(run_after_reset(board, [kernel_record])) == """
    exit 1
    Found 2 tasks, 0 timers, 0 queues, 0 messages.
    Contradictions
      ZZZZZZZZZZZZ@20000230 has a broken opening seal
      nav@20000130.next is ZZZZZZZZZZZZ@20000230, but ZZZZZZZZZZZZ@20000230.prev is 0x5a5a5a5a
      ZZZZZZZZZZZZ@20000230.next is 0x5a5a5a5a, which is no node of a task list
      ZZZZZZZZZZZZ@20000230.prev is 0x5a5a5a5a, which is no node of a task list
      ZZZZZZZZZZZZ@20000230.home is 0x5a5a5a5a, which is no head of a task list
      ZZZZZZZZZZZZ@20000230.state is 0x5a5a5a5a, which is no state
    """
}

test "a pointer of 0 bears nothing out, and stray seals hide no contradiction" with scenarios {
  var board = with_tasks(768, [:running, :sleeping])
  board.paint(gps_task, gps_task + 32)
  board.next_free = ram_start + 0x80
  timer = board.add_timer("failsafe", 0, none)
  board.paint(timer + 44, timer + 48)
  board.set(nav_task + 48, ram_start + 0x3e0)
  expect outline(run_after_reset(board, [kernel_record])) == """
    exit 1
    Found 1 task, 0 timers, 0 queues, 0 messages.
    Stray seals
      0x20000080 matches a timer's opening seal
      0x20000264 matches a task's closing seal
    Contradictions
      nav@20000130 overflowed its stack: its stack pointer 0x200003e0 is below its limit 0x20000400
    """
}

test "a task's state word bears its seal out" with scenarios {
  var board = with_tasks(768, [:running, :sleeping])
  board.paint(gps_task, gps_task + 16)
  expect outline(run_after_reset(board, [kernel_record])) == """
    exit 1
    Found 2 tasks, 0 timers, 0 queues, 0 messages.
    Contradictions
      gps@20000230 has a broken opening seal
      gps@20000230.next is 0x5a5a5a5a, which is no node of a task list
      gps@20000230.prev is 0x5a5a5a5a, which is no node of a task list
      gps@20000230.home is 0x5a5a5a5a, which is no head of a task list
    """
}

test "a seal whose other one is overwritten needs nothing more" with scenarios {
  var board = with_tasks(768, [:running, :sleeping])
  board.paint(gps_task, gps_task + 32, '.')
  expect outline(run_after_reset(board, [kernel_record, (gps_task, gps_task + 32)])) == """
    exit 0
    Found 2 tasks, 0 timers, 0 queues, 0 messages.
    Contradictions
      none
    """
}

test "a queue's head that points at itself bears its seal out" with scenarios {
  var board = Firmware.new(120)
  radio = board.add_queue("radio")
  board.paint(radio + 44, radio + 48)
  expect outline(run_after_reset(board, [kernel_record])) == """
    exit 1
    Found 0 tasks, 0 timers, 1 queue, 0 messages.
    Contradictions
      radio@20000048 has a broken closing seal
    """
}
