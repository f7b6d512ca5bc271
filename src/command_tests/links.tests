// Runs the command on lists whose links loop or disagree.
import server/scenarios
import ../test_support/command { outline, run_after_reset }
import ../test_support/firmware { TaskState, ram_start }
import ../test_support/usual_tasks { gps_task, kernel_seals, log_task, nav_task, with_tasks }

const ready_head = ram_start + firmware.ready

test "a loop of tasks is shown once, apart from the list that it was cut from" with scenarios {
  var board = with_tasks(0x380, [:running, :ready, :ready])
  for side in [0, 4] {
    for (one, other) in [(ready_head, nav_task + 4), (gps_task + 4, log_task + 4)] {
      board.set(one + side, other)
      board.set(other + side, one)
    }
  }

  result = run_after_reset(board, kernel_seals)
  expect outline(result, also: ["Tasks", "Task lists", "Not placed on any list"]) == """
    exit 1
    Found 3 tasks, 0 timers, 0 queues, 0 messages.
    Tasks
      task          record  priority  likely state  evidence                 pending
      nav@20000130  whole   7         running       kernel+links+home+state  no inbox
      gps@20000230  whole   5         ready         home+state               no inbox
      log@20000330  whole   1         ready         home+state               no inbox
    Task lists
      kernel.ready: 1, complete
        nav@20000130
      kernel.sleeping: empty
      kernel.suspended: empty
    Not placed on any list
      2 linked tasks
        gps@20000230
        log@20000330
        (loops back)
    Contradictions
      gps@20000230 is in a loop of 2 that never reaches a head
      gps@20000230.home is kernel.ready, but it isn't on that list
      log@20000330.home is kernel.ready, but it isn't on that list
      kernel.ready.count is 3, but it has 1
    """
}

// A tick was waking gps, and hadn't yet reached log or the timer.
test "a reset in the middle of an insertion is mended, and reported" with scenarios {
  var board = with_tasks(0x480, [:running, :ready, :sleeping])
  board.set(ready_head + 4, nav_task + 4)
  board.set(ready_head + 8, 1)
  board.set(gps_task + 28, TaskState.sleeping.word)
  board.set(log_task + 40, 9997)
  board.next_free = ram_start + 0x440
  board.add_timer("heartbeat", 0, -1, period: 100)
  result = run_after_reset(board, kernel_seals)
  expect outline(result, also: ["Tasks", "Task lists", "Timers", "Repaired links"]) == """
    exit 1
    Found 3 tasks, 1 timer, 0 queues, 0 messages.
    Tasks
      task          record  priority  likely state                 evidence                 pending
      nav@20000130  whole   7         running                      kernel+links+home+state  no inbox
      gps@20000230  whole   5         ready                        kernel+links+home        no inbox
      log@20000330  whole   1         sleeping, wakes 3 ticks ago  links+home+state         no inbox
    Task lists
      kernel.ready: 2, complete [prev repaired]
        nav@20000130
        gps@20000230
      kernel.sleeping: 1, complete
        log@20000330
      kernel.suspended: empty
    Timers
      kernel.timers: 1, complete
        heartbeat@20000440: due 1 tick ago, period 100, posts to nothing
    Repaired links
      kernel.ready.prev -> gps@20000230, supported by gps@20000230.next at 0x20000234
    Contradictions
      kernel.ready.prev is nav@20000130, but nav@20000130.next is gps@20000230
      gps@20000230.next is kernel.ready, but kernel.ready.prev is nav@20000130
      kernel.ready.count is 1, but it has 2
      gps@20000230.state is sleeping, but it's on kernel.ready
      log@20000330 was due 3 ticks ago, and still hasn't been run
      heartbeat@20000440 was due 1 tick ago, and still hasn't been run
    """
}

test "rivals for a lost link leave gaps, and odd names are escaped" with scenarios {
  var board = with_tasks(0x380, [:ready, :ready, :ready])
  board.set_name(nav_task + 16, "a b?\n")
  board.set_name(gps_task + 16, "battery")
  board.set(nav_task + 4, log_task + 4)
  wiped: List<(Int, Int)> = [
    (gps_task + 8, gps_task + 12),
    (log_task + 8, log_task + 12),
    (gps_task + 16, gps_task + 19),
  ]
  result = run_after_reset(board, kernel_seals + wiped)
  expect outline(result, also: ["Tasks", "Task lists", "Repaired links"]) == """
    exit 1
    Found 3 tasks, 0 timers, 0 queues, 0 messages.
    Tasks
      task                     record       priority  likely state  evidence          pending
      a\\x20b\\x3f\\x0a@20000130  whole        7         ready         links+home+state  no inbox
      ???tery@20000230         partly lost  5         ready         home+state        no inbox
      log@20000330             partly lost  1         ready         links+home+state  no inbox
    Task lists
      kernel.ready: 3 of 3 found
        a\\x20b\\x3f\\x0a@20000130
        (gap)
        ???tery@20000230
        (gap)
        log@20000330
      kernel.sleeping: empty
      kernel.suspended: empty
    Repaired links
      none
    Contradictions
      a\\x20b\\x3f\\x0a@20000130.next is log@20000330, but other surviving links dispute that
      ???tery@20000230.next is log@20000330, but other surviving links dispute that
    """
}
