// Runs the command on tasks whose links, home and state word disagree or are lost.
import server/scenarios { CommandResult }
import ../test_support/command { outline, run_after_reset }
import ../test_support/firmware { Firmware, TaskState, ram_start }
import ../test_support/reading { section }
import ../test_support/usual_tasks { gps_task, kernel_seals, nav_task, with_tasks }

// nav and spray are ready, but their homes name radio's waiters. Only spray's inbox survives.
fn with_stale_homes() -> CommandResult {
  var board = Firmware.new(0x640)
  radio = board.add_queue("radio")
  nozzle = board.add_queue("nozzle")
  for value in 0..3 { board.post(nozzle, value: value, age: 3 - value) }
  nav = board.add_task("nav", :ready, inbox: nozzle)
  spray = board.add_task("spray", :ready, inbox: nozzle)
  telemetry = board.add_task("telemetry", :waiting, inbox: radio)
  for task in [nav, spray] { board.set(task + 12, radio + 32) }
  run_after_reset(board, [
    (nav + 36, nav + 40),
    (spray, spray + 4),
    (telemetry + 36, telemetry + 40),
  ])
}

test "a home stands in for a lost inbox only if the task was waiting" with scenarios {
  expect section(with_stale_homes().stdout, "Tasks").lines()[1..] == [
    "  nav@20000120        partly lost  1         ready         links+state       ?",
    "  spray@20000158      partly lost  1         ready         links+state       3 in nozzle@20000078",
    "  telemetry@20000190  partly lost  1         waiting       links+home+state  0 in radio@20000048",
  ]
}

test "a ready task's stale home doesn't put its inbox in the wrong" with scenarios {
  expect outline(with_stale_homes()) == """
    exit 1
    Found 3 tasks, 0 timers, 2 queues, 3 messages.
    Contradictions
      nav@20000120.home is radio@20000048.waiters, but it's on kernel.ready
      spray@20000158.home is radio@20000048.waiters, but it's on kernel.ready
    """
}

test "a task that's on no list is said to have a home, and not to be on it" with scenarios {
  var board = with_tasks(0x600, [:running, :suspended])
  for task in [nav_task, gps_task] { board.unlink(task + 4) }
  board.set(nav_task + 12, ram_start + firmware.sleeping)
  for at in [4, 8, 12] { board.set(gps_task + at, ram_start + firmware.ready) }
  expect outline(run_after_reset(board, kernel_seals)) == """
    exit 1
    Found 2 tasks, 0 timers, 0 queues, 0 messages.
    Contradictions
      gps@20000230.next is kernel.ready, but kernel.ready.prev is kernel.ready
      gps@20000230.prev is kernel.ready, but kernel.ready.next is kernel.ready
      nav@20000130 is half linked: 2 of its next, prev and home are 0
      nav@20000130.home is kernel.sleeping, but it isn't on that list
      gps@20000230.home is kernel.ready, but it isn't on that list
      kernel.current is nav@20000130, but its home is kernel.sleeping
      nav@20000130.state is running, but its home is kernel.sleeping
      gps@20000230.state is suspended, but its home is kernel.ready
    """
}

test "a task that isn't placed needs room on a list, and can count as still waiting"
    with scenarios {
  var board = with_tasks(0x380, [:ready, :sleeping])
  board.next_free = ram_start + 0x300
  imu = board.add_queue("imu", capacity: 4)
  message = board.post(imu)
  for task in [nav_task, gps_task] { board.unlink(task + 4) }
  board.set(nav_task + 28, TaskState.waiting.word)
  board.set(nav_task + 36, imu)

  // Both tasks' links are lost, and so are the queue's seals, its waiters and its message.
  wiped: List<(Int, Int)> = [
    (nav_task + 4, nav_task + 16),
    (gps_task + 4, gps_task + 16),
    (imu, imu + 4),
    (imu + 32, message + 40),
  ]
  result = run_after_reset(board, kernel_seals + wiped)
  expect outline(result, also: [
    "Tasks",
    "Task lists",
    "Pending messages",
    "Not placed on any list",
  ]) == """
    exit 1
    Found 2 tasks, 0 timers, 1 queue, 1 message (1 lost).
    Tasks
      task          record       priority  likely state                 evidence  pending
      nav@20000130  partly lost  7         waiting                      state     1 in imu@20000300
      gps@20000230  partly lost  5         sleeping, wakes in 10 ticks  state     no inbox
    Task lists
      kernel.ready: empty
      kernel.sleeping: empty
      kernel.suspended: empty
      imu@20000300.waiters: 0 found, count lost
        (gap)
    Pending messages
      imu@20000300.messages: 1, complete, capacity 4
        message@20000330: lost [next repaired] [prev repaired]
    Not placed on any list
      1 task
        nav@20000130
      1 task
        gps@20000230
    Contradictions
      gps@20000230 belongs on kernel.sleeping, but no gap there has room for it
      imu@20000300 has 1 message, but 1 task is still waiting for one
    """
}
