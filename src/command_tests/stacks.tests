// Runs the command on stacks that overflowed or came close to it, mostly with --paint.
import server/scenarios { CommandResult }
import ../test_support/command { outline, run_after_reset }
import ../test_support/firmware { Firmware, ram_start }
import ../test_support/reading { section }
import ../test_support/usual_tasks {
  gps_task, imu_task, kernel_seals, log_task, nav_task, set_stack, with_tasks,
}

// Gives a task a stack that has some paint at its limit, and then a byte that it used.
fn paint_stack(edit board: Firmware, task: Int, limit: Int, size: Int, paint: u8 = 0x55) {
  set_stack(edit board, task, limit)
  board.paint(ram_start + limit, ram_start + limit + size + 1, 0x11)
  board.paint(ram_start + limit, ram_start + limit + size, paint)
}

test "--paint adds a section just after the tasks, and changes nothing else" with scenarios {
  var board = with_tasks(0xb00, [:running, :sleeping, :ready])
  paint_stack(edit board, nav_task, 0x600, 1040)
  paint_stack(edit board, gps_task, 0x500, 1)
  paint_stack(edit board, log_task, 0x400, 64)
  board.paint(ram_start + 0x444, ram_start + 0x454, 0x55)
  plain = run_after_reset(board, kernel_seals)
  expect plain.exit_code == 0 and not plain.stdout.contains("Stacks")
  stacks = """
    Stacks
      nav@20000130: 1,040 bytes never used
      gps@20000230: 1 byte never used
      log@20000330: 64 bytes never used
    """
  expect run_after_reset(board, kernel_seals, "--paint {each("0x55", "55", "0X055")}")
    == CommandResult { stdout: plain.stdout.replace("Task lists\n", "{stacks}\n\nTask lists\n") }
}

test "stacks with no paint left come last, even if an overflow is reported" with scenarios {
  var board = with_tasks(0x700, [:running, :sleeping, :ready])
  paint_stack(edit board, nav_task, 0x400, 40, 0x23)
  board.paint(ram_start + 0x400, ram_start + 0x401, 0x22)
  paint_stack(edit board, gps_task, 0x510, 0, 0x23)
  board.set(gps_task + 48, ram_start + 0x508)
  paint_stack(edit board, log_task, 0x600, 12, 0x23)
  expect outline(run_after_reset(board, kernel_seals, "--paint 23")) == """
    exit 1
    Found 3 tasks, 0 timers, 0 queues, 0 messages.
    Stacks
      nav@20000130: 0 bytes never used
      gps@20000230: 0 bytes never used
      log@20000330: 12 bytes never used
    Contradictions
      gps@20000230 overflowed its stack: its stack pointer 0x20000508 is below its limit 0x20000510
      nav@20000130 has no paint left at its stack limit 0x20000400
      gps@20000230 has no paint left at its stack limit 0x20000510
    """
}

test "paint may run to the image's end, and a limit may be 0 or outside it" with scenarios {
  var board = with_tasks(0x640, [:running, :sleeping, :ready, :ready])
  board.paint(ram_start + 0x600, ram_start + 0x640, 0x55)
  set_stack(edit board, nav_task, 0x600)
  set_stack(edit board, gps_task, 0x640)
  board.set(log_task + 44, 0)
  set_stack(edit board, imu_task, 0x63f)
  expect outline(run_after_reset(board, kernel_seals, "--paint 55")) == """
    exit 0
    Found 4 tasks, 0 timers, 0 queues, 0 messages.
    Stacks
      nav@20000130: at least 64 bytes never used
      gps@20000230: ?
      log@20000330: ?
      imu@20000430: at least 1 byte never used
    Contradictions
      none
    """
}

test "the paint may be 0, and neither alignment nor the stack pointer matters" with scenarios {
  var board = with_tasks(0x380, [:running])
  paint_stack(edit board, nav_task, 0x303, 35, 0)
  board.set(nav_task + 48, ram_start + 0x310)
  expect outline(run_after_reset(board, kernel_seals, "--paint 0")) == """
    exit 0
    Found 1 task, 0 timers, 0 queues, 0 messages.
    Stacks
      nav@20000130: 35 bytes never used
    Contradictions
      none
    """
}

test "a stack with no paint left is enough for exit code 1" with scenarios {
  var board = with_tasks(0x380, [:running, :ready])
  paint_stack(edit board, nav_task, 0x302, 2, 0xa5)
  paint_stack(edit board, gps_task, 0x350, 0, 0xa5)
  expect run_after_reset(board, kernel_seals).exit_code == 0
  expect outline(run_after_reset(board, kernel_seals, "--paint 0xA5")) == """
    exit 1
    Found 2 tasks, 0 timers, 0 queues, 0 messages.
    Stacks
      nav@20000130: 2 bytes never used
      gps@20000230: 0 bytes never used
    Contradictions
      gps@20000230 has no paint left at its stack limit 0x20000350
    """
}

test "with no tasks, there are no stacks" with scenarios {
  var board = Firmware.new(0x180)
  board.add_timer("beat", 0, 40, period: 100)
  result = run_after_reset(board, kernel_seals, "--paint ff")
  expect result.exit_code == 0
  expect result.stdout.contains("\nTasks\n  none\n\nStacks\n  none\n\nTask lists\n")
}

test "overwriting leaves a stack in doubt, and never without paint" with scenarios {
  var board = with_tasks(0x700, [:running, :sleeping, :ready])
  paint_stack(edit board, nav_task, 0x400, 64)
  paint_stack(edit board, gps_task, 0x500, 64)
  paint_stack(edit board, log_task, 0x600, 64)
  wiped: List<(Int, Int)> = [
    (ram_start + 0x410, ram_start + 0x420),
    (ram_start + 0x4f0, ram_start + 0x501),
    (log_task, log_task + 56),
  ]
  for (start, end) in wiped { board.paint(start, end, each(u8(0), 0x55)) }
  expect outline(run_after_reset(board, wiped, "--paint 55")) == """
    exit 0
    Found 3 tasks (1 lost), 0 timers, 0 queues, 0 messages.
    Stacks
      nav@20000130: at least 16 bytes never used
      gps@20000230: ?
      task@20000330: ?
    Contradictions
      none
    """
}

test "with both options, the stack that has no paint left is also the suspect" with scenarios {
  var board = with_tasks(0x680, [:running, :ready, :suspended])
  paint_stack(edit board, gps_task, 0x500, 64)
  paint_stack(edit board, log_task, 0x600, 64)
  board.paint(log_task + 44, ram_start + 0x480, 0x11)
  wiped = kernel_seals + [(ram_start + 0x510, ram_start + 0x520)]
  result = run_after_reset(board, wiped, "--find-damage --paint 55")
  expect outline(result, also: ["Tasks"]) == """
    exit 1
    Found 3 tasks, 0 timers, 0 queues, 0 messages.
    Damage
      0x2000034c..0x20000400
        hit: log@20000330
        suspect: nav@20000130, whose stack is just above
        suspect: any task whose stack limit is lost
    Tasks
      task          record       priority  likely state  evidence                 pending
      nav@20000130  whole        7         running       kernel+links+home+state  no inbox
      gps@20000230  whole        5         ready         links+home+state         no inbox
      log@20000330  partly lost  ?         suspended     links+home               ?
    Stacks
      nav@20000130: 0 bytes never used
      gps@20000230: at least 16 bytes never used
      log@20000330: ?
    Contradictions
      nav@20000130 has no paint left at its stack limit 0x20000400
    """
}

// The damaged stretch runs from gps's state word up to nav's limit, and takes in gps's own stack.
test "paint isn't counted in a damaged stretch" with scenarios {
  var board = with_tasks(0x540, [:running, :sleeping])
  paint_stack(edit board, nav_task, 0x400, 0)
  paint_stack(edit board, gps_task, 0x300, 64)
  board.set(gps_task + 52, 0)
  expect section(run_after_reset(board, kernel_seals, "--paint 55").stdout, "Stacks")
    .ends_with("gps@20000230: ?")
  expect outline(run_after_reset(board, kernel_seals, "--paint 55 --find-damage")) == """
    exit 1
    Found 2 tasks, 0 timers, 0 queues, 0 messages.
    Damage
      0x2000024c..0x20000400
        hit: gps@20000230
        suspect: nav@20000130, whose stack is just above
        suspect: any task whose stack limit is lost
    Stacks
      nav@20000130: 0 bytes never used
      gps@20000230: ?
    Contradictions
      nav@20000130 has no paint left at its stack limit 0x20000400
    """
}

// The damaged stretch runs from gps's limit up to nav's.
test "a damaged stretch can hide the count of a stack that's untouched" with scenarios {
  var board = with_tasks(0x540, [:running, :sleeping])
  paint_stack(edit board, nav_task, 0x400, 8)
  paint_stack(edit board, gps_task, 0x300, 64)
  board.next_free = ram_start + 0x3d8
  board.set(board.add_free_message() + 36, 0)
  expect section(run_after_reset(board, kernel_seals, "--paint 55").stdout, "Stacks")
    .ends_with("gps@20000230: 64 bytes never used")
  expect section(run_after_reset(board, kernel_seals, "--paint 55 --find-damage").stdout, "Stacks")
    .ends_with("gps@20000230: ?")
}

test "a task whose record was run over isn't said to have overflowed" with scenarios {
  var board = with_tasks(0x600, [:ready, :ready])
  set_stack(edit board, nav_task, 0x268)
  board.set(gps_task + 44, 0x5555_5555)
  board.paint(gps_task + 48, ram_start + 0x400, 0x11)
  expect outline(run_after_reset(board, kernel_seals)) == """
    exit 1
    Found 2 tasks, 0 timers, 0 queues, 0 messages.
    Contradictions
      gps@20000230 has a broken closing seal
    """
}

test "a broken closing seal takes a task's paint count, and an opening one doesn't" with scenarios {
  var board = with_tasks(0x600, [:ready, :ready, :ready])
  for task in [nav_task, gps_task] { paint_stack(edit board, task, 0x400, 64) }
  paint_stack(edit board, log_task, 0x500, 0)
  board.set(log_task + 48, ram_start + 0x470)
  for seal in [gps_task + 52, log_task] { board.set(seal, 7) }
  expect outline(run_after_reset(board, kernel_seals, "--paint 55")) == """
    exit 1
    Found 3 tasks, 0 timers, 0 queues, 0 messages.
    Stacks
      nav@20000130: 64 bytes never used
      gps@20000230: ?
      log@20000330: 0 bytes never used
    Contradictions
      gps@20000230 has a broken closing seal
      log@20000330 has a broken opening seal
      log@20000330 overflowed its stack: its stack pointer 0x20000470 is below its limit 0x20000500
      log@20000330 has no paint left at its stack limit 0x20000500
    """
}

test "naming a broken closing seal as overwritten brings a stack's lines back" with scenarios {
  var board = with_tasks(0x600, [:ready, :ready])
  paint_stack(edit board, nav_task, 0x400, 64)
  paint_stack(edit board, gps_task, 0x500, 0)
  board.set(gps_task + 48, ram_start + 0x470)
  board.set(gps_task + 52, 7)
  expect outline(run_after_reset(board, kernel_seals, "--paint 55")).ends_with("""
    Stacks
      nav@20000130: 64 bytes never used
      gps@20000230: ?
    Contradictions
      gps@20000230 has a broken closing seal
    """)
  wiped = [(gps_task + 55, gps_task + 56)]
  expect outline(run_after_reset(board, wiped, "--paint 55")).ends_with("""
    Stacks
      nav@20000130: 64 bytes never used
      gps@20000230: 0 bytes never used
    Contradictions
      gps@20000230 overflowed its stack: its stack pointer 0x20000470 is below its limit 0x20000500
      gps@20000230 has no paint left at its stack limit 0x20000500
    """)
}
