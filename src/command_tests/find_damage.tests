// Runs the command with --find-damage.
import server/scenarios { CommandResult }
import ../test_support/command { no_records, outline, refusal, run_after_reset }
import ../test_support/firmware { Firmware, ram_start }
import ../test_support/reading { section }
import ../test_support/usual_tasks {
  gps_task, kernel_seals, log_task, nav_task, set_stack, with_tasks,
}

// Fills some of RAM with what a stack might hold.
fn push_frames(edit board: Firmware, start: Int, end: Int) {
  frame = [0x0800_1235, 0x2000_0460, 0x31, 0, 0x2000_0468, 0x0800_137d, 7]
  for at in start..end by 4 { board.set(at, frame[(at - start) / 4 % frame.size]) }
}

fn run_finding_damage(board: Firmware, overwritten: [(Int, Int)] = kernel_seals) -> CommandResult {
  run_after_reset(board, overwritten, "--find-damage")
}

const pool = ram_start + 0x200

// The kernel's opening seal, and both of nav's.
const pool_seals: List<(Int, Int)> = [
  (ram_start, ram_start + 4),
  (nav_task, nav_task + 4),
  (nav_task + 52, nav_task + 56),
]

// Three free messages, with nav's stack just above them.
fn stack_above_pool() -> Firmware {
  var board = with_tasks(0x380, [:ready])
  board.set(nav_task + 44, pool + 120)
  board.set(nav_task + 48, pool + 320)
  board.next_free = pool
  for _ in 0..3 { board.add_free_message() }
  board
}

test "an overflow's damage is found, with what it hit and whose stack did it" with scenarios {
  var board = with_tasks(0x540, [:running, :sleeping, :ready])
  push_frames(edit board, gps_task + 28, ram_start + 0x440)
  expect run_finding_damage(board) == CommandResult {
    exit_code: 1,
    stdout: """
      RAM 0x20000000..0x20000540, overwritten 0x20000000..0x20000004, 0x20000044..0x20000048
      Found 3 tasks (1 lost), 0 timers, 0 queues, 0 messages.
      At tick 10000, nav@20000130 was running.

      Damage
        0x2000024c..0x20000400
          hit: gps@20000230
          hit: task@20000330
          suspect: nav@20000130, whose stack is just above
          suspect: any task whose stack limit is lost

      Tasks
        task           record       priority  likely state  evidence                 pending
        nav@20000130   whole        7         running       kernel+links+home+state  no inbox
        gps@20000230   partly lost  ?         sleeping      links+home               ?
        task@20000330  lost         ?         ready         kernel+links             ?

      Task lists
        kernel.ready: 2, complete
          nav@20000130
          task@20000330 [next repaired] [prev repaired]
        kernel.sleeping: 1, complete
          gps@20000230
        kernel.suspended: empty

      Pending messages
        none

      Timers
        kernel.timers: empty

      Not placed on any list
        none

      Repaired links
        task@20000330.next -> kernel.ready, supported by kernel.ready.prev at 0x2000000c
        task@20000330.prev -> nav@20000130, supported by nav@20000130.next at 0x20000134

      Contradictions
        none

      """,
  }
}

test "overwriting alone isn't damage" with scenarios {
  var board = with_tasks(0x540, [:running, :sleeping, :ready])
  wiped = [(ram_start, ram_start + 72), (gps_task - 1, gps_task + 32)]
  for (start, end) in wiped { board.paint(start, end, '.') }
  expect outline(run_finding_damage(board, wiped)) == """
    exit 0
    Found 3 tasks, 0 timers, 0 queues, 0 messages.
    Damage
      none
    Contradictions
      none
    """
}

test "a task that has vanished is found by the pointers to it" with scenarios {
  var board = with_tasks(0x540, [:running, :sleeping, :ready])
  push_frames(edit board, gps_task - 4, gps_task + 56)
  expect outline(run_finding_damage(board)) == """
    exit 1
    Found 3 tasks (1 lost), 0 timers, 0 queues, 0 messages.
    Damage
      0x20000168..0x20000330
        hit: task@20000230
        suspect: any task whose stack limit is lost
    Contradictions
      none
    """
}

test "wild pointers into different stretches are only contradictions" with scenarios {
  var board = with_tasks(0x540, [:running, :sleeping, :ready])
  board.set(nav_task + 4, ram_start + 0x374)
  board.set(log_task + 36, ram_start + 0x420)
  expect outline(run_finding_damage(board)) == """
    exit 1
    Found 3 tasks, 0 timers, 0 queues, 0 messages.
    Damage
      none
    Contradictions
      log@20000330.inbox is 0x20000420, where there's no queue
      nav@20000130.next is 0x20000374, which is no node of a task list
      log@20000330.prev is nav@20000130, but nav@20000130.next is 0x20000374
    """
}

test "a stretch runs through overwritten bytes, up to a limit that two tasks share" with scenarios {
  var board = with_tasks(0x440, [:running, :sleeping])
  set_stack(edit board, gps_task, 0x400)
  board.next_free = ram_start + 0x340
  timer = board.add_timer("heartbeat", 0, 5)
  board.set(nav_task + 48, timer + 28)
  push_frames(edit board, timer + 28, ram_start + 0x420)
  expect outline(run_finding_damage(board, kernel_seals + [(ram_start + 0x380, ram_start + 0x3a0)]))
    == """
      exit 1
      Found 2 tasks, 1 timer, 0 queues, 0 messages.
      Damage
        0x2000035c..0x20000400
          hit: heartbeat@20000340
          suspect: nav@20000130, whose stack is just above
          suspect: gps@20000230, whose stack is just above
      Contradictions
        nav@20000130 overflowed its stack: its stack pointer 0x2000035c is below its limit 0x20000400
      """
}

test "a stray seal is still listed when it's inside a damaged stretch" with scenarios {
  var board = with_tasks(0x380, [:running, :suspended])
  board.set_name(gps_task + 16, "twelve_bytes")
  set_stack(edit board, nav_task, 0x50)
  set_stack(edit board, gps_task, 0x58)
  push_frames(edit board, gps_task + 52, ram_start + 0x380)
  board.set_seal(ram_start + 0x364, :task)
  expect outline(run_finding_damage(board)) == """
    exit 1
    Found 2 tasks, 0 timers, 0 queues, 0 messages.
    Damage
      0x20000240..0x20000380
        hit: task@20000230
        suspect: any task whose stack limit is lost
    Stray seals
      0x20000364 matches a task's closing seal
    Contradictions
      none
    """
}

test "the kernel can be hit, and a stack below a stretch is no suspect" with scenarios {
  var board = with_tasks(0x340, [:running, :sleeping])
  set_stack(edit board, nav_task, 0x200)
  set_stack(edit board, gps_task, 0x300)
  board.paint(ram_start, ram_start + 8, 0)
  push_frames(edit board, gps_task - 4, gps_task + 8)
  expect outline(run_finding_damage(board, kernel_seals[1..])) == """
    exit 1
    Found 2 tasks, 0 timers, 0 queues, 0 messages.
    Damage
      0x20000000..0x20000008
        hit: kernel
      0x20000200..0x20000238
        hit: gps@20000230
    Contradictions
      none
    """
}

test "an image with only a stray seal is refused before damage is looked for" with scenarios {
  var board = Firmware.new(384)
  board.paint(ram_start, ram_start + 72, 0)
  board.set_seal(ram_start + 0x164, :task)
  expect run_finding_damage(board, [(ram_start, ram_start)]) == refusal(no_records)
}

// The two inboxes lead to a lost queue in the end, as they would if the stretch had been named.
test "a suspect goes by its limit as first read, and by the name that's left" with scenarios {
  var board = with_tasks(0x540, [:running, :sleeping])
  board.set_name(gps_task + 16, "twelve_bytes")
  set_stack(edit board, gps_task, 0x300)
  board.set(nav_task + 36, ram_start + 0x280)
  board.set(gps_task + 36, ram_start + 0x280)
  result = run_finding_damage(board, [(gps_task + 52, gps_task + 56)])
  expect section(result.stdout, "Damage") == """
      0x20000240..0x20000300
        hit: task@20000230
        hit: queue@20000280
        suspect: task@20000230, whose stack is just above
        suspect: any task whose stack limit is lost
    """
}

test "a seal that was stray isn't listed once its record is found" with scenarios {
  var board = with_tasks(0x540, [:running, :sleeping, :ready])
  board.next_free = ram_start + 0x3f0
  message = board.add_free_message()
  board.set(message, 0)
  expect run_after_reset(board, kernel_seals).stdout.contains("0x20000414 matches a message's")
  board.set(log_task + 52, 0)
  expect outline(run_finding_damage(board)) == """
    exit 1
    Found 3 tasks, 0 timers, 0 queues, 1 message.
    Damage
      0x2000034c..0x20000400
        hit: log@20000330
        hit: message@200003f0
        suspect: nav@20000130, whose stack is just above
        suspect: any task whose stack limit is lost
    Contradictions
      none
    """
}

// One task's broken seal is the sound name of a lost one, so only its state word bears it out.
test "a seal becomes stray if damage takes what bore it out, and may be the last" with scenarios {
  var board = Firmware.new(512)
  board.set(ram_start + 20, nav_task - 16)
  board.set(nav_task, 'x')
  board.set(nav_task + 28, 2)
  board.set_seal(nav_task + 52, :task)
  for at in [8, 12] { board.set(ram_start + at, nav_task + 21) }
  wiped = [(nav_task - 16, nav_task - 12), (nav_task + 36, nav_task + 40)]
  expect run_after_reset(board, wiped + kernel_seals).stdout.contains("\nFound 2 tasks,")
  expect outline(run_finding_damage(board, wiped))
    .contains("\nStray seals\n  0x20000164 matches a task's")
  expect run_finding_damage(board, wiped + kernel_seals) == refusal(no_records)
}

test "an overflow into free messages is damage, and its seal is still stray" with scenarios {
  var board = stack_above_pool()
  board.paint(pool + 56, pool + 384, 0x11)
  expect outline(run_finding_damage(board, pool_seals)) == """
    exit 1
    Found 1 task, 0 timers, 0 queues, 1 message.
    Damage
      0x20000228..0x20000278
        suspect: nav@20000130, whose stack is just above
    Stray seals
      0x20000228 matches a message's opening seal
    Contradictions
      none
    """
}

test "a stray seal isn't damage if it's a closing one, or no limit ends its stretch"
    with scenarios {
  var board = stack_above_pool()
  board.paint(pool + 16, pool + 40, 0x11)
  board.paint(pool + 80, pool + 112, 0x11)
  expect outline(run_finding_damage(board, pool_seals)) == """
    exit 0
    Found 1 task, 0 timers, 0 queues, 1 message.
    Damage
      none
    Stray seals
      0x20000200 matches a message's opening seal
      0x20000274 matches a message's closing seal
    Contradictions
      none
    """
}
