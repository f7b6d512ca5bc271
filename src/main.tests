// These tests run the real main on a simulated machine.
import server/scenarios { CommandResult }
import ./test_support/command { no_records, outline, refusal, run_after_reset, run_on }
import ./test_support/firmware { Firmware, ram_start }
import ./test_support/reading { section }
import ./test_support/usual_tasks { gps_task, kernel_seals, nav_task, with_tasks }

test "addresses are hex, with or without 0x" with scenarios {
  image = Firmware.new(256, base: 0x1000).bytes
  expect run_on(
    image,
    "ram.bin --base 1000 --overwritten 0x1010..0X10A0 --overwritten 10f0..1100",
  ).stdout
    .starts_with(
      "RAM 0x00001000..0x00001100, overwritten 0x00001010..0x000010a0, 0x000010f0..0x00001100\n"
    )
}

test "the overwritten region has to be named, and be inside the image" with scenarios {
  expect run_on([0; 16], "ram.bin") == refusal("--overwritten is needed (see --help)")
  expect run_on([0; 16], "ram.bin --overwritten 0..8")
    == refusal("the region 0x00000000..0x00000008 isn't inside the image, 0x20000000..0x20000010")
}

test "a malformed region is refused" with scenarios {
  region = each("9..8", "8", "..8", "8..", "g..h", "0..100000001", "0..ffffffffffffffffff")
  expect run_on([0; 16], "ram.bin --base 0 --overwritten {region}") == refusal(
    "--overwritten must be two 32-bit hex addresses in order, as in 0x20000000..0x20000400 (see --help)"
  )
}

test "a bad base or file is refused" with scenarios {
  expect run_on([0; 16], "ram.bin --base {each("4", "100000000", "z")} --overwritten 8..8")
    == refusal("--base must be a 32-bit hex address that's a multiple of 8 (see --help)")
  expect run_on([0; 16], "ram.bin --base fffffff8 --overwritten 0..8")
    == refusal("\"ram.bin\": it's too large")
  expect run_on([], "x --overwritten 0..8") == refusal("\"x\": no such file or folder")
}

test "paint that isn't one hex byte is refused" with scenarios {
  paint = each("100", "0x100", "a5a5a5a5", "-1", "+1", "0x", "", "g", "0..1")
  expect run_after_reset(Firmware.new(0x180), kernel_seals, "--paint={paint}")
    == refusal("--paint must be a hex byte from 0 to ff (see --help)")
}

test "an image with no records is refused, as when the base is wrong" with scenarios {
  expect run_on(each(Firmware.new(256).bytes, []), "ram.bin --base 0 --overwritten 0..0")
    == refusal(no_records)
}

test "the exit code says whether there are contradictions" with scenarios {
  var board = Firmware.new(256, base: 0)
  healthy = run_on(board.bytes, "ram.bin --base 0 --overwritten 0..0")
  expect healthy.exit_code == 0 and healthy.stdout.ends_with("\nContradictions\n  none\n")
  board.set(firmware.ready + 8, 1)
  damaged = run_on(board.bytes, "ram.bin --base 0 --overwritten 0..0")
  expect damaged.exit_code == 1
  expect damaged.stdout.ends_with("\nContradictions\n  kernel.ready.count is 1, but it has 0\n")
}

// A crop sprayer whose nav task overran its stack, so that the nozzle's commands piled up. The
// reset came while a tick was waking the gps task. Startup code then zeroed part of RAM.
fn sprayer(base: Int = ram_start) -> List<u8> {
  var board = Firmware.new(1024, base: base, tick: 48_210)
  nozzle = board.add_queue("nozzle", capacity: 4)
  radio = board.add_queue("radio")
  nav = board.add_task("nav", :running, priority: 7)
  gps = board.add_task("gps", :ready, priority: 5)
  battery = board.add_task("battery", :sleeping, priority: 2, wakes_in: 90)
  spray = board.add_task("spray", :ready, priority: 4, inbox: nozzle)
  board.add_task("telemetry", :waiting, priority: 3, inbox: radio)
  board.add_timer("heartbeat", radio, 40, period: 100)
  for age in [31, 18, 2] { board.post(nozzle, nav, code: 2, value: 180 - age, age: age) }
  board.add_free_message()

  board.set(nav + 48, board.get(nav + 44) - 24)
  board.set(gps + 28, 3)
  board.bytes[battery - board.base..spray + 12 - board.base].fill(0)
  board.bytes
}

const sample_image: [u8] = embed "../examples/sprayer.bin"
const sample_report: [u8] = embed "../examples/sprayer.txt"

test "the README's example" with scenarios {
  expect sample_image == sprayer()
  result = run_on(sample_image, "ram.bin --overwritten 0x20000118..0x2000015c")
  expect result.exit_code == 1 and result.stdout.bytes == sample_report
}

// Addresses from 2^31 up would be negative if they were ever taken to be signed.
test "only the addresses in a report depend on where RAM starts" with scenarios {
  options = each("", "--find-damage --paint 0")
  base = each(0x8000_0000, 0xffff_f000)
  usual = run_on(sample_image, "ram.bin --overwritten 20000118..2000015c {options}")
  moved = run_on(
    sprayer(base),
    "ram.bin --base {hex(base)} --overwritten {hex(base + 0x118)}..{hex(base + 0x15c)} {options}",
  )
  expect moved
    == CommandResult { ..usual, stdout: usual.stdout.replace("20000", base.hex(8).first_bytes(5)) }
}

test "the sample's free message isn't said to be sent when its start is wiped" with scenarios {
  expect run_on(sample_image, "ram.bin --overwritten 0x20000268..0x20000278").stdout
    .contains("\nNot placed on any list\n  1 message\n    message@20000268: may be free\n\n")
}

// nav and spray are ready, but their homes name radio's waiters. Only spray's inbox survives.
fn with_stale_homes() -> CommandResult {
  var board = Firmware.new(0x640)
  radio = board.add_queue("radio")
  nozzle = board.add_queue("nozzle")
  for value in 0..3 { board.post(nozzle, value: value, age: 3 - value) }
  nav = board.add_task("nav", :ready, inbox: nozzle)
  spray = board.add_task("spray", :ready, inbox: nozzle)
  telemetry = board.add_task("telemetry", :waiting, inbox: radio)
  for task in [nav, spray] { board.set(task + 12, radio + 32) }
  run_after_reset(board, [
    (nav + 36, nav + 40),
    (spray, spray + 4),
    (telemetry + 36, telemetry + 40),
  ])
}

test "a home stands in for a lost inbox only if the task was waiting" with scenarios {
  expect section(with_stale_homes().stdout, "Tasks").lines()[1..] == [
    "  nav@20000120        partly lost  1         ready         links+state       ?",
    "  spray@20000158      partly lost  1         ready         links+state       3 in nozzle@20000078",
    "  telemetry@20000190  partly lost  1         waiting       links+home+state  0 in radio@20000048",
  ]
}

test "a ready task's stale home doesn't put its inbox in the wrong" with scenarios {
  expect outline(with_stale_homes()) == """
    exit 1
    Found 3 tasks, 0 timers, 2 queues, 3 messages.
    Contradictions
      nav@20000120.home is radio@20000048.waiters, but it's on kernel.ready
      spray@20000158.home is radio@20000048.waiters, but it's on kernel.ready
    """
}

test "a task that's on no list is said to have a home, and not to be on it" with scenarios {
  var board = with_tasks(0x600, [:running, :suspended])
  for task in [nav_task, gps_task] { board.unlink(task + 4) }
  board.set(nav_task + 12, ram_start + firmware.sleeping)
  for at in [4, 8, 12] { board.set(gps_task + at, ram_start + firmware.ready) }
  expect outline(run_after_reset(board, kernel_seals)) == """
    exit 1
    Found 2 tasks, 0 timers, 0 queues, 0 messages.
    Contradictions
      gps@20000230.next is kernel.ready, but kernel.ready.prev is kernel.ready
      gps@20000230.prev is kernel.ready, but kernel.ready.next is kernel.ready
      nav@20000130 is half linked: 2 of its next, prev and home are 0
      nav@20000130.home is kernel.sleeping, but it isn't on that list
      gps@20000230.home is kernel.ready, but it isn't on that list
      kernel.current is nav@20000130, but its home is kernel.sleeping
      nav@20000130.state is running, but its home is kernel.sleeping
      gps@20000230.state is suspended, but its home is kernel.ready
    """
}

const half_a_wrap = 1 << 31

// A queue with a message of each age, in this order.
fn queue_with_ages(ages: [Int]) -> Firmware {
  var board = Firmware.new(0x240)
  radio = board.add_queue("radio")
  for age in ages { board.post(radio, age: age) }
  board
}

test "messages that are out of order by exactly 2^31 ticks are a contradiction" with scenarios {
  wiped = [(ram_start, ram_start + 4)]
  expect outline(run_after_reset(queue_with_ages([0, half_a_wrap]), wiped)) == """
    exit 1
    Found 0 tasks, 0 timers, 1 queue, 2 messages.
    Contradictions
      message@20000078 is ahead of message@200000a0, but was sent 2,147,483,648 ticks after it
    """
  expect run_after_reset(queue_with_ages([half_a_wrap, 0]), wiped).exit_code == 0
}

test "without the kernel's tick, messages that are 2^31 apart may be in either order"
    with scenarios {
  board = queue_with_ages(each([0, half_a_wrap], [half_a_wrap, 0]))
  expect run_after_reset(board, [(ram_start + 4, ram_start + 8)]).exit_code == 0
}
