// These tests run the real main on a simulated machine.
import server/scenarios { CommandResult, run_command }
import ./firmware { Firmware, ram_start }

fn run_on(image: [u8], arguments: Str) -> CommandResult {
  var result = CommandResult {}
  scenarios.run(main, autostart: false, files: [("ram.bin", image)], () => {
    result = run_command(arguments)
  })

  result
}

fn refusal(message: Str) -> CommandResult {
  CommandResult { exit_code: 2, stderr: "autopsy: {message}\n" }
}

test "addresses are hex, with or without 0x" with scenarios {
  image = Firmware.new(256, base: 0x1000).bytes
  expect run_on(
    image,
    "ram.bin --base 1000 --overwritten 0x1010..0X10A0 --overwritten 10f0..1100",
  ).stdout
    .starts_with(
      "RAM 0x00001000..0x00001100, overwritten 0x00001010..0x000010a0, 0x000010f0..0x00001100\n"
    )
}

test "the overwritten region has to be named, and be inside the image" with scenarios {
  expect run_on([0; 16], "ram.bin") == refusal("--overwritten is needed (see --help)")
  expect run_on([0; 16], "ram.bin --overwritten 0..8")
    == refusal("the region 0x00000000..0x00000008 isn't inside the image, 0x20000000..0x20000010")
}

test "a malformed region is refused" with scenarios {
  region = each("9..8", "8", "..8", "8..", "g..h", "0..100000001", "0..ffffffffffffffffff")
  expect run_on([0; 16], "ram.bin --base 0 --overwritten {region}") == refusal(
    "--overwritten must be two 32-bit hex addresses in order, as in 0x20000000..0x20000400 (see --help)"
  )
}

test "a bad base or file is refused" with scenarios {
  expect run_on([0; 16], "ram.bin --base {each("4", "100000000", "z")} --overwritten 8..8")
    == refusal("--base must be a 32-bit hex address that's a multiple of 8 (see --help)")
  expect run_on([0; 16], "ram.bin --base fffffff8 --overwritten 0..8")
    == refusal("\"ram.bin\": it's too large")
  expect run_on([], "x --overwritten 0..8") == refusal("\"x\": no such file or folder")
}

test "an image with no records is refused, as when the base is wrong" with scenarios {
  expect run_on(each(Firmware.new(256).bytes, []), "ram.bin --base 0 --overwritten 0..0")
    == refusal("none of the kernel's records survives: check --base and --overwritten")
}

test "the exit code says whether there are contradictions" with scenarios {
  var board = Firmware.new(256, base: 0)
  healthy = run_on(board.bytes, "ram.bin --base 0 --overwritten 0..0")
  expect healthy.exit_code == 0 and healthy.stdout.ends_with("\nContradictions\n  none\n")
  board.set(firmware.ready + 8, 1)
  damaged = run_on(board.bytes, "ram.bin --base 0 --overwritten 0..0")
  expect damaged.exit_code == 1
  expect damaged.stdout.ends_with("\nContradictions\n  kernel.ready.count is 1, but it has 0\n")
}

// A crop sprayer whose nav task overran its stack, so that the nozzle's commands piled up. The
// reset came while a tick was waking the gps task. Startup code then zeroed part of RAM.
fn sprayer() -> List<u8> {
  var board = Firmware.new(1024, tick: 48_210)
  nozzle = board.add_queue("nozzle", capacity: 4)
  radio = board.add_queue("radio")
  nav = board.add_task("nav", :running, priority: 7)
  gps = board.add_task("gps", :ready, priority: 5)
  battery = board.add_task("battery", :sleeping, priority: 2, wakes_in: 90)
  spray = board.add_task("spray", :ready, priority: 4, inbox: nozzle)
  board.add_task("telemetry", :waiting, priority: 3, inbox: radio)
  board.add_timer("heartbeat", radio, 40, period: 100)
  for age in [31, 18, 2] { board.post(nozzle, nav, code: 2, value: 180 - age, age: age) }
  board.add_free_message()

  board.set(nav + 48, board.get(nav + 44) - 24)
  board.set(gps + 28, 3)
  board.bytes[battery - board.base..spray + 12 - board.base].fill(0)
  board.bytes
}

const sample_image: [u8] = embed "../examples/sprayer.bin"
const sample_report: [u8] = embed "../examples/sprayer.txt"

test "the README's example" with scenarios {
  expect sample_image == sprayer()
  result = run_on(sample_image, "ram.bin --overwritten 0x20000118..0x2000015c")
  expect result.exit_code == 1 and result.stdout.bytes == sample_report
}

test "the sample's free message isn't said to be sent when its start is wiped" with scenarios {
  expect run_on(sample_image, "ram.bin --overwritten 0x20000268..0x20000278").stdout
    .contains("\nNot placed on any list\n  1 message\n    message@20000268: may be free\n\n")
}

fn run_after_reset(board: Firmware, overwritten: [(Int, Int)]) -> CommandResult {
  options = overwritten.map(((start, end)) => "--overwritten {hex(start)}..{hex(end)}")
  run_on(board.bytes, "ram.bin --base {hex(board.base)} {options.join(" ")}")
}

// At 0x2006cbec, a word of 0x5a bytes equals a task's closing seal.
test "painting a healthy kernel's spare RAM doesn't invent a task" with scenarios {
  var board = Firmware.new(512 * 1024)
  for number in 0..8 { board.add_task("task{number}", :ready) }
  board.paint(board.next_free, ram_start + board.bytes.size)
  result = run_after_reset(board, [(ram_start, ram_start)])
  expect result.stdout.lines()[1] == "Found 8 tasks, 0 timers, 0 queues, 0 messages."
  expect result.exit_code == 0 and result.stdout.ends_with("""

    Stray seals
      0x2006cbec matches a task's closing seal

    Contradictions
      none

    """)
}

test "an image with only a stray seal is refused" with scenarios {
  expect run_on([0x5a; 256], "ram.bin --base 2006cb00 --overwritten 2006cb00..2006cb00")
    == refusal("none of the kernel's records survives: check --base and --overwritten")
}
