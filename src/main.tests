// Tests the command's options, its exit codes and the sample. The tests of what it finds in an
// image are in command_tests/.
import server/scenarios { CommandResult }
import ./test_support/command { no_records, refusal, run_after_reset, run_on }
import ./test_support/firmware { Firmware, ram_start }
import ./test_support/usual_tasks { kernel_seals }

test "addresses are hex, with or without 0x" with scenarios {
  image = Firmware.new(256, base: 0x1000).bytes
  expect run_on(
    image,
    "ram.bin --base 1000 --overwritten 0x1010..0X10A0 --overwritten 10f0..1100",
  ).stdout
    .starts_with(
      "RAM 0x00001000..0x00001100, overwritten 0x00001010..0x000010a0, 0x000010f0..0x00001100\n"
    )
}

test "the overwritten region has to be named, and be inside the image" with scenarios {
  expect run_on([0; 16], "ram.bin") == refusal("--overwritten is needed (see --help)")
  expect run_on([0; 16], "ram.bin --overwritten 0..8")
    == refusal("the region 0x00000000..0x00000008 isn't inside the image, 0x20000000..0x20000010")
}

test "a region that's given as an offset into the file is refused" with scenarios {
  expect run_on(['.'; 512], "ram.bin --overwritten 0x118..0x15c")
    == refusal("the region 0x00000118..0x0000015c isn't inside the image, 0x20000000..0x20000200")
}

test "a malformed region is refused" with scenarios {
  region = each("9..8", "8", "..8", "8..", "g..h", "0..100000001", "0..ffffffffffffffffff")
  expect run_on([0; 16], "ram.bin --base 0 --overwritten {region}") == refusal(
    "--overwritten must be two 32-bit hex addresses in order, as in 0x20000000..0x20000400 (see --help)"
  )
}

test "a bad base or file is refused" with scenarios {
  expect run_on([0; 16], "ram.bin --base {each("4", "100000000", "z")} --overwritten 8..8")
    == refusal("--base must be a 32-bit hex address that's a multiple of 8 (see --help)")
  expect run_on([0; 16], "ram.bin --base fffffff8 --overwritten 0..8")
    == refusal("\"ram.bin\": it's too large")
  expect run_on([], "x --overwritten 0..8") == refusal("\"x\": no such file or folder")
}

test "paint that isn't one hex byte is refused" with scenarios {
  paint = each("100", "0x100", "a5a5a5a5", "-1", "+1", "0x", "", "g", "0..1")
  expect run_after_reset(Firmware.new(0x180), kernel_seals, "--paint={paint}")
    == refusal("--paint must be a hex byte from 0 to ff (see --help)")
}

test "an image with no records is refused, as when the base is wrong" with scenarios {
  expect run_on(each(Firmware.new(256).bytes, []), "ram.bin --base 0 --overwritten 0..0")
    == refusal(no_records)
}

test "the exit code says whether there are contradictions" with scenarios {
  var board = Firmware.new(256, base: 0)
  healthy = run_on(board.bytes, "ram.bin --base 0 --overwritten 0..0")
  expect healthy.exit_code == 0 and healthy.stdout.ends_with("\nContradictions\n  none\n")
  board.set(firmware.ready + 8, 1)
  damaged = run_on(board.bytes, "ram.bin --base 0 --overwritten 0..0")
  expect damaged.exit_code == 1
  expect damaged.stdout.ends_with("\nContradictions\n  kernel.ready.count is 1, but it has 0\n")
}

// A crop sprayer whose nav task overran its stack, so that the nozzle's commands piled up. The
// reset came while a tick was waking the gps task. Startup code then zeroed part of RAM.
fn sprayer(base: Int = ram_start) -> List<u8> {
  var board = Firmware.new(1024, base: base, tick: 48_210)
  nozzle = board.add_queue("nozzle", capacity: 4)
  radio = board.add_queue("radio")
  nav = board.add_task("nav", :running, priority: 7)
  gps = board.add_task("gps", :ready, priority: 5)
  battery = board.add_task("battery", :sleeping, priority: 2, wakes_in: 90)
  spray = board.add_task("spray", :ready, priority: 4, inbox: nozzle)
  board.add_task("telemetry", :waiting, priority: 3, inbox: radio)
  board.add_timer("heartbeat", radio, 40, period: 100)
  for age in [31, 18, 2] { board.post(nozzle, nav, code: 2, value: 180 - age, age: age) }
  board.add_free_message()

  board.set(nav + 48, board.get(nav + 44) - 24)
  board.set(gps + 28, 3)
  board.bytes[battery - board.base..spray + 12 - board.base].fill(0)
  board.bytes
}

const sample_image: [u8] = embed "../examples/sprayer.bin"
const sample_report: [u8] = embed "../examples/sprayer.txt"

test "the README's example" with scenarios {
  expect sample_image == sprayer()
  result = run_on(sample_image, "ram.bin --overwritten 0x20000118..0x2000015c")
  expect result.exit_code == 1 and result.stdout.bytes == sample_report
}

// Addresses from 2^31 up would be negative if they were ever taken to be signed.
test "only the addresses in a report depend on where RAM starts" with scenarios {
  options = each("", "--find-damage --paint 0")
  base = each(0x8000_0000, 0xffff_f000)
  usual = run_on(sample_image, "ram.bin --overwritten 20000118..2000015c {options}")
  moved = run_on(
    sprayer(base),
    "ram.bin --base {hex(base)} --overwritten {hex(base + 0x118)}..{hex(base + 0x15c)} {options}",
  )
  expect moved
    == CommandResult { ..usual, stdout: usual.stdout.replace("20000", base.hex(8).first_bytes(5)) }
}

test "the sample's free message isn't said to be sent when its start is wiped" with scenarios {
  expect run_on(sample_image, "ram.bin --overwritten 0x20000268..0x20000278").stdout
    .contains("\nNot placed on any list\n  1 message\n    message@20000268: may be free\n\n")
}
