// Tests stacks.stet on small images. The tests of --paint as a whole are in command_tests/ and
// generated_tests/.
import ./test_support/firmware { Firmware }

const first_task = 72

// The image is 0..0x200, with a task for each limit. Its second half is paint, apart from 0x140.
fn unused_above(limits: [Int], overwritten: [(Int, Int)] = [], paint: u8 = 0x55) -> List<Unused> {
  var board = Firmware.new(0x200, base: 0)
  board.paint(0x100, 0x200, paint)
  board.paint(0x140, 0x141, 0x11)
  var tasks = List<Record>()
  for limit in limits {
    task = board.add_task("t", :ready)
    board.set(task + 44, limit)
    tasks.push(Record { kind: :task, address: task })
  }

  measure(board.after_reset(overwritten), tasks, paint).map(stack => stack.unused)
}

fn exactly(start: Int, end: Int) -> Unused { :exactly(Region { start, end }) }

fn at_least(start: Int, end: Int) -> Unused { :at_least(Region { start, end }) }

test "limits may come in any order, and share a run of paint or an address" {
  expect unused_above([0x13f, 0x141, 0x100])
    == [exactly(0x13f, 0x140), at_least(0x141, 0x200), exactly(0x100, 0x140)]
  expect unused_above([0x140, 0x103, 0x140])
    == [exactly(0x140, 0x140), exactly(0x103, 0x140), exactly(0x140, 0x140)]
}

test "a limit that's 0 or outside the image says nothing, even if the image starts at 0" {
  expect unused_above([each(0, 0x200, 0xffff_ffff)]) == [:unknown]
}

// Overwritten bytes are erased to 0 as they're loaded, which mustn't pass for a paint of 0.
test "an overwritten byte is neither paint nor a sign of use" {
  paint = each(u8(0x55), 0)
  expect unused_above([0x100, 0x110, 0x111], [(0x110, 0x111)], paint)
    == [at_least(0x100, 0x110), :unknown, exactly(0x111, 0x140)]
  expect unused_above([0x100, 0x140], [(0x140, 0x141)], paint) == [at_least(0x100, 0x140), :unknown]
}

test "overwriting that hides none of the count leaves it exact" {
  expect unused_above([0x101], [(0x100, 0x101), (0x120, 0x120), (0x141, 0x200)])
    == [exactly(0x101, 0x140)]
}

test "a limit is lost if any of its bytes is" {
  at = first_task + each(44..48)
  expect unused_above([0x100], [(at, at + 1)]) == [:unknown]
}
