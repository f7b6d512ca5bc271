import ./test_support/firmware { Firmware }
import ./survey

const task = 72

// An image at address 0 with one task, whose stack limit is 192.
fn one_task(name: [u8] = "nav") -> Firmware {
  var board = Firmware.new(256, base: 0)
  board.add_task(name, :ready)
  board
}

fn stretches_in(board: Firmware, overwritten: [(Int, Int)] = []) -> List<(Int, Int)> {
  ram = board.after_reset(overwritten)
  of(ram, survey.find_records(ram).records).map(stretch => (stretch.start, stretch.end))
}

test "seals, believed pointers and names are sound, and counts and pointers of 0 aren't" {
  in_kernel: List<(Int, Int)> = [(4, 8), (16, 24), (32, 40), (48, 56), (64, 68)]
  expect stretches_in(one_task()) == in_kernel + [(100, 124), (128, 192), (192, 256)]
}

test "a name is sound if it has 1 to 11 printable characters, and then only zeros" {
  expect stretches_in(one_task(each(" ", "~", "eleven byte"))).has((100, 124))
  expect stretches_in(one_task(each("", "twelve_bytes", "a\u{0}b", "a\u{1f}", "\u{7f}", "é")))
    .has((88, 124))
  expect stretches_in(one_task(), [(99, 100)]).has((88, 124))
}

test "a wild pointer isn't sound, and nor is an overwritten one" {
  var board = one_task()
  expect stretches_in(board, [(task + 9, task + 10)]).has((task + 8, task + 12))
  board.set(task + 8, 200)
  expect stretches_in(board).has((task + 8, task + 12))
}

test "overwritten bytes and stray seals don't end a stretch" {
  var board = one_task()
  board.set_seal(136, :message)
  expect stretches_in(board, [(150, 160)]) == stretches_in(one_task())
}

test "only an unbroken task's surviving limit splits a stretch, at any byte in the image" {
  var board = one_task()
  expect stretches_in(board, [(task + 47, task + 48)]).last() == (128, 256)
  board.set(task + 44, each(0, 128, 256, 257, 0xffff_ffff))
  expect stretches_in(board).last() == (128, 256)
  board.set(task + 44, 201)
  expect stretches_in(board, [(task, task + 1)]).last() == (201, 256)
  board.set(task, 0)
  expect stretches_in(board).last() == (128, 256)
}
