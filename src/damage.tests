// Tests damage.stet on small images. The tests of --find-damage as a whole are in command_tests/
// and generated_tests/.
import ./test_support/firmware { Firmware }
import ./survey

const nav = 72
const gps = 128

// An image at address 0 with two tasks, whose stack limits are 256 and 320.
fn two_tasks() -> Firmware {
  var board = Firmware.new(384, base: 0)
  board.add_task("nav", :ready)
  board.add_task("gps", :sleeping)
  board.set(nav + 44, 256)
  board
}

// Returns each damaged stretch's start and end, and the addresses of its suspects.
fn damage_in(board: Firmware, overwritten: [(Int, Int)] = []) -> Text {
  ram = board.after_reset(overwritten)
  first = survey.find_records(ram)
  find(ram, first.records, first.strays)
    .map(it => "{it.stretch.start}..{it.stretch.end} {it.suspects.map(task => task.address)}")
    .join(", ")
}

test "a broken seal damages its stretch, unless some of it is overwritten" {
  var board = two_tasks()
  expect damage_in(board) == ""
  board.set(gps + 52, 0)
  expect damage_in(board) == "156..256 [72]"
  expect damage_in(board, [(gps + 55, gps + 56)]) == ""
}

test "a stack limit inside a broken seal leaves damage on both sides" {
  var board = two_tasks()
  board.set(gps + 52, 0)
  limit = gps + 52 + each(1, 2, 3)
  board.set(nav + 44, limit)
  expect damage_in(board) == "156..{limit} [72], {limit}..384 []"
}

test "a stack limit at either end of a broken seal leaves damage on one side" {
  var board = two_tasks()
  board.set(gps + 52, 0)
  board.set(nav + 44, gps + 52)
  expect damage_in(board) == "180..384 []"
  board.set(nav + 44, gps + 56)
  expect damage_in(board) == "156..184 [72]"
}

test "it takes two misled pointers into the same stretch, and both have to survive" {
  var board = two_tasks()
  board.set(nav + 36, 256)
  board.set(gps + 36, each(0, 255, 320, 384))
  expect damage_in(board) == ""
  board.set(gps + 36, each(256, 319))
  expect damage_in(board) == "256..320 [128]"
  expect damage_in(board, [(gps + 36, gps + 37)]) == ""
}

test "a broken record's pointers mislead nobody, and it's no suspect" {
  var board = two_tasks()
  board.set(nav + 36, 300)
  board.set(gps + 36, 300)
  board.set(gps + 44, gps + 4)
  board.set(gps, 0)
  expect damage_in(board) == "128..132 []"
}

test "0 is never a pointer, even into an image that starts there" {
  var board = two_tasks()
  expect damage_in(board, [(0, 4)]) == ""
  board.set(nav + 36, 1)
  board.set(gps + 36, 1)
  expect damage_in(board, [(0, 4)]) == "0..8 []"
}

test "tasks that share a limit are all suspects, even at the image's end" {
  var board = two_tasks()
  for task in [nav, gps] {
    board.set(task + 36, 300)
    board.set(task + 44, 384)
  }

  expect damage_in(board) == "184..384 [72, 128]"
  expect damage_in(board, [(nav + 44, nav + 45)]) == "184..384 [128]"
}

test "a stray opening seal damages the stretch that it begins in, if a limit ends that" {
  var board = two_tasks()
  board.set_seal(248, :message)
  limit = each(249, 251, 252, 300)
  board.set(nav + 44, limit)
  expect damage_in(board) == "184..{limit} [72]"
  expect damage_in(board, [(251, 252)]) == ""
  board.set(nav + 44, 248)
  expect damage_in(board) == "248..320 [128]"
  expect damage_in(board, [(gps + 44, gps + 45)]) == ""
}
