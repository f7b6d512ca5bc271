import ./autopsy
import ./test_support/firmware { Firmware, ram_start }

// Three ready tasks, with the addresses of their links, and of the list's head.
const a = 0x2000_004c
const b = 0x2000_0084
const c = 0x2000_00bc
const ready = 0x2000_0008

// Stores each pair's value at its address, and returns the contradictions, one on each line.
fn after_writing(writes: [(Int, Int)], overwritten: [(Int, Int)] = []) -> Text {
  var board = Firmware.new(512)
  for name in ["a", "b", "c"] { board.add_task(name, :ready) }
  for (address, value) in writes { board.set(address, value) }
  ram = board.after_reset(overwritten)
  findings = autopsy.examine(ram)
  contradictions(ram, findings.records, findings.graph, findings.lists).join("\n")
}

test after_writing {
  [], []                                        => ""
  [(a - 4, 0)], []                              => "a@20000048 has a broken opening seal"
  [(a + 48, 0)], []                             => "a@20000048 has a broken closing seal"
  [(a + 32, 0x1234)], []                        => "a@20000048.inbox is 0x00001234, where there's no queue"
  [(ram_start + 20, a)], []                     => "kernel.current is 0x2000004c, where there's no task"
  [(a + 8, b)], []                              => "a@20000048.home is 0x20000084, which is no head of a task list"
  [(a + 8, ready + 16)], []                     => "a@20000048.home is kernel.sleeping, but it's on kernel.ready"
  [(a + 8, 0)], []                              => "a@20000048 is half linked: 1 of its next, prev and home is 0"
  [(ready + 8, 2)], []                          => "kernel.ready.count is 2, but it has 3"
  [(ready + 8, 4)], []                          => "kernel.ready.count is 4, but it has 3"
  [(ready + 16, 0)], [(ready + 20, ready + 24)] => "kernel.sleeping.next is 0, which a head's never is"
}

test "an insertion that the reset interrupted shows both pointers that disagree" {
  expect after_writing([(c + 4, a)]) == """
    b@20000080.next is c@200000b8, but c@200000b8.prev is a@20000048
    c@200000b8.prev is a@20000048, but a@20000048.next is b@20000080
    """
}

test "a wild pointer is reported even when it's repaired" {
  expect after_writing([(a, 0xdead_beef)]) == """
    a@20000048.next is 0xdeadbeef, which is no node of a task list
    b@20000080.prev is a@20000048, but a@20000048.next is 0xdeadbeef
    """
}

test "rivals for a lost pointer are both reported" {
  expect after_writing([(a, c)], [(b + 4, b + 8), (c + 4, c + 8)]) == """
    a@20000048.next is c@200000b8, but other surviving links dispute that
    b@20000080.next is c@200000b8, but other surviving links dispute that
    """
}

test "a loop is reported, and so is a link that its complete list doesn't have" {
  expect after_writing([(a, c), (c + 4, a), (b, b), (b + 4, b), (ready + 8, 2)]) == """
    b@20000080 is in a loop of 1 that never reaches a head
    b@20000080.home is kernel.ready, but it isn't on that list
    """
}

test "two lists that are joined into one ring are reported" {
  sleeping = ready + 16
  expect after_writing([(c, sleeping), (sleeping + 4, c), (sleeping, ready), (ready + 4, sleeping)])
    == """
      kernel.ready runs into kernel.sleeping
      kernel.sleeping runs into kernel.ready
      """
}

test "records that overlap each other or the image's end are reported" {
  lost = [(ram_start + 256, ram_start + 512)]
  expect after_writing([(a + 32, ram_start + 256), (b + 32, ram_start + 296)], lost)
    == "queue@20000128 overlaps queue@20000100"
  expect after_writing([(a + 32, ram_start + 256), (b + 32, ram_start + 304)], lost) == ""
  expect after_writing([(a + 32, ram_start + 472)], lost)
    == "queue@200001d8 runs past the end of the image"
}
