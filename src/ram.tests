test "a word is lost if any of its bytes is overwritten or outside the image" {
  ram = Ram.load(16, List.filled_by(12, i => u8(i + 1)), [Region { start: 23, end: 24 }])
  expect ram.word(16) == 0x0403_0201 and ram.word(24) == 0x0c0b_0a09
  expect ram.word(each(15, 20, 21, 22, 23, 25, Int.min_value(), Int.max_value())) is none
  expect ram.byte(22) == 7 and ram.byte(23) is none and ram.byte(24) == 9
}

test "an empty region overwrites nothing" {
  expect Ram.load(0, [1, 0, 0, 0], [Region { start: 2, end: 2 }]).word(0) == 1
}

test "an image may end where the address space does" {
  expect Ram.load(address_space - 8, [0, 0, 0, 0, 1, 0, 0, 0], []).word(address_space - 4) == 1
  expect Ram.load(address_space - 8, [0, 0, 0, 0, 1, 0, 0, 0, 0], []) fails :past_address_space
}

type Place = Int where 0 <= it <= 24

test "bytes survive unless a region has one of them, however the regions lie" (
  ends: List<(Place, Place)>,
) {
  overwritten = ends.first_items(5).map(((a, b)) => Region { start: min(a, b), end: max(a, b) })
  ram = Ram.load(0, List.filled(24, u8(1)), overwritten)
  for address in -1..=24 {
    for size in [1, 4, 12] {
      expect ram.survives(address, size) == every at in address..address + size {
        0 <= at < 24 and not overwritten.any(region => region.has(at))
      }
    }
  }
}

test "a run of one value ends at another, at an overwritten byte or where the image does" {
  ram = Ram.load(16, [0, 0, 7, 0, 0, 0, 0, 0], [Region { start: 21, end: 22 }])
  expect ram.end_of_run(each(16, 17, 18), 0) == 18 and ram.end_of_run(18, 7) == 19
  expect ram.end_of_run(each(19, 20, 21), 0) == 21
  expect ram.end_of_run(each(22, 23, 24), 0) == 24
  expect ram.end_of_run(15, 0) == 15
}
