test "a word is lost if any of its bytes is overwritten or outside the image" {
  ram = Ram.load(16, List.filled_by(12, i => u8(i + 1)), [Region { start: 23, end: 24 }])
  expect ram.word(16) == 0x0403_0201 and ram.word(24) == 0x0c0b_0a09
  expect ram.word(each(15, 20, 21, 22, 23, 25, Int.min_value(), Int.max_value())) is none
  expect ram.byte(22) == 7 and ram.byte(23) is none and ram.byte(24) == 9
}

test "an empty region overwrites nothing" {
  expect Ram.load(0, [1, 0, 0, 0], [Region { start: 2, end: 2 }]).word(0) == 1
}

test "an image may end where the address space does" {
  expect Ram.load(address_space - 8, [0, 0, 0, 0, 1, 0, 0, 0], []).word(address_space - 4) == 1
  expect Ram.load(address_space - 8, [0, 0, 0, 0, 1, 0, 0, 0, 0], []) fails :past_address_space
}
