import ./firmware { Firmware, ram_start }

// Returns the lines under a title, without their first indent.
fn section(ram: Ram, title: Str) -> Text {
  text = write(ram, autopsy.examine(ram))
  (_, rest) = text.cut_text("\n{title}\n")
  (body, _) = (rest else panic("there's no such section")).cut_text("\n\n")
  body.lines().map(line => line.trim_prefix("  ")).join("\n")
}

test "each repair names the surviving link that supports it, and where that is" {
  var board = Firmware.new(512)
  board.add_task("nav", :ready)
  lost = board.add_task("gyro", :ready)
  expect section(board.after_reset(), "Repaired links") == "none"
  expect section(board.after_reset([(lost, lost + 56)]), "Repaired links") == """
    task@20000080.next -> kernel.ready, supported by kernel.ready.prev at 0x2000000c
    task@20000080.prev -> nav@20000048, supported by nav@20000048.next at 0x2000004c
    """
}
