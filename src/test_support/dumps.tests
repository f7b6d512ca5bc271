// What the command is given: an image, and the regions of it that are named as overwritten.
import ../autopsy
import ../ram { Ram, Region }
import ../report
import ../survey
import ./firmware { Firmware }

// Each pair is the start and the end of a region.
pub data Dump { board: Firmware, regions: List<(Int, Int)> = [] }

// Whether no region has any of the `size` bytes at an address.
pub fn Dump.survives(self, address: Int, size: Int = 4) -> Bool {
  @regions.all(((start, end)) => every at in address..address + size { not (start <= at < end) })
}

// These two return none for what's overwritten, or past the image's end.
pub fn Dump.byte(self, at: Int) -> u8? {
  if not @survives(at, 1) { return none }
  try @board.bytes.get(at - @board.base)
}

pub fn Dump.word(self, at: Int) -> Int? {
  if at + 4 <= @board.base + @board.bytes.size and @survives(at) { @board.get(at) } else { none }
}

pub fn Dump.load(self) -> Ram { @board.after_reset(@regions) }

// Returns what the command prints with these options, or none if it finds no record.
pub fn Dump.report(self, finds_damage: Bool = false, paint: u8? = none) -> Text? {
  var ram = @load()
  var findings = (if finds_damage {
    autopsy.examine_with_damage(edit ram)
  } else {
    autopsy.examine(ram)
  }) catch survey.NoRecords {} {
    return none
  }

  if paint is some(byte) { findings.add_stacks(ram, byte) }
  report.write(ram, @regions.map(((start, end)) => Region { start, end }), findings)
}
