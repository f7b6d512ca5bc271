// autopsy IMAGE --overwritten START..END [--base ADDRESS] [--find-damage] [--paint BYTE]
//
// Exits with 1 if there's damage or a contradiction, 2 if the input can't be used, and 3 if output
// was lost.
import cli
import io
import system
import ./autopsy { Findings }
import ./ram { Ram, Region, Start, address_space, hex, parse_address }
import ./report

// Explains what a drone controller was doing before it reset, from an image of its RAM.
data Options {
  image: cli.File,
  overwritten: Regions,  // hex addresses that startup code wrote, up to but not including END
  base: Base = Base { address: 0x2000_0000 },  // the hex address of the image's first byte
  find_damage: Bool,  // find smashed stretches, and treat them as overwritten too
  paint: Paint?,  // the hex byte that stacks were painted with, to show how much was never used
}

Options is cli.Cli {
  image as "IMAGE",
  overwritten as "--overwritten START..END",
  base as "--base ADDRESS",
  paint as "--paint BYTE"
}

// There's no default, since forgetting the option would turn overwritten bytes into evidence.
type Regions = List<Region> where it.size > 0

data Base { address: Start }

Base is Shown {
  fn text(self) -> Text { hex(@address) }
}

Base is FromText {
  misfit = "must be a 32-bit hex address that's a multiple of 8"

  fn read(text: Str) -> Base? {
    address = try Start.of(try parse_address(text))
    if address < address_space { Base { address } } else { none }
  }
}

data Paint { byte: u8 }

Paint is Shown {
  fn text(self) -> Text { "0x{@byte.hex(2)}" }
}

Paint is FromText {
  misfit = "must be a hex byte from 0 to ff"

  fn read(text: Str) -> Paint? { Paint { byte: try u8.of(try parse_address(text)) } }
}

fn load(options: Options) -> Ram {
  base = options.base.address
  image = io.read(options.image.path(), max_bytes: address_space - base)
  Ram.load(base, image, options.overwritten)
}

fn examine(edit memory: Ram, options: Options) -> Findings {
  var findings = if options.find_damage {
    autopsy.examine_with_damage(edit memory)
  } else {
    autopsy.examine(memory)
  }

  if options.paint is some(paint) { findings.add_stacks(memory, paint.byte) }
  findings
}

fn report_error(exit_code: u8, message: Str) -> u8 {
  io.report(exit_code, "autopsy: {system.unquoted_line(message)}")
}

fn main() -> u8 {
  claim never panics

  options = cli.read<Options>("autopsy") catch e { return cli.report(e) }
  var memory = load(options) catch e { return report_error(2, "{e}") }
  findings = examine(edit memory, options) catch e { return report_error(2, "{e}") }
  io.write_stdout(report.write(memory, options.overwritten, findings)) catch e {
    return report_error(3, "output was lost: {e}")
  }

  if findings.show_a_fault() { 1 } else { 0 }
}
