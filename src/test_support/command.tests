// Runs the real main on a simulated machine.
import server/scenarios { CommandResult, run_command }
import ../main
import ../ram { hex }
import ./firmware { Firmware }

// The arguments call the image ram.bin.
pub fn run_on(image: [u8], arguments: Str) -> CommandResult {
  var result = CommandResult {}
  scenarios.run(main.main, autostart: false, files: [("ram.bin", image)], () => {
    result = run_command(arguments)
  })

  result
}

pub fn run_after_reset(
  board: Firmware,
  overwritten: [(Int, Int)],
  more: Str = "",
) -> CommandResult {
  options = overwritten.map(((start, end)) => "--overwritten {hex(start)}..{hex(end)}")
  run_on(board.bytes, "ram.bin --base {hex(board.base)} {options.join(" ")} {more}")
}

pub fn refusal(message: Str) -> CommandResult {
  CommandResult { exit_code: 2, stderr: "autopsy: {message}\n" }
}

pub const no_records = "none of the kernel's records survives: check --base and --overwritten"

// These are in every report, and most tests aren't about them.
const routine_sections: List<Text> = [
  "Tasks",
  "Task lists",
  "Pending messages",
  "Timers",
  "Not placed on any list",
  "Repaired links",
]

// Returns the exit code, the counts, and the sections in the report's order. It leaves out each
// routine one that isn't in `also`.
pub fn outline(result: CommandResult, also: [Str] = []) -> Text {
  parts = result.stdout.trim_end().split_text("\n\n").list()
  sections = parts[1..].filter(text => {
    title = text.cut('\n').0
    also.has(title) or not routine_sections.has(title)
  })

  "exit {result.exit_code}\n{result.stdout.lines()[1]}\n{sections.join("\n")}"
}
