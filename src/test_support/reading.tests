// Picks parts out of a printed report.
import ./firmware { ram_start }

pub fn between(text: Str, start: Str, end: Str) -> Str {
  (text.cut_text(start).1 else panic("the text has no such part")).cut_text(end).0
}

// Returns the lines under a title.
pub fn section(report: Str, title: Str) -> Text { between(report, "\n{title}\n", "\n\n") }

pub fn cells(row: Str) -> List<Text> {
  row.split_text("  ").map(cell => "{cell.trim()}").filter(cell => not cell.is_empty())
}

pub fn hex_number(text: Str) -> Int { text.parse_digits(16) else panic("that isn't hex") }

// Returns the address of the record that's printed as a label, such as nav@20000048.
pub fn address_in(label: Str) -> Int { hex_number(label.last_bytes(8)) }

// Returns the address of the node that's printed as a label, such as t@20000048 or kernel.ready.
pub fn node_address(label: Str) -> Int {
  (record, head) = label.cut('.')
  offsets = Map.of_pairs([
    ("ready", 8),
    ("sleeping", 24),
    ("suspended", 40),
    ("timers", 56),
    ("messages", 16),
    ("waiters", 32),
    ("", 4),
  ])
  start = if record.cut_last('@').1 is some(digits) { hex_number(digits) } else { ram_start }
  start + offsets[head else ""]
}
