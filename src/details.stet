// Words a record's fields, with ? for each one that's lost.
import ./layout { Field, Record }
import ./pointers
import ./ram { Ram, hex }

// Returns what to show beside a timer or a message in a list. Tasks have a table of their own.
pub fn of_member(ram: Ram, record: Record) -> Text? {
  claim never panics
  claim (result is not none) == (record.kind is :timer | :message)

  if record.kind is not :timer | :message { return none }
  if record.condition(ram) is :lost { return "lost" }
  if record.kind is :timer {
    period = match record.get(ram, :period) {
      some(0) => "once"
      else => "period {number(ram, record, :period)}"
    }

    "due {time(ram, record, :due)}, {period}, posts to {target(ram, record, :queue, "nothing")}"
  } else {
    "code {number(ram, record, :code)}, value {number(ram, record, :value)}, "
      + "from {target(ram, record, :sender, "a timer or interrupt")}, "
      + "sent {time(ram, record, :sent)}"
  }
}

pub fn number(ram: Ram, record: Record, field: Field) -> Text {
  if record.get(ram, field) is some(value) { "{value}" } else { "?" }
}

// A tick is given relative to the kernel's, if that survives.
pub fn time(ram: Ram, record: Record, field: Field) -> Text {
  ticks = record.ticks_until(ram, field) else return "at tick {number(ram, record, field)}"
  span = ticks.abs().with_noun("tick", "ticks")
  if ticks == 0 { "this tick" } else if ticks > 0 { "in {span}" } else { "{span} ago" }
}

fn target(ram: Ram, record: Record, field: Field, if_null: Str) -> Text {
  match pointers.follow(ram, record, field) {
    :lost => "?"
    :null => if_null
    :wild(address) => "bad pointer {hex(address)}"
    :to(other) => other.label(ram)
  }
}
