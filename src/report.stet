// Words the findings for a person to read.
import ./layout { Kind, Record }
import ./ram { Ram }

pub fn write(ram: Ram, records: [Record]) -> Text {
  var out = "RAM {ram.extent}, overwritten {ram.overwritten.map(region => "{region}").join(", ")}\n"
  counts = [Kind.task, Kind.timer, Kind.queue, Kind.message].map(kind => {
    records.count(record => record.kind == kind).with_noun(kind.name, "{kind.name}s")
  })

  out.add("Found {counts.join(", ")}.\n")
  out
}
