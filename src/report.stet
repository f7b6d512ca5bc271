// Words the findings for a person to read.
import ./layout { Kind, Record }
import ./ram { Ram }

pub fn write(ram: Ram, records: [Record]) -> Text {
  var out = "RAM {ram.extent}, overwritten {ram.overwritten.map(region => "{region}").join(", ")}\n"
  counts = [Kind.task, Kind.timer, Kind.queue, Kind.message].map(kind => {
    all = records.count(record => record.kind == kind).with_noun(kind.name, "{kind.name}s")
    lost = records.count(record => record.kind == kind and record.condition(ram) is :lost)
    if lost == 0 { all } else { "{all} ({lost} lost)" }
  })

  out.add("Found {counts.join(", ")}.\n")
  out
}
