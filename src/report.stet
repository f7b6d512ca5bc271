// Words the findings for a person to read.
import ./autopsy { Findings }
import ./graph { Graph }
import ./layout { Kind, Record, Side }
import ./mend { Slot }
import ./ram { Ram, hex }

pub fn write(ram: Ram, findings: Findings) -> Text {
  var out = ""
  add_summary(edit out, ram, findings.records)
  add_section(
    edit out,
    "Repaired links",
    (edit body) => add_repairs(edit body, ram, findings.graph),
  )
  out
}

fn add_section(edit out: Text, title: Str, add_body: fn(edit Text)) {
  out.add("\n{title}\n")
  start = out.size
  add_body(edit out)
  if out.size == start { out.add("  none\n") }
}

fn add_summary(edit out: Text, ram: Ram, records: [Record]) {
  out.add("RAM {ram.extent}, overwritten {ram.overwritten.map(region => "{region}").join(", ")}\n")
  counts = [Kind.task, Kind.timer, Kind.queue, Kind.message].map(kind => {
    all = records.count(record => record.kind == kind).with_noun(kind.name, "{kind.name}s")
    lost = records.count(record => record.kind == kind and record.condition(ram) is :lost)
    if lost == 0 { all } else { "{all} ({lost} lost)" }
  })

  out.add("Found {counts.join(", ")}.\n")
}

fn add_repairs(edit out: Text, ram: Ram, graph: Graph) {
  for node, links in graph.links {
    for side in Side.all {
      :repaired(support) = links.on(side) else continue
      supporter = graph.node(support.node)
      out.add("  {graph.slot_label(ram, Slot { node, side })} -> {supporter.label(ram)}")
      out.add(", supported by {graph.slot_label(ram, support)}")
      out.add(" at {hex(supporter.address() + support.side.offset)}\n")
    }
  }
}
