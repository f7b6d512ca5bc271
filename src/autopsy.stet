// Runs each stage of the examination.
import ./graph { Graph }
import ./layout { Record }
import ./lists { Lists }
import ./ram { Ram }
import ./survey

pub data Findings { records: List<Record>, graph: Graph, lists: Lists }

pub fn examine(ram: Ram) -> Findings {
  records = survey.find_records(ram)
  graph = Graph.of(ram, records)
  lists = Lists.of(ram, graph)
  Findings { records, graph, lists }
}
