// Runs each stage of the examination.
import ./graph { Graph }
import ./layout { Record }
import ./ram { Ram }
import ./survey

pub data Findings { records: List<Record>, graph: Graph }

pub fn examine(ram: Ram) -> Findings {
  records = survey.find_records(ram)
  graph = Graph.of(ram, records)
  Findings { records, graph }
}
