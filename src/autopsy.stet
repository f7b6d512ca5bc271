// Runs each stage of the examination.
import ./graph { Graph }
import ./layout { Record }
import ./lists { Lists }
import ./ram { Ram }
import ./state_checks
import ./states { Task }
import ./structure_checks
import ./survey

pub data Findings {
  records: List<Record>,
  graph: Graph,
  lists: Lists,
  tasks: List<Task>,
  contradictions: List<Text>,
}

pub fn examine(ram: Ram) -> Findings {
  records = survey.find_records(ram)
  graph = Graph.of(ram, records)
  lists = Lists.of(ram, graph)
  tasks = states.assess(ram, records, graph, lists)
  contradictions = structure_checks.contradictions(ram, records, graph, lists)
    + state_checks.contradictions(ram, tasks, graph, lists)
  Findings { records, graph, lists, tasks, contradictions }
}
