// Runs each stage of the examination.
import ./graph { Graph }
import ./layout { Record }
import ./lists { Lists }
import ./ram { Ram }
import ./states { Task }
import ./survey

pub data Findings { records: List<Record>, graph: Graph, lists: Lists, tasks: List<Task> }

pub fn examine(ram: Ram) -> Findings {
  records = survey.find_records(ram)
  graph = Graph.of(ram, records)
  lists = Lists.of(ram, graph)
  tasks = states.assess(ram, records, graph, lists)
  Findings { records, graph, lists, tasks }
}
