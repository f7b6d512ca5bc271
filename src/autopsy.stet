// Runs each stage of the examination.
import ./damage { Damage }
import ./graph { Graph }
import ./healthy
import ./layout { Record, SealWord }
import ./lists { Lists }
import ./ram { Ram }
import ./scan
import ./spares { holds_data, is_judged_by_evidence }
import ./stacks { Stack }
import ./state_checks
import ./states { Task }
import ./structure_checks
import ./survey { Survey, is_self_evident }

pub data Findings {
  records: List<Record>,
  strays: List<SealWord>,
  graph: Graph,
  lists: Lists,
  tasks: List<Task>,
  contradictions: List<Text>,
  damage: List<Damage>? = none,  // none if it wasn't looked for
  stacks: List<Stack>? = none,   // none if no paint was given
}

pub fn Findings.show_a_fault(self) -> Bool {
  not @contradictions.is_empty() or (@damage is some(found) and not found.is_empty())
}

// Whether each part has all that the others refer to.
pub spec fn Findings.fit_together(self, ram: Ram) -> Bool {
  survey.is_closed(@records, ram)
    and survey.are_by_address(@records)
    and @graph.holds(@records)
    and @graph.has_all_heads(ram)
    and @graph.is_supported(ram)
    and @lists.covers(@graph)
    and (every piece in @lists.pieces { is_judged_by_evidence(piece, ram, @graph) })
    and every task in @tasks {
      task.record.kind is :task and @records.has(task.record) and task.witnesses.are_in(@graph)
    }
}

pub fn examine(ram: Ram) -> Findings {
  claim never panics
  claim terminates
  claim if succeeds { result.fit_together(ram) }

  // Whatever the seals are, no more than the limit of them are examined.
  claim if succeeds { scan.seal_count(ram, ram.extent.end) <= 500_000 }

  claim if succeeds {
    survey.accounts_for_seals(result.records, result.strays, ram)
  }

  // No task is assessed twice, and none that its own words bear out is left out.
  claim if succeeds {
    every record: Record {
      times = result.tasks.map(task => task.record).count_of(record)
      times <= 1 and if record.kind is :task and is_self_evident(ram, record) { times == 1 }
    }
  }

  // Only a spare message is left out of the report, so one with anything left in it never is.
  claim if succeeds {
    every piece in result.lists.pieces {
      record = result.graph.node(piece.members[0]).record
      if record.kind is :message and holds_data(ram, record) { piece.usage is :in_use }
    }
  }

  // If the kernel was healthy, then whatever was overwritten, these findings are true.
  claim if succeeds {
    healthy.keeps_spare_out_of_use(ram, result.graph, result.lists)
  }

  claim if succeeds {
    healthy.keeps_armed_from_spare(ram, result.graph, result.lists)
  }

  claim if succeeds {
    healthy.has_true_complete_lists(ram, result.graph, result.lists)
  }

  Survey { records, strays, .. } = survey.find_records(ram)
  graph = Graph.of(ram, records)
  lists = Lists.of(ram, graph)
  proof healthy.findings_are_true(ram, graph, lists)
  tasks = states.assess(ram, records, graph, lists)
  contradictions = structure_checks.contradictions(ram, records, graph, lists)
    + state_checks.contradictions(ram, tasks, graph, lists)
  Findings { records, strays, graph, lists, tasks, contradictions }
}

// Finds the damage that nobody named, marks it as overwritten in `ram`, and examines what's left.
pub fn examine_with_damage(edit ram: Ram) -> Findings {
  claim never panics
  claim terminates
  claim if succeeds { result.fit_together(ram) }

  // The damage is that of the image as it first was, and nothing else is overwritten.
  claim if succeeds {
    result.damage is some(found)
      and damage.is_all_damage(old ram, survey.find_records(old ram).records, found)
      and ram.is_overwriting_of(old ram, found.map(each => each.stretch))
  }

  // Apart from the damage and the strays, the findings are the usual ones for what's left.
  claim if succeeds {
    identical(result, Findings { ..examine(ram), strays: result.strays, damage: result.damage })
  }

  // A seal that was intact at first is accounted for, even if it's in a damaged stretch.
  claim if succeeds {
    survey.accounts_for_seals(result.records, result.strays, old ram)
  }

  first = survey.find_records(ram)
  found = damage.find(ram, first.records, first.strays)
  ram.overwrite(found.map(each => each.stretch))
  findings = examine(ram)
  strays = survey.strays_among(first.seals, Set.of(findings.records))
  Findings { ..findings, strays, damage: found }
}

// Measures each task's stack, and adds a contradiction for each that has no paint left.
pub fn Findings.add_stacks(edit self, ram: Ram, paint: u8) {
  proved require @fit_together(ram)
  claim never panics
  claim terminates
  claim @fit_together(ram)

  // Each task has one stack, in the same order, and their contradictions follow all the others.
  claim @stacks is some(all)
    and all.map(stack => stack.task) == @tasks.map(task => task.record)
    and (every stack in all { stack.is_measured(ram, paint) })
    and @contradictions
      == old @contradictions + all.filter_map(stack => stacks.contradiction(ram, stack))

  // Nothing else changes.
  claim identical(self, Findings { ..old self, stacks: @stacks, contradictions: @contradictions })

  measured = stacks.measure(ram, @tasks.map(task => task.record), paint)
  @contradictions.append(measured.filter_map(stack => stacks.contradiction(ram, stack)))
  @stacks = measured
}
