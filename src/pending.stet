// Works out which queue a task receives from, and how many messages are pending there.
import ./autopsy { Findings }
import ./layout { Node, Record }
import ./pointers
import ./ram { Ram }
import ./states { Task }

// A count comes with the queue that it's of.
pub type Pending = no_inbox | unknown_inbox | exactly(Int, Record) | at_least(Int, Record)

// A task can only wait on its inbox, so a lost inbox is known if the task was waiting. The count is
// exact if the queue's list is complete, or if its own count survives and is no less than was
// found.
pub fn of(ram: Ram, findings: Findings, task: Task) -> Pending {
  proved require findings.fit_together(ram) and findings.tasks.has(task)
  claim never panics

  // A task that wasn't waiting gets a count only from an inbox that survives.
  claim if task.state is not :waiting
      and pointers.follow(ram, task.record, :inbox) is :lost | :wild(_) {
    result is :unknown_inbox
  }

  inbox = pointers.follow(ram, task.record, :inbox)
  if inbox is :null { return :no_inbox }
  queue = inbox.target() else task.awaited_queue() else return :unknown_inbox
  head = Node { record: queue, role: :messages }
  least = findings.lists.least_size(ram, head)
  is_exact =
    findings.lists.by_head[head].is_complete or (head.count(ram) is some(count) and count == least)
  if is_exact { :exactly(least, queue) } else { :at_least(least, queue) }
}
