// Works out what each task was most likely doing.
import ./graph { Graph }
import ./layout { Node, Record, Role, StateWord }
import ./lists { Lists }
import ./pointers
import ./ram { Ram }

pub table State | text: Str          | list: Role? {
  running       | "running"          | :ready
  ready         | "ready"            | :ready
  runnable      | "ready or running" | :ready
  sleeping      | "sleeping"         | :sleeping
  waiting       | "waiting"          | :waiters
  suspended     | "suspended"        | :suspended
  unknown       | "unknown"          | none
}

// What each separate source says about one task, or none if it's lost or makes no sense.
pub data Witnesses {
  is_current: Bool?,  // whether the kernel's `current` is this task
  links: Node?,       // the list that its neighbors put it on
  home: Node?,        // the list that it says it's on
  word: StateWord?,
}

// Whether each list that they name is a head in the graph.
pub spec fn Witnesses.are_in(self, graph: Graph) -> Bool {
  (if @links is some(head) { graph.has(head) }) and if @home is some(head) { graph.has(head) }
}

// Whether the kernel, the home and the state word say just what their words in the image do.
spec fn Witnesses.are_read_from(self, ram: Ram, task: Record) -> Bool {
  link = Node { record: task, role: :task_link }
  (@is_current == true) == is_current_task(ram, task)
    and (@is_current == false)
      == (ram.word(ram.extent.start + 20) == 0
        or any other: Record { other != task and is_current_task(ram, other) })
    and (every head: Node {
      (@home == head)
        == (pointers.names_home(ram, link, head) and pointers.is_credible(ram, head.record))
    })
    and every word: StateWord {
      (@word == word) == (ram.word(task.address + 28) == word.value)
    }
}

spec fn is_current_task(ram: Ram, task: Record) -> Bool {
  pointers.refers(ram, layout.kernel(ram), :current, task) and pointers.is_credible(ram, task)
}

pub fn Witnesses.of(ram: Ram, graph: Graph, lists: Lists, task: Record) -> Witnesses {
  proved require task.kind is :task and graph.has(Node { record: task, role: :task_link })
  proved require graph.has_all_heads(ram) and lists.covers(graph)
  claim never panics
  claim result.are_in(graph)
  claim result.are_read_from(ram, task)
  claim result.links is none
    or result.links == lists.piece_with(graph.number(Node { record: task, role: :task_link }))?.list

  link = Node { record: task, role: :task_link }
  home = pointers.home(ram, link).target()
  piece = lists.piece_of(graph.number(link))

  // A task that was placed by its own home alone mustn't have that counted twice.
  is_placed_by_others = not piece.is_floating() or piece.namers > Int(home == piece.list)
  Witnesses {
    is_current: match pointers.follow(ram, layout.kernel(ram), :current) {
      :to(current) => current == task
      :null => false
      :lost | :wild(_) => none
    },
    links: if is_placed_by_others { piece.list } else { none },
    home,
    word: if task.get(ram, :state) is some(value) { StateWord.of(value) } else { none },
  }
}

// The kernel decides who was running. Otherwise two witnesses beat one, and if no two agree, the
// links are believed first, since they're what the scheduler acts on.
pub fn Witnesses.likely_state(self) -> State {
  // No state is given that no witness supports, and the kernel is never overruled.
  claim result is :unknown
    or @is_current == true
    or result.list == @links?.role
    or result.list == @home?.role
    or result.list == @word?.list
  claim if @is_current is some(is_current) {
    (result is :running) == is_current and result is not :runnable
  }

  if @is_current == true { return :running }
  own_list = @word?.list
  list = if own_list is not none and own_list == @home?.role {
    own_list
  } else {
    @links?.role else @home?.role else own_list
  }

  match list {
    some(:ready) if @is_current == false or @word == :ready => :ready
    some(:ready) if @word == :running => :running
    some(:ready) => :runnable
    some(:sleeping) => :sleeping
    some(:waiters) => :waiting
    some(:suspended) => :suspended
    else => :unknown
  }
}

// Returns the names of the witnesses that agree with a state.
pub fn Witnesses.behind(self, state: State) -> List<Str> {
  var names = List<Str>()
  list = state.list else return names

  // The kernel also speaks for a ready task, when it's what rules out that the task was running.
  if @is_current == true or (@is_current == false and state is :ready and @word != :ready) {
    names.push("kernel")
  }

  if @links?.role == list { names.push("links") }
  if @home?.role == list { names.push("home") }
  if @word?.name == state.name { names.push("state") }
  names
}

// `list` is the one that the task is placed on, and so where the report shows it.
pub data Task { record: Record, witnesses: Witnesses, state: State, list: Node? }

// Returns the queue that a waiting task's links or home name. Any other task's may be stale.
pub fn Task.awaited_queue(self) -> Record? {
  if @state is not :waiting { return none }
  if @witnesses.links is some(head) and head.role is :waiters { return head.record }
  if @witnesses.home is some(head) and head.role is :waiters { head.record } else { none }
}

pub fn assess(ram: Ram, records: [Record], graph: Graph, lists: Lists) -> List<Task> {
  proved require graph.holds(records) and graph.has_all_heads(ram) and lists.covers(graph)
  claim never panics
  claim every task in result { task.record.kind is :task and task.witnesses.are_in(graph) }
  claim result.map(task => task.record) == records.filter(record => record.kind is :task)
  claim every task in result {
    task.witnesses.are_read_from(ram, task.record) and task.state == task.witnesses.likely_state()
  }

  // If the kernel's current task survives, that task is running, and no other is.
  claim every task in result {
    every current: Record {
      if is_current_task(ram, current) { (task.state is :running) == (task.record == current) }
    }
  }

  records.filter(record => record.kind is :task).map(record => {
    witnesses = Witnesses.of(ram, graph, lists, record)
    piece = lists.piece_of(graph.number(Node { record, role: :task_link }))
    Task { record, witnesses, state: witnesses.likely_state(), list: piece.list }
  })
}
