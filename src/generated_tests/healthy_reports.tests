// Reads the printed report of a healthy kernel as a person would, and compares each line with what
// was really there. It works from KERNEL.md and the image before the reset, and shares no code
// with the command.
import random { Rng }
import ../test_support/dumps { Dump }
import ../test_support/firmware { Shape, ram_start }
import ../test_support/reading { between, cells, section }
import ../test_support/scenes {
  Scene, healthy_scene, regions_over_nodes, scenes_per_seed, some_regions,
}

// What was really there, beside the dump that the command is given. `known` has the records that
// the report should know of, in order of address.
data Truth { scene: Scene, dump: Dump, known: List<Int> = [] }

// Returns the truth about a generated dump and its report, unless no seal survives.
fn some_truth(edit rng: Rng) -> (Truth, Text)? {
  scene = healthy_scene(edit rng)
  regions = if rng.chance(0.5) {
    some_regions(edit rng, scene)
  } else {
    regions_over_nodes(edit rng, scene)
  }

  var truth = Truth { scene, dump: scene.dump(regions) }
  truth.known = truth.known_records()
  (truth, try truth.dump.report())
}

fn Truth.has(self, word: Int) -> Bool { @dump.survives(word) }

// What a word really held, whether or not it survives.
fn Truth.get(self, word: Int) -> Int { @scene.board.get(word) }

fn Truth.kind(self, record: Int) -> Shape { @scene.records[record] }

fn Truth.record_holding(self, address: Int) -> Int {
  @scene.records.keys().last_where(record => record <= address) else panic("it's before RAM")
}

// Returns the addresses of the links that were really on a list, in order.
fn Truth.links_on(self, head: Int) -> List<Int> { @scene.board.links_on(head) }

fn pointer_offsets(kind: Shape) -> List<Int> {
  match kind {
    :kernel => [8, 12, 20, 24, 28, 40, 44, 56, 60]
    :task | :timer => [4, 8, 12, 36]
    :queue => [16, 20, 32, 36]
    :message => [4, 8, 12, 16]
  }
}

// Returns the records that can be known, by a seal or by a surviving pointer in a known record.
fn Truth.known_records(self) -> List<Int> {
  var known =
    @scene.records.keys().filter(record => record == ram_start or @scene.has_a_seal(@dump, record))
  var done = 0
  while done < known.size {
    record = known[done]
    for offset in pointer_offsets(@kind(record)) {
      target = @get(record + offset)
      if target != 0 and @has(record + offset) { known.push_unique(@record_holding(target)) }
    }

    done += 1
  }

  known.sorted()
}

fn Truth.is_known(self, node: Int) -> Bool { @known.has(@record_holding(node)) }

// Whether a node's next can be known, from its own pointer or from the one that leads back.
fn Truth.is_joined(self, node: Int) -> Bool {
  next = @get(node)
  (@has(node) and @is_known(node)) or (@has(next + 4) and @is_known(next))
}

fn is_head(node: Int) -> Bool { node % 8 == 0 }

// Returns the nodes that are joined to a link, in order, as far as a gap or a head on each side.
fn Truth.run_through(self, link: Int) -> List<Int> {
  var run: List<Int> = [link]
  while not is_head(run[0]) and @is_joined(@get(run[0] + 4)) { run.insert(0, @get(run[0] + 4)) }
  while not is_head(run[run.size - 1]) and @is_joined(run[run.size - 1]) {
    run.push(@get(run[run.size - 1]))
  }

  run
}

// Whether a node shows which list it's on, by being the head or by its home.
fn Truth.shows_list(self, node: Int) -> Bool { is_head(node) or @has(node + 8) }

// Whether what survives puts a link on the list that it was on.
fn Truth.is_listed(self, link: Int) -> Bool {
  @is_known(link) and @run_through(link).any(node => @shows_list(node))
}

fn Truth.is_complete(self, head: Int) -> Bool {
  @is_joined(head) and @links_on(head).all(link => @is_joined(link))
}

fn Truth.label(self, record: Int) -> Text {
  kind = @kind(record)
  if kind is :kernel { return "kernel" }
  var name = ""
  start = record + if kind is :queue { 4 } else { 16 }
  for at in start..start + if kind is :message { 0 } else { 12 } {
    byte = @dump.byte(at) else '?'
    if byte == 0 { break }
    name.push_char(Char(byte))
  }

  "{if name.bytes.all(byte => byte == '?') { kind.name } else { name[..] }}@{record.hex(8)}"
}

fn Truth.condition(self, record: Int) -> Str {
  end = record + @scene.records[record].size
  if every at in record..end { @dump.survives(at, 1) } { return "whole" }
  if any at in record..end { @dump.survives(at, 1) } { "partly lost" } else { "lost" }
}

fn Truth.number(self, word: Int) -> Text {
  if @has(word) { "{@get(word)}" } else { "?" }
}

fn Truth.time(self, word: Int) -> Text {
  if not @has(word) or not @has(ram_start + 4) { return "at tick {@number(word)}" }
  ahead = (@get(word) - @get(ram_start + 4)).floor_mod(1 << 32)
  if ahead == 0 { return "this tick" }
  if ahead < 1 << 31 { return "in {ahead.with_noun("tick", "ticks")}" }
  "{((1 << 32) - ahead).with_noun("tick", "ticks")} ago"
}

fn expect_true_summary(truth: Truth, line: Str) {
  counts = [Shape.task, Shape.timer, Shape.queue, Shape.message].map(kind => {
    records = truth.known.filter(record => truth.kind(record) == kind)
    lost = records.count(record => truth.condition(record) == "lost")
    "{records.size} {kind.name}{if records.size == 1 { "" } else { "s" }}"
      + if lost == 0 { "" } else { " ({lost} lost)" }
  })

  expect line == "Found {counts.join(", ")}."
}

fn expect_true_last_moment(truth: Truth, line: Str) {
  tick = if truth.has(ram_start + 4) {
    "tick {truth.get(ram_start + 4)}"
  } else {
    "an unknown tick"
  }

  current = truth.get(ram_start + 20)
  who = if current == 0 and truth.has(ram_start + 20) {
    "the processor was idle"
  } else if truth.known.has(current) and (truth.has(ram_start + 20) or truth.has(current + 28)) {
    "{truth.label(current)} was running"
  } else {
    "it isn't known which task was running"
  }

  expect line == "At {tick}, {who}."
}

fn expect_true_rows(truth: Truth, text: Str) {
  tasks = truth.known.filter(record => truth.kind(record) is :task)
  lines = section(text, "Tasks").lines()
  expect lines.size == tasks.size + 1
  for at, task in tasks {
    [label, condition, priority, state, evidence, pending] =
      cells(lines[at + 1]) else panic("{lines[at + 1]}")
    expect label == truth.label(task) and condition == truth.condition(task)
    expect priority == truth.number(task + 32)
    expect state == true_state(truth, task)
    expect evidence == true_evidence(truth, task, state)
    expect pending == true_pending(truth, task)
  }
}

// Returns as much of the task's real state as what survives can show.
fn true_state(truth: Truth, task: Int) -> Text {
  state = truth.scene.states[task]
  has_current = truth.has(ram_start + 20)
  if state is :running and has_current { return "running" }
  if not truth.is_listed(task + 4) and not truth.has(task + 28) { return "unknown" }
  match state {
    :running | :ready if not has_current and not truth.has(task + 28) => "ready or running"
    :sleeping if truth.has(task + 40) => "sleeping, wakes {truth.time(task + 40)}"
    else => state.name
  }
}

fn true_evidence(truth: Truth, task: Int, state: Str) -> Text {
  var names = List<Str>()
  is_kernel_needed = state == "running" or (state == "ready" and not truth.has(task + 28))
  if is_kernel_needed and truth.has(ram_start + 20) { names.push("kernel") }

  // A task's own home isn't counted as its links too.
  if truth.run_through(task + 4).any(node => node != task + 4 and truth.shows_list(node)) {
    names.push("links")
  }

  if truth.has(task + 12) { names.push("home") }
  if truth.has(task + 28) { names.push("state") }
  if names.is_empty() { "none" } else { names.join("+") }
}

fn true_pending(truth: Truth, task: Int) -> Text {
  is_known_waiter = truth.scene.states[task] is :waiting and truth.is_listed(task + 4)
  if not truth.has(task + 36) and not is_known_waiter { return "?" }
  inbox = truth.get(task + 36)
  if inbox == 0 { return "no inbox" }
  messages = truth.links_on(inbox + 16)
  found = messages.count(link => truth.is_listed(link))
  amount = if truth.has(inbox + 24) or truth.is_complete(inbox + 16) {
    "{messages.size}"
  } else if found > 0 {
    "at least {found}"
  } else {
    "?"
  }

  "{amount} in {truth.label(inbox)}"
}

test "overwriting alone never makes the summary or a task's row false" (seed: u64) {
  var rng = random.new(seed)
  for _ in 0..scenes_per_seed {
    (truth, text) = some_truth(edit rng) else continue
    expect_true_summary(truth, text.lines()[1])
    expect_true_last_moment(truth, text.lines()[2])
    expect_true_rows(truth, text)
    expect text.ends_with("\nContradictions\n  none\n")
  }
}

fn Truth.target(self, word: Int, if_null: Str) -> Text {
  if not @has(word) { return "?" }
  if @get(word) == 0 { if_null } else { @label(@get(word)) }
}

// Returns what survives of a timer's or a message's fields.
fn Truth.details(self, record: Int) -> Text {
  if @condition(record) == "lost" { return "lost" }
  if @kind(record) is :message {
    return "code {@number(record + 24)}, value {@number(record + 28)}, "
      + "from {@target(record + 16, "a timer or interrupt")}, sent {@time(record + 20)}"
  }

  period = if @number(record + 32) == "0" { "once" } else { "period {@number(record + 32)}" }
  "due {@time(record + 28)}, {period}, posts to {@target(record + 36, "nothing")}"
}

fn Truth.repair_marks(self, node: Int) -> Text {
  var marks = ""
  if not @has(node) and @is_joined(node) { marks.add(" [next repaired]") }
  if not @has(node + 4) and @is_joined(@get(node + 4)) { marks.add(" [prev repaired]") }
  marks
}

// Returns the lines that show the links of a run.
fn Truth.lines(self, run: [Int]) -> Text {
  run
    .filter(node => not is_head(node))
    .map(link => {
      details = if @kind(link - 4) is :task { "" } else { ": {@details(link - 4)}" }
      "    {@label(link - 4)}{details}{@repair_marks(link)}\n"
    })
    .join("")
}

// Returns the unbroken runs that can be known of a list, in their real order.
fn Truth.runs_on(self, head: Int) -> List<List<Int>> {
  var runs = @links_on(head).filter(link => @is_known(link)).map(link => @run_through(link))
  runs.dedup()
  runs
}

// Returns the name and the address of each head of a known record.
fn Truth.heads(self) -> List<(Text, Int)> {
  var heads = List<(Text, Int)>()
  for record in @known {
    offsets: List<(Str, Int)> = match @kind(record) {
      :kernel => [("ready", 8), ("sleeping", 24), ("suspended", 40), ("timers", 56)]
      :queue => [("messages", 16), ("waiters", 32)]
      else => []
    }

    for (name, offset) in offsets { heads.push(("{@label(record)}.{name}", record + offset)) }
  }

  heads
}

fn true_heading(truth: Truth, name: Str, head: Int, floating: Int) -> Text {
  links = truth.links_on(head)
  found = links.count(link => truth.is_listed(link))
  var heading = if truth.is_complete(head) {
    if links.is_empty() { "empty" } else { "{links.size}, complete" }
  } else if truth.has(head + 8) {
    "{found} of {links.size} found"
  } else {
    "{found} found, count lost"
  }

  if name.ends_with(".messages") { heading.add(", capacity {truth.number(head + 12)}") }
  if floating > 1 { heading.add(", with {floating} pieces in unknown order") }
  heading + truth.repair_marks(head)
}

// Returns the lines that follow a line, up to the next that's indented less than a member is.
fn members_after(text: Str, line: Str) -> Text {
  rest = text.cut_text("\n{line}\n").1 else panic("the report lacks the line: {line}")
  lines = rest.lines()
  lines[..lines.find_where(each => not each.starts_with("    ")) else lines.size]
    .map(each => "{each}\n")
    .join("")
}

fn expect_true_list(truth: Truth, name: Str, head: Int, text: Str) {
  runs = truth.runs_on(head).filter(run => run.any(node => truth.shows_list(node)))
  floating = runs.filter(run => not run.has(head)).map(run => truth.lines(run))
  shown = members_after(text, "  {name}: {true_heading(truth, name, head, floating.size)}")
  first = runs.filter(run => run.first() == head).map(run => truth.lines(run)).join("")
  if truth.is_complete(head) {
    expect shown == first
    return
  }

  // The pieces between the first gap and the last can be in any order.
  last = runs.filter(run => run.last() == head).map(run => truth.lines(run)).join("")
  parts = shown.split_text("    (gap)\n").map(part => "{part}")
  expect parts.size == floating.size + 2
  expect parts[0] == first and parts[parts.size - 1] == last
  expect parts[1..parts.size - 1].sorted() == floating.sorted()
}

// Returns what should be under "Not placed on any list", with a text for each piece.
fn true_unplaced(truth: Truth) -> List<Text> {
  var pieces = List<Text>()
  for record in truth.known {
    kind = truth.kind(record)
    if kind is :kernel | :queue { continue }
    link = record + 4
    was_on_a_list = truth.get(link) != 0
    if was_on_a_list and truth.is_listed(link) { continue }
    if truth.is_surely_spare(record) { continue }
    run = if was_on_a_list { truth.run_through(link) } else { [link] }
    if run[0] != link { continue }
    heading = if run.size == 1 { "  1 {kind.name}\n" } else { "  {run.size} linked {kind.name}s\n" }
    is_blank = [16, 20, 24, 28].all(at => not truth.has(record + at) or truth.get(record + at) == 0)
    pieces.push(
      heading + match kind {
        :timer if run.size == 1 =>
          "    {truth.label(record)}: stopped, or else {truth.details(record)}\n"
        :message if run.size == 1 and is_blank => "    {truth.label(record)}: may be free\n"
        else => truth.lines(run)
      }
    )
  }

  pieces
}

// Whether a timer was stopped or a message was free, and what survives shows it.
fn Truth.is_surely_spare(self, record: Int) -> Bool {
  @get(record + 4) == 0
    and ([4, 8, 12].any(at => @has(record + at))
      or (@kind(record) is :timer and @is_complete(ram_start + 56)))
}

test "overwriting alone never makes a printed list false, and all that survives is shown" (
  seed: u64,
) {
  var rng = random.new(seed)
  for _ in 0..scenes_per_seed {
    (truth, text) = some_truth(edit rng) else continue
    for (name, head) in truth.heads() { expect_true_list(truth, name, head, text) }

    stopped =
      truth.known.filter(record => truth.kind(record) is :timer and truth.is_surely_spare(record))
    expect text.lines().filter_map(line => line.strip_prefix("  stopped: ")).join(" ")
      == stopped.map(timer => truth.label(timer)).join(" ")

    unplaced = between(text, "\nNot placed on any list\n", "\nRepaired links\n")
    pieces = true_unplaced(truth)
    for piece in pieces { expect unplaced.contains(piece) }
    expect unplaced.size
      == if pieces.is_empty() { "  none\n".size } else { pieces.sum(piece => piece.size) }
  }
}
