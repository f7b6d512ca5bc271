// Builds RAM images as the kernel would. It's written from KERNEL.md, with offsets and tags of its
// own, so that a slip in layout.stet isn't shared.
import ../ram { Ram, Region }

pub const ram_start = 0x2000_0000

// The offsets of the kernel's list heads.
pub const ready = 8
pub const sleeping = 24
pub const suspended = 40
pub const timers = 56

// The kinds of record.
pub table Shape | tag: Int    | size: Int {
  kernel        | 0xC0DE_5EA2 | 72
  task          | 0x7A5C_91B6 | 56
  timer         | 0x91CC_70CA | 48
  queue         | 0xB0A7_D3DE | 48
  message       | 0xE5A9_6E12 | 40
}

pub fn Shape.seal_at(self, address: Int) -> Int { @tag ^ address }

pub data Firmware { base: Int, bytes: List<u8>, next_free: Int }

pub fn Firmware.new(size: Size, base: Int = ram_start, tick: Int = 1000) -> Firmware {
  var firmware = Firmware { base, bytes: List.filled(size, u8(0)), next_free: base }
  _ = firmware.allocate(:kernel)
  firmware.set(base + 4, tick)
  for head in [ready, sleeping, suspended, timers] { firmware.empty_list(base + head) }
  firmware
}

pub fn Firmware.get(self, address: Int) -> Int { @bytes.load_le32(address - @base) }

// This wraps, as the processor's arithmetic does.
pub fn Firmware.set(edit self, address: Int, value: Int) {
  @bytes.store_le32(address - @base, u32.wrap(value))
}

pub fn Firmware.paint(edit self, start: Int, end: Int, byte: u8 = 0x5a) {
  @bytes[start - @base..end - @base].fill(byte)
}

pub fn Firmware.set_seal(edit self, address: Int, shape: Shape) {
  @set(address, shape.seal_at(address))
}

fn Firmware.allocate(edit self, shape: Shape) -> Int {
  address = @next_free
  @next_free += shape.size
  for seal in [address, address + shape.size - 4] { @set_seal(seal, shape) }
  address
}

pub fn Firmware.set_name(edit self, address: Int, name: [u8]) {
  for i, byte in name { @bytes[address - @base + i] = byte }
}

fn Firmware.empty_list(edit self, head: Int) {
  @set(head, head)
  @set(head + 4, head)
}

pub fn Firmware.append(edit self, head: Int, link: Int) {
  last = @get(head + 4)
  @set(link, head)
  @set(link + 4, last)
  @set(link + 8, head)
  @set(last, link)
  @set(head + 4, link)
  @set(head + 8, @get(head + 8) + 1)
}

// Returns the addresses of the links on a sound list, in order.
pub fn Firmware.links_on(self, head: Int) -> List<Int> {
  var links = List<Int>(), link = @get(head)
  while link != head {
    links.push(link)
    link = @get(link)
  }

  links
}

// Takes a link off its list, if it's on one, and leaves the rest of its record as it was.
pub fn Firmware.unlink(edit self, link: Int) {
  head = @get(link + 8)
  if head == 0 { return }
  @set(@get(link + 4), @get(link))
  @set(@get(link) + 4, @get(link + 4))
  @set(head + 8, @get(head + 8) - 1)
  for at in [0, 4, 8] { @set(link + at, 0) }
}

// Moves a link to the end of its list, if it's on one.
pub fn Firmware.requeue(edit self, link: Int) {
  head = @get(link + 8)
  if head == 0 { return }
  @unlink(link)
  @append(head, link)
}

pub table TaskState | word: Int {
  running           | 1
  ready             | 2
  sleeping          | 3
  waiting           | 4
  suspended         | 5
}

pub fn Firmware.add_task(
  edit self,
  name: [u8],
  state: TaskState,
  priority: Int = 1,
  inbox: Int = 0,
  wakes_in: Int = 10,
) -> ignorable Int {
  task = @allocate(:task)
  @set_name(task + 16, name)
  @set(task + 28, state.word)
  @set(task + 32, priority)
  @set(task + 36, inbox)
  if state is :sleeping { @set(task + 40, @get(@base + 4) + wakes_in) }
  @set(task + 44, @base + @bytes.size - 64)
  @set(task + 48, @base + @bytes.size - 32)
  if state is :running { @set(@base + 20, task) }
  head = match state {
    :running | :ready => @base + ready
    :sleeping => @base + sleeping
    :waiting => inbox + 32
    :suspended => @base + suspended
  }

  @append(head, task + 4)
  task
}

// A timer that's never due is stopped.
pub fn Firmware.add_timer(
  edit self,
  name: [u8],
  queue: Int,
  due_in: Int?,
  period: Int = 0,
) -> ignorable Int {
  timer = @allocate(:timer)
  @set_name(timer + 16, name)
  @set(timer + 32, period)
  @set(timer + 36, queue)
  if due_in is some(ticks) {
    @set(timer + 28, @get(@base + 4) + ticks)
    @append(@base + timers, timer + 4)
  }

  timer
}

pub fn Firmware.add_queue(edit self, name: [u8], capacity: Int = 8) -> ignorable Int {
  queue = @allocate(:queue)
  @set_name(queue + 4, name)
  @empty_list(queue + 16)
  @set(queue + 28, capacity)
  @empty_list(queue + 32)
  queue
}

pub fn Firmware.add_free_message(edit self) -> ignorable Int { @allocate(:message) }

pub fn Firmware.post(
  edit self,
  queue: Int,
  sender: Int = 0,
  code: Int = 1,
  value: Int = 0,
  age: Int = 0,
) -> ignorable Int {
  message = @add_free_message()
  @set(message + 16, sender)
  @set(message + 20, @get(@base + 4) - age)
  @set(message + 24, code)
  @set(message + 28, value)
  @append(queue + 16, message + 4)
  message
}

// Loads the image as the command would. Each pair is the start and the end of a region.
pub fn Firmware.after_reset(self, overwritten: [(Int, Int)] = []) -> Ram {
  Ram.load(@base, @bytes, overwritten.map(((start, end)) => Region { start, end }))
}
