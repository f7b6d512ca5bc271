# The Furrow kernel
Furrow is the small invented kernel whose RAM this command reads. It runs on a 32-bit little-endian processor. Every field is a 4-byte word, apart from names, which are 12 bytes padded with zeros. A pointer of 0 means "none".

## Records
The kernel's own record is at the very start of RAM. Tasks, timers, queues and messages can be anywhere after it, at multiples of 8. They never overlap, and are never moved or deleted.

A record's first and last words are its **seals**. A seal is the tag of the record's kind, XORed with the seal's own address. So a record can be recognized from either end, and a stray copy of one isn't taken for the real thing.

| Offset | Kernel | Task | Timer | Queue | Message |
|-:|-|-|-|-|-|
| *tag* | `0xC0DE5EA2` | `0x7A5C91B6` | `0x91CC70CA` | `0xB0A7D3DE` | `0xE5A96E12` |
| *size* | 72 | 56 | 48 | 48 | 40 |
| 0 | seal | seal | seal | seal | seal |
| 4 | tick | **link** | **link** | name | **link** |
| 8 | **head** ready | | | | |
| 16 | | name | name | **head** messages | sender (a task) |
| 20 | current (a task) | | | | sent (a tick) |
| 24 | **head** sleeping | | | | code |
| 28 | | state | due (a tick) | capacity | value |
| 32 | | priority | period | **head** waiters | unused |
| 36 | unused | inbox (a queue) | queue | | seal |
| 40 | **head** suspended | wake (a tick) | unused | | |
| 44 | | stack limit | seal | seal | |
| 48 | | stack pointer | | | |
| 52 | unused | seal | | | |
| 56 | **head** timers | | | | |
| 68 | seal | | | | |

## Lists
Each list is a doubly linked ring of one head and any number of links. Both are called nodes.

| Node | +0 | +4 | +8 |
|-|-|-|-|
| head | next | prev | count: how many links the list has |
| link | next | prev | home: the address of its list's head |

`next` and `prev` hold the address of a node, and not of its record. A head's address is a multiple of 8, and a link's is 4 more than one, so a pointer shows which it leads to. An empty list's head points at itself both ways. A link that's on no list is three zeros.

## What holds while the kernel is healthy
A task is always on the one list that goes with its state.

| State word | Meaning | List |
|-:|-|-|
| 1 | running: it's the kernel's `current` task | ready |
| 2 | ready | ready |
| 3 | sleeping until its `wake` tick | sleeping |
| 4 | waiting for a message | the waiters of its inbox |
| 5 | suspended | suspended |

- `current` is 0 while the processor is idle.
- A task's inbox is the queue that it receives from. Tasks may share one, or have none.
- A task's saved stack pointer is never below its stack limit.
- An armed timer is on the timers list, and a stopped one is on no list. When it's due, it posts a message to its queue. A period of 0 means that it fires once.
- A pending message is on its queue's messages list, oldest first. A free one is on no list, and its fields are zero. The sender is 0 if a timer or an interrupt posted it.
- A queue never has more messages than its capacity. Posting wakes all of its waiters, so it never has both messages and waiters.
- No sleeping task or armed timer is past its tick, and no message was sent after the current one. Ticks wrap around, so one tick is before another if it's at most 2^31 behind it.
