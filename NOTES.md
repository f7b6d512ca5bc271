# Notes

## Open questions
There are none.

## Rules that must always hold
- **Overwritten bytes are never evidence.** What's in them never bears a seal out or makes one stray, and never moves a damaged stretch or picks a suspect.
- **Overwriting alone never makes the report false.** A healthy kernel gets no contradiction, damage, wrong state or invented record. Nor does the report say outright that a free message was sent, that a stopped timer was due, or that an armed timer was stopped. There are two exceptions, since the image can't settle them: data that equals a seal by chance can invent a record if the other seal is overwritten, and can show as damage if it's an opening seal below a stack limit.
- **Every repaired link is marked with the surviving link that supports it.** A link is mended whenever one direction survives undisputed, and never by a guess between rivals.
- **No task appears twice, even when the damaged lists contain loops.** Each task that's found has one row in "Tasks", at most one place in all the lists together, and with `--paint` one line in "Stacks". It may still be mentioned elsewhere, such as in a repair or as a message's sender.
- **Every intact seal in an allowed place either belongs to a found record or is listed once as stray, and never both.** So no task with an intact seal is left out, though a badly smashed one may show only as a stray seal, and one with no intact seal can be missed. With `--find-damage`, this covers each seal that was intact at first.
- **The report agrees with its own lists.** A message or timer that's placed on a list is shown there with its details, and never as free or stopped. No contradiction names a task as on a list, or as waiting on a queue, unless the report shows it there.
- **A task that's reported with a broken closing seal is never said to have overflowed, nor given a paint count.**
- **`--find-damage` is like naming the damaged stretches as overwritten too.** The two differ only in the first line, "Damage", "Stray seals" and the exit code.
- **`--paint` only adds** "Stacks", the contradictions for stacks with no paint left, and the exit code that follows from them.
- **No image crashes or hangs the command,** however damaged it is and however many seals it has.

## Other rules

### Reading the image
- A word is lost if any of its bytes is. A name keeps its surviving bytes, and any that isn't plainly printable is escaped.
- Toward the limit of 500,000 seals, each intact one in a place that KERNEL.md allows is counted, including stray ones and the kernel's.

### Records and stray seals
- A seal is *broken* if it survives and is wrong, and a record is *unbroken* unless one of its seals is.
- A pointer is *believed* if it leads to the kernel, or to a record that has an intact seal or has lost both. A pointer of 0 never is.
- The kernel's record is always read, even if its seals are broken. Any other unbroken record is found if it has an intact seal, or if a believed pointer in a found record leads to it.
- A task, timer, queue or message with one intact seal and one broken is found only if one of these bears it out. Otherwise its seal is *stray*.
  - A believed pointer in a found record leads to it, even one in a kernel whose seals are broken.
  - One of its own pointers is believed. That may lead to a lost record, or be a queue's head that points at itself. So two such records are both found if either points at the other.
  - It's a task, and its state word survives and is 1 to 5.
- The kernel's seals are never stray, and nor is one whose other seal is overwritten or outside the image.
- A chance seal whose other seal is overwritten gives an unbroken record, whose words count as pointers like any other's.

### Lists
- Two nodes that point at each other stay joined, whatever else points at them. A surviving pointer that's wrong can be repaired as a lost one is, and is reported as a contradiction too.
- A gap is never closed by a count or by elimination, since no surviving link would support that.
- A chain belongs to the head that it's linked to, and between two different heads, to the one that it follows. One that reaches no head goes on the list that more than half of its usable homes name, unless that list is complete. Otherwise it's shown as not placed.

### Tasks
- A task that the kernel names as current is running, whatever else is said of it. For any other, two of links, home and state word beat the third, and with no two alike they're believed in that order.
- A task on the ready list is "ready or running" if neither the kernel nor its state word settles which.
- If a task's inbox pointer is lost or bad, *pending* is `?`, unless its likely state is `waiting` and its links or home name a queue.

### Free messages and stopped timers
- A timer is stopped, or a message with no data is free, if some of its link survives, all of that is 0, and mending joins it to nothing. A message has *data* if its sender, sent, code or value survives and isn't 0, and then it's never taken to be free.
- A timer or message leaves *no trace* of a list if its next, prev and home are all lost, and no surviving next or prev points at it. Any next or prev of a found record counts, even one that's disputed or belongs to another kind of list, and the timer or message then keeps its details.
- A timer with no trace is `stopped:` if kernel.timers is complete or empty, whatever that list's count says. Otherwise it's `stopped, or else due …`.
- A message with no trace was sent if it has data, and otherwise `may be free`.
- The summary counts free messages too. One that's known to be free isn't shown anywhere else, unless a damaged stretch hits it.
- Stopped timers are shown in order of address.

### Contradictions
- A task `overflowed its stack` if its stack pointer is below its limit. A broken opening seal makes no difference to that or to its paint count, and nor does an overwritten closing one.
- A contradiction says `it's on` a list of a task that's shown there, and `its home is` of one that isn't placed. It says `it's waiting on` a queue only if the task's likely state is `waiting` too.
- `imu has 1 message, but 1 task is still waiting for one` names no task. Its number can come from the waiters' count, or from tasks that aren't placed and fit on no other list, so it can be more than the list shows.
- A message that has data, but whose link says that it's on no list, is shown as not placed, and is a contradiction.
- A record that isn't placed is still checked. A chain of tasks, or of two or more timers, is a contradiction unless a list that suits it has a gap, and room for it by that list's count. That doesn't place it.
- Such a chain takes up a list's room only if no other list could have it. A task in it isn't given its neighbor's state, so its wake tick is checked only if its own state is known.
- Messages have to be oldest first within a chain, and across a gap where one of the two pieces starts or ends the list. Equal ticks are fine. Two that are exactly 2^31 apart go by the times that the report shows for them, and may be in either order if the kernel's tick is lost.
- A tick that's exactly 2^31 from the kernel's is taken to be past.

### Damaged stretches
With `--find-damage`, the records are first found as usual, with the same refusals.

- These parts of those records are *sound*:
  - An intact seal.
  - A believed next, prev, home, current, inbox, queue or sender.
  - All 12 bytes of a name, if they survive and are 1 to 11 characters from 0x20 to 0x7e, followed only by zeros.
- The rest of the image falls into *stretches*, the longest runs of bytes that aren't sound. Overwritten bytes and stray seals don't end one. Each unbroken task's surviving stack limit starts a new one, at any byte.
- A stretch ends where the image does, so an address outside the image is in none. A stack limit that's the image's end can still make a suspect.
- A stretch is *damaged* if any of these holds:
  - It has a byte of a found record's broken seal. If a stack limit splits that seal, both parts are damaged.
  - Two or more surviving pointers in unbroken records hold addresses in it, and aren't believed. Each field counts once, even if they hold the same address, or if records overlap and share the word. 0 is never a pointer here.
  - A stray opening seal has its first byte in it, and its END is an unbroken task's stack limit. That's what a stack leaves when it stops inside a free message. A stray closing seal doesn't count.
- A stretch gets a `hit:` line for each record of the report that has a byte in it.
- A task is a suspect `whose stack is just above` if it was unbroken at first, and its stack limit is the stretch's END. That goes by the limit as it was first read, even if it's kept in a damaged stretch.

### The report with `--find-damage`
- Damage is looked for only once, and the first line names only the user's own regions.
- "Damage" comes just before "Tasks", and has each damaged stretch, or else `none`.
- Every stretch ends with `suspect: any task whose stack limit is lost` if any task in the report has no surviving stack limit, whatever took it.
- A seal that was intact at first is listed as stray just when it belongs to no record in the end. It makes no difference whether it was stray at first, or is inside a damaged stretch.
- If only stray seals are left once the damage is treated as overwritten, the image is refused with 2, just as it is if those stretches are named.

### Paint counts
- The count goes upward from the task's stack limit, to the first byte that isn't known to be paint. So it can run on through another task's limit, or into a record. The limit needn't be aligned, and the stack pointer plays no part.
- Overwritten bytes count neither as paint nor as used. With `--find-damage`, nor do damaged ones.
- The count is `?` if the limit is lost or outside the image, if the byte there is overwritten, or if the task's closing seal is broken. A limit of 0 gives `?` too, even if the image starts at address 0.
- A stack with no paint left is a contradiction even if its overflow is already reported. These come after all the others, in the tasks' order.

### The report with `--paint`
- "Stacks" comes just after "Tasks", and has the tasks in the same order, or else `none`.
