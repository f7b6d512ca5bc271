# Notes

## Open questions
There are none.

## Rules that must always hold
- **Overwritten bytes are never evidence.** What's in them never bears a seal out or makes one stray, and never moves a damaged stretch or picks a suspect.
- **Overwriting alone never makes the report false.** A healthy kernel gets no contradiction, damage, wrong state or invented record. Nor does the report say outright that a free message was sent, that a stopped timer was due, or that an armed timer was stopped. There are two exceptions, since the image can't settle them: data that equals a seal by chance can invent a record if the other seal is overwritten, and can show as damage if it's an opening seal below a stack limit.
- **Every repaired link is marked with the surviving link that supports it.** A link is mended whenever one direction survives undisputed, and never by a guess between rivals.
- **No task appears twice, even when the damaged lists contain loops.** Each task that's found has one row in "Tasks", at most one place in all the lists together, and with `--paint` one line in "Stacks". It may still be mentioned elsewhere, such as in a repair or as a message's sender.
- **Every intact seal in an allowed place either belongs to a found record or is listed once as stray, and never both.** So no task with an intact seal is left out, though a badly smashed one may show only as a stray seal, and one with no intact seal can be missed. With `--find-damage`, this covers each seal that was intact at first.
- **The report agrees with its own lists.** A message or timer that's placed on a list is shown there with its details, and never as free or stopped. No contradiction names a task as on a list, or as waiting on a queue, unless the report shows it there.
- **A task that's reported with a broken closing seal is never said to have overflowed, nor given a paint count.**
- **`--find-damage` is like naming the damaged stretches as overwritten too.** The two differ only in the first line, "Damage", "Stray seals" and the exit code.
- **`--paint` only adds** "Stacks", the contradictions for stacks with no paint left, and the exit code that follows from them.
- **No image crashes or hangs the command,** however damaged it is and however many seals it has.

## Other rules
- A region that isn't wholly inside the image is refused, and so is an image in which no seal survives, or only stray ones.
- A word is lost if any of its bytes is. A name keeps its surviving bytes, and any that isn't plainly printable is escaped.
- Two records that each have one intact seal and one broken are both found if either points at the other.
- A pointer to a lost record bears a seal out, since it's believed and survives itself.
- The kernel's record is always read, and pointers to it are believed, even if its seals are broken. Its own pointers can bear a seal out even then.
- Two nodes that point at each other stay joined, whatever else points at them. A surviving pointer that's wrong can be repaired as a lost one is, and is reported as a contradiction too.
- A gap is never closed by a count or by elimination, since no surviving link would support that.
- A chain belongs to the head that it's linked to, and between two different heads, to the one that it follows. One that reaches no head goes on the list that more than half of its usable homes name, unless that list is complete. Otherwise it's shown as not placed.
- A task that the kernel names as current is running, whatever else is said of it. For any other, two of links, home and state word beat the third, and with no two alike they're believed in that order.
- A task on the ready list is "ready or running" if neither the kernel nor its state word settles which.
- The summary counts free messages too. One that's known to be free isn't shown anywhere else, unless a damaged stretch hits it.
- A message with a surviving field that isn't 0 is never taken to be free. If its link says that it's on no list, it's shown as not placed, and is a contradiction.
- A record that isn't placed is still checked. A chain of tasks, or of two or more timers, is a contradiction unless a list that suits it has a gap, and room for it by that list's count. That doesn't place it.
- Such a chain takes up a list's room only if no other list could have it. A task in it isn't given its neighbor's state, so its wake tick is checked only if its own state is known.
- `imu has 1 message, but 1 task is still waiting for one` names no task. Its number can come from the waiters' count, or from tasks that aren't placed and fit on no other list, so it can be more than the list shows.
- Messages have to be oldest first within a chain, and across a gap where one of the two pieces starts or ends the list. Equal ticks are fine. Two that are exactly 2^31 apart go by the times that the report shows for them, and may be in either order if the kernel's tick is lost.
- A tick that's exactly 2^31 from the kernel's is taken to be past.
- Stopped timers are shown in order of address.
- Any surviving next or prev of a known record that holds a link's address counts as pointing at it, even one that's disputed or belongs to another kind of list. Such a timer or message keeps its details.
- kernel.timers rules a timer out only if its ring closes, whatever its count says.
- A stack limit splits a stretch at any byte. If that's inside a broken seal, both parts are damaged. A stray opening seal counts only for the part that has its first byte.
- Pointers that aren't believed count one for each field, even if they hold the same address, or if records overlap and share the word.
- A stretch ends where the image does, so an address outside the image is in none. A stack limit that's the image's end can still make a suspect.
- A seal that was stray at first isn't listed if its record is found once the damage is treated as overwritten, even if the seal is in a damaged stretch.
- A task that was unbroken at first stays a suspect even if its own stack limit is in a damaged stretch, since suspects go by the limits as they were first read.
- If only stray seals are left once the damage is treated as overwritten, the image is refused with 2, just as it is if those stretches are named.
- A chance seal whose other seal is overwritten gives an unbroken record, whose words count as pointers like any other's.
- A stack limit of 0 gives `?` even if the image starts at address 0.
- Paint is counted from any surviving stack limit, even that of a task with a broken opening seal. Only a byte that isn't known to be paint ends the count, so it can run on through another task's limit, or into a record.
