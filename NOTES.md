# Notes

## Open questions
- **How is the overwritten region known?** SPEC.md doesn't say. What startup code writes can look like anything, so the command doesn't guess: the user has to name each region, from the linker map.
- **What are the kernel's layouts?** SPEC.md leaves them to be invented. KERNEL.md has them.
- **What does "appears twice" cover?** It's taken to mean that a task has one row in the table of tasks, and at most one place in all the lists together. It may still be mentioned elsewhere, such as in a repair or as a message's sender.
- **Should there be a limit on the number of records?** There's none. An image that's crafted so that every word is a seal needs about 500 times its size in memory, so a large one would run out, despite rule 6.
- **Should one seal be enough when the other survives and is wrong?** It is today, so that a record with a smashed end isn't missed. But data that happens to equal a seal then invents a record, with contradictions and exit code 1, despite rule 5. A healthy kernel does that if 512 KiB of RAM at 0x20000000 is painted with 0x5a. The alternative is to ask for a pointer to such a record too.
- **Should what's past the end of a short dump count as overwritten?** It doesn't, since a pointer there can't be told from a wild one. So a healthy kernel's short dump has contradictions, unless the user pads it and names the padding as overwritten.

## Rules that must always hold
1. Bytes in the overwritten region are never used as evidence.
2. Every repaired link is marked with the surviving link that supports it.
3. No task appears twice, even when the damaged lists contain loops, and no surviving task is left out.
4. A link is mended whenever one direction survives undisputed, and never by a guess between rivals.
5. Overwriting alone never makes the report say something false: no contradiction, no wrong state and no invented record.
6. No image, however damaged, crashes or hangs the command.
7. If the kernel was healthy, then whatever was overwritten, the report never says outright that a free message was sent, that a stopped timer was due, or that an armed timer was stopped.
8. A message or timer that's placed on a list is shown there with its details, and never as free or stopped.

## Other rules
- A region that isn't wholly inside the image is refused, and so is an image in which no seal survives.
- A word is lost if any of its bytes is. A name keeps its surviving bytes, and any that isn't plainly printable is escaped.
- One intact seal is enough to find a record, so surviving data that happens to equal a seal is shown as a record whose other seal is broken.
- A pointer is believed if a seal bears it out, or if both seals are lost. The kernel's record is always read, even if its seals are broken.
- If the dump stops short of the end of RAM, pointers past its end are reported as contradictions.
- Two nodes that point at each other stay joined, whatever else points at them. A surviving pointer that's wrong can be repaired as a lost one is, and is reported as a contradiction too.
- A gap is never closed by a count or by elimination, since no surviving link would support that.
- A chain belongs to the head that it's linked to, and between two different heads, to the one that it follows. One that reaches no head goes on the list that more than half of its usable homes name, unless that list is complete. Otherwise it's shown as not placed.
- A task that the kernel names as current is running, whatever else is said of it. For any other, two of links, home and state word beat the third, and with no two alike they're believed in that order.
- A task on the ready list is "ready or running" if neither the kernel nor its state word settles which.
- The summary counts free messages too. One that's known to be free isn't shown anywhere else.
- A message with a surviving field that isn't 0 is never taken to be free. If its link says that it's on no list, it's shown as not placed, and is a contradiction.
- A record that isn't placed is still checked. A chain of tasks, or of two or more timers, is a contradiction unless a list that suits it has a gap, and room for it by that list's count. That doesn't place it.
- Such a chain takes up a list's room only if no other list could have it. A task in it isn't given its neighbor's state, so its wake tick is checked only if its own state is known.
- Messages have to be oldest first within a chain, and across a gap where one of the two pieces starts or ends the list. Equal ticks are fine.
- A tick that's exactly 2^31 from the kernel's is taken to be past.
- Stopped timers are shown in order of address.
- Any surviving next or prev of a known record that holds a link's address counts as pointing at it, even one that's disputed or belongs to another kind of list. Such a timer or message keeps its details.
- kernel.timers rules a timer out only if its ring closes, whatever its count says.
