# Notes

## Open questions
- **How is the overwritten region known?** SPEC.md doesn't say. What startup code writes can look like anything, so the command doesn't guess: the user has to name each region, from the linker map.
- **What are the kernel's layouts?** SPEC.md leaves them to be invented. KERNEL.md has them.
- **What does "appears twice" cover?** It's taken to mean that a task has one row in the table of tasks, and at most one place in all the lists together. It may still be mentioned elsewhere, such as in a repair or as a message's sender.

## Rules that must always hold
1. Bytes in the overwritten region are never used as evidence.
2. Every repaired link is marked with the surviving link that supports it.
3. No task appears twice, even when the damaged lists contain loops, and no surviving task is left out.
4. A link is mended whenever one direction survives undisputed, and never by a guess between rivals.
5. Overwriting alone never makes the report say something false: no contradiction, no wrong state and no invented record.
6. No image, however damaged, crashes or hangs the command.
