# autopsy
Explains what a drone controller was doing before it reset, from an image of its RAM that startup code has partly overwritten. It scans once for the tasks, timers, queues and messages of the kernel in [KERNEL.md](KERNEL.md), mends their lists from whichever direction survives, and checks the records against one another.

## Running it
Build it with `stet release -o out/autopsy`, and try the sample:

    out/autopsy examples/sprayer.bin --overwritten 0x20000118..0x2000015c

- The image is a raw dump of RAM, from its first byte. `--base ADDRESS` gives that byte's address, which is 0x20000000 by default.
- `--overwritten START..END` names what startup code wrote, such as .data, .bss and its own stack. Take the addresses from the linker map. They're hex, and END isn't included. Repeat the option for each region. If nothing was overwritten, give an empty one, such as `0x20000000..0x20000000`.
- `--find-damage` also looks for RAM that was smashed, and treats it as overwritten. See [Finding damage](#finding-damage).
- `--paint BYTE` also shows how close each stack came to its limit. BYTE is hex from 0 to ff, written as addresses are. See [Stack paint](#stack-paint).
- What's past the end of a short dump doesn't count as overwritten, so pointers into it are contradictions. Pad such a dump to the size of RAM, and name the padding as overwritten.
- An image with more than 500,000 intact seals is refused. That counts each one that survives in a place that KERNEL.md allows, including stray ones and the kernel's.
- The exit code is 0 if no contradiction or damage is found, 1 if any is, 2 if the input can't be used, and 3 if output was lost.

Run it both with `--find-damage` and without, since each can show what the other hides. See [What can mislead you](#what-can-mislead-you).

## Reading the report
This is part of [the sample's report](examples/sprayer.txt), which also has each list, pending message and timer.

    RAM 0x20000000..0x20000400, overwritten 0x20000118..0x2000015c
    Found 5 tasks (1 lost), 1 timer, 2 queues, 4 messages.
    At tick 48210, nav@200000a8 was running.

    Tasks
      task                record       priority  likely state  evidence                 pending
      nav@200000a8        whole        7         running       kernel+links+home+state  no inbox
      gps@200000e0        whole        5         ready         kernel+links+home        no inbox
      task@20000118       lost         ?         sleeping      links                    ?
      spray@20000150      partly lost  4         ready         links+home+state         3 in nozzle@20000048
      telemetry@20000188  whole        3         waiting       links+home+state         0 in radio@20000078

    …

    Repaired links
      task@20000118.next -> kernel.sleeping, supported by kernel.sleeping.prev at 0x2000001c
      task@20000118.prev -> kernel.sleeping, supported by kernel.sleeping.next at 0x20000018
      spray@20000150.next -> kernel.ready, supported by kernel.ready.prev at 0x2000000c
      spray@20000150.prev -> gps@200000e0, supported by gps@200000e0.next at 0x200000e4

    Contradictions
      nav@200000a8 overflowed its stack: its stack pointer 0x200003a8 is below its limit 0x200003c0
      gps@200000e0.state is sleeping, but it's on kernel.ready

- A record is shown as its name, or its kind if the name is lost, and its address. `?` stands for what was overwritten. A *lost* record is known only from the surviving pointers to it.
- *Evidence* names what supports the state: the `kernel`'s current task, the `links` that put the task on a list, the task's `home` pointer, and its `state` word.
- *Pending* counts the messages in the task's inbox. If that pointer is lost or bad, it's `?`, unless the likely state is `waiting` and the task's links or home name a queue.
- A contradiction says `it's on` a list only of a task that's shown there. Of one that's not placed, it says `its home is`. It says `it's waiting on` a queue only if the task's likely state is `waiting`, and it's shown among that queue's waiters.
- A list is *complete* if its ring closes. Otherwise each `(gap)` marks where the trail is lost, and may hide any number of records, or none.

A task `overflowed its stack` if its stack pointer is below its limit. That isn't said of a task whose closing seal survives and is wrong, since a stack that ran over the end of its record may have spoiled both words. It gets no `no paint left` line or paint count either, and the broken seal is still a contradiction. A broken opening seal makes no difference, and nor does an overwritten closing one. So naming a broken closing seal as overwritten can bring those lines and the count back.

A timer or message leaves no trace of a list if its next, prev and home are all lost, and no surviving next or prev points at it. Such a timer is shown as `stopped:` if kernel.timers is complete or empty, and such a message was sent if its sender, sent, code or value survives and isn't 0. The image can't settle the rest, so they're under "Not placed on any list", and aren't contradictions:

- `may be free` is a message whose surviving fields are all 0, as a free one's are. It could also have been pending.
- `stopped, or else due …` is a timer that was either stopped, or armed and hidden by a gap in kernel.timers. The details hold only if it was armed.

### Stray seals
Any data can equal a seal by chance, as the paint in a stack or in spare RAM can. So if a task, timer, queue or message has one intact seal, and its other survives and is wrong, it's a record only if one of these bears it out:

- A believed pointer in a found record leads to it. A pointer is believed if it leads to the kernel, or to a record that has an intact seal or has lost both.
- One of its own pointers is believed. A queue's head that points at itself counts, and a pointer of 0 doesn't.
- It's a task, and its state word survives and is 1 to 5.

Otherwise the seal is *stray*. It isn't counted, and isn't a contradiction. It gets one line, in a section that's left out if there are none:

    Stray seals
      0x2006cbec matches a task's closing seal

The kernel's seals are never stray, and nor is one whose other seal is overwritten or outside the image. An image with only stray seals is refused.

The image can't always tell chance data from a smashed record. So chance data can still invent a record, and a badly smashed record may show only as a stray seal.

## Finding damage
A stack that runs below its limit smashes the records there. With `--find-damage`, the records are first found as usual, with the same refusals. In those records, these are *sound*:

- An intact seal.
- A believed pointer: next, prev, home, current, inbox, queue or sender. 0 is never a pointer here.
- All 12 bytes of a name, if they survive and are 1 to 11 characters from 0x20 to 0x7e, followed only by zeros.

The rest of the image falls into *stretches*, the longest runs of bytes that aren't sound. Overwritten bytes and stray seals don't end one. A record is *unbroken* unless one of its seals survives and is wrong, and each unbroken task's surviving stack limit starts a new stretch. A stretch is *damaged* if any of these holds:

- It has a byte of a found record's broken seal.
- Two or more surviving pointers in unbroken records hold addresses in it, and aren't believed.
- A stray opening seal begins in it, and its END is an unbroken task's stack limit. That's what a stack leaves when it stops inside a free message. A stray closing seal doesn't count.

The report is then the one that you'd get by naming the damaged stretches as overwritten too, and damage isn't looked for again. But the first line names only your own regions, and each seal that was intact at first and now belongs to no record is listed as stray, even inside a damaged stretch. A section before "Tasks" has each damaged stretch, or else `none`:

    Damage
      0x2000024c..0x20000400
        hit: gps@20000230
        hit: task@20000330
        suspect: nav@20000130, whose stack is just above
        suspect: any task whose stack limit is lost

- `hit:` is for each record of the report that has a byte in the stretch.
- `just above` is for each task that was unbroken at first, and whose stack limit is the stretch's END.
- The last line ends every stretch if any task in the report has no surviving stack limit, whatever took it.

The image can't settle where damage really ends:

- A stretch may take in good bytes, or stop short at rubbish that looks sound.
- Damage that meets none of the three conditions is missed. So an overflow that leaves no stray opening seal can still be missed, as when it wipes whole free messages and stops between two, or stays in spare RAM.
- Data that equals an opening seal by chance can show as damage, if a stack limit ends its stretch.
- A suspect isn't proof.
- A pointer into a damaged stretch can lead to a lost record, as one into any overwritten region can, even if the pointer was wrong.
- A record that chance data invents can show as damage, just as it can cause contradictions.

## Stack paint
A stack can run down to its limit and climb back. If your firmware paints every stack with one byte at boot, give that byte to `--paint`. A section just after "Tasks" then has a line for each task, in the same order, or else `none`:

    Stacks
      nav@20000130: 1,040 bytes never used
      log@20000330: 0 bytes never used
      imu@20000430: at least 64 bytes never used
      cli@20000530: ?

- The count goes upward from the task's stack limit, to the first byte that isn't the paint. The limit needn't be aligned, and the stack pointer plays no part.
- Overwritten bytes count neither as paint nor as used. `at least` means that the paint runs up to one, or to the end of the image.
- `?` means that the limit is 0, outside the image or lost, that the byte there is overwritten, or that the task's closing seal is broken.
- With `--find-damage`, damaged stretches count as overwritten here too.

A stack with no paint left is a contradiction, even if its overflow is already reported. These come after all the others, in the tasks' order:

    log@20000330 has no paint left at its stack limit 0x20000400

The count is too high if a task wrote the paint's own value, or skipped bytes without writing them. It can even be larger than the stack, since one that's all paint runs on into any paint above it, such as the next stack's.

## What can mislead you
These limits are in addition to those in the sections above.

- **`--find-damage` can hide an overflow.** Nothing in a damaged stretch is evidence. A task whose stack limit or pointer is in one loses its `overflowed its stack` line. A stack whose paint is in one loses its `no paint left` line and shows as `?`, even if it's untouched. The suspect may then be another task. Without the option, those bytes are read as they are.
- **`--find-damage` can hide a wrong pointer.** If it leads into a damaged stretch, a lost record may appear there in place of the contradiction.
- **A task that did overflow isn't said to if its own closing seal is broken,** as when its stack ran over its own record. With `--find-damage` it's no suspect either, though the task whose stack is next above may be.
- **A spoiled stack limit or pointer is believed unless the closing seal is broken.** If that seal was skipped or is overwritten, an overflow's victim can still be blamed, or get another task's paint count.
- **A task with no intact seal can be missed,** however much of it survives, with no stray seal to show for it. If one seal is overwritten and the other broken, the pointers to it are contradictions, and `--find-damage` may bring it back. If both are overwritten, and so are the pointers to it, the exit code can be 0.
- **Paint can invent a task,** even with `--paint`. A word of paint can equal a seal, and is believed if the other seal would be in an overwritten region.
- **A stale home can decide a task's likely state.** It beats the state word of a task that's not placed, even if the list that it names is complete without that task. A reset in the middle of moving a task gives this, so read its evidence and the contradictions.
- **Some impossible images exit with 0.** Several unplaced tasks may each fit on some list, though there's no room for them all. And a message that fell off its queue, and whose link is overwritten, is only shown as not placed, even if every queue is complete.

## What's proved
These hold for every image, however damaged.

- **Overwritten bytes are never evidence.** Two images that differ only in those bytes load as the same value, which is all that the rest of the program is given. Reading a byte or a word gives nothing exactly when part of it is overwritten or outside the image, and otherwise gives what the dump holds there.
- **The limit is exact.** An image is refused for too many seals just when it has more than 500,000 intact ones.
- **Records are found by the rule in [Stray seals](#stray-seals).** A record with an intact seal, in a place that KERNEL.md allows, is found if its other seal isn't wrong, or if its own pointers or state word bear it out. Only having too many seals can get such an image refused. The kernel's record is found too, and so is each record that a believed pointer in a found one leads to. No other is.
- **Every intact seal is accounted for.** One in an allowed place either belongs to a found record or is among the stray seals, and never both. Those are in order of address, with none twice. A seal is stray only if its other one survives and is wrong, and the kernel's never is. With `--find-damage`, each seal that was intact at first is likewise either a found record's or listed once. Printing them is only tested.
- **Damage is found by the rule in [Finding damage](#finding-damage).** The damaged stretches, their suspects and the records that they hit are just those that the rule gives, and the stretches are in order. So no sound byte is ever taken for damage, and there's no damage unless a surviving word is wrong: a found record's seal, a stray seal's other one, or a found record's pointer that isn't believed.
- **Damage is treated as if you'd named it.** The image becomes the same value that loading it with those regions too would give, and the records, lists, states and contradictions are the usual ones for that. What's said here of overwritten bytes then covers the damaged ones, except that the stretches, suspects and stray seals come from the first reading.
- **Every repair has its support.** Each link is either the node's own surviving pointer in the image, or is marked with one there that leads back to that node. The two directions always agree. Each repair gets one line, and the address that ends the line is where the supporting pointer survives.
- **Mending neither gives up nor guesses.** Between two found records, one undisputed direction is always enough. A repair passes over a rival only if that rival is linked both ways somewhere else.
- **No task that's found appears twice, or is left out.** Each has one row, with its label and its likely state. Each found task, timer and message also gets one line in all the lists together, counting the stopped and the unplaced. Only a message that's taken to be free gets none.
- **Lists are rebuilt from evidence.** A chain that's linked to a head goes on that head's list. Any other goes on none, or on a list that has a gap and that one of the chain's homes names. A list is taken to be complete exactly when its mended ring closes, and then it has only that ring.
- **Timers and messages are judged by the rules in [Reading the report](#reading-the-report).** That includes finding which have no trace of a list. One that's on a list is shown there with its details, and never as free or stopped. One that's in doubt is worded as `may be free` or `stopped, or else …`. A message with a surviving field that isn't 0 is never taken to be free.
- **A task's state has evidence.** If the kernel's pointer to its current task survives and is believed, that task is taken to be running, and no other is. Any other state is `unknown`, or else goes with a list that the task's links, home or state word names. Picking the right one of those is only tested.
- **Two messages that are compared have to be oldest first.** If the kernel's tick survives and neither was sent in the future, they give a contradiction just when the younger is ahead. If it's lost, they give one just when the first was sent 1 to 2^31 - 1 ticks after the second. Choosing which to compare is only tested.
- **A task that isn't waiting never borrows a queue's count.** If its likely state isn't `waiting`, and its inbox is lost or bad, what's worked out for *Pending* is `?`.
- **A task with a broken closing seal isn't blamed.** Checking a task's stack gives a contradiction just when its stack pointer and limit survive, the pointer is below the limit, and its closing seal isn't broken. If it is broken, the task gets `?` for its paint.
- **Paint is counted by the rule in [Stack paint](#stack-paint).** Each task that's found has one count, in the tasks' order, and each count is worded as one line with that task's label. A task gets the `no paint left` contradiction just when its closing seal isn't broken, its limit survives and isn't 0, and the byte there survives and isn't the paint. Those follow all the others, and no other finding changes.
- **Overwriting never falsifies a paint count.** Overwriting more can only leave a task's count as it was, or turn it into `?`, or into an `at least` that's from 1 up to the old count. So it never makes a stack seem to have no paint left. That leaves out overwriting the task's closing seal when it's broken. With `--find-damage`, this holds only while the damaged stretches stay the same: naming a broken seal as overwritten can remove a stretch, and uncover a count that it hid.
- **The command can't panic,** whatever its image and arguments. Loading the image, examining it and wording the report always end.

These hold if the kernel was healthy, whatever was overwritten.

- A free message is never taken to be sent, nor a stopped timer to be due, nor an armed timer to be stopped.
- A list that's taken to be complete has just the links that it really had, in their order.

## Where the proofs stop
- They cover only the records that are found. A task, timer, queue or message with no intact seal is found only if both its seals are lost and a found record points at it. Otherwise it's missed, however much of it survives, and its links aren't mended.
- Each stage is proved, but not every handover to the next. So it's only tested that the states are passed on unchanged, and that a task that's found only by a pointer to it gets its row and its paint count.
- They take the tags, sizes and offsets in src/layout.stet as given. The tests check those against a separate copy of KERNEL.md's.
- "Healthy" is as src/healthy.stet says: the surviving words of the list in question, and the pointers into it from every record that was found, agree with what was really there. So it leaves out a record that's only found because some data happens to equal a seal.
- They're mostly about what's worked out, and not what's printed. Of the printing, they cover the lines for list members, repairs and stacks, and the rows that are made for the table of tasks. They don't cover how a label or a record's details are worded, the order in which a list's members are printed, or that the table and the contradictions reach the report.
- They rely on the libraries' claims, a few of which are assumed and not proved. They don't cover running out of memory, or say how long the command takes.

## What's only tested
- That overwriting alone never causes a contradiction, a wrong state, an invented record, damage, or a wrong member of a list that has a gap.
- That an image isn't refused when its only seals are borne out by the pointers of a kernel that has none. Also the wording of stray seals, and that they change nothing else in the report.
- Which list most of a chain's homes name, the order of a list's pieces, and which evidence wins when a task's disagrees.
- That a contradiction puts a task only where the report shows it, and which queue a task's *Pending* counts.
- Finding contradictions, apart from the checks on stacks and on two messages' order above. There's an example of each. Some that only follow from weighing several unplaced records together aren't found.
- The wording of "Damage", the order of its hits and suspects, and its line on lost stack limits. Also that `--find-damage` refuses just the images that it should.
- That "Stacks" is printed just after "Tasks" and only with `--paint`, its `none`, and that the rest of the printed report stays the same.
- The summary, the lists' headings and gaps, the `[repaired]` marks, the `stopped:` lines' wording, a task's other columns, reading the options, and writing the report out with its exit code.

The tests generate healthy kernels, overwrite them, and compare the printed summary, each task's row, and each list, timer and message with what was really there. They work out the expected text without the command's code. They also tangle the lists, and check in the printed report that each task appears once, and that each repair's support is really in the image.

Other tests plant a fault. With nothing overwritten, the report has to have a contradiction just when a separate statement of KERNEL.md's rules is broken, unless the fault leaves only a stray seal. With overwriting, a report that has none has to read as a healthy kernel's.

Others leave tasks half moved between lists, and check the printed contradictions and pending counts against the printed lists and the image.

Others plant chance seals in spare RAM, or smash records, and check the counts and the stray seals against a separate statement of the rule. A script runs the built command on each side of the limit on seals.

Others run stacks over the records, and compare the whole `--find-damage` report with the one for naming the stretches that a separate statement of the rule finds. They also check that an overflow that stops inside a record has its task as a suspect, and that no other task is said to have overflowed. Scripts run the built command on 100,000 damaged stretches, and on 166,666 overflows into free messages.

Others paint around the stack limits, and compare the whole `--paint` report with the one without it, plus a byte-by-byte count. A script runs the built command on 249,999 stacks that share one run of paint.

The whole image and the whole report are held in memory. By hand, 4 GiB with 2,000 tasks took 3 seconds. Refusing 256 MiB of seals took 0.2 seconds, and 14 MiB beyond the image's own. The costliest image that was tried within the limit has 500,000 seals, whose records point at 2 million lost ones. It took 10 seconds and 2 GiB.

`--find-damage` scans the image twice, without copying it. By hand, 100,000 damaged stretches took 2 seconds, and 142,000 in 4 GiB took 6. The costliest that was tried has 500,000, and 2 million lost records. It took 25 seconds and 1.5 GiB.

`--paint` reads each run of paint once, however many stack limits lie in it. By hand, 249,999 tasks that share 4 GiB of paint took 9 seconds.
