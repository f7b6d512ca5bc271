# autopsy
When a drone's controller resets, its startup code overwrites part of RAM before anyone can look at it. This command reads an image of that RAM, and explains what the controller was doing before the reset.

It knows the records of one small kernel, which [KERNEL.md](KERNEL.md) describes. It finds the tasks, timers, queues and messages that survive, mends their doubly linked lists from whichever direction is left, and reports where the records contradict one another.

## Running it
From the top of this project, build the command and run it on the sample image. The build takes about half a minute.

    stet build
    tmp/main examples/sprayer.bin --overwritten 0x20000118..0x2000015c

That prints [this report](examples/sprayer.txt), and exits with 1 because the sample has contradictions. To make a copy to ship, run `stet release -o out/autopsy`, which takes a few minutes because it runs the proofs and tests too.

The image is a raw dump of RAM, from its first byte. Addresses and bytes in the options are hex, with or without `0x`.

- `--overwritten START..END` names a region that startup code wrote, such as .data, .bss or its own stack. Take the addresses from the linker map. END isn't included. Repeat the option for each region, and if nothing was overwritten, give an empty one such as `0x20000000..0x20000000`.
- `--base ADDRESS` gives the address of the image's first byte, which is 0x20000000 by default.
- `--find-damage` and `--paint BYTE` help with stack overflows, and are explained below.

The exit code is 0 if no contradiction or damage is found, 1 if any is, 2 if the input can't be used, and 3 if output was lost.

The command recognizes each record by its *seals*, which are its opening and closing words. It refuses an image that has no seals, only stray ones, or more than 500,000. It also refuses a region that isn't wholly inside the image.

## Reading the report
Here is part of the sample's report. The nav task overran its stack, and the reset came while gps was being woken.

    RAM 0x20000000..0x20000400, overwritten 0x20000118..0x2000015c
    Found 5 tasks (1 lost), 1 timer, 2 queues, 4 messages.
    At tick 48210, nav@200000a8 was running.

    Tasks
      task                record       priority  likely state  evidence                 pending
      nav@200000a8        whole        7         running       kernel+links+home+state  no inbox
      gps@200000e0        whole        5         ready         kernel+links+home        no inbox
      task@20000118       lost         ?         sleeping      links                    ?
      spray@20000150      partly lost  4         ready         links+home+state         3 in nozzle@20000048
      telemetry@20000188  whole        3         waiting       links+home+state         0 in radio@20000078

    …

    Repaired links
      task@20000118.next -> kernel.sleeping, supported by kernel.sleeping.prev at 0x2000001c
      task@20000118.prev -> kernel.sleeping, supported by kernel.sleeping.next at 0x20000018
      spray@20000150.next -> kernel.ready, supported by kernel.ready.prev at 0x2000000c
      spray@20000150.prev -> gps@200000e0, supported by gps@200000e0.next at 0x200000e4

    Contradictions
      nav@200000a8 overflowed its stack: its stack pointer 0x200003a8 is below its limit 0x200003c0
      gps@200000e0.state is sleeping, but it's on kernel.ready

A record is shown by its name and address, or by its kind if the name is lost. A `?` stands for something that can't be known, and a *lost* record is known only from the surviving pointers to it. A seal is *broken* if it survives and is wrong.

- **Tasks** gives each task's likely state. Its *evidence* can be the `kernel`'s current task, the `links` that put the task on a list, the task's `home` pointer to its list, and its `state` word. *Pending* counts the messages in the task's inbox.
- **Task lists**, **Pending messages** and **Timers** show each list. A list is *complete* if its ring closes. Otherwise each `(gap)` marks where the trail is lost, and may hide any number of records, or none.
- **Not placed on any list** has the records that couldn't be put on a list. A message that `may be free` could also have been pending. A timer that's `stopped, or else due …` may have been armed and hidden by a gap, and its details hold only if it was. Neither is a contradiction.
- **Repaired links** names the surviving pointer that supports each mended link.
- **Stray seals** appears only if some word matches a seal, but nothing else bears its record out. Any data can do that by chance, so a stray seal isn't counted as a record or as a contradiction.
- **Contradictions** lists what couldn't be so in a healthy kernel. It's the place to start.

### When to add `--find-damage`
Add it if you suspect a stack overflow, or if the report has broken seals, bad pointers or stray seals. A stack that runs below its limit smashes the records there. This option looks for such stretches of RAM, treats them as overwritten too, and says what each one hit and whose stack may have done it. This is from another image:

    Damage
      0x2000034c..0x20000400
        hit: log@20000330
        suspect: nav@20000130, whose stack is just above
        suspect: any task whose stack limit is lost

Read the report both with this option and without it, since each can show what the other hides.

### When to add `--paint`
Add it if your firmware fills every stack with one byte at boot, as in `--paint a5`. A stack can run down to its limit and climb back, and the paint that's left shows how close it came:

    Stacks
      nav@20000130: 0 bytes never used
      gps@20000230: at least 16 bytes never used
      log@20000330: ?

`at least` means that the paint runs up to an overwritten byte or to the end of the image, and `?` means that it couldn't be counted. A stack with no paint left is a contradiction.

[NOTES.md](NOTES.md) has the exact rules for both options, and for the rest of the report.

## What can mislead you
With any options:

- **A short dump causes false contradictions.** What's past its end doesn't count as overwritten, so pointers into that part look bad. Pad the dump to the size of RAM, and name the padding as overwritten.
- **Chance data can invent a record,** which can then cause contradictions or show as damage. Even a word of paint can equal a seal, with `--paint` or without, and it's believed if the other seal would be in an overwritten region.
- **A real record can be missed.** A badly smashed one may show only as a stray seal. One with no intact seal may not show at all, however much of it survives. If one of a task's seals is overwritten and the other is broken, the pointers to it are contradictions, and `--find-damage` may bring it back. If both are overwritten, and so are the pointers to it, the exit code can be 0.
- **A stale home can decide a task's likely state.** It beats the state word of a task that's not placed, even if the list that it names is complete without that task. A reset in the middle of moving a task gives this, so read its evidence and the contradictions.
- **Some impossible images exit with 0.** Several unplaced tasks may each fit on some list, though there's no room for them all. And a message that fell off its queue, and whose link is overwritten, is only shown as not placed, even if every queue is complete.

When a stack has overflowed:

- **The task that did it isn't blamed if its own closing seal is broken,** as when its stack ran over its own record. Its stack limit and pointer lie just below that seal, so they aren't trusted. The broken seal is a contradiction, but the task gets no `overflowed its stack` line, no `no paint left` line and no paint count. Naming that seal as overwritten can bring them back. With `--find-damage` it's no suspect either, though the task whose stack is next above may be.
- **A victim can be blamed if its closing seal isn't broken.** If that seal was skipped or is overwritten, a spoiled stack limit or pointer is believed. The victim may also get another task's paint count.

With `--find-damage`:

- **The image can't settle where damage ends.** A stretch may take in good bytes, or stop short at rubbish that looks sound. A suspect isn't proof.
- **Damage can be missed.** It has to leave a broken seal, two bad pointers into one stretch, or a stray opening seal below a stack limit. An overflow may leave none, as when it wipes whole free messages and stops between two, or stays in spare RAM.
- **Damage can be false.** Data that equals an opening seal by chance shows as damage if a stack limit ends its stretch.
- **An overflow can be hidden,** since nothing in a damaged stretch is evidence. A task whose stack limit or pointer is in one loses its `overflowed its stack` line. A stack whose paint is in one loses its `no paint left` line and shows as `?`, even if it's untouched. The suspect may then be another task.
- **A wrong pointer can be hidden.** If it leads into a damaged stretch, as into any overwritten region, a lost record may appear there in place of the contradiction.

With `--paint`:

- **A count can be too high,** if the task wrote the paint's own value or skipped bytes without writing them. It can even be larger than the stack, since one that's all paint runs on into any paint above it, such as the next stack's.

## What's proved, and what's only tested
These are proved for every image, however damaged:

- Overwritten bytes are never used as evidence.
- Every repaired link is marked with a surviving link that supports it.
- No task gets two rows, or is shown twice in the lists, even if they have loops.
- Records, stray seals, damaged stretches and paint counts are worked out by the rules in NOTES.md.
- The command can't panic, and examining an image always ends.

These are only tested:

- Overwriting alone never causes a contradiction, damage, a wrong state or an invented record.
- The right state is picked when a task's evidence disagrees.
- Contradictions are found. Of those checks, only the ones on stacks and on the order of two messages have proofs.
- Most of the report is worded and laid out as it should be.

That's all you need to use the command. The rest of this page is for someone who relies on a proof, or changes the code.

## The proofs in detail
Each proof holds for every image, unless it says otherwise. What's only tested is given beside it.

**Reading the image.** Two images that differ only in overwritten bytes load as the same value, which is all that the rest of the program is given. Reading a byte or a word gives nothing exactly when part of it is overwritten or outside the image, and otherwise gives what the dump holds there. An image is refused for too many seals just when it has more than 500,000 intact ones.

**Records.** The records that are found are just those that [the rule](NOTES.md#records-and-stray-seals) gives. If a record's own words bear it out, only having too many seals can get its image refused. Each intact seal in an allowed place either belongs to a found record or is among the stray seals, and never both. Those are in order of address, with none twice. With `--find-damage`, that covers each seal that was intact at first. It's only tested that an image isn't refused when its only seals are borne out by a kernel that has none, and that stray seals are printed and change nothing else.

**Repairs.** Each link is either the node's own surviving pointer, or is marked with one that leads back to that node, and the two directions always agree. Each repair gets one line, which ends with the address where its support survives. Between two found records, one undisputed direction is always enough, and a repair passes over a rival only if that rival is linked both ways somewhere else.

**Lists.** A chain that's linked to a head goes on that head's list. Any other goes on none, or on a list that has a gap and that one of its homes names. A list is taken to be complete exactly when its mended ring closes, and then it has only that ring. If the kernel was healthy, those are just the links that it really had, in their order. Each found task, timer and message gets one line in all the lists together, counting the stopped and the unplaced, unless it's a message that's taken to be free. It's only tested which list most of a chain's homes name, how a list's pieces are ordered, and that overwriting never puts a wrong member on a list that has a gap.

**Timers and messages.** [The rule](NOTES.md#free-messages-and-stopped-timers) decides which are free, stopped or in doubt. One that's on a list is shown there with its details, and one that's in doubt is worded as `may be free` or `stopped, or else …`. If the kernel was healthy, a free message is never taken to be sent, nor a stopped timer to be due, nor an armed timer to be stopped.

**The order of messages.** If the kernel's tick survives and neither of two messages was sent in the future, they give a contradiction just when the younger is ahead. If that tick is lost, they give one just when the first was sent 1 to 2^31 - 1 ticks after the second. Choosing which to compare is only tested.

**Tasks.** No task has two rows, and each whose own words bear it out has one, with its label and its likely state. If the kernel's pointer to its current task survives and is believed, that task is taken to be running, and no other is. Any other state is `unknown`, or goes with a list that the task's links, home or state word names. If the state isn't `waiting` and the inbox is lost or bad, what's worked out for *pending* is `?`. It's only tested which queue is counted otherwise, and that a contradiction puts a task only where the report shows it.

**Damage.** The damaged stretches, their suspects and the records that they hit are just those that [the rule](NOTES.md#damaged-stretches) gives, and the stretches are in order. So there's no damage unless a surviving word is wrong: a found record's seal, a stray seal's other one, or a found record's pointer that isn't believed. The image then becomes the same value that loading it with those regions too would give, and the records, lists, states and contradictions are the usual ones for that. The wording of "Damage", the order of its hits and suspects, its line on lost stack limits, and which images the option refuses are only tested.

**Stacks.** Checking a task's stack gives a contradiction just when its stack pointer and limit survive, the pointer is below the limit, and its closing seal isn't broken. With `--paint`, each task that has a row has one count, by [the rule](NOTES.md#paint-counts), and that's worded as one line with its label. It gets `no paint left` just when its count is exactly 0, and no other finding changes. It's only tested when and where "Stacks" is printed, and that the rest of the printed report stays the same.

**Overwritten paint.** Overwriting more can only leave a task's count as it was, or turn it into `?`, or into an `at least` from 1 up to the old count. That leaves out overwriting the task's closing seal when it's broken. With `--find-damage`, it holds only while the damaged stretches stay the same, since naming a broken seal as overwritten can remove a stretch and uncover a count.

### Where the proofs stop
- They cover only the records that are found. The links of one that's missed aren't mended.
- Each stage is proved, but not every handover to the next. So it's only tested that the states are passed on unchanged, and that a task that's found only by a pointer to it gets its row and its paint count.
- They take the tags, sizes and offsets in src/layout.stet as given. The tests check those against a separate copy of KERNEL.md's.
- "Healthy" is as src/healthy.stet says: the surviving words of the list in question, and the pointers into it from every found record, agree with what was really there. So it leaves out a record that chance data invents.
- Of the printing, they cover only the lines for list members, repairs and stacks, and the label and state in each row that's made for "Tasks". The rest is only tested, including how a label or a record's details are worded, the order of a list's members, and that the table and the contradictions reach the report. So are the options and the exit code.
- They show that loading an image, examining it and wording the report always end, but not how soon, and they don't cover running out of memory. They rely on the libraries' claims, a few of which are assumed and not proved.

### How it's tested
`stet prove` checks the proofs, and `stet test --scripts` runs the tests. [AGENTS.md](AGENTS.md) says where each kind of test is.

There's an example of each contradiction. Other tests generate healthy kernels, overwrite them, and compare the printed report with what was really there. They also tangle the lists, plant faults and chance seals, leave tasks half moved, run stacks over the records and paint the stacks. Those reports are checked against separate statements of the rules. With nothing overwritten, a planted fault has to give a contradiction just when it breaks KERNEL.md's rules, unless it leaves only a stray seal. Scripts run the built command on very large images, and on each side of the limit on seals.

### Time and memory
The whole image and the whole report are held in memory. `--find-damage` scans the image twice without copying it, and `--paint` reads each run of paint once, however many stack limits lie in it. These were measured by hand:

| Image | Option | Cost |
|-|-|-|
| 4 GiB with 2,000 tasks | | 3 seconds |
| 256 MiB of seals, which is refused | | 0.2 seconds, and 14 MiB beyond the image |
| 500,000 seals whose records point at 2 million lost ones, the costliest tried | | 10 seconds and 2 GiB |
| 100,000 damaged stretches | `--find-damage` | 2 seconds |
| 142,000 damaged stretches in 4 GiB | `--find-damage` | 6 seconds |
| 500,000 damaged stretches and 2 million lost records, the costliest tried | `--find-damage` | 25 seconds and 1.5 GiB |
| 249,999 tasks that share 4 GiB of paint | `--paint` | 9 seconds |
