# autopsy
Explains what a drone controller was doing before it reset, from an image of its RAM that startup code has partly overwritten. It scans once for the tasks, timers, queues and messages of the kernel in [KERNEL.md](KERNEL.md), mends their lists from whichever direction survives, and checks the records against one another.

## Running it
Build it with `stet release -o out/autopsy`, and try the sample:

    out/autopsy examples/sprayer.bin --overwritten 0x20000118..0x2000015c

- The image is a raw dump of RAM, from its first byte. `--base ADDRESS` gives that byte's address, which is 0x20000000 by default.
- `--overwritten START..END` names what startup code wrote, such as .data, .bss and its own stack. Take the addresses from the linker map. They're hex, and END isn't included. Repeat the option for each region. If nothing was overwritten, give an empty one, such as `0x20000000..0x20000000`.
- The exit code is 0 if the records agree, 1 if there are contradictions, 2 if the input can't be used, and 3 if output was lost.

## Reading the report
This is part of [the sample's report](examples/sprayer.txt), which also has each list, pending message and timer.

    RAM 0x20000000..0x20000400, overwritten 0x20000118..0x2000015c
    Found 5 tasks (1 lost), 1 timer, 2 queues, 4 messages.
    At tick 48210, nav@200000a8 was running.

    Tasks
      task                record       priority  likely state  evidence                 pending
      nav@200000a8        whole        7         running       kernel+links+home+state  no inbox
      gps@200000e0        whole        5         ready         kernel+links+home        no inbox
      task@20000118       lost         ?         sleeping      links                    ?
      spray@20000150      partly lost  4         ready         links+home+state         3 in nozzle@20000048
      telemetry@20000188  whole        3         waiting       links+home+state         0 in radio@20000078

    …

    Repaired links
      task@20000118.next -> kernel.sleeping, supported by kernel.sleeping.prev at 0x2000001c
      task@20000118.prev -> kernel.sleeping, supported by kernel.sleeping.next at 0x20000018
      spray@20000150.next -> kernel.ready, supported by kernel.ready.prev at 0x2000000c
      spray@20000150.prev -> gps@200000e0, supported by gps@200000e0.next at 0x200000e4

    Contradictions
      nav@200000a8 overflowed its stack: its stack pointer 0x200003a8 is below its limit 0x200003c0
      gps@200000e0.state is sleeping, but it's on kernel.ready

- A record is shown as its name, or its kind if the name is lost, and its address. `?` stands for what was overwritten. A *lost* record is known only from the surviving pointers to it.
- *Evidence* names what supports the state: the `kernel`'s current task, the `links` that put the task on a list, the task's `home` pointer, and its `state` word.
- *Pending* counts the messages in the task's inbox.
- A list is *complete* if its ring closes. Otherwise each `(gap)` marks where the trail is lost, and may hide any number of records, or none.

A timer or message leaves no trace of a list if its next, prev and home are all lost, and no surviving next or prev points at it. Such a timer is shown as `stopped:` if kernel.timers is complete or empty, and such a message was sent if its sender, sent, code or value survives and isn't 0. The image can't settle the rest, so they're under "Not placed on any list", and aren't contradictions:

- `may be free` is a message whose surviving fields are all 0, as a free one's are. It could also have been pending.
- `stopped, or else due …` is a timer that was either stopped, or armed and hidden by a gap in kernel.timers. The details hold only if it was armed.

## What's proved
- **Overwritten bytes are never evidence.** Two images that differ only in those bytes load as the same value, which is all that the rest of the program is given. Reading a byte or a word gives nothing exactly when part of it is overwritten or outside the image.
- **Every repair has its support.** Each link that mending gives is either the node's own surviving pointer, or is marked with a surviving pointer that leads back to that node. The two directions always agree.
- **Mending neither gives up nor guesses.** One undisputed direction is always enough. A repair passes over a rival only if that rival is linked both ways somewhere else.
- **No task appears twice.** No record is listed twice, and each task among them is assessed once. Walking the lists always ends, even with loops, and puts each task in exactly one chain.
- **Timers and messages are judged by evidence.** One that was placed on a list is always taken to be in use. One is taken to be stopped or free only if a 0 survives in its link, or it's a timer and kernel.timers was found complete. One that's unplaced and was found to have no trace of a list is taken to be in use only if it's a message with a surviving field that isn't 0.
- A task is never given a state whose list no evidence names. If the kernel's current task is known, that task is shown as running, and no other is.
- Loading and scanning an image can't panic.

## What's only tested
The proofs above are about pointers and evidence once they've been read. Finding the records, reading their pointers, placing chains on lists, finding which lists are complete and which records have no trace of one, finding contradictions and printing the report are only tested, as is the rest of the program's freedom from panics and hangs.

Besides examples of each contradiction, the tests generate kernels, overwrite them, and compare the findings with what was really there. That includes the printed report never saying outright that a free message was sent, that a stopped timer was due, or that an armed one was stopped. They also tangle the lists, and check in the printed report that each task appears once, and that each repair's support is really in the image.

The whole image is held in memory. By hand, 4 GiB with 2,000 tasks took 3 seconds, and with 4 million tasks it took 21 seconds and about 6 GiB.
