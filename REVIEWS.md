# Reviews
These are as they were written. Their bugs have since been fixed and their questions settled, and README.md has the limits that still apply.

## 2027-01-07, after `--paint`
**No bug was found in the program.** README.md called a little too much proved, and is corrected in the next commit.

### What was tried
- 40,000 images from a generator written for this review, half of them healthy and half smashed, with up to 25 overwritten regions. They had odd names, ticks that wrap, and bases at both ends of the address space. The healthy ones' states, lists and pending counts were compared with the truth. Each `--paint` report was compared with a byte-by-byte count, and each `--find-damage` report with the one for naming its stretches.
- The sample cut short at every length, doubled, and read through links and pipes. The report fed back in, a full or closed output, and 16 spellings of `--paint`.
- 500,000 seals and one more, 249,999 tasks in shuffled order, 120,000 tasks that each loop or all point at one, and 20,000 regions. Each took about 2 seconds or less, except 7 for 20,000 large regions that overlap.

### For the owner to decide
Each of these follows from a rule or a gap in README.md or NOTES.md, but could mislead a user. All were seen in the built command, and the likeliest to hurt come first. Addresses are offsets from the base. Unless it says otherwise, the image has two ready tasks: nav at 0x48, whose stack is 0x200..0x300, and log at 0x80, whose stack is 0x300..0x400.

1. **A smashed task can get a reassuring paint count.** Use up all of log's paint, and smash its last three words, so that its limit reads 0x200. The report says `log@20000080: 192 bytes never used`, which is nav's count. The broken seal is a contradiction, but the count has no mark, and README.md doesn't warn of it. `--find-damage` gives `?`. Should a task with a broken seal always get `?`?
2. **`--find-damage` can hide an overflow.** Put log's stack pointer below its limit, and break its closing seal. Without the option, the report says that log overflowed its stack. With it, that line is gone, and the only suspect that's named is nav. Likewise, a stack with no paint left becomes `?` and loses its contradiction if it's in a damaged stretch. The exit code is still 1. Should README.md advise running it both ways?
3. **A task that mostly survives can be left out, with no stray seal.** Name log's opening seal as overwritten, and break its closing one. Its name, link and state survive and both neighbors point at it, but it has no row, and their pointers are contradictions. `--find-damage` shows it as a lost task. If both its seals are overwritten, and so are the pointers to it, it's left out with exit code 0. Rule 3 in NOTES.md reads as if neither could happen.
4. **Paint can still invent a task.** Take a healthy 512 KiB image whose spare RAM is 0x5a, and name 0x6c000..0x6cbc0 as overwritten. The report has a task `ZZZZZZZZZZZZ@2006cbb8` and four contradictions, even with `--paint 5a`. Should a seal that's made of the given paint count?
5. **A count can be larger than its stack.** If nav's 256 bytes are all paint, it gets `448 bytes never used`, since the count runs on into log's stack. The ticket's rule says so, but README.md doesn't give this among the reasons for a count that's too high.
6. **`--find-damage` can turn a wrong pointer into a record.** Set nav's inbox to 0x180, and break log's closing seal. The contradiction about the inbox goes, and a lost `queue@20000180` appears.
7. **Some impossible images exit with 0.** Three tasks have no inbox and have lost their links and states, and the lists' counts leave room for only two. No contradiction is reported.

## 2027-01-07, a second look
**Three small bugs were found.** Each needs an image that breaks KERNEL.md's rules. The seven questions above are still open.

### What was tried
- A reset after each single store of five kernel operations: sleeping, suspending, posting, receiving and stopping a timer.
- 60,000 images with one to three planted faults, such as a flipped bit, a stale pointer or a record on the wrong list. The exit code was compared with a separate statement of KERNEL.md's rules, and each report's contradictions with its own table and lists, with and without overwriting. That showed nothing but bugs 2 and 3.
- 20,000 of those smashed further, with their damaged stretches compared with a model written from README.md's words. They all agreed.
- About 30 odd command lines and file names, and a slow pipe that doesn't block.
- 120,000 tasks that share an inbox in 120,000 pieces, 240,000 unplaced waiters, 240,000 queues, 40,000 small regions, and records 8 KiB apart in 1 GiB. Each took under 2 seconds.

### Bugs, worst first
All were seen in the built command. Addresses are offsets from 0x20000000, and the tick is 1000. What isn't mentioned is healthy, and nothing is overwritten unless it says so.

1. **A task that isn't waiting is given another queue's pending count.**
   - Input: the queue radio at 0x48 is empty, and nozzle at 0x78 has 3 messages. nav at 0xa8 is ready, and its inbox is nozzle. Set nav's home to 0x68, which is radio.waiters, and name its inbox, 0xcc..0xd0, as overwritten.
   - Right answer: `?` under "pending". README.md says that this column counts the messages in the task's inbox, and the inbox is lost. The report itself finds that nav is ready and that its home is wrong, so nothing ties it to radio.
   - What it did: nav's row is `ready`, `links+state`, `0 in radio@20000048`, with no mark of doubt, though nav had 3 messages pending. The only contradiction is about the home.
2. **A contradiction says that a task is on a list, or waiting on a queue, when the same report shows that it isn't.**
   - Input: log at 0x48 is the only task, and the reset comes while it's being suspended. Its state word is already 5 and kernel.ready is already empty, but its next, prev and home still hold kernel.ready's address.
   - Right answer: no line that says it's on kernel.ready, since that list is empty. It's only log's home that disagrees with its state.
   - What it did: it shows `kernel.ready: empty`, has log as not placed, and prints these two lines together:

         log@20000048.home is kernel.ready, but it isn't on that list
         log@20000048.state is suspended, but it's on kernel.ready

   - Likewise, a running task that's on no list, and whose home is kernel.sleeping, gets `kernel.current is nav@20000048, but it's on kernel.sleeping` though that list is empty.
   - And bug 1's image, with nothing overwritten, gives `nav@200000a8.inbox is nozzle@20000078, but it's waiting on radio@20000048`. The same report has nav as ready, and radio.waiters as empty. So it accuses an inbox that's right.
3. **Messages that are out of order by exactly 2^31 ticks pass as healthy.**
   - Input: radio at 0x48 has two messages, at 0x78 and then 0xa0, both sent at tick 1000. Flip the top bit of the second one's `sent`, which makes it 0x800003e8.
   - Right answer: a contradiction, and exit code 1. Messages have to be oldest first, and NOTES.md says that a tick exactly 2^31 from the kernel's is past. So the second is the older.
   - What it did: it lists `sent this tick` ahead of `sent 2,147,483,648 ticks ago`, with no contradiction, and exits with 0. With 0x800003e9 it reports the order and exits with 1.

### For the owner to decide
These follow from the rules as they're written, and were seen too. They're numbered on from the first review's.

8. **An overflow into free messages exits with 0, even with `--find-damage`.** nav is at 0x48, with its stack limit at 0x120, and four free messages lie between them. Fill 0xe0..0x120 with 0x11, as a stack that overflowed and climbed back would. The report has no damage and no contradiction, only a stray seal at 0xd0. Should a stray seal just below a stack limit count as damage?
9. **A message that fell off its queue can exit with 0.** Take a filled-in message off the only queue, and name just its link's 12 bytes as overwritten. It's shown as not placed, with no contradiction, though every queue is complete and 12 bytes can't hide another. README.md admits only to missing what follows from several unplaced records together.
10. **A stale home beats the state word, even if its list is complete without the task.** In bug 2's image, log's likely state is `ready`, by `kernel+home`, though kernel.ready is empty and its state word says suspended. A reset in the middle of moving a task gives this. Should such a home count?
11. **Without `--find-damage`, an overflow's victim can get the blame.** Let nav's stack run over the last three words of log's record. If the rubbish puts log's stack pointer below its limit, the report says that log has a broken seal and `overflowed its stack`, and says nothing against nav. This pulls the other way from question 2.
