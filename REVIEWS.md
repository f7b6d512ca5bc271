# Reviews

## 2027-01-07, after `--paint`
**No bug was found in the program.** README.md called a little too much proved, and is corrected in the next commit.

### What was tried
- 40,000 images from a generator written for this review, half of them healthy and half smashed, with up to 25 overwritten regions. They had odd names, ticks that wrap, and bases at both ends of the address space. The healthy ones' states, lists and pending counts were compared with the truth. Each `--paint` report was compared with a byte-by-byte count, and each `--find-damage` report with the one for naming its stretches.
- The sample cut short at every length, doubled, and read through links and pipes. The report fed back in, a full or closed output, and 16 spellings of `--paint`.
- 500,000 seals and one more, 249,999 tasks in shuffled order, 120,000 tasks that each loop or all point at one, and 20,000 regions. Each took about 2 seconds or less, except 7 for 20,000 large regions that overlap.

### For the owner to decide
Each of these follows from a rule or a gap in README.md or NOTES.md, but could mislead a user. All were seen in the built command, and the likeliest to hurt come first. Addresses are offsets from the base. Unless it says otherwise, the image has two ready tasks: nav at 0x48, whose stack is 0x200..0x300, and log at 0x80, whose stack is 0x300..0x400.

1. **A smashed task can get a reassuring paint count.** Use up all of log's paint, and smash its last three words, so that its limit reads 0x200. The report says `log@20000080: 192 bytes never used`, which is nav's count. The broken seal is a contradiction, but the count has no mark, and README.md doesn't warn of it. `--find-damage` gives `?`. Should a task with a broken seal always get `?`?
2. **`--find-damage` can hide an overflow.** Put log's stack pointer below its limit, and break its closing seal. Without the option, the report says that log overflowed its stack. With it, that line is gone, and the only suspect that's named is nav. Likewise, a stack with no paint left becomes `?` and loses its contradiction if it's in a damaged stretch. The exit code is still 1. Should README.md advise running it both ways?
3. **A task that mostly survives can be left out, with no stray seal.** Name log's opening seal as overwritten, and break its closing one. Its name, link and state survive and both neighbors point at it, but it has no row, and their pointers are contradictions. `--find-damage` shows it as a lost task. If both its seals are overwritten, and so are the pointers to it, it's left out with exit code 0. Rule 3 in NOTES.md reads as if neither could happen.
4. **Paint can still invent a task.** Take a healthy 512 KiB image whose spare RAM is 0x5a, and name 0x6c000..0x6cbc0 as overwritten. The report has a task `ZZZZZZZZZZZZ@2006cbb8` and four contradictions, even with `--paint 5a`. Should a seal that's made of the given paint count?
5. **A count can be larger than its stack.** If nav's 256 bytes are all paint, it gets `448 bytes never used`, since the count runs on into log's stack. The ticket's rule says so, but README.md doesn't give this among the reasons for a count that's too high.
6. **`--find-damage` can turn a wrong pointer into a record.** Set nav's inbox to 0x180, and break log's closing seal. The contradiction about the inbox goes, and a lost `queue@20000180` appears.
7. **Some impossible images exit with 0.** Three tasks have no inbox and have lost their links and states, and the lists' counts leave room for only two. No contradiction is reported.
