#!/usr/bin/env python3
# Runs the built program on an image with 100,000 damaged stretches, which should take seconds.
# To try other sizes by hand: PROGRAM=... test/damage.py STRETCHES MEBIBYTES
import os, sys
from harness import kernel_record, ready_list, run, section, task_record

count, mebibytes = map(int, sys.argv[1:]) if sys.argv[1:] else (100_000, 64)
RUBBISH = b"\x35\x12\x00\xf8"

# Each pair of tasks is followed by the first one's stack, which has run down over the second. That
# takes its second half, or in every other pair all of it.
pairs = range(72, 72 + 128 * count, 128)
tasks = [pair + at for pair in pairs for at in (0, 56)]
links = list(ready_list(tasks))

expected = []
with open("ram.bin", "wb") as image:
    image.write(kernel_record(tasks))
    for number, pair in enumerate(pairs):
        kept, name = (0, "task") if number % 2 == 0 else (28, "t")
        culprit = task_record(*links[2 * number], limit=pair + 120)
        victim = task_record(*links[2 * number + 1])[:kept]
        image.write(culprit + victim + RUBBISH * ((72 - kept) // 4))
        expected += [
            f"  0x{pair + 56 + kept:08x}..0x{pair + 120:08x}",
            f"    hit: {name}@{pair + 56:08x}",
            f"    suspect: t@{pair:08x}, whose stack is just above",
            "    suspect: any task whose stack limit is lost",
        ]
    image.truncate(max(mebibytes << 20, pairs.stop))

report = run(f"{count} damaged stretches", exit_code=1, options=["--find-damage"]).stdout
os.remove("ram.bin")

assert section(report, "Damage") == expected
assert f"Found {2 * count:,} tasks ({(count + 1) // 2} lost)," in report
assert f"kernel.ready: {2 * count}, complete" in report
assert report.endswith("\nContradictions\n  none\n")
