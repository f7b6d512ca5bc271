#!/usr/bin/env python3
# Runs the built program on as many tasks as the limit on seals allows, whose stack limits all lie
# in one long run of paint. That should take seconds, where counting each alone would take hours.
# To try other sizes by hand: PROGRAM=... test/paint.py TASKS MEBIBYTES
import os, sys
from harness import kernel_record, ready_list, run, section, task_record

count, mebibytes = map(int, sys.argv[1:]) if sys.argv[1:] else (249_999, 256)

tasks = range(72, 72 + 56 * count, 56)
size = mebibytes << 20

# The limits alternate between going up and going down, and the last task's is the one used byte.
used = size - 1
limits = [tasks.stop + (number if number % 2 else 2 * count - number) for number in range(count)]
limits[-1] = used

with open("ram.bin", "wb") as image:
    image.write(kernel_record(tasks))
    for (task, following, before), limit in zip(ready_list(tasks), limits):
        image.write(task_record(task, following, before, limit))
    while image.tell() < used:
        image.write(b"\xa5" * min(1 << 20, used - image.tell()))
    image.write(b"\x11")

what = f"{count} stacks in {mebibytes} MiB of paint"
report = run(what, exit_code=1, options=["--paint", "a5"]).stdout
os.remove("ram.bin")

assert section(report, "Stacks") == [
    f"  t@{task:08x}: {used - limit:,} bytes never used" for task, limit in zip(tasks, limits)
]
assert report.endswith(
    f"\nContradictions\n  t@{tasks[-1]:08x} has no paint left at its stack limit 0x{used:08x}\n"
)
