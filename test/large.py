#!/usr/bin/env python3
# Runs the built program on far more than a controller holds: a long list with lost tasks at one end
# of a large image, and a long loop at the other.
# To try other sizes by hand: PROGRAM=... test/large.py TASKS MEBIBYTES
import os, sys
from harness import kernel_record, ready_list, run, task_record

count, mebibytes = map(int, sys.argv[1:]) if sys.argv[1:] else (100_000, 256)
size = mebibytes << 20

listed = range(72, 72 + 56 * count, 56)
looped = range(size - 56 * count, size, 56)
with open("ram.bin", "wb") as image:
    image.write(kernel_record(listed))
    for task, following, before in ready_list(listed):
        image.write(task_record(task, following, before))
    image.seek(looped[0])
    for number, task in enumerate(looped):
        image.write(task_record(task, looped[(number + 1) % count] + 4, looped[number - 1] + 4))

# The kernel's record is lost, and so are 50 whole tasks that are spread along the list.
regions = [(0, 72)] + [(task, task + 56) for task in listed[1 : -1 : count // 50]]
report = run(f"{2 * count} tasks in {mebibytes} MiB", exit_code=1, overwritten=regions).stdout
os.remove("ram.bin")

assert f"Found {2 * count:,} tasks (50 lost)," in report
assert f"kernel.ready: {count}, complete" in report
assert f"is in a loop of {count} that never reaches a head" in report
assert report.count(", supported by ") == 2 * len(regions)
shown = [line.split()[0] for line in report.splitlines() if line.startswith("    ") and "@" in line]
assert [int(label.split("@")[1], 16) for label in shown] == [*listed, *looped]
