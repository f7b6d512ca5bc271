#!/usr/bin/env python3
# Runs the built program on far more than a controller holds: a long list with lost tasks at one end
# of a large image, and a long loop at the other.
# To try other sizes by hand: PROGRAM=... test/large.py TASKS MEBIBYTES
import os, struct, subprocess, sys, time

tasks, mebibytes = map(int, sys.argv[1:]) if sys.argv[1:] else (100_000, 256)
size = mebibytes << 20
KERNEL, TASK, READY = 0xC0DE5EA2, 0x7A5C91B6, 8


def record(tag, address, words):
    end = address + 4 + 4 * len(words)
    return struct.pack(f"<{len(words) + 2}I", tag ^ address, *words, tag ^ end)


def task(address, following, before):
    return record(TASK, address, [following, before, READY, ord("t"), 0, 0, 2, 1, 0, 0, 0, 0])


def ring(nodes):
    return zip(nodes, nodes[1:] + nodes[:1], nodes[-1:] + nodes[:-1])


listed = [72 + 56 * i + 4 for i in range(tasks)]
looped = [size - 56 * (tasks - i) + 4 for i in range(tasks)]
with open("ram.bin", "wb") as image:
    empty_lists = [24, 24, 0, 0, 40, 40, 0, 0, 56, 56, 0]
    image.write(record(KERNEL, 0, [1000, listed[0], listed[-1], tasks, 0] + empty_lists))
    for link, following, before in list(ring([READY] + listed))[1:]:
        image.write(task(link - 4, following, before))
    image.seek(looped[0] - 4)
    for link, following, before in ring(looped):
        image.write(task(link - 4, following, before))

# The kernel's record is lost, and so are 50 whole tasks that are spread along the list.
regions = [(0, 72)] + [(link - 4, link + 52) for link in listed[1 : -1 : tasks // 50]]
options = [word for start, end in regions for word in ("--overwritten", f"{start:x}..{end:x}")]
started = time.time()
with open("report.txt", "wb") as report:
    run = subprocess.run([os.environ["PROGRAM"], "ram.bin", "--base", "0", *options], stdout=report)
print(f"{2 * tasks} tasks in {mebibytes} MiB took {time.time() - started:.2f} s")
os.remove("ram.bin")

text = open("report.txt").read()
assert run.returncode == 1, run.returncode
assert f"Found {2 * tasks:,} tasks (50 lost)," in text
assert f"kernel.ready: {tasks}, complete" in text
assert f"is in a loop of {tasks} that never reaches a head" in text
assert text.count(", supported by ") == 2 * len(regions)
shown = [line.split()[0] for line in text.splitlines() if line.startswith("    ") and "@" in line]
assert [int(label.split("@")[1], 16) + 4 for label in shown] == listed + looped
