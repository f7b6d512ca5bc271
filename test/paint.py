#!/usr/bin/env python3
# Runs the built program on as many tasks as the limit on seals allows, whose stack limits all lie
# in one long run of paint. That should take seconds, where counting each alone would take hours.
# To try other sizes by hand: PROGRAM=... test/paint.py TASKS MEBIBYTES
import os, struct, subprocess, sys, time

count, mebibytes = map(int, sys.argv[1:]) if sys.argv[1:] else (249_999, 256)
KERNEL, TASK, READY = 0xC0DE5EA2, 0x7A5C91B6, 8

tasks = range(72, 72 + 56 * count, 56)
links = [READY] + [task + 4 for task in tasks] + [READY]
size = mebibytes << 20

# The limits alternate between going up and going down, and the last task's is the one used byte.
used = size - 1
limits = [tasks.stop + (number if number % 2 else 2 * count - number) for number in range(count)]
limits[-1] = used


def record(tag, address, words):
    end = address + 4 + 4 * len(words)
    return struct.pack(f"<{len(words) + 2}I", tag ^ address, *words, tag ^ end)


with open("ram.bin", "wb") as image:
    empty_lists = [24, 24, 0, 0, 40, 40, 0, 0, 56, 56, 0]
    image.write(record(KERNEL, 0, [1000, links[1], links[-2], count, 0] + empty_lists))
    for task, before, following, limit in zip(tasks, links, links[2:], limits):
        words = [following, before, READY, ord("t"), 0, 0, 2, 1, 0, 0, limit, limit]
        image.write(record(TASK, task, words))
    while image.tell() < used:
        image.write(b"\xa5" * min(1 << 20, used - image.tell()))
    image.write(b"\x11")

command = [os.environ["PROGRAM"], "ram.bin", "--base", "0", "--overwritten", "0..0", "--paint", "a5"]
started = time.time()
run = subprocess.run(command, stdout=subprocess.PIPE, text=True, timeout=60)
print(f"{count} stacks in {mebibytes} MiB of paint took {time.time() - started:.2f} s")
os.remove("ram.bin")

assert run.returncode == 1, run.returncode
assert run.stdout.split("\nStacks\n")[1].split("\n\n")[0].splitlines() == [
    f"  t@{task:08x}: {used - limit:,} bytes never used" for task, limit in zip(tasks, limits)
]
assert run.stdout.endswith(
    f"\nContradictions\n  t@{tasks[-1]:08x} has no paint left at its stack limit 0x{used:08x}\n"
)
