#!/usr/bin/env python3
# Runs the built program on an image with 100,000 damaged stretches, which should take seconds.
# To try other sizes by hand: PROGRAM=... test/damage.py STRETCHES MEBIBYTES
import os, struct, subprocess, sys, time

count, mebibytes = map(int, sys.argv[1:]) if sys.argv[1:] else (100_000, 64)
KERNEL, TASK, READY, RUBBISH = 0xC0DE5EA2, 0x7A5C91B6, 8, b"\x35\x12\x00\xf8"

# Each pair of tasks is followed by the first one's stack, which has run down over the second. That
# takes its second half, or in every other pair all of it.
pairs = range(72, 72 + 128 * count, 128)
links = [READY] + [pair + at for pair in pairs for at in (4, 60)] + [READY]


def record(tag, address, words):
    end = address + 4 + 4 * len(words)
    return struct.pack(f"<{len(words) + 2}I", tag ^ address, *words, tag ^ end)


def task(number, limit):
    before, link, following = links[number : number + 3]
    words = [following, before, READY, ord("t"), 0, 0, 2, 1, 0, 0, limit, limit]
    return record(TASK, link - 4, words)


expected = []
with open("ram.bin", "wb") as image:
    empty_lists = [24, 24, 0, 0, 40, 40, 0, 0, 56, 56, 0]
    image.write(record(KERNEL, 0, [1000, links[1], links[-2], 2 * count, 0] + empty_lists))
    for number, pair in enumerate(pairs):
        kept, name = (0, "task") if number % 2 == 0 else (28, "t")
        victim = task(2 * number + 1, 0)[:kept]
        image.write(task(2 * number, pair + 120) + victim + RUBBISH * ((72 - kept) // 4))
        expected += [
            f"  0x{pair + 56 + kept:08x}..0x{pair + 120:08x}",
            f"    hit: {name}@{pair + 56:08x}",
            f"    suspect: t@{pair:08x}, whose stack is just above",
            "    suspect: any task whose stack limit is lost",
        ]
    image.truncate(max(mebibytes << 20, pairs.stop))

options = ["--base", "0", "--overwritten", "0..0", "--find-damage"]
started = time.time()
command = [os.environ["PROGRAM"], "ram.bin", *options]
run = subprocess.run(command, stdout=subprocess.PIPE, text=True, timeout=60)
print(f"{count} damaged stretches took {time.time() - started:.2f} s")
os.remove("ram.bin")

assert run.returncode == 1, run.returncode
assert run.stdout.split("\nDamage\n")[1].split("\n\n")[0].splitlines() == expected
assert f"Found {2 * count:,} tasks ({(count + 1) // 2} lost)," in run.stdout
assert f"kernel.ready: {2 * count}, complete" in run.stdout
assert run.stdout.endswith("\nContradictions\n  none\n")
