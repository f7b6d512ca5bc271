#!/usr/bin/env python3
# Runs the built program on as many overflows into free messages as the limit on seals allows,
# which should take seconds.
import os, struct, subprocess, time

COUNT = (500_000 - 2) // 3  # The kernel has two seals, each task two, and each message one.
KERNEL, TASK, MESSAGE, READY = 0xC0DE5EA2, 0x7A5C91B6, 0xE5A96E12, 8

# Each task is followed by a free message and its own stack, which has run down over all of the
# message but its opening seal.
tasks = range(72, 72 + 96 * COUNT, 96)
links = [READY] + [task + 4 for task in tasks] + [READY]


def record(tag, address, words):
    end = address + 4 + 4 * len(words)
    return struct.pack(f"<{len(words) + 2}I", tag ^ address, *words, tag ^ end)


def section(title):
    return run.stdout.split(f"\n{title}\n")[1].split("\n\n")[0].splitlines()


damage, strays = [], []
with open("ram.bin", "wb") as image:
    empty_lists = [24, 24, 0, 0, 40, 40, 0, 0, 56, 56, 0]
    image.write(record(KERNEL, 0, [1000, links[1], links[-2], COUNT, 0] + empty_lists))
    for number, task in enumerate(tasks):
        message, limit = task + 56, task + 96
        words = [links[number + 2], links[number], READY, ord("t"), 0, 0, 2, 1, 0, 0, limit, limit]
        image.write(record(TASK, task, words) + struct.pack("<I", MESSAGE ^ message) + b"\x11" * 36)
        damage += [
            f"  0x{message:08x}..0x{limit:08x}",
            f"    suspect: t@{task:08x}, whose stack is just above",
        ]
        strays.append(f"  0x{message:08x} matches a message's opening seal")

options = ["--base", "0", "--overwritten", "0..0", "--find-damage"]
started = time.time()
command = [os.environ["PROGRAM"], "ram.bin", *options]
run = subprocess.run(command, stdout=subprocess.PIPE, text=True, timeout=60)
print(f"{COUNT} overflows into free messages took {time.time() - started:.2f} s")
os.remove("ram.bin")

assert run.returncode == 1, run.returncode
assert section("Damage") == damage
assert section("Stray seals") == strays
assert section("Contradictions") == ["  none"]
