#!/usr/bin/env python3
# Runs the built program on about the most records that an image can seem to hold: every word is a
# seal, so they all overlap, and every pointer is wild. The proofs say that this ends, but not when.
# To try another size by hand: PROGRAM=... test/crowded.py KIBIBYTES
import os, struct, subprocess, sys, time

size = int(sys.argv[1] if sys.argv[1:] else 512) << 10
TASK, MESSAGE = 0x7A5C91B6, 0xE5A96E12

# A task opens at each multiple of 8, and a message closes in the word after it.
with open("ram.bin", "wb") as image:
    for at in range(0, size, 8):
        image.write(struct.pack("<2I", TASK ^ at, MESSAGE ^ (at + 4)))

started = time.time()
command = [os.environ["PROGRAM"], "ram.bin", "--base", "0", "--overwritten", "0..48"]
run = subprocess.run(command, stdout=subprocess.PIPE, text=True, timeout=120)
print(f"{size >> 10} KiB of seals took {time.time() - started:.2f} s")

tasks, messages = range(72, size, 8), range(72, size - 32, 8)
assert run.returncode == 1, run.returncode
assert f"Found {len(tasks):,} tasks, 0 timers, 0 queues, {len(messages):,} messages." in run.stdout


def addresses(lines):
    return sorted(int(line.split()[0].rstrip(":").rsplit("@", 1)[1], 16) for line in lines)


def section(title):
    return run.stdout.split(f"\n{title}\n")[1].split("\n\n")[0].splitlines()


assert addresses(section("Tasks")[1:]) == list(tasks)
unplaced = [line for line in section("Not placed on any list") if line.startswith("    ")]
assert addresses(unplaced) == sorted([*tasks, *messages])
