#!/usr/bin/env python3
# Runs the built program on as many overflows into free messages as the limit on seals allows,
# which should take seconds.
import os, struct
from harness import MESSAGE, kernel_record, ready_list, run, section, task_record

COUNT = (500_000 - 2) // 3  # The kernel has two seals, each task two, and each message one.

# Each task is followed by a free message and its own stack, which has run down over all of the
# message but its opening seal.
tasks = range(72, 72 + 96 * COUNT, 96)

damage, strays = [], []
with open("ram.bin", "wb") as image:
    image.write(kernel_record(tasks))
    for task, following, before in ready_list(tasks):
        message, limit = task + 56, task + 96
        image.write(task_record(task, following, before, limit))
        image.write(struct.pack("<I", MESSAGE ^ message) + b"\x11" * 36)
        damage += [
            f"  0x{message:08x}..0x{limit:08x}",
            f"    suspect: t@{task:08x}, whose stack is just above",
        ]
        strays.append(f"  0x{message:08x} matches a message's opening seal")

report = run(f"{COUNT} overflows into free messages", exit_code=1, options=["--find-damage"]).stdout
os.remove("ram.bin")

assert section(report, "Damage") == damage
assert section(report, "Stray seals") == strays
assert section(report, "Contradictions") == ["  none"]
