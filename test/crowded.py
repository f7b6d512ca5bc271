#!/usr/bin/env python3
# Runs the built program on about the most records that an image can seem to hold: every word is a
# seal, so they all overlap, and every pointer is wild. The proofs say that this ends, but not when.
# To try another size by hand: PROGRAM=... test/crowded.py KIBIBYTES
import struct, sys
from harness import MESSAGE, TASK, run, section

size = int(sys.argv[1] if sys.argv[1:] else 512) << 10


def run_on(tag_at):
    with open("ram.bin", "wb") as image:
        image.write(b"".join(struct.pack("<I", tag_at(at) ^ at) for at in range(0, size, 4)))

    return run(f"{size >> 10} KiB of seals", exit_code=1, overwritten=[(0, 72)], timeout=120).stdout


def addresses(lines):
    return sorted(int(line.split()[0].rstrip(":").rsplit("@", 1)[1], 16) for line in lines)


def check_records(report, tasks, messages):
    assert f"Found {len(tasks):,} tasks, 0 timers, 0 queues, {len(messages):,} messages." in report
    assert addresses(section(report, "Tasks")[1:]) == list(tasks)
    unplaced = [line for line in section(report, "Not placed on any list") if line[:4] == "    "]
    assert addresses(unplaced) == sorted([*tasks, *messages])


# A task or a message opens at each multiple of 8, and has both its seals. Their sizes differ by 16,
# so a closing seal's address shows which of them it ends.
report = run_on(lambda at: TASK if at % 16 in (0, 4) else MESSAGE)
check_records(report, tasks=range(80, size, 16), messages=range(72, size, 16))
assert "Stray seals" not in report

# A task opens at each multiple of 8, and a message closes in the word after it. So each seal is
# stray, apart from those of the tasks that run past the image's end.
report = run_on(lambda at: MESSAGE if at % 8 else TASK)
check_records(report, tasks=range(size - 48, size, 8), messages=[])
strays = [(at, "task's opening") for at in range(72, size - 48, 8)]
strays += [(at, "message's closing") for at in range(108, size, 8)]
assert section(report, "Stray seals") == [
    f"  0x{at:08x} matches a {end} seal" for at, end in sorted(strays)
]
