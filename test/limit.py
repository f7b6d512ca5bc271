#!/usr/bin/env python3
# Runs the built program on each side of the limit of 500,000 intact seals, and far beyond it.
import os, struct
from harness import KERNEL, MESSAGE, kernel_record, record, run

LIMIT = 500_000


def expect_refused(what):
    result = run(what, exit_code=2, timeout=120)
    assert result.stdout == ""
    assert result.stderr == "autopsy: the image has too many seals: the limit is 500,000\n"


# An idle kernel and its free messages have just the limit, and a stray seal comes after them. The
# kernel's tag is in the last word too, where it isn't allowed, and so doesn't count.
messages = range(72, 72 + 40 * (LIMIT // 2 - 1), 40)
stray = messages.stop
with open("ram.bin", "wb") as image:
    image.write(kernel_record())
    image.writelines(record(MESSAGE, at, [0] * 8) for at in messages)
    image.write(struct.pack("<10I", MESSAGE ^ stray, *[0] * 8, KERNEL ^ (stray + 36)))

expect_refused("one seal too many")

# Overwriting any one seal brings the image to the limit, whether it's stray or the kernel's.
for seal in (stray, 0):
    result = run("just the limit", exit_code=0, overwritten=[(0, 0), (seal, seal + 1)], timeout=120)
    assert f"Found 0 tasks, 0 timers, 0 queues, {len(messages):,} messages." in result.stdout
    assert (f"0x{stray:08x} matches a message's opening seal" in result.stdout) == (seal != stray)


def fill_with_seals(tag, size):
    def number(words):
        return int.from_bytes(struct.pack(f"<{len(words)}I", *words), "little")

    piece = 1 << 16
    first, ones = number([tag ^ at for at in range(0, piece, 4)]), number([1] * (piece // 4))
    with open("ram.bin", "wb") as image:
        for start in range(0, size, piece):
            image.write((first ^ ones * start).to_bytes(piece, "little"))


fill_with_seals(MESSAGE, 256 << 20)
expect_refused("256 MiB of seals")

# Only two of these are in a place that's allowed. The kernel's pointers are all wild.
fill_with_seals(KERNEL, 256 << 20)
result = run("256 MiB of the kernel's tag", exit_code=1, timeout=120)
os.remove("ram.bin")
assert "Found 0 tasks, 0 timers, 0 queues, 0 messages." in result.stdout
