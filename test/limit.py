#!/usr/bin/env python3
# Runs the built program on each side of the limit of 500,000 intact seals, and far beyond it.
import os, struct, subprocess, time

LIMIT = 500_000
KERNEL, MESSAGE = 0xC0DE5EA2, 0xE5A96E12


def run(what, *overwritten):
    options = [word for region in ["0..0", *overwritten] for word in ("--overwritten", region)]
    command = [os.environ["PROGRAM"], "ram.bin", "--base", "0", *options]
    started = time.time()
    result = subprocess.run(command, capture_output=True, text=True, timeout=120)
    print(f"{what} took {time.time() - started:.2f} s")
    return result


def expect_refused(result):
    assert result.returncode == 2, result.returncode
    assert result.stdout == ""
    assert result.stderr == "autopsy: the image has too many seals: the limit is 500,000\n"


def record(tag, address, words):
    end = address + 4 + 4 * len(words)
    return struct.pack(f"<{len(words) + 2}I", tag ^ address, *words, tag ^ end)


# An idle kernel and its free messages have just the limit, and a stray seal comes after them. The
# kernel's tag is in the last word too, where it isn't allowed, and so doesn't count.
messages = range(72, 72 + 40 * (LIMIT // 2 - 1), 40)
stray = messages.stop
with open("ram.bin", "wb") as image:
    image.write(record(KERNEL, 0, [1000, 8, 8, 0, 0, 24, 24, 0, 0, 40, 40, 0, 0, 56, 56, 0]))
    image.writelines(record(MESSAGE, at, [0] * 8) for at in messages)
    image.write(struct.pack("<10I", MESSAGE ^ stray, *[0] * 8, KERNEL ^ (stray + 36)))

expect_refused(run("one seal too many"))

# Overwriting any one seal brings the image to the limit, whether it's stray or the kernel's.
for seal in (stray, 0):
    result = run("just the limit", f"{seal:x}..{seal + 1:x}")
    assert result.returncode == 0, result.returncode
    assert f"Found 0 tasks, 0 timers, 0 queues, {len(messages):,} messages." in result.stdout
    assert (f"0x{stray:08x} matches a message's opening seal" in result.stdout) == (seal != stray)


def fill_with_seals(tag, size):
    def number(words):
        return int.from_bytes(struct.pack(f"<{len(words)}I", *words), "little")

    piece = 1 << 16
    first, ones = number([tag ^ at for at in range(0, piece, 4)]), number([1] * (piece // 4))
    with open("ram.bin", "wb") as image:
        for start in range(0, size, piece):
            image.write((first ^ ones * start).to_bytes(piece, "little"))


fill_with_seals(MESSAGE, 256 << 20)
expect_refused(run("256 MiB of seals"))

# Only two of these are in a place that's allowed. The kernel's pointers are all wild.
fill_with_seals(KERNEL, 256 << 20)
result = run("256 MiB of the kernel's tag")
os.remove("ram.bin")
assert result.returncode == 1, result.returncode
assert "Found 0 tasks, 0 timers, 0 queues, 0 messages." in result.stdout
