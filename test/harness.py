# What the scripts here share. Its tags and layouts are written from KERNEL.md, apart from the
# command's own. Every image is ram.bin in the working folder, and starts at address 0.
import os, struct, subprocess, time

KERNEL, TASK, MESSAGE = 0xC0DE5EA2, 0x7A5C91B6, 0xE5A96E12
READY = 8  # The address of kernel.ready's head.


def record(tag, address, words):
    end = address + 4 + 4 * len(words)
    return struct.pack(f"<{len(words) + 2}I", tag ^ address, *words, tag ^ end)


# Returns an idle kernel's record. The tasks at these addresses are ready, and its other lists are
# empty.
def kernel_record(tasks=()):
    first, last = (tasks[0] + 4, tasks[-1] + 4) if tasks else (READY, READY)
    empty_lists = [24, 24, 0, 0, 40, 40, 0, 0, 56, 56, 0]
    return record(KERNEL, 0, [1000, first, last, len(tasks), 0] + empty_lists)


# Returns the record of a ready task named t, whose stack pointer is at its limit.
def task_record(address, following, before, limit=0):
    words = [following, before, READY, ord("t"), 0, 0, 2, 1, 0, 0, limit, limit]
    return record(TASK, address, words)


# Returns each task's address, next and prev, when they're all on kernel.ready in this order.
def ready_list(tasks):
    links = [READY] + [task + 4 for task in tasks] + [READY]
    return zip(tasks, links[2:], links)


# Runs the built program on the image, says how long that took, and checks its exit code.
def run(what, exit_code, options=(), overwritten=((0, 0),), timeout=60):
    command = [os.environ["PROGRAM"], "ram.bin", "--base", "0"]
    for start, end in overwritten:
        command += ["--overwritten", f"{start:x}..{end:x}"]

    started = time.time()
    result = subprocess.run([*command, *options], capture_output=True, text=True, timeout=timeout)
    print(f"{what} took {time.time() - started:.2f} s")
    assert result.returncode == exit_code, (result.returncode, result.stderr)
    return result


# Returns the lines under a title.
def section(report, title):
    return report.split(f"\n{title}\n")[1].split("\n\n")[0].splitlines()
