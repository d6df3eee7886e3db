#!/usr/bin/env python3
"""Changes a real capture while the program is partway through reading it."""
import os
import signal
import subprocess
import sys
import threading
import time

import program

LINES = 500_000
HEADER = b"# evening\n"
OURS = HEADER + (b"100.64.0.9 50000 198.18.0.1 443 1500\n" * LINES)[:-2]  # It ends in 150.
THEIRS = OURS.replace(b"100.64.0.9", b"100.64.0.8")
USAGE = b"fixed usage subscriber=100.64.0.9 connections=1 packets=%d bytes=%d\n" % (LINES, LINES * 1500 - 1350)


def write(name, mode, contents):
    with open(name, mode) as file:
        file.write(contents)


def bytes_read(process):
    with open(f"/proc/{process.pid}/io") as counts:
        return int(counts.readline().split()[1])


def stop_partway(process):
    """Returns False if this script was held up until the read had ended."""
    while bytes_read(process) < 200_000 and os.waitid(os.P_PID, process.pid, os.WEXITED | os.WNOHANG | os.WNOWAIT) is None:
        time.sleep(0.001)
    os.kill(process.pid, signal.SIGSTOP)
    os.waitid(os.P_PID, process.pid, os.WSTOPPED | os.WEXITED | os.WNOWAIT)
    return bytes_read(process) < len(OURS) - 200_000


def replay(argument, mode, offset, change):
    """Standard input is the capture too, opened in `mode` and at `offset`."""
    for _ in range(20):
        write("capture.txt", "wb", OURS)
        os.utime("capture.txt", (1e9, 1e9))
        with open("capture.txt", mode, buffering=0) as file:
            file.seek(offset)
            process = program.start(
                f"--replay {argument} --usage --policy fixed --work 0",
                stdin=file, stdout=subprocess.PIPE, stderr=subprocess.PIPE,
            )
        try:
            is_in_time = stop_partway(process)
            change()
        finally:
            os.kill(process.pid, signal.SIGCONT)
        code, output, errors = program.finish(process)
        if is_in_time:
            return code, output, errors.decode()
    sys.exit(f"it never stopped partway: {errors}")


def rename_over():
    write("other.txt", "wb", THEIRS)
    os.rename("other.txt", "capture.txt")


REFUSED = {
    "overwritten": lambda: write("capture.txt", "r+b", THEIRS),
    "overwritten with bad lines": lambda: write("capture.txt", "r+b", b"x\n" * (len(OURS) // 2)),
    "finished": lambda: write("capture.txt", "ab", b"0\n"),
    "emptied": lambda: os.truncate("capture.txt", 0),
}

HARMLESS = {
    "renamed": lambda: os.rename("capture.txt", "other.txt"),
    "renamed over": rename_over,
    "removed": lambda: os.remove("capture.txt"),
}

if not os.path.exists("/proc/self/io"):
    write(os.environ["SKIP_FILE"], "w", "it needs /proc/PID/io to see how far a read has got")
    sys.exit()

for name, *source in [
    ('"capture.txt"', "capture.txt", "rb", 0),
    ('"/dev/stdin"', "/dev/stdin", "rb", 0),
    ("standard input", "-", "rb", 0),
    ("standard input", "-", "rb", len(HEADER)),  # as in { read header; flowmove …; } < FILE
    ("standard input", "-", "r+b", 0),  # as with <> FILE
]:
    for title, change in REFUSED.items():
        result = replay(*source, change)
        assert result == (2, b"", f"flowmove: {name} changed while being read\n"), (source, title, result)
    for title, change in HARMLESS.items():
        code, output, errors = result = replay(*source, change)
        assert (code, errors) == (0, "") and output.startswith(USAGE), (source, title, result)

# A named pipe's modification time moves with each write, but that's no change to what was read.
os.mkfifo("pipe")
for is_redirected in (False, True):
    writer = threading.Thread(target=write, args=("pipe", "wb", OURS), daemon=True)
    writer.start()
    if is_redirected:
        with open("pipe", "rb") as pipe:
            process = program.start("--usage --replay -", stdin=pipe, stdout=subprocess.PIPE)
    else:
        process = program.start("--usage --replay pipe", stdout=subprocess.PIPE)
    code, output, _ = program.finish(process)
    assert code == 0 and output.startswith(USAGE)
    writer.join()
