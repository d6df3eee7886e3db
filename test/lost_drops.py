#!/usr/bin/env python3
"""Gives the program a standard error that can't take its lines about dropped requests."""
import os
import resource
import subprocess

import program

TRAFFIC = "--usage --traffic hotspot --packets 1000 --connections 10 --window 100 --reassign 1:17:0"


def run(options, errors=subprocess.DEVNULL, prepare=None):
    process = program.start(f"{TRAFFIC} {options}", stdout=subprocess.PIPE, stderr=errors, preexec_fn=prepare)
    code, output, _ = program.finish(process)
    return code, output


def closed_pipe():
    reading, writing = os.pipe()
    os.close(reading)
    return writing


def limit_file_size():
    resource.setrlimit(resource.RLIMIT_FSIZE, (120, 120))  # That's a line and a half.


BROKEN = {
    "a closed pipe": lambda: dict(errors=closed_pipe()),
    "closed": lambda: dict(prepare=lambda: os.close(2)),
    "read-only": lambda: dict(errors=open(os.devnull)),
    "a file that fills up": lambda: dict(errors=open("errors", "w"), prepare=limit_file_size),
}

if os.path.exists("/dev/full"):
    BROKEN = {"a full disk": lambda: dict(errors=open("/dev/full", "w")), **BROKEN}

for options, expected_code in [
    ("--reassign 3:17:1 --reassign 2:0:2", 101),
    ("--policy fixed --policy best-fit --reassign 2:206:0 --reassign 2:206:1", 101),
    ("--policy fixed", 0),  # Nothing is dropped.
]:
    code, output = run(options)
    assert code == 0 and output.endswith(b"audit=ok\n")
    for title, broken in BROKEN.items():
        result = run(options, **broken())
        assert result == (expected_code, output), (options, title, result)
