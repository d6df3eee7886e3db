"""Starts the built program for the scripts in this folder.

`options` is split at spaces, and `more` are passed as they are. `cores` is how many cores the
program believes that it has, and the other settings are subprocess's.
"""
import os
import subprocess

TIME_LIMIT = 300


def start(options, *more, cores=None, **settings):
    environment = {**os.environ, "STET_CORES": str(cores)} if cores else None
    return subprocess.Popen([os.environ["PROGRAM"], *options.split(), *more], env=environment, **settings)


def finish(process, input=None):
    """Returns the exit code, and the bytes of each output that's a pipe."""
    try:
        output, errors = process.communicate(input, timeout=TIME_LIMIT)
    finally:
        process.kill()
    return process.returncode, output, errors


def run(options, *more, input=b"", **settings):
    """Returns the text of standard output and of standard error, for a run that has to exit with 0."""
    pipes = dict.fromkeys(["stdin", "stdout", "stderr"], subprocess.PIPE)
    code, output, errors = finish(start(options, *more, **pipes, **settings), input)
    assert code == 0, (options, code, errors)
    return output.decode(), errors.decode()


def cpu_seconds(process):
    """Waits for a run that has to exit with 0, which it only does if its audits pass."""
    _, status, usage = os.wait4(process.pid, 0)
    assert status == 0, f"{process.args[1:12]} failed after {usage.ru_utime:.0f} s"
    return usage.ru_utime + usage.ru_stime
