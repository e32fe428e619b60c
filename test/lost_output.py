#!/usr/bin/env python3
"""Loses the output of each kind of command that prints, in each way, and checks how it ends."""
import os
import resource
import signal
import subprocess

COMMANDS = [
    "log --places 3 --pages 1",
    "sin --places 9 --pages 999 --backwards",
    "log --places 7 --pages 5 --from 2 --to 3",
    "--help",
    "-h",
    "sin --places 4 --pages 1 --help",
]


def run(command, **options):
    arguments = [os.environ["PROGRAM"], *command.split()]
    return subprocess.run(arguments, stderr=subprocess.PIPE, text=True, timeout=60, **options)


def run_with_room(command, room):
    """Prints to a file that can't grow past `room` bytes."""
    def limit_files():
        signal.signal(signal.SIGXFSZ, signal.SIG_IGN)
        resource.setrlimit(resource.RLIMIT_FSIZE, (room, room))

    with open("out", "w") as out:
        return run(command, stdout=out, preexec_fn=limit_files)


def losing_runs(command, size):
    for room in (0, 1, size // 2, size - 1):
        yield run_with_room(command, room)
    with open(os.devnull) as read_only:
        yield run(command, stdout=read_only)
    yield run(command, preexec_fn=lambda: os.close(1))


for command in COMMANDS:
    size = len(run(command, stdout=subprocess.PIPE, check=True).stdout)
    ended = run_with_room(command, size)
    assert (ended.returncode, ended.stderr, os.path.getsize("out")) == (0, "", size), ended

    for ended in losing_runs(command, size):
        assert ended.returncode == 3 and ended.stderr.startswith("tablemaker: "), ended
        assert ended.stderr.count("\n") == 1, ended

    # A shell gives 141 for this signal. Unless it's restored, a child ignores it as Python does.
    for restore_signals, code in [(True, -signal.SIGPIPE), (False, 141)]:
        reader, writer = os.pipe()
        os.close(reader)
        ended = run(command, stdout=writer, restore_signals=restore_signals)
        os.close(writer)
        assert (ended.returncode, ended.stderr) == (code, ""), ended
