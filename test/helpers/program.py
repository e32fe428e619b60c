"""Runs the built program, $PROGRAM, with a page limit that every table fits."""
import os
import subprocess


def start(function, places, backwards=False, part=None):
    """`part` is the first and last x, if it's not the whole table."""
    command = [os.environ["PROGRAM"], function, "--places", str(places), "--pages", "99999999"]
    if part:
        command += ["--from", str(part[0]), "--to", str(part[1])]
    return subprocess.Popen(command + ["--backwards"] * backwards, stdout=subprocess.PIPE)


def read_pages(function, places, backwards=False, part=None):
    with start(function, places, backwards, part) as process:
        pages = process.stdout.read().decode().split("\f")
    assert process.returncode == 0
    return pages


def first_page(function, places, backwards, part):
    with start(function, places, backwards, part) as process:
        return process.stdout.read(81 * 60 + 1).decode().partition("\f")[0]
