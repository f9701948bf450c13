#!/usr/bin/env python3
"""Sends pictures to open files that have no name, and compares each run with one on named files.

Whether the run succeeds, fails or is refused, a name makes no difference to its exit code, what it
prints or what the files are left with.
"""
import os
import tempfile
from itertools import product

from harness import NO_ROOM_FOR_THE_KEY, Folder, old_file


# Each way to open an empty file is given a path that it may use, and returns a descriptor.
def named(path):
    return os.open(path, os.O_RDWR | os.O_CREAT)


def removed(path):
    """Both files have had the same name."""
    descriptor = named(path.with_name("t"))
    path.with_name("t").unlink()
    return descriptor


def folder_removed(path):
    path.mkdir()
    descriptor = removed(path / "t")
    path.rmdir()
    return descriptor


def never_named(path):
    with tempfile.TemporaryFile(dir=path.parent) as file:
        return os.dup(file.fileno())


def in_memory(_path):
    return os.memfd_create("picture")


def outcome(open_empty_file, contents, prefix, options):
    with Folder() as folder:
        places = []
        for number in (7, 8):
            opened = open_empty_file(folder.path / f"open-{number}")
            os.write(opened, contents)
            places.append(folder.pass_on(os.dup2(opened, number)))
            os.close(opened)

        old_file(folder, "old")
        run = folder.run(options, prefix=prefix)
        others = {
            name: data for name, data in folder.contents().items() if not name.startswith("open-")
        }
        return run.returncode, run.stderr, run.stdout, [place.read() for place in places], others


# Each has the exit code that it gives if the open files are empty.
OTHER_PLACES = [("/dev/fd/8", 0), ("old", 0), ("t", 0), ("/dev/stdout", 0), ("/dev/fd/7", 2)]
OTHER_PLACES += [("missing/file", 1), ("/dev/stdout > /dev/full", 1), ("old > /dev/full", 1)]

CASES = [("", f"{option} /dev/fd/7", 0) for option in ("--svg", "--key")]
for other, exit_code in OTHER_PLACES:
    CASES.append(("", f"--svg /dev/fd/7 --key {other}", exit_code))
    CASES.append(("", f"--key /dev/fd/7 --svg {other}", exit_code))

CASES += [("", f"--svg /dev/fd/7 {stream}>&7", 0) for stream in (1, 2)]
CASES += [("", "--svg /dev/stdin <&7", 0), ("", "--svg /proc/self/fd/7", 1)]
CASES.append((NO_ROOM_FOR_THE_KEY, "--svg /dev/fd/7 --key /dev/fd/8", 1))

for (prefix, options, exit_code), contents in product(CASES, (b"", b"log")):
    expected = outcome(named, contents, prefix, options)
    assert contents or expected[0] == exit_code, f"{options}: {expected[:2]}"
    for nameless in (removed, folder_removed, never_named, in_memory):
        got = outcome(nameless, contents, prefix, options)
        assert got == expected, f"{options}, {nameless.__name__}, with {contents}: {got[:2]}"
