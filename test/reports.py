#!/usr/bin/env python3
"""Tries pairs of places for the pictures, with each standard output that can't be written to.

However such a run fails, it exits with 1 and gives a reason. Then it names just the places that
are left with their picture, the puzzle's first, and every other place is as it was.
"""
import os
import subprocess
import tempfile
from itertools import product
from pathlib import Path

COMMAND = 'exec "$PROGRAM" --ride short --seed 2'
OPTIONS = ("--svg", "--key")
PICTURES = [
    subprocess.check_output(f"{COMMAND} {option} /dev/stdout", shell=True) for option in OPTIONS
]


def unread_pipe():
    reader, writer = os.pipe()
    os.close(reader)
    return writer


STDOUT, UNREAD = unread_pipe(), unread_pipe()


# Each kind of place is given a path to use. It returns the name for the command line, a function
# that reads what's there, and a descriptor to pass on, if it needs one.
def new_file(path):
    return str(path), lambda: path.exists() and path.read_bytes(), None


def old_file(path):
    path.write_text("yesterday")
    return f"{path.parent}/./{path.name}", path.read_bytes, None


def link(path):
    path.symlink_to(f"{path.name}-target")
    return new_file(path)


def open_file(path):
    descriptor = os.open(path, os.O_RDWR | os.O_CREAT)
    return f"/dev/fd/{descriptor}", lambda: os.pread(descriptor, 1 << 20, 0), descriptor


def pipe(path):
    os.mkfifo(path)
    descriptor = os.open(path, os.O_RDONLY | os.O_NONBLOCK)
    return str(path), lambda: os.read(descriptor, 1 << 20), descriptor


def fails_as(name):
    return lambda _path: (name, lambda: None, None)


GOOD = [new_file, old_file, link, open_file, pipe]
BAD = [fails_as(name) for name in ("/dev/stdout", f"/dev/fd/{UNREAD}", "missing/file")]


def check(kinds, redirection):
    with tempfile.TemporaryDirectory(dir=".") as folder:
        places = [
            (option, picture, *kind(Path(folder, option[2:])))
            for option, picture, kind in zip(OPTIONS, PICTURES, kinds)
            if kind
        ]
        before = [read() for _, _, _, read, _ in places]
        descriptors = [descriptor for *_, descriptor in places if descriptor]
        options = " ".join(f"{option} {name}" for option, _, name, _, _ in places)
        run = subprocess.run(
            f"{COMMAND} {options} {redirection}", shell=True, stdout=STDOUT, stderr=subprocess.PIPE,
            pass_fds=descriptors + [UNREAD], text=True, timeout=30,
        )

        expected = []
        for (_, picture, name, read, _), old in zip(places, before):
            now = read()
            assert now in (old, picture), f"{run}: {name} is neither old nor new"
            if now == picture:
                expected.append(f'cross-sums: "{name}" was saved')

        assert run.returncode == 1 and run.stderr.startswith('cross-sums: "'), run
        assert run.stderr.splitlines()[1:] == expected, f"{run}: expected {expected}"
        for descriptor in descriptors:
            os.close(descriptor)


for svg, key in product(GOOD + BAD + [None], repeat=2):
    if svg is key and svg in BAD:
        continue  # One place for both is a wrong option, which together.py tries.

    for redirection in ("> /dev/full", ">&-", ""):
        check((svg, key), redirection)
