#!/usr/bin/env python3
"""Runs that fail late: tries pairs of places, with each standard output that can't be written to.

However such a run fails, it exits with 1 and gives a reason. Then it names just the places that
are left with their picture, the puzzle's first, and every other place is as it was.
"""
from itertools import product

from harness import (
    Folder, Place, link, named_pipe, new_file, old_file, open_file, sample, unread_pipe,
)

_, PICTURES = sample()


def oddly_spelled_file(folder, name):
    return old_file(folder, name)._replace(name=f"../{folder.path.name}/./{name}")


def link_to_new_file(folder, name):
    return link(folder, name, f"{name}-target")


def standard_output(_folder, _name):
    return Place("/dev/stdout")


def missing_folder(_folder, _name):
    return Place("missing/file")


GOOD = [new_file, oddly_spelled_file, link_to_new_file, open_file, named_pipe]
BAD = [standard_output, unread_pipe, missing_folder]


def check(kinds, redirection):
    """The kinds are the puzzle's and the key's, and None leaves that option out."""
    with Folder() as folder:
        places = {option: kind(folder, option[2:]) for option, kind in zip(PICTURES, kinds) if kind}
        before = {option: place.read() for option, place in places.items()}
        options = " ".join(f"{option} {place.name}" for option, place in places.items())
        run = folder.run(f"{options} {redirection}", unread_pipe(folder, "stdout"))

        expected = []
        for option, place in places.items():
            now = place.read()
            assert now in (before[option], PICTURES[option]), f"{run}: {option} isn't old or new"
            if now == PICTURES[option]:
                expected.append(f'cross-sums: "{place.name}" was saved')

        assert run.returncode == 1 and run.stderr.startswith(b'cross-sums: "'), run
        assert run.stderr.decode().splitlines()[1:] == expected, f"{run}: expected {expected}"


for svg, key in product(GOOD + BAD + [None], repeat=2):
    if svg is key and svg in (standard_output, missing_folder):
        continue  # One place for both is a wrong option, which saving_fails_harmlessly.py tries.

    for redirection in ("> /dev/full", ">&-", ""):
        check((svg, key), redirection)
