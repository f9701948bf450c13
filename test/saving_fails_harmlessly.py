#!/usr/bin/env python3
"""Saves that fail or are refused: tries pairs of places, on a real disk and with real pipes.

Such a run has to leave the whole folder as it was, and send nothing anywhere.
"""
from itertools import product

from harness import NO_ROOM_FOR_THE_KEY, Folder, link, named_pipe, old_file

FILES = {"old": "old\n", "log": "log\n", "stdout": "", "empty": ""}
LINKS = {
    "loop": "loop",
    "to-missing": "missing/file",
    "to-device": "/dev/full",
    "to-fifo": "fifo",
    "to-stdout": "/dev/stdout",
    "to-deep": "sub/deep",
}


def fill(folder):
    (folder.path / "sub/deep").mkdir(parents=True)
    for name, contents in FILES.items():
        old_file(folder, name, contents)

    (folder.path / "hard").hardlink_to(folder.path / "old")
    for name, target in LINKS.items():
        link(folder, name, target)

    for name in ("old", "new"):
        link(folder, f"to-{name}", name)
        link(folder, f"sub/{name}", f"../to-{name}")
        link(folder, f"full-{name}", folder.path / name)


def state(folder):
    """Each name's identity, mode and contents, so even a file that's been put back differs."""
    def describe(name, contents):
        stat = (folder.path / name).lstat()
        return stat.st_ino, stat.st_mode, contents

    return {name: describe(name, contents) for name, contents in folder.contents().items()}


def expect_harmless_failure(options, exit_code, words, prefix=""):
    with Folder() as folder:
        fill(folder)
        fifo = named_pipe(folder, "fifo")
        before = state(folder)
        run = folder.run(options, prefix=prefix)
        assert run.returncode == exit_code and words in run.stderr.decode(), f"{options}: {run}"
        assert state(folder) == before, f"{options}: the folder has changed"
        assert run.stdout == fifo.read() == b"", f"{options}: something was sent"
        assert b"<svg" not in run.stderr, f"{options}: a picture went to standard error"


def spellings(name):
    starts = ("", "./", '"$PWD"//', "sub/../", "to-deep/../../", "to-", "sub/", "full-")
    return [start + name for start in starts]


STDOUT = ["/dev/stdout", "/dev/fd/1", "to-stdout"]

# One place can't take both pictures, by any two of its names.
for names, redirection in [
    (spellings("old") + ["hard", "/dev/fd/3"], "3>> old"),
    (spellings("new"), ""),
    (["fifo", "to-fifo", "/dev/fd/3"], "3> fifo"),
    (STDOUT + ["/dev/fd/3"], "3>&1"),
    (STDOUT + ["stdout"], "> stdout"),
]:
    for svg, key in product(names, names):
        expect_harmless_failure(f"--svg {svg} --key {key} {redirection}", 2, "name one file")

# Each place has the redirection that it needs. Where there's none, a descriptor isn't open.
GOOD = [(name, "") for name in ["old", "new", "to-old", "to-new", "fifo", "/dev/stderr"] + STDOUT]
GOOD += [(name, "> stdout") for name in STDOUT + ["stdout"]]
GOOD += [("/dev/fd/8", "8> fifo"), ("/dev/fd/8", "8> empty")]
BAD = ["missing/file", "to-missing", "sub", "sub/", "to-deep", "missing/", "log/file", "loop"]
BAD += ["n" * 300, "/dev/full", "to-device", "/proc/version", "/dev/fd/3", "/dev/fd/4", "/dev/fd/9"]

for (good, redirection), bad in product(GOOD, BAD):
    for svg, key in ((good, bad), (bad, good)):
        expect_harmless_failure(f"--svg {svg} --key {key} {redirection} 9>> log", 1, bad)

# The steps can't share standard output with a picture, whatever the other picture's place is.
PRINTED = STDOUT + ["/proc/self/fd/1", "/dev/./stdout", "/dev/fd/3 3>&1"]
PRINTED += [f"{name} > stdout" for name in STDOUT + ["stdout", "sub/../stdout"]]
PRINTED += ["hard >> old", "to-old >> old", "to-fifo > fifo"]

for printed, other in product(PRINTED, ("new", "/dev/stdout", "missing/file", "log/file", "loop")):
    for svg, key in ((printed, other), (other, printed)):
        expect_harmless_failure(f"--steps --svg {svg} --key {key}", 2, "--steps")

for bad in BAD:
    expect_harmless_failure(f"--steps --svg old --key {bad} 9>> log", 1, bad)

# There's room for the puzzle, so it's the key's write that fails.
for (svg, redirection), key in product(GOOD, ("log", "key")):
    expect_harmless_failure(f"--svg {svg} --key {key} {redirection}", 1, key, NO_ROOM_FOR_THE_KEY)

# A descriptor's file gets part of the key before that write fails.
for svg in ("old", "new", "/dev/stdout", "/dev/stderr", "/dev/fd/9 9> stdout"):
    options = f"--key /dev/fd/8 8> empty --svg {svg}"
    expect_harmless_failure(options, 1, "/dev/fd/8", NO_ROOM_FOR_THE_KEY)

# A descriptor that the user didn't open mustn't come to mean a file that the program has opened.
for good, number in product(("empty", "new"), range(3, 12)):
    bad = f"/dev/fd/{number}"
    for svg, key in ((good, bad), (bad, good)):
        expect_harmless_failure(f"--svg {svg} --key {key}", 1, bad)
