#!/usr/bin/env python3
"""Tries pairs of places for the two pictures, on a real disk and with real pipes.

A run that fails has to leave the whole folder as it was, and send nothing anywhere.
"""
import os
import subprocess
import tempfile
from itertools import product
from pathlib import Path

SETUP = """
mkdir -p sub/deep; echo old > old; echo log > log; touch stdout empty; mkfifo fifo
ln -s loop loop; ln -s missing/file to-missing; ln -s /dev/full to-device
ln old hard; ln -s fifo to-fifo; ln -s /dev/stdout to-stdout; ln -s sub/deep to-deep
for name in old new; do
  ln -s $name to-$name; ln -s ../to-$name sub/$name; ln -s "$PWD/$name" full-$name
done
"""


def state(folder):
    """Each name's identity, mode and contents, so even a file that's been put back differs."""
    def describe(path):
        stat = path.lstat()
        is_plain = path.is_file() and not path.is_symlink()
        return stat.st_ino, stat.st_mode, is_plain and path.read_bytes()

    return {path: describe(path) for path in Path(folder).rglob("*")}


def expect_harmless_failure(options, exit_code, words, prefix=""):
    """The options are a shell's words, so they can redirect. Standard output begins as a pipe."""
    with tempfile.TemporaryDirectory(dir=".") as folder:
        subprocess.run(["sh", "-ec", SETUP], cwd=folder, check=True)
        fifo = os.open(f"{folder}/fifo", os.O_RDONLY | os.O_NONBLOCK)
        before = state(folder)
        command = f'{prefix} exec "$PROGRAM" --ride short --seed 2 {options}'
        run = subprocess.run(command, shell=True, cwd=folder, capture_output=True, timeout=30)
        assert run.returncode == exit_code and words in run.stderr.decode(), f"{options}: {run}"
        assert state(folder) == before, f"{options}: the folder has changed"
        assert run.stdout == os.read(fifo, 1) == b"", f"{options}: something was sent"
        assert b"<svg" not in run.stderr, f"{options}: a picture went to standard error"
        os.close(fifo)


def spellings(name):
    starts = ("", "./", '"$PWD"//', "sub/../", "to-deep/../../", "to-", "sub/", "full-")
    return [start + name for start in starts]


STDOUT = ["/dev/stdout", "/dev/fd/1", "to-stdout"]

for names, redirection in [
    (spellings("old") + ["hard", "/dev/fd/3"], "3>> old"),
    (spellings("new"), ""),
    (["fifo", "to-fifo", "/dev/fd/3"], "3> fifo"),
    (STDOUT + ["/dev/fd/3"], "3>&1"),
    (STDOUT + ["stdout"], "> stdout"),
]:
    for svg, key in product(names, names):
        expect_harmless_failure(f"--svg {svg} --key {key} {redirection}", 2, "name one file")

# Each place has the redirection that it needs. Where there's none, a descriptor isn't open.
GOOD = [(name, "") for name in ["old", "new", "to-old", "to-new", "fifo", "/dev/stderr"] + STDOUT]
GOOD += [(name, "> stdout") for name in STDOUT + ["stdout"]]
GOOD += [("/dev/fd/8", "8> fifo"), ("/dev/fd/8", "8> empty")]
BAD = ["missing/file", "to-missing", "sub", "sub/", "to-deep", "missing/", "log/file", "loop"]
BAD += ["n" * 300, "/dev/full", "to-device", "/proc/version", "/dev/fd/3", "/dev/fd/4", "/dev/fd/9"]

for (good, redirection), bad in product(GOOD, BAD):
    for svg, key in ((good, bad), (bad, good)):
        expect_harmless_failure(f"--svg {svg} --key {key} {redirection} 9>> log", 1, bad)

# The steps can't share standard output with a picture, whatever the other picture's place is.
PRINTED = STDOUT + ["/proc/self/fd/1", "/dev/./stdout", "/dev/fd/3 3>&1"]
PRINTED += [f"{name} > stdout" for name in STDOUT + ["stdout", "sub/../stdout"]]
PRINTED += ["hard >> old", "to-old >> old", "to-fifo > fifo"]

for printed, other in product(PRINTED, ("new", "/dev/stdout", "missing/file", "log/file", "loop")):
    for svg, key in ((printed, other), (other, printed)):
        expect_harmless_failure(f"--steps --svg {svg} --key {key}", 2, "--steps")

for bad in BAD:
    expect_harmless_failure(f"--steps --svg old --key {bad} 9>> log", 1, bad)

# A limit of 16 blocks of 512 bytes has room for the puzzle, so it's the key's write that fails.
SMALL_FILES = "trap '' XFSZ; ulimit -f 16;"

for (svg, redirection), key in product(GOOD, ("log", "key")):
    expect_harmless_failure(f"--svg {svg} --key {key} {redirection}", 1, key, SMALL_FILES)

# A descriptor's file gets part of the key before that write fails.
for svg in ("old", "new", "/dev/stdout", "/dev/stderr", "/dev/fd/9 9> stdout"):
    expect_harmless_failure(f"--key /dev/fd/8 8> empty --svg {svg}", 1, "/dev/fd/8", SMALL_FILES)

# A descriptor that the user didn't open mustn't come to mean a file that the program has opened.
for good, number in product(("empty", "new"), range(3, 12)):
    bad = f"/dev/fd/{number}"
    for svg, key in ((good, bad), (bad, good)):
        expect_harmless_failure(f"--svg {svg} --key {key}", 1, bad)
