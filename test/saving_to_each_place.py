#!/usr/bin/env python3
"""Saves that succeed: sends each picture to each kind of place, with each kind of standard output.

Wherever a picture goes, that place gets the picture and nothing else. Standard output gets the
text, unless a picture has gone there.
"""
import os
import pty
from contextlib import suppress
from itertools import product

from harness import (
    COMMAND, Folder, link, new_file, old_file, open_file, open_pipe, open_socket, sample,
)

TEXT, PICTURES = sample()


def printed(folder, options, kind_of_stdout):
    """Expects the run to succeed, and returns what arrived on standard output."""
    stdout = kind_of_stdout(folder, "stdout")
    run = folder.run(options, stdout)
    assert run.returncode == 0, run
    return stdout.read()


def link_to_old_file(folder, name):
    return old_file(folder, "saved")._replace(name=link(folder, name, "saved").name)


for (option, picture), stdout in product(PICTURES.items(), (open_file, open_pipe, open_socket)):
    case = f"{option} with {stdout.__name__} as standard output"

    for kind in (old_file, link_to_old_file, open_file, open_pipe):
        with Folder() as folder:
            place = kind(folder, "place")
            text = printed(folder, f"{option} {place.name}", stdout)
            assert text == TEXT, f"{case}: {kind.__name__} changes the text"
            assert place.read() == picture, f"{case}: {kind.__name__} isn't the picture"

    for name in ("/dev/stdout", "/dev/fd/1", "to-stdout"):
        with Folder() as folder:
            link(folder, "to-stdout", "/dev/stdout")
            shown = printed(folder, f"{option} {name}", stdout)
            assert shown == picture, f"{case}: {name} isn't just the picture"

    [other] = PICTURES.keys() - {option}
    with Folder() as folder:
        saved = old_file(folder, "saved")
        shown = printed(folder, f"{option} /dev/stdout {other} saved", stdout)
        assert (shown, saved.read()) == (picture, PICTURES[other]), f"{case}, and {other}"

# A picture may name standard output's own file. Once that name is replaced, the file that standard
# output has open is another place.
for option, picture in PICTURES.items():
    with Folder() as folder:
        assert printed(folder, f"{option} stdout", open_file) == TEXT, f"{option}: the text is lost"
        assert new_file(folder, "stdout").read() == picture, f"{option}: stdout isn't the picture"

# /dev/tty isn't a name for standard output, so a terminal gets the picture and then the text.
child, terminal = pty.fork()
if child == 0:
    os.execvp("sh", ["sh", "-c", f"{COMMAND} --steps --svg /dev/tty"])

shown = b""
with suppress(OSError):  # This is how Linux says that the program has closed the terminal.
    while chunk := os.read(terminal, 4096):
        shown += chunk

assert os.waitpid(child, 0)[1] == 0, f"/dev/tty is refused: {shown}"
with Folder() as folder:
    expected = PICTURES["--svg"] + printed(folder, "--steps", open_pipe)
    assert shown.replace(b"\r\n", b"\n") == expected, shown
