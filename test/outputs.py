#!/usr/bin/env python3
"""Sends each picture to each kind of place, with each kind of standard output.

Wherever a picture goes, that place gets the picture and nothing else. Standard output gets the
text, unless a picture has gone there.
"""
import os
import pty
import socket
import subprocess
from contextlib import suppress
from itertools import product
from pathlib import Path

COMMAND = [os.environ["PROGRAM"], "--ride", "short", "--seed", "7"]


# Each kind of stream returns a descriptor to write to, and a function that reads what arrived.
# A short ride's picture fits in a pipe, so it can be read after the program has ended.
def file(name):
    return os.open(name, os.O_WRONLY | os.O_CREAT | os.O_TRUNC), Path(name).read_bytes


def pipe(_name):
    reader, writer = os.pipe()
    return writer, open(reader, "rb").read


def socket_pair(_name):
    reader, writer = socket.socketpair()
    return writer.detach(), reader.makefile("rb").read


def run(arguments, kind_of_stdout, pass_fds=()):
    """Returns what arrived on standard output."""
    writer, read = kind_of_stdout("stdout")
    subprocess.run(COMMAND + arguments, stdout=writer, pass_fds=pass_fds, check=True, timeout=30)
    os.close(writer)
    return read()


text = run(["--svg", "svg", "--key", "key"], pipe)
pictures = {"--svg": Path("svg").read_bytes(), "--key": Path("key").read_bytes()}
os.symlink("/dev/stdout", "link-to-stdout")
os.symlink("saved", "link-to-saved")

for (option, picture), stdout in product(pictures.items(), (file, pipe, socket_pair)):
    case = f"{option} with a {stdout.__name__} as standard output"

    for name in ("saved", "link-to-saved"):
        Path("saved").write_text("yesterday")
        assert run([option, name], stdout) == text, f"{case}: {name} changes the text"
        assert Path("saved").read_bytes() == picture, f"{case}: {name} isn't the picture"

    for kind in (file, pipe):
        writer, read = kind("other")
        printed = run([option, f"/dev/fd/{writer}"], stdout, [writer])
        os.close(writer)
        assert (printed, read()) == (text, picture), f"{case}: another {kind.__name__} is wrong"

    for name in ("/dev/stdout", "/dev/fd/1", "link-to-stdout"):
        assert run([option, name], stdout) == picture, f"{case}: {name} isn't just the picture"

    [other] = pictures.keys() - {option}
    assert run([option, "/dev/stdout", other, "saved"], stdout) == picture, f"{case}, and {other}"
    assert Path("saved").read_bytes() == pictures[other], f"{case}: {other} isn't saved"

for option, picture in pictures.items():
    assert run([option, "stdout"], file) == picture, f"{option} names standard output's own file"

    # Once its name is replaced, the file that standard output has open is another place.
    writer, _ = file("stdout")
    os.link("stdout", f"kept{option}")
    subprocess.run(COMMAND + [option, "stdout"], stdout=writer, check=True, timeout=30)
    os.close(writer)
    assert Path(f"kept{option}").read_bytes() == text, f"{option} keeps the text from its old file"

# /dev/tty isn't a name for standard output, so a terminal gets the picture and then the text.
child, terminal = pty.fork()
if child == 0:
    os.execv(COMMAND[0], COMMAND + ["--steps", "--svg", "/dev/tty"])

shown = b""
with suppress(OSError):  # This is how Linux says that the program has closed the terminal.
    while chunk := os.read(terminal, 4096):
        shown += chunk

assert os.waitpid(child, 0)[1] == 0, f"/dev/tty is refused: {shown}"
assert shown.replace(b"\r\n", b"\n") == pictures["--svg"] + run(["--steps"], pipe), shown
