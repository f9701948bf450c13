"""How the saving_*.py scripts set up places for the pictures, and run the built program on them."""
import os
import socket
import subprocess
import tempfile
from contextlib import ExitStack, suppress
from pathlib import Path
from typing import Callable, NamedTuple, Optional

# This puzzle's pictures each fit in a pipe, so they can be read after the program has ended.
COMMAND = 'exec "$PROGRAM" --ride short --seed 2'

# A limit of 16 blocks of 512 bytes has room for its puzzle, and for only part of its key.
NO_ROOM_FOR_THE_KEY = "trap '' XFSZ; ulimit -f 16;"


class Place(NamedTuple):
    name: str  # for the command line
    read: Callable = lambda: None  # a file's contents, or what's arrived since the last read
    descriptor: Optional[int] = None  # one that the program inherits


class Folder(ExitStack):
    """An empty folder to run in. It's removed afterward, and its descriptors are closed."""

    def __init__(self):
        super().__init__()
        self.path = Path(self.enter_context(tempfile.TemporaryDirectory(dir="."))).resolve()
        self.inherited = []

    def run(self, options, stdout=None, prefix=""):
        """The options are a shell's words, so they can redirect.

        Standard output is the place that's given, or else a pipe that's read into the result.
        """
        return subprocess.run(
            f"{prefix} {COMMAND} {options}", shell=True, cwd=self.path, pass_fds=self.inherited,
            stdout=stdout.descriptor if stdout else subprocess.PIPE, stderr=subprocess.PIPE,
            timeout=30,
        )

    def pass_on(self, descriptor, read=None):
        """Makes a place of an open descriptor. By default it's read as a file."""
        self.callback(os.close, descriptor)
        self.inherited.append(descriptor)
        name = f"/dev/fd/{descriptor}"
        return Place(name, read or Path(name).read_bytes, descriptor)

    def reader_of(self, descriptor):
        """Returns a function that takes all that's waiting in a pipe or a socket."""
        def read():
            arrived = b""
            with suppress(BlockingIOError):
                while chunk := os.read(descriptor, 1 << 16):
                    arrived += chunk
            return arrived

        self.callback(os.close, descriptor)
        os.set_blocking(descriptor, False)
        return read

    def contents(self):
        """Every name in the folder or below it, with its bytes if it's a plain file."""
        return {
            str(path.relative_to(self.path)):
                path.is_file() and not path.is_symlink() and path.read_bytes()
            for path in self.path.rglob("*")
        }


# Each kind of place is given a folder, and a name that it may use there.
def new_file(folder, name):
    path = folder.path / name
    return Place(name, lambda: path.exists() and path.read_bytes())


def old_file(folder, name, contents="yesterday"):
    (folder.path / name).write_text(contents)
    return new_file(folder, name)


def link(folder, name, target):
    (folder.path / name).symlink_to(target)
    return new_file(folder, name)


def named_pipe(folder, name):
    os.mkfifo(folder.path / name)
    return Place(name, folder.reader_of(os.open(folder.path / name, os.O_RDONLY | os.O_NONBLOCK)))


def open_file(folder, name):
    return folder.pass_on(os.open(folder.path / name, os.O_WRONLY | os.O_CREAT))


def open_pipe(folder, _name):
    reader, writer = os.pipe()
    return folder.pass_on(writer, folder.reader_of(reader))


def open_socket(folder, _name):
    reader, writer = socket.socketpair()
    return folder.pass_on(writer.detach(), folder.reader_of(reader.detach()))


def unread_pipe(folder, _name):
    reader, writer = os.pipe()
    os.close(reader)
    return folder.pass_on(writer, lambda: None)


def sample():
    """Returns the text, and each option's picture, from a run that saves two new files."""
    with Folder() as folder:
        run = folder.run("--svg svg --key key")
        run.check_returncode()
        saved = folder.contents()
        return run.stdout, {"--svg": saved["svg"], "--key": saved["key"]}
