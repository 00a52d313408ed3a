"""Runs the built program, $PROGRAM, on a pseudo-terminal, for the scripts beside this file."""
import fcntl
import os
import pty
import select
import struct
import subprocess
import termios
from pathlib import Path

PATIENCE = 60  # seconds


class Program:
    def __init__(self, *arguments):
        self.keyboard, terminal = pty.openpty()
        fcntl.ioctl(terminal, termios.TIOCSWINSZ, struct.pack("4H", 24, 80, 0, 0))
        command = [os.environ["PROGRAM"], *arguments]
        self.process = subprocess.Popen(command, stdin=terminal, stdout=terminal)
        self.terminal_name = os.ttyname(terminal)
        os.close(terminal)

    def read(self):
        assert select.select([self.keyboard], [], [], PATIENCE)[0], "the program drew nothing"
        try:
            return os.read(self.keyboard, 65536)
        except OSError:
            return b""  # On Linux, this is how a read says that the program has closed the terminal.

    def press(self, keys, until=""):
        """Types the keys, and waits for a word to be drawn. Only what changes is drawn again."""
        os.write(self.keyboard, keys.encode())
        drawn = b""
        while until.encode() not in drawn:
            more = self.read()
            assert more, f"it ended without drawing {until!r}: {drawn!r}"
            drawn += more

    def wait(self):
        while self.read():
            pass
        return self.process.wait()


def start(name, *options, notes=None):
    """Writes the notes, if there are any, opens them and waits for the first screen."""
    if notes is not None:
        Path(name).write_text(notes)
    program = Program(name, *options)
    program.press("", until="All text")
    return program
