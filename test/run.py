#!/usr/bin/env python3
"""Types into the built program."""
from pathlib import Path

from terminal import Program

Path("notes.md").write_text("New {mac|Dock}{not mac|taskbar} icon\n")
program = Program("notes.md")
program.press("", until="All text")
program.press("\t", until="Windows stable")
program.press("\x11")
assert program.wait() == 0
