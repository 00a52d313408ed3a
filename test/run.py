#!/usr/bin/env python3
"""Types into the built program."""
import os
import signal
import tempfile
from pathlib import Path

from terminal import Program

os.umask(0o022)  # the usual one, which lets everyone read a new file
Path("notes.md").write_text("New {mac|Dock}{not mac|taskbar} icon\n")
program = Program("notes.md", "--out", "public")
program.press("", until="All text")
program.press("\t", until="Windows stable")
program.press("\x0fHello! \x13", until="Saved.")
assert Path("notes.md").read_text().startswith("{windows stable|Hello! }New {mac|Dock}")

program.press("\x05", until="variants")
assert Path("public/notes-windows-stable.md").read_text() == "Hello! New taskbar icon\n"
assert Path("public/notes-mac-beta.md").read_text() == "New Dock icon\n"

# A change that another program made is only replaced if the writer says so.
Path("notes.md").write_text("someone else's")
program.press("\x13", until="elsewhere")
assert Path("notes.md").read_text() == "someone else's"

# She may save in the middle of a sentence, and type on before she notices the question.
program.press("and so on\x03\x0e", until="reaches")
assert Path("notes.md").read_text() == "someone else's"
program.press("\x13", until="elsewhere")
program.press("\x17\x11")
assert program.wait() == 0
assert Path("notes.md").read_text().startswith("{windows stable|Hello! }")

# The notes can be outside the working folder, and closing the terminal doesn't lose changes.
with tempfile.TemporaryDirectory() as folder:
    notes = Path(folder, "far.md")
    program = Program(str(notes))
    program.press("", until="All text")
    program.press("kept\x13", until="Saved.")
    program.press(" unsaved\x0e", until="reaches")
    program.process.send_signal(signal.SIGHUP)
    assert program.wait() == -signal.SIGHUP
    assert notes.read_text() == "kept"
    assert Path("far.md.rescued-1").read_text() == "kept unsaved"

    # The notes were in a private folder, and the working folder may be one that others can read.
    assert Path("far.md.rescued-1").stat().st_mode & 0o077 == 0
