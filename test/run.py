#!/usr/bin/env python3
"""Types into the built program."""
import os
import signal
import tempfile
from pathlib import Path

from keys import AS_WINDOWS_STABLE, CTRL_C, EXPORT_ALL, NEXT_UNSEEN, OVERWRITE, QUIT, RESTRICT, SAVE
from terminal import start

os.umask(0o022)  # the usual one, which lets everyone read a new file
program = start("notes.md", "--out", "public", notes="New {mac|Dock}{not mac|taskbar} icon\n")
program.press(AS_WINDOWS_STABLE, until="Windows stable")
program.press(RESTRICT + "Hello! " + SAVE, until="Saved.")
assert Path("notes.md").read_text().startswith("{windows stable|Hello! }New {mac|Dock}")

program.press(EXPORT_ALL, until="variants")
assert Path("public/notes-windows-stable.md").read_text() == "Hello! New taskbar icon\n"
assert Path("public/notes-mac-beta.md").read_text() == "New Dock icon\n"

# A change that another program made is only replaced if the writer says so.
Path("notes.md").write_text("someone else's")
program.press(SAVE, until="elsewhere")
assert Path("notes.md").read_text() == "someone else's"

# She may save in the middle of a sentence, and type on before she notices the question.
program.press("and so on" + CTRL_C + NEXT_UNSEEN, until="reaches")
assert Path("notes.md").read_text() == "someone else's"
program.press(SAVE, until="elsewhere")
program.press(OVERWRITE + QUIT)
assert program.wait() == 0
assert Path("notes.md").read_text().startswith("{windows stable|Hello! }")

# The notes can be outside the working folder, and closing the terminal doesn't lose changes.
with tempfile.TemporaryDirectory() as folder:
    notes = Path(folder, "far.md")
    program = start(str(notes))
    program.press("kept" + SAVE, until="Saved.")
    program.press(" unsaved" + NEXT_UNSEEN, until="reaches")
    program.process.send_signal(signal.SIGHUP)
    assert program.wait() == -signal.SIGHUP
    assert notes.read_text() == "kept"
    assert Path("far.md.rescued-1").read_text() == "kept unsaved"

    # The notes were in a private folder, and the working folder may be one that others can read.
    assert Path("far.md.rescued-1").stat().st_mode & 0o077 == 0
