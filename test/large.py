#!/usr/bin/env python3
"""Edits, saves and exports a megabyte of notes, and some of awkward shapes. Prints the times."""
import time
from pathlib import Path

from terminal import Program


def exercise(name, notes, for_windows, for_mac):
    Path(name).write_text(notes)
    program = Program(name)
    program.press("", until="All text")

    started = time.monotonic()
    program.press("\t\x0f" + "x" * 20 + "\x7f" * 20 + "\x0e", until="reaches")
    print(f"{name}: {(time.monotonic() - started) / 43 * 1000:.0f} ms a key")

    # Replace all that Windows stable sees, for that audience only.
    program.press("\x01gone\x05", until="variants")
    assert Path(f"exports/{name}-windows-stable").read_text() == "gone"
    assert Path(f"exports/{name}-windows-beta").read_text() == for_windows
    assert Path(f"exports/{name}-mac-stable").read_text() == for_mac

    # One undo takes back the word, and brings back all that it replaced.
    program.press("\x1a\x13\x11")
    assert program.wait() == 0
    assert Path(name).read_text() == notes


entry = "- Fixed a crash in {mac|the Dock{beta| badge}}{not mac|the taskbar}.\n"
count = 1_000_000 // len(entry)
exercise(
    "long",
    entry * count,
    "- Fixed a crash in the taskbar.\n" * count,
    "- Fixed a crash in the Dock.\n" * count,
)
exercise("one-line", "word " * 20_000, "word " * 20_000, "word " * 20_000)
exercise("deep", "{not mac|a" * 1000 + "}" * 1000, "a" * 1000, "")

# Ctrl-P finds the last of a megabyte of hidden text, which is all that Windows would gain.
Path("hidden").write_text("{mac|a{mac beta|" + "b" * 1_000_000 + "}{windows|c}}")
program = Program("hidden")
program.press("", until="All text")
program.press("\t\t\t\x1b[H\x10", until="Reaches")
program.press("a", until="Hidden text will also go to: windows")
program.press("\r\x05\x11\x04")
assert program.wait() == 0
assert Path("exports/hidden-windows-beta").read_text() == "ac"
