#!/usr/bin/env python3
"""Replaces words throughout a megabyte of notes. Prints the times."""
import time
from pathlib import Path

from terminal import Program

ALL_TEXT, AS_MAC, ONLY_MAC = "", "\t\t\t", "\t\t\t\x0f"


def exercise(name, notes, view, find, words, for_mac, for_windows):
    """Replaces the words, checks the stable exports, and undoes it."""
    Path("notes").write_text(notes)
    program = Program("notes")
    program.press("", until="All text")
    program.press(f"{view}\x06\x1b[200~{find}\x1b[201~\r\x1b[200~{words}\x1b[201~", until="Find")

    started = time.monotonic()
    program.press("\r", until="Replaced")
    print(f"{name}: {(time.monotonic() - started) * 1000:.0f} ms")

    program.press("\x05\x1a\x13\x11")
    assert program.wait() == 0
    assert Path("exports/notes-mac-stable").read_text() == for_mac
    assert Path("exports/notes-windows-stable").read_text() == for_windows
    assert Path("notes").read_text() == notes


line = "- Heron 42 no longer crashes when you press {}+G in a window that is empty.\n"
notes = line.format("{mac|Cmd}{not mac|Ctrl}") * 10_000
mac, windows = line.format("Cmd") * 10_000, line.format("Ctrl") * 10_000
new_mac, new_windows = mac.replace("42", "43.1"), windows.replace("42", "43.1")
exercise("all text", notes, ALL_TEXT, "42", "43.1", new_mac, new_windows)
exercise("shared", notes, AS_MAC, "42", "43.1", new_mac, new_windows)
exercise("restricted", notes, ONLY_MAC, "42", "43.1", new_mac, windows)
exercise("all skipped", notes, AS_MAC, "Cmd+G", "F3", mac, windows)

notes = ("a" * 99 + "\n") * 10_000
exercise("a million matches", notes, ONLY_MAC, "a", "b", notes.replace("a", "b"), notes)

# Comparing this at each position would take minutes.
notes = "top\n" * 50 + "a" * 1_000_000
exercise("a long near miss", notes, AS_MAC, "a" * 3000 + "b", "c", notes, notes)
