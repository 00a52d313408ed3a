#!/usr/bin/env python3
"""Replaces words throughout a megabyte of notes. Prints the times."""
import time
from pathlib import Path

from keys import (
    AS_MAC_STABLE, ENTER, EXPORT_ALL, FIND_AND_REPLACE, QUIT, RESTRICT, SAVE, UNDO, bracketed,
)
from terminal import start

ALL_TEXT, ONLY_MAC = "", AS_MAC_STABLE + RESTRICT


def exercise(name, notes, view, find, new_text, for_mac, for_windows):
    """Replaces the words, checks the stable exports, and undoes it."""
    program = start("notes", notes=notes)
    fields = bracketed(find) + ENTER + bracketed(new_text)
    program.press(view + FIND_AND_REPLACE + fields, until="Find")

    started = time.monotonic()
    program.press(ENTER, until="Replaced")
    print(f"{name}: {(time.monotonic() - started) * 1000:.0f} ms")

    program.press(EXPORT_ALL + UNDO + SAVE + QUIT)
    assert program.wait() == 0
    assert Path("exports/notes-mac-stable").read_text() == for_mac
    assert Path("exports/notes-windows-stable").read_text() == for_windows
    assert Path("notes").read_text() == notes


line = "- Heron 42 no longer crashes when you press {}+G in a window that is empty.\n"
notes = line.format("{mac|Cmd}{not mac|Ctrl}") * 10_000
mac, windows = line.format("Cmd") * 10_000, line.format("Ctrl") * 10_000
new_mac, new_windows = mac.replace("42", "43.1"), windows.replace("42", "43.1")
exercise("all text", notes, ALL_TEXT, "42", "43.1", new_mac, new_windows)
exercise("shared", notes, AS_MAC_STABLE, "42", "43.1", new_mac, new_windows)
exercise("restricted", notes, ONLY_MAC, "42", "43.1", new_mac, windows)
exercise("all skipped", notes, AS_MAC_STABLE, "Cmd+G", "F3", mac, windows)

notes = ("a" * 99 + "\n") * 10_000
exercise("a million matches", notes, ONLY_MAC, "a", "b", notes.replace("a", "b"), notes)

# Comparing this at each position would take minutes.
notes = "top\n" * 50 + "a" * 1_000_000
exercise("a long near miss", notes, AS_MAC_STABLE, "a" * 3000 + "b", "c", notes, notes)
