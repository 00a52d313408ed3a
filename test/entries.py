#!/usr/bin/env python3
"""Moves, deletes and tags the entries of a megabyte of notes. Prints the slowest command's time."""
import time
from pathlib import Path

from keys import (
    AS_MAC_STABLE, CTRL_C, DELETE_ENTRIES, ENTER, EXPORT_ALL, HELP, MOVE_DOWN, MOVE_UP, QUIT,
    RESTRICT, SAVE, SELECT_ALL, SHIFT_UP, TAG_ENTRIES, UNDO, UP,
)
from terminal import start

TAG_MAC = TAG_ENTRIES + "m" + ENTER
ALL_BUT_LAST_LINE, LAST_LINE = SELECT_ALL + SHIFT_UP, SELECT_ALL + UP


def run(notes, preparation, command, for_mac, for_windows):
    """Gives the command as Mac stable, checks the exports, and undoes it. Returns its time."""
    program = start("entries", notes=notes)
    program.press(AS_MAC_STABLE + preparation + SAVE, until="Saved.")

    # The help opens once the command is done.
    started = time.monotonic()
    program.press(command + HELP, until="Keys")
    elapsed = time.monotonic() - started

    program.press(CTRL_C + EXPORT_ALL + UNDO + SAVE + QUIT)
    assert program.wait() == 0
    assert Path("exports/entries-mac-stable").read_text() == for_mac
    assert Path("exports/entries-windows-stable").read_text() == for_windows
    assert Path("entries").read_text() == notes
    return elapsed


def exercise(name, entry, mac_line, windows_line):
    """Windows has hidden text in each entry."""
    count = 1_000_000 // len(entry)
    mac, windows, last = mac_line * count, windows_line * count, "last\n"
    last_but_one = mac_line * (count - 1) + last + mac_line
    cases = [
        (ALL_BUT_LAST_LINE, MOVE_DOWN, last + mac, last + windows),
        (ALL_BUT_LAST_LINE, TAG_MAC, mac + last, last),
        (SELECT_ALL, DELETE_ENTRIES, "", windows),
        (RESTRICT + ALL_BUT_LAST_LINE, MOVE_DOWN, last + mac, windows + last),
        (RESTRICT + LAST_LINE, MOVE_UP, last_but_one, windows + last),
        (RESTRICT + SELECT_ALL, DELETE_ENTRIES, "", windows + last),
    ]
    slowest = max(run(entry * count + last, *case) for case in cases)
    print(f"{name}: {slowest * 1000:.0f} ms for the slowest command")


exercise("bullets", "- Press {mac|Cmd}{not mac|Ctrl}+G.\n", "- Press Cmd+G.\n", "- Press Ctrl+G.\n")
exercise("shared line breaks", "- A{windows|!}{linux|\n- B}\n", "- A\n", "- A!\n")
