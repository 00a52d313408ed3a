#!/usr/bin/env python3
"""Moves, deletes and tags the entries of a megabyte of notes. Prints the slowest command's time."""
import time
from pathlib import Path

from terminal import Program

UP, DOWN, DELETE, TAG_MAC = "\x1b[1;3A", "\x1b[1;3B", "\x0b", "\x0cm\r"
ALL, ALL_BUT_LAST_LINE, LAST_LINE = "\x01", "\x01\x1b[1;2A", "\x01\x1b[A"
RESTRICT = "\x0f"


def run(notes, preparation, command, for_mac, for_windows):
    """Gives the command as Mac stable, checks the exports, and undoes it. Returns its time."""
    Path("entries").write_text(notes)
    program = Program("entries")
    program.press("", until="All text")
    program.press("\t\t\t" + preparation + "\x13", until="Saved.")

    # The help opens once the command is done.
    started = time.monotonic()
    program.press(command + "\x07", until="Keys")
    elapsed = time.monotonic() - started

    program.press("\x03\x05\x1a\x13\x11")
    assert program.wait() == 0
    assert Path("exports/entries-mac-stable").read_text() == for_mac
    assert Path("exports/entries-windows-stable").read_text() == for_windows
    assert Path("entries").read_text() == notes
    return elapsed


def exercise(name, entry, mac_line, windows_line):
    """Windows has hidden text in each entry."""
    count = 1_000_000 // len(entry)
    mac, windows, last = mac_line * count, windows_line * count, "last\n"
    cases = [
        (ALL_BUT_LAST_LINE, DOWN, last + mac, last + windows),
        (ALL_BUT_LAST_LINE, TAG_MAC, mac + last, last),
        (ALL, DELETE, "", windows),
        (RESTRICT + ALL_BUT_LAST_LINE, DOWN, last + mac, windows + last),
        (RESTRICT + LAST_LINE, UP, mac_line * (count - 1) + last + mac_line, windows + last),
        (RESTRICT + ALL, DELETE, "", windows + last),
    ]
    slowest = max(run(entry * count + last, *case) for case in cases)
    print(f"{name}: {slowest * 1000:.0f} ms for the slowest command")


exercise("bullets", "- Press {mac|Cmd}{not mac|Ctrl}+G.\n", "- Press Cmd+G.\n", "- Press Ctrl+G.\n")
exercise("shared line breaks", "- A{windows|!}{linux|\n- B}\n", "- A\n", "- A!\n")
