#!/usr/bin/env python3
"""Edits, saves and exports a megabyte of notes, and some of awkward shapes. Prints the times."""
import time
from pathlib import Path

from keys import (
    AS_MAC_STABLE, AS_WINDOWS_STABLE, BACKSPACE, DISCARD, ENTER, EXPORT_ALL, HOME, NEXT_UNSEEN,
    QUIT, RESTRICT, RETAG, SAVE, SELECT_ALL, UNDO,
)
from terminal import start


def exercise(name, notes, for_windows, for_mac):
    program = start(name, notes=notes)

    keys = AS_WINDOWS_STABLE + RESTRICT + "x" * 20 + BACKSPACE * 20 + NEXT_UNSEEN
    started = time.monotonic()
    program.press(keys, until="reaches")
    print(f"{name}: {(time.monotonic() - started) / len(keys) * 1000:.0f} ms a key")

    # Replace all that Windows stable sees, for that audience only.
    program.press(SELECT_ALL + "gone" + EXPORT_ALL, until="variants")
    assert Path(f"exports/{name}-windows-stable").read_text() == "gone"
    assert Path(f"exports/{name}-windows-beta").read_text() == for_windows
    assert Path(f"exports/{name}-mac-stable").read_text() == for_mac

    # One undo takes back the word, and brings back all that it replaced.
    program.press(UNDO + SAVE + QUIT)
    assert program.wait() == 0
    assert Path(name).read_text() == notes


entry = "- Fixed a crash in {mac|the Dock{beta| badge}}{not mac|the taskbar}.\n"
count = 1_000_000 // len(entry)
exercise(
    "long",
    entry * count,
    "- Fixed a crash in the taskbar.\n" * count,
    "- Fixed a crash in the Dock.\n" * count,
)
exercise("one-line", "word " * 20_000, "word " * 20_000, "word " * 20_000)
exercise("deep", "{not mac|a" * 1000 + "}" * 1000, "a" * 1000, "")

# Ctrl-P finds the last of a megabyte of hidden text, which is all that Windows would gain.
program = start("hidden", notes="{mac|a{mac beta|" + "b" * 1_000_000 + "}{windows|c}}")
program.press(AS_MAC_STABLE + HOME + RETAG, until="Reaches")
program.press("a", until="Hidden text will also go to: windows")
program.press(ENTER + EXPORT_ALL + QUIT + DISCARD)
assert program.wait() == 0
assert Path("exports/hidden-windows-beta").read_text() == "ac"
