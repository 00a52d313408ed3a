#!/usr/bin/env python3
"""Stops the built program while it's far behind the keys. Prints how long it took to end."""
import os
import signal
import time
from pathlib import Path

from terminal import Program

LINE = "- Fixed Heron 42 in {mac|the Dock{beta| badge}}{not mac|the taskbar}.\n"


def terminate(program):
    program.process.send_signal(signal.SIGTERM)
    program.wait()


def close_terminal(program):
    os.close(program.keyboard)
    program.process.wait()


def rescued(notes, waiting_keys, stop):
    """Types `Mine. `, and stops the program a second after the other keys. Returns the rescue."""
    Path("n.md").write_text(notes)
    program = Program("n.md")
    program.press("", until="All text")
    program.press("Mine. \x0e", until="reaches")
    program.press(waiting_keys)
    time.sleep(1)

    started = time.monotonic()
    stop(program)
    elapsed = time.monotonic() - started
    print(f"{waiting_keys[:12]!r}, {stop.__name__}: {elapsed * 1000:.0f} ms")
    assert elapsed < 5
    assert Path("n.md").read_text() == notes
    rescue = Path("n.md.rescued-1")
    text = rescue.read_text()
    rescue.unlink()
    return text


for lines, size in (700, 3000), (14_000, 200):
    for stop in terminate, close_terminal:
        notes, paste = LINE * lines, ("some words " * size)[:size]
        text = rescued(notes, paste, stop)
        assert text.startswith("Mine. ") and text.endswith(notes)
        assert paste.startswith(text[len("Mine. "):-len(notes)])
