#!/usr/bin/env python3
"""Stops the built program while it's busy or stuck. Prints how long it took to end."""
import os
import signal
import termios
import time
from pathlib import Path

from keys import (
    DELETE_ENTRIES, DISCARD, DOWN, ENTER, EXPORT_ALL, FIND_AND_REPLACE, HOME, MOVE_DOWN,
    NEXT_UNSEEN, PAGE_DOWN, QUIT, SAVE, bracketed,
)
from terminal import start

LINE = "- Fixed Heron 42 in {mac|the Dock{beta| badge}}{not mac|the taskbar}.\n"


def sending(number):
    def send_signal(program):
        program.process.send_signal(number)
        assert program.wait() == -number

    return send_signal


terminate = sending(signal.SIGTERM)


def close_terminal(program):
    os.close(program.keyboard)
    program.process.wait()


def with_drawn_edit(notes):
    """Starts the program, types `Mine. `, and waits until that's drawn."""
    program = start("n.md", notes=notes)
    program.press("Mine. " + NEXT_UNSEEN, until="reaches")
    return program


def rescued(notes, waiting_keys, stop, delay=1):
    """Stops the program soon after these keys. Returns the rescued notes."""
    program = with_drawn_edit(notes)
    program.press(waiting_keys)
    time.sleep(delay)

    started = time.monotonic()
    stop(program)
    elapsed = time.monotonic() - started
    print(f"{waiting_keys[:12]!r}, {stop.__name__}: {elapsed * 1000:.0f} ms")
    assert elapsed < 5
    assert Path("n.md").read_text() == notes
    rescue = Path("n.md.rescued-1")
    text = rescue.read_text()
    rescue.unlink()
    return text


for lines, size in (700, 3000), (14_000, 200):
    for stop in terminate, close_terminal:
        notes, paste = LINE * lines, ("some words " * size)[:size]
        text = rescued(notes, paste, stop)
        assert text.startswith("Mine. ") and text.endswith(notes)
        assert paste.startswith(text[len("Mine. "):-len(notes)])

# Whatever keys are waiting, the rescue has the notes as some number of those keys left them.
DOWN_HOME, PRESSES = DOWN + HOME, 400
notes, first, rest = LINE * 14_000, "Mine. " + LINE, LINE * 13_999
for key, after in [
    (ENTER, lambda count: "\n" * count + rest),
    (bracketed("a"), lambda count: "a" * count + rest),
    (MOVE_DOWN, lambda count: rest),
    (DELETE_ENTRIES, lambda count: rest[len(LINE) * count:]),
    (FIND_AND_REPLACE + "Dock" + ENTER + "Dock" + ENTER, lambda count: rest),
    (EXPORT_ALL, lambda count: rest),
]:
    for stop in terminate, close_terminal:
        text = rescued(notes, DOWN_HOME + key * PRESSES, stop, delay=0.2)
        assert any(text == first + after(count) for count in range(PRESSES + 1))

for number in signal.SIGHUP, signal.SIGINT:
    signal.signal(number, signal.SIG_DFL)  # If this script ignored it, so would the program.
    assert rescued(notes, DOWN_HOME + MOVE_DOWN * PRESSES, sending(number), 0.2) == first + rest

# A waiting key that would save or discard the notes doesn't get to do so after the stop.
for answer in SAVE, DISCARD:
    for stop in terminate, close_terminal:
        keys = DOWN_HOME + MOVE_DOWN * PRESSES + QUIT + answer
        assert rescued(notes, keys, stop, delay=0.2) == first + rest

# A terminal that takes no output can leave the program stuck as it draws a key, or as it puts the
# terminal back. The rescue mustn't wait for either.
for keys in "", PAGE_DOWN:
    program = with_drawn_edit(notes)
    terminal = os.open(program.terminal_name, os.O_RDWR | os.O_NOCTTY)
    termios.tcflow(terminal, termios.TCOOFF)
    program.press(keys)
    time.sleep(0.2)
    program.process.send_signal(signal.SIGTERM)

    rescue = Path("n.md.rescued-1")
    while not rescue.exists() or rescue.stat().st_size == 0:
        assert program.process.poll() is None, "it ended with no rescue"
        time.sleep(0.05)

    termios.tcflow(terminal, termios.TCOON)
    os.close(terminal)
    assert program.wait() == -signal.SIGTERM
    assert rescue.read_text() == first + rest
    rescue.unlink()
