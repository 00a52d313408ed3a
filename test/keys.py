"""What a terminal sends for each key. The names are those of src/ui_tests/keyboard.tests."""
ENTER, BACKSPACE = "\r", "\x7f"
UP, DOWN, HOME, PAGE_DOWN = "\x1b[A", "\x1b[B", "\x1b[H", "\x1b[6~"
SHIFT_UP, SELECT_ALL = "\x1b[1;2A", "\x01"
AS_WINDOWS_STABLE, AS_MAC_STABLE, RESTRICT = "\t", "\t" * 3, "\x0f"
RETAG, NEXT_UNSEEN = "\x10", "\x0e"
MOVE_UP, MOVE_DOWN, DELETE_ENTRIES, TAG_ENTRIES = "\x1b[1;3A", "\x1b[1;3B", "\x0b", "\x0c"
CTRL_C, UNDO, FIND_AND_REPLACE, HELP = "\x03", "\x1a", "\x06", "\x07"
SAVE, EXPORT_ALL, QUIT, DISCARD, OVERWRITE = "\x13", "\x05", "\x11", "\x04", "\x17"


def bracketed(text):
    return f"\x1b[200~{text}\x1b[201~"
