// The rules that every key has to keep, tried on generated notes and keys.
import ../audience { Audience }
import ../document { export }
import ../markup
import ../model { is_subsequence }
import ../samples { Part }
import ./keyboard { Press, keys_of, redo, restrict, undo }
import ./writer { Start, writer_for }

// These are the only keys that may change or move text while it's hidden. Ctrl-K may only retag
// line breaks.
fn Press.may_change_hidden(self) -> Bool {
  self is :retag_inverted | :retag_everyone | :undo | :redo | :move_up | :move_down | :tag_entries
}

test "no key harms hidden text, or escapes a restriction" (
  parts: List<Part>,
  view: Start,
  is_restricted: Bool,
  presses: List<Press>,
) {
  var writer = writer_for(parts, view, is_restricted)
  for press in presses.first_items(40) {
    before = copy writer.app.editor
    was_restricted = writer.screen().contains("ONLY THIS VIEW")
    _ = writer.press(press.typed)
    after = writer.app.editor.cells
    expect markup.parse(markup.format(after)) == after.value

    viewer = before.viewer else continue
    hidden = before.cells.filter(cell => {
      not cell.nesting.reaches(viewer) and not (press is :delete_entries and cell.char == '\n')
    })

    expect press.may_change_hidden() or is_subsequence(hidden, after)
    for other in Audience.all {
      if was_restricted and other != viewer {
        expect export(after, other) == export(before.cells, other)
      }
    }
  }
}

test "after any keys, a typed word goes to the lit audiences, and undo restores the notes" (
  parts: List<Part>,
  view: Start,
  is_restricted: Bool,
  presses: List<Press>,
) {
  var writer = writer_for(parts, view, is_restricted)
  original = writer.notes()
  screen = writer.press(keys_of(presses, at_most: 40))
  strip_row = screen.lines().first_where(line => line.contains("Typing for")) else panic("no strip")
  lit = strip_row.char_list().filter(char => char is '●' | '○').map(lamp => lamp == '●')
  _ = writer.press("Zebra")
  expect Audience.all.map(audience => export(writer.app.editor.cells, audience).contains("Zebra"))
    == lit

  final = writer.notes()
  for (key, last_word, expected) in [
    (undo, "nothing to undo", original),
    (redo, "nothing to redo", final),
  ] {
    loop {
      answer = writer.press(key)
      if answer.contains(last_word) { break }
      if answer.contains("lifts the restriction") { _ = writer.press(restrict) }
    }

    expect writer.notes() == expected and writer.app.editor.is_modified == (expected != original)
  }
}
