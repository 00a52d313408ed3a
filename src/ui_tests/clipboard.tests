// Cutting, copying and pasting.
import ../audience { Audience }
import ../document { export }
import ../samples { Part }
import ./keyboard {
  Press, as_mac_stable, as_windows_stable, backspace, ctrl_c, cut, end, keys_of, paste, restrict,
  retag, select_all, shift_left, shift_right, undo,
}
import ./writer { Start, Writer, edited, writer_for }

test "a cut takes only what's shown, and a paste keeps its conditions" {
  expect edited(`{windows|a}{mac|b}c`, as_windows_stable + select_all + cut + end + paste)
    == `{mac|b}{windows|a}c`
  expect edited(`{mac|ab}`, select_all + ctrl_c + as_mac_stable + end + paste) == `{mac|abab}`
}

test "text that's cut or deleted beside a passage doesn't come back inside it" {
  notes = `{mac|Cmd}{not mac|Ctrl}+G`
  select_last_two = as_windows_stable + end + shift_left.repeat(2)
  expect edited(notes, select_last_two + cut + paste) == notes
  expect edited(notes, select_last_two + backspace + "+H") == `{mac|Cmd}{not mac|Ctrl}+H`
}

test "a restricted paste goes to one audience" {
  expect edited("a", select_all + ctrl_c + as_windows_stable + restrict + paste)
    == `a{windows stable|a}`
}

test "Ctrl-C with no selection neither quits nor empties the clipboard" {
  var writer = Writer.new("a")
  expect writer.press(select_all + ctrl_c + end + ctrl_c).contains("Ctrl-Q quits")
  expect writer.notes_after(paste) == "aa" and not writer.session.has_quit()
}

test "Ctrl-V with nothing copied, and Ctrl-P outside a passage, say so and make no step of undo" {
  var writer = Writer.new("a")
  expect writer.message_after(paste) == "Nothing has been cut or copied yet."
  expect writer.message_after(retag) == "The cursor isn't in a passage. Ctrl-T makes one."
  expect writer.message_after(undo) == "There's nothing to undo."
}

test "a paste says so if some of it goes to fewer audiences than typing would" {
  var writer = Writer.new(`{mac|a}b`)
  expect writer.message_after(select_all + ctrl_c) == "Copied."
  expect writer.message_after(end + paste)
    == "The pasted text kept its conditions, so fewer audiences get some of it."
  expect writer.notes() == `{mac|a}b{mac|a}b`
}

test "cutting and pasting straight back takes nothing from any audience, and gives it nothing" (
  parts: List<Part>,
  view: Start,
  is_restricted: Bool,
  presses: List<Press>,
) {
  var writer = writer_for(parts, view, is_restricted)
  _ = writer.press(keys_of(presses, at_most: 20))
  _ = writer.press(each(shift_left, shift_right).repeat(3))
  before = copy writer.app.editor
  if before.selected_cells().is_empty() { return }

  _ = writer.press(cut + paste)
  for audience in Audience.all {
    (was, now) = (export(before.cells, audience), export(writer.app.editor.cells, audience))

    // Text that was hidden in the selection now comes after it, so the order may have changed.
    expect now.char_list().sorted() == was.char_list().sorted()
    if before.lens() is not :shared(_) or before.viewer == audience { expect now == was }
  }
}
