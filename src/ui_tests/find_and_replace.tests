// Ctrl-F, and its box.
import ../audience { Audience }
import ../document { Span }
import ../editor { Editor }
import ../model
import ../samples { Part }
import ./keyboard {
  Press, as_mac_beta, as_mac_stable, as_windows_stable, back_tab, backspace, bracketed, ctrl_c,
  ctrl_h, delete, delete_entries, end, enter, escape, find_and_replace, keys_of, line_feed, paste,
  quit, redo, replacing, restrict, save, select_all, shift_right, tab, undo, up,
}
import ./writer { Start, Writer, edited, rest_of_row, text_rows, writer_for }

const heron =
  `# Heron 42{beta| Beta}⏎{mac|- Heron 42 needs macOS 13.⏎}{linux|- Heron 42 uses Wayland.⏎}`

test "in All text, Ctrl-F replaces every mention, as one step of undo" {
  var writer = Writer.new(heron)
  renumbered =
    `# Heron 43{beta| Beta}⏎{mac|- Heron 43 needs macOS 13.⏎}{linux|- Heron 43 uses Wayland.⏎}`
  expect writer.message_after(replacing("42", "43")) == "Replaced 3."
    and writer.notes() == renumbered
  expect writer.frame().cursor == (1 + `{linux|- Heron 43`.size, 3)
  expect writer.app.editor.selection() is none
  expect writer.notes_after(undo) == heron and writer.notes_after(redo) == renumbered
}

test "in an audience's view, Ctrl-F replaces what it reads, for all who share that" {
  var writer = Writer.new(heron, as_mac_stable)
  expect writer.message_after(replacing("42", "43")) == "Replaced 2."
  expect writer.exports()[Int(Audience.windows_stable)] == "# Heron 43⏎"
  expect writer.exports()[Int(Audience.linux_stable)] == "# Heron 43⏎- Heron 42 uses Wayland.⏎"
}

test "a match whose conditions differ is skipped, and selected" {
  var writer = Writer.new(heron, as_mac_beta)
  expect writer.message_after(replacing("42 ", "43 ")) == "Replaced 1, skipped 1."
  expect writer.exports()[Int(Audience.mac_beta)] == "# Heron 42 Beta⏎- Heron 43 needs macOS 13.⏎"
  expect writer.app.editor.selection() == Span { start: 8, end: 11 }
}

test "the first skipped match is selected where it is after the replacements" {
  var writer = Writer.new(`ab a{mac|b} ab a{beta|b}`)
  expect writer.message_after(replacing("ab", "long")) == "Replaced 2, skipped 2."
  expect writer.notes_after("X") == `long X long a{beta|b}`
  expect writer.message_after(replacing("ab", "long")) == "Replaced 0, skipped 1."
  expect writer.notes_after("Y") == `long X long Y`
}

const split_heron = `Heron {beta|Beta }42 is out. Get Heron 42 now.`

test "a match with a tick in it is skipped, and selected" {
  var writer = Writer.new(split_heron, as_windows_stable)
  expect writer.message_after(replacing("Heron 42", "Heron 43")) == "Replaced 1, skipped 1."
  expect writer.notes() == `Heron {beta|Beta }42 is out. Get Heron 43 now.`
  expect writer.app.editor.selection() == Span { start: 0, end: "Heron Beta 42".size }
}

test "a match that's skipped for its tick leaves nothing to undo" {
  passkeys = `{mac|- Passkeys unlock with Touch ID{beta|, and now with an Apple Watch too}.⏎}`
  var writer = Writer.new(passkeys, as_mac_stable)
  expect writer.message_after(replacing("Touch ID.", "Face ID.")) == "Replaced 0, skipped 1."
  expect writer.message_after(undo) == "There's nothing to undo." and writer.notes() == passkeys
}

test "a tick just before or after a match doesn't matter" {
  var writer = Writer.new(`{beta|New: }Heron 42{beta| Beta} is out.`, as_windows_stable)
  expect writer.message_after(replacing("Heron 42", "Heron 43")) == "Replaced 1."
  expect writer.notes() == `{beta|New: }Heron 43{beta| Beta} is out.`
}

test "under Ctrl-O, a match with a tick in it is replaced" {
  var writer = Writer.new(split_heron, as_windows_stable + restrict)
  var expected = writer.exports()
  expected[Int(Audience.windows_stable)] = "Heron 43 is out. Get Heron 43 now."
  expect writer.message_after(replacing("Heron 42", "Heron 43")) == "Replaced 2."
  expect writer.exports() == expected
}

test "a replacement that changes nothing makes no step of undo" {
  var writer = Writer.new(heron)
  expect writer.message_after(replacing("heron", "x")) == "Replaced 0."
  expect writer.message_after(replacing("linux", "x")) == "Replaced 0."
  expect writer.message_after(replacing("42", "42")) == "Replaced 3."
  expect not writer.app.editor.is_modified
    and writer.message_after(undo) == "There's nothing to undo."
}

test "Ctrl-F's matches never overlap, and its new text isn't searched" {
  var writer = Writer.new("aaaaa")
  expect writer.message_after(replacing("aa", "a")) == "Replaced 2." and writer.notes() == "aaa"
  expect edited("a a", replacing("a", "aa")) == "aa aa"
}

test "the new text isn't markup, and may be empty" {
  notes = `Press {mac|Cmd}{not mac|Ctrl}+G.`
  expect edited(notes, replacing("Cmd", `{Command}`)) == `Press {mac|\{Command\}}{not mac|Ctrl}+G.`
  expect edited(notes, replacing("Cmd", "")) == `Press {not mac|Ctrl}+G.`
}

test "a replacement is undone apart from the typing around it" {
  keys = "x" + replacing("x", "y") + "z"
  expect [0, 1, 2, 3].map(count => edited("", keys + undo.repeat(count))) == ["yz", "y", "x", ""]
  expect edited("", "x" + replacing(each("x", "q"), "x") + "z" + undo) == "x"
}

test "Ctrl-F searches beyond the selection, which stays only if there's no match" {
  expect edited("aba", shift_right + replacing("a", "c") + "!") == "cbc!"
  expect edited("aba", shift_right + replacing("q", "c") + "!") == "!ba"
  expect edited("aba", shift_right + find_and_replace + "a" + enter + "c" + ctrl_c + "!") == "!ba"
}

test "under Ctrl-O, Ctrl-F changes one export, and can be undone" {
  var writer = Writer.new(heron, as_mac_stable + restrict)
  var expected = writer.exports()
  expected[Int(Audience.mac_stable)] = "# Heron 43⏎- Heron 43 needs macOS 13.⏎"
  expect writer.message_after(replacing("42", "43")) == "Replaced 2."
    and writer.exports() == expected
  expect writer.notes_after(undo) == heron
}

test "the text scrolls to the last replacement, and stays there at the next key" {
  var writer = Writer.new("line⏎".repeat(50) + "old", replacing("old", "new"))
  shown = text_rows(writer.frame())
  expect shown.last() == "new"
  _ = writer.press(up)
  expect text_rows(writer.frame()) == shown
}

fn reading(editor: Editor) -> Text { model.reading(editor.cells, editor.viewer) }

test "after any keys, Ctrl-F reads as a plain editor's would, and is one step of undo or none" (
  parts: List<Part>,
  view: Start,
  is_restricted: Bool,
  presses: List<Press>,
) {
  (find, new_text) = each(("o", "oo"), ("cd", ""), ("語", "e"), ("go", "go"))
  var writer = writer_for(parts, view, is_restricted)
  _ = writer.press(keys_of(presses, at_most: 15))
  _ = writer.press(bracketed("!"))
  untyped = copy writer.app.editor
  _ = writer.press("go")
  before = copy writer.app.editor
  message = writer.message_after(replacing(find, new_text))
  after = copy writer.app.editor
  if not message.contains("skipped") {
    expect message == "Replaced {reading(before).count(find)}."
    expect reading(after) == reading(before).replace(find, new_text)
  }

  _ = writer.press("on" + undo)
  expect writer.app.editor.cells == after.cells
  _ = writer.press(undo)
  if after.cells == before.cells {
    expect writer.app.editor.cells == untyped.cells
  } else {
    expect writer.app.editor.cells == before.cells
    _ = writer.press(redo)
    expect writer.app.editor.cells == after.cells
  }
}

// The box

// Types the keys, and returns what the box shows in its two fields.
fn Writer.fields_after(edit self, typed: Str) -> (Text?, Text?) {
  screen = @press(typed)
  (rest_of_row(screen, "│ Find "), rest_of_row(screen, "│ Replace with "))
}

test "Ctrl-F's box waits for something to find, and Escape changes nothing" {
  var writer = Writer.new("42")
  expect writer.fields_after(find_and_replace + enter) == ("", "")
  expect writer.fields_after(bracketed("4\n2")) == ("42", "")
  expect writer.fields_after(enter + "43") == ("42", "43")
  expect writer.fields_after(escape) == (none, none) and writer.notes() == "42"
  expect writer.fields_after(find_and_replace) == ("", "")
}

test "Tab changes fields, and Enter does nothing in either while Find is empty" {
  other_field = each(tab, back_tab)
  var writer = Writer.new("a", find_and_replace)
  expect writer.fields_after(other_field + "b" + enter + "c") == ("", "bc")
  expect writer.fields_after(other_field + "a") == ("a", "bc")
  expect writer.notes_after(other_field + enter) == "bc" and writer.app.editor.viewer is none
}

test "Backspace takes a whole character from a field, and never reaches the notes" {
  var writer = Writer.new("a", end + find_and_replace)
  expect writer.fields_after("ae\u{301}👩\u{200d}💻" + backspace + ctrl_h) == ("a", "")
  expect writer.fields_after(backspace.repeat(3)) == ("", "") and writer.notes() == "a"
}

test "Ctrl-V pastes the copied words into a field, without line breaks or conditions" {
  var writer = Writer.new("\{mac|4}\r⏎2", select_all + ctrl_c + find_and_replace)
  expect writer.fields_after(paste + tab + paste + bracketed("\r\n!\r")) == ("42", "42!")
}

test "in Ctrl-F's box, CR, LF and CR LF are each one Enter" {
  sent = each(enter, line_feed, enter + line_feed)
  expect edited("a", "{find_and_replace}a{sent}b{sent}!") == "b!"
}

test "other keys do nothing while Ctrl-F's box is open" {
  var writer = Writer.new("", "one" + find_and_replace + "o")
  open = writer.screen()
  expect writer.press(each(undo, delete, delete_entries, find_and_replace, save, quit)) == open
  expect writer.notes() == "one" and writer.app.request is none
}

test "the cursor is at the end of its field, which shows the end of a long text" {
  var writer = Writer.new("", find_and_replace)
  (column, row) = writer.frame().cursor else panic("the cursor is shown")
  _ = writer.press("語 " + tab + "b")
  expect writer.frame().cursor == (column + 1, row + 1)
  _ = writer.press(tab)
  expect writer.frame().cursor == (column + 3, row)
  (find, _) = writer.fields_after(bracketed("x".repeat(200) + "end"))
  expect find == "x".repeat(44) + "end" and writer.frame().cursor == (column + 47, row)
}
