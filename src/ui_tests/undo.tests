// Undo and redo.
import ../samples { Part, Word }
import ./keyboard {
  Press, as_windows_stable, backspace, bracketed, ctrl_c, cut, delete, end, enter, keys_of, left,
  paste, redo, restrict, retag, right, select_all, shift_left, shift_right, tab, tag, undo,
}
import ./writer { Start, Writer, edited, writer_for }

test "typing is undone a word at a time, and can be redone" {
  expect edited("", "one two" + undo) == "one"
  expect edited("", "one two" + undo.repeat(3) + redo) == "one"
  expect edited("", "one two" + undo + "!" + redo) == "one!"
}

test "only letters that are typed one after another are undone together" {
  expect edited("", "abc" + left + "X" + undo) == "abc"
}

test "an undo or a redo ends the word" {
  expect edited("", "ab cd" + undo + "X" + undo) == "ab"
  expect edited("", "ab" + undo + redo + "X" + undo) == "ab"
}

test "undoing a word leaves the edit before it, even if that changed just one character" {
  expect edited("a", select_all + tag + "m" + enter + "bc" + undo) == `{mac|a}`
  expect edited(`{mac|a}`, right + retag + "6" + enter + "bc" + undo) == `{mac, linux beta|a}`

  // A word that replaces the selection is still one edit.
  expect edited("a", select_all + "bc" + undo) == "a"
  expect edited("a", select_all + "abc" + undo) == "a"
}

test "a word is undone with the selection that it replaced, even if some of that was kept" {
  expect edited(`a{mac|hidden}b`, as_windows_stable + select_all + "new" + undo) == `a{mac|hidden}b`
  expect edited("old", as_windows_stable + restrict + select_all + "new" + undo) == "old"
}

test "a paste of one character is undone by itself" {
  (notes, keys) = each(("", "go" + bracketed("→")), ("→", select_all + cut + "go" + paste))
  expect [1, 2, 3].map(count => edited(notes, keys + "next" + undo.repeat(count)))
    == ["go→", "go", ""]
}

test "a paste that changes nothing still ends the word before it" {
  pasting = each(bracketed(""), shift_left + bracketed("o"), shift_left + ctrl_c + paste)
  expect edited("", "go" + pasting + "next" + undo) == "go"
}

test "Ctrl-V with nothing copied is refused, so the word goes on" {
  expect edited("", "go" + paste + "next" + undo) == ""
}

test "undo goes back to the view in which the edit was made" {
  var writer = Writer.new(`{windows|a}`)
  screen = writer.press(as_windows_stable + delete + tab.repeat(2) + undo)
  expect screen.contains("‹ Windows stable ›") and writer.notes() == `{windows|a}`
}

test "after a deletion is redone, typing goes to the audience in view" {
  keys = select_all + backspace + undo + redo + "new"
  expect edited(`{mac|hidden}old`, as_windows_stable + keys) == `new{mac|hidden}`
  expect edited(`{mac|hidden}old`, as_windows_stable + restrict + keys)
    == `{windows stable|new}{mac|hidden}{not windows stable|old}`
}

test "while edits are restricted, only that audience's can be undone" {
  var writer = Writer.new("")
  expect writer.press(as_windows_stable + "shared" + restrict + "mine" + undo + undo)
    .contains("lifts the restriction")
  expect writer.notes() == "shared"
  expect writer.notes_after(restrict + undo) == ""
}

test "one undo takes back a word, with the space before it or the selection that it replaced" (
  parts: List<Part>,
  view: Start,
  is_restricted: Bool,
  presses: List<Press>,
) {
  var writer = writer_for(parts, view, is_restricted)
  _ = writer.press(keys_of(presses, at_most: 20))
  _ = writer.press(each("", shift_left, shift_right).repeat(3))
  before = writer.notes()
  _ = writer.press(if writer.app.editor.selection() is none { " Zebra" } else { "Zebra" })
  after = writer.notes()
  expect writer.notes_after(undo) == before
  expect writer.notes_after(redo) == after
}

test "a paste is undone and redone by itself, whatever comes before it and after it" (
  parts: List<Part>,
  view: Start,
  is_restricted: Bool,
  presses: List<Press>,
  pasted: Word,
) {
  var writer = writer_for(parts, view, is_restricted)
  _ = writer.press(keys_of(presses, at_most: 10))
  _ = writer.press(bracketed(pasted.text) + shift_left + ctrl_c)

  // One step may select only a passage's edge, and Ctrl-V is refused until some text is copied.
  while writer.app.clipboard.is_empty() { _ = writer.press(shift_left + ctrl_c) }

  _ = writer.press(end + "go")
  var versions: List<Text> = [writer.notes()]
  for keys in [each("", shift_left) + each(bracketed(pasted.text), paste), "next"] {
    _ = writer.press(keys)
    versions.push_unique(writer.notes())
  }

  for i in reverse 0..versions.size - 1 { expect writer.notes_after(undo) == versions[i] }

  for notes in versions[1..] { expect writer.notes_after(redo) == notes }
}
