// Typing and deleting.
import ../samples { Part }
import ./keyboard {
  Press, as_windows_stable, backspace, bracketed, ctrl_c, delete, discard, down, end, enter,
  find_and_replace, help, home, in_or_out, keys_of, line_feed, restrict, right, select_all, tab,
  tag,
}
import ./writer { Start, Writer, edited, writer_for }

test "typing continues the passage before it, or at the start of a line, the one after" {
  expect edited(`a{windows|b}c`, as_windows_stable + right + "1" + right + "2") == `a1{windows|b2}c`
  expect edited(`{windows|a⏎}b`, as_windows_stable + "1" + down + home + "2") == `{windows|1a⏎}2b`
}

test "Backspace and Delete step over a tick, and say so" {
  var writer = Writer.new(`ab{mac|hidden}cd`)
  expect writer.press(as_windows_stable + end + backspace.repeat(3)).contains("was kept")
  expect writer.notes() == `a{mac|hidden}`
  expect edited(`{mac|hidden}ab`, as_windows_stable + delete) == `{mac|hidden}b`
  expect edited(`{mac|hidden}`, as_windows_stable + delete + right + backspace) == `{mac|hidden}`
}

test "typing over a selection keeps what's hidden in it" {
  expect edited(`a{mac|hidden}{windows|b}`, as_windows_stable + select_all + "new")
    == `new{mac|hidden}`
  expect edited(`{windows|a{beta|hidden}b}`, as_windows_stable + select_all + "new")
    == `{windows|new{beta|hidden}}`
}

test "a correction stays in a passage that Backspace emptied" {
  expect edited(`a{windows|b}`, as_windows_stable + end + backspace + "c") == `a{windows|c}`
}

test "a caret in text that becomes hidden doesn't split it" {
  expect edited(`{mac|abc}d`, right.repeat(2) + as_windows_stable + "x") == `{mac|abc}xd`
}

test "Backspace deletes a whole character" {
  expect edited("ae\u{301}👩\u{200d}💻", end + backspace.repeat(2)) == "a"
}

test "Ctrl-R goes out of a passage and into its neighbor, but never into a hidden one" {
  notes = `{windows|a}{stable|b}{mac|c}`
  expect edited(notes, as_windows_stable + right + in_or_out + "x")
    == `{windows|a}x{stable|b}{mac|c}`
  expect edited(notes, as_windows_stable + right + in_or_out.repeat(2) + "x")
    == `{windows|a}{stable|xb}{mac|c}`
  expect edited(notes, as_windows_stable + right.repeat(2) + in_or_out.repeat(2) + "x")
    == `{windows|a}{stable|bx}{mac|c}`
}

test "a restricted edit forks shared text, and typing is shared again afterward" {
  expect edited("ab", as_windows_stable + restrict + end + backspace + "x" + restrict + "y")
    == `a{windows stable|x}y{not windows stable|b}`
}

test "the restriction needs an audience, and lasts through a tour of the views" {
  var writer = Writer.new("")
  expect writer.press(restrict).contains("first press Tab")
  expect writer.press(as_windows_stable + restrict + tab.repeat(7)).contains("ONLY THIS VIEW")
}

test "a byte order mark isn't part of the text" { expect edited("\u{feff}b", "a") == "ab" }

test "notes that begin with the same character as a byte order mark open as they were saved" {
  var writer = Writer.new("b", bracketed("\u{feff}"))
  expect writer.app.editor.cells.size == 2
  expect Writer.new(writer.notes()).app.editor.cells == writer.app.editor.cells
}

// Line breaks

test "new lines end as the file's do" {
  expect edited("", "a" + enter + bracketed("b\r\nc\rd")) == "a⏎b⏎c⏎d"
  expect edited("a\r⏎b", "x" + enter) == "x\r⏎a\r⏎b"
  expect edited("a\r⏎b", down + backspace) == "ab"
}

test "an LF that's sent as a key breaks the line, and CR LF breaks it once" {
  keys = "a\nb\r\nc\n\nd"
  expect edited("", keys) == "a⏎b⏎c⏎⏎d"
  expect edited("\r⏎", keys) == "a\r⏎b\r⏎c\r⏎\r⏎d\r⏎"
}

test "any text has the same lines whether it's sent as plain keys or as a bracketed paste" {
  pieces = ["a", "\r", "\n"]
  text = "{each(pieces)}{each(pieces)}{each(pieces)}{each(pieces)}"
  notes = each("", "\r⏎")
  expect edited(notes, text) == edited(notes, bracketed(text))
}

test "after any keys, an LF does what Enter does, unless it follows a CR" (
  parts: List<Part>,
  view: Start,
  is_restricted: Bool,
  presses: List<Press>,
) {
  // A CR may go to the text or to a box, and something may come between it and the LF.
  last = each(
    "",
    enter,
    tag + "m" + enter,
    help + enter,
    enter + help + ctrl_c,
    enter + discard,
    enter + Press.drag.typed,
    find_and_replace + "a" + enter + ctrl_c,
  )
  keys = keys_of(presses, at_most: 10) + last
  var sent_lf = writer_for(parts, view, is_restricted)
  var sent_cr = writer_for(parts, view, is_restricted)
  _ = sent_lf.press(keys + line_feed)
  _ = sent_cr.press(if keys.ends_with(enter) { keys } else { keys + enter })
  expect sent_lf.notes() == sent_cr.notes() and sent_lf.app.editor.caret == sent_cr.app.editor.caret
}
