import unicode
import ./audience { parse_condition }
import ./document { export }
import ./markup
import ./samples { Part, written }

// Returns an editor in which the cells from `start` to `end` are selected.
fn selecting(notes: Str, viewer: Audience?, start: Size, end: Size) -> Editor {
  var editor = Editor.new(markup.parse(notes))
  editor.view_as(viewer)
  editor.move_to(usual_caret(editor.cells, start, editor.lens()))
  editor.move_to(usual_caret(editor.cells, end, editor.lens()), selects: true)
  editor
}

fn condition(spelling: Str) -> Audiences {
  parse_condition(spelling) else panic("a known condition")
}

fn after_tag(take editor: Editor, spelling: Str) -> Text {
  editor.tag(condition(spelling))
  markup.format(editor.cells)
}

fn after_retag(take editor: Editor, spelling: Str) -> Text {
  editor.retag(condition(spelling))
  markup.format(editor.cells)
}

test "a new passage goes inside those around the selection, and around those in it" {
  expect after_tag(selecting(`{mac|abc}`, none, 1, 2), "beta") == `{mac|a{beta|b}c}`
  expect after_tag(selecting(`a{mac|b}c`, none, 0, 3), "beta") == `{beta|a{mac|b}c}`
  expect after_tag(selecting(`a{mac|bc}`, none, 0, 2), "beta") == `{beta|a{mac|b}}{mac|c}`
  expect after_tag(selecting(`abc`, none, 0, 2), "everyone") == `abc`
}

test "tagging across a tick leaves the hidden text as it was" {
  expect after_tag(selecting(`a{linux|b}c`, :mac_beta, 0, 3), "mac") == `{mac|a}{linux|b}{mac|c}`
}

test "with no selection, a passage starts for the next words, in a view that shows them" {
  var editor = selecting("ab", :mac_beta, 1, 1)
  editor.tag(condition("linux"))
  editor.type_text("x")
  expect markup.format(editor.cells) == `a{linux|x}b` and editor.viewer is none
}

test "a passage's condition is changed or removed, and those inside it stay" {
  notes = `{mac|a{beta|b}c}d{mac|e}`
  expect after_retag(selecting(notes, :mac_stable, 1, 1), "linux") == `{linux|a{beta|b}c}d{mac|e}`
  expect after_retag(selecting(notes, none, 0, 3), "everyone") == `a{beta|b}cd{mac|e}`
  expect after_retag(selecting(notes, none, 2, 2), "stable") == `{mac|a{stable|b}c}d{mac|e}`
  expect after_retag(selecting(notes, none, 4, 4), "linux") fails :no_passage
}

test "if only a tick is selected, it's the caret's passage that's changed" {
  expect after_retag(selecting(`{windows|a}{mac|b}c`, :windows_beta, 2, 1), "beta")
    == `{beta|a}{mac|b}c`
}

test "a restricted editor refuses to tag" {
  var editor = selecting(`{mac|ab}`, :mac_beta, 0, 1)
  editor.toggle_restriction()
  expect after_tag(editor, "beta") fails :affects_others
  expect after_retag(editor, "beta") fails :affects_others
}

fn characters(text: Str) -> List<Text> { unicode.graphemes(text).map(each => Text(each)) }

test "Backspace and Delete take exactly one character from the view, wherever the caret is" (
  parts: List<Part>,
  viewer: Audience,
  is_restricted: Bool,
) {
  notes = "a\{nobody|b}" + written(parts.first_items(4))
  cells = markup.parse(notes)
  for at in 0..=cells.size {
    // No key puts the caret between a letter and its accent.
    if cells.get(at)?.char == '\u{301}' { continue }

    (before, after) =
      (characters(export(cells[..at], viewer)), characters(export(cells[at..], viewer)))
    for (direction, expected) in [
      (Direction.backward, before.first_items(max(before.size - 1, 0)) + after),
      (Direction.forward, before + after.last_items(max(after.size - 1, 0))),
    ] {
      var editor = selecting(notes, viewer, at, at)
      if is_restricted { editor.toggle_restriction() }
      editor.delete(direction)
      expect characters(export(editor.cells, viewer)) == expected
    }
  }
}
