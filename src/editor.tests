import unicode
import ./audience { nobody, parse_condition }
import ./document { export }
import ./markup
import ./model
import ./samples { Part, Run, notes_of, written }

// Returns an editor in which the cells from `start` to `end` are selected.
fn selecting(notes: Str, viewer: Audience?, start: Size, end: Size) -> Editor {
  var editor = Editor.new(markup.parse(notes))
  editor.view_as(viewer)
  editor.move_to(usual_caret(editor.cells, start, editor.lens()))
  editor.move_to(usual_caret(editor.cells, end, editor.lens()), selects: true)
  editor
}

fn condition(spelling: Str) -> Audiences {
  parse_condition(spelling) else panic("a known condition")
}

fn after_tag(take editor: Editor, spelling: Str) -> Text {
  editor.tag(condition(spelling))
  markup.format(editor.cells)
}

fn after_retag(take editor: Editor, spelling: Str) -> Text {
  editor.retag(condition(spelling))
  markup.format(editor.cells)
}

test "a new passage goes inside those around the selection, and around those in it" {
  expect after_tag(selecting(`{mac|abc}`, none, 1, 2), "beta") == `{mac|a{beta|b}c}`
  expect after_tag(selecting(`a{mac|b}c`, none, 0, 3), "beta") == `{beta|a{mac|b}c}`
  expect after_tag(selecting(`a{mac|bc}`, none, 0, 2), "beta") == `{beta|a{mac|b}}{mac|c}`
  expect after_tag(selecting(`abc`, none, 0, 2), "everyone") == `abc`
}

test "tagging across a tick leaves the hidden text as it was" {
  expect after_tag(selecting(`a{linux|b}c`, :mac_beta, 0, 3), "mac") == `{mac|a}{linux|b}{mac|c}`
}

test "with no selection, a passage starts for the next words, in a view that shows them" {
  var editor = selecting("ab", :mac_beta, 1, 1)
  editor.tag(condition("linux"))
  editor.type_text("x")
  expect markup.format(editor.cells) == `a{linux|x}b` and editor.viewer is none
}

test "a passage's condition is changed or removed, and those inside it stay" {
  notes = `{mac|a{beta|b}c}d{mac|e}`
  expect after_retag(selecting(notes, :mac_stable, 1, 1), "linux") == `{linux|a{beta|b}c}d{mac|e}`
  expect after_retag(selecting(notes, none, 0, 3), "everyone") == `a{beta|b}cd{mac|e}`
  expect after_retag(selecting(notes, none, 2, 2), "stable") == `{mac|a{stable|b}c}d{mac|e}`
  expect after_retag(selecting(notes, none, 4, 4), "linux") fails :no_passage
}

test "if only a tick is selected, it's the caret's passage that's changed" {
  expect after_retag(selecting(`{windows|a}{mac|b}c`, :windows_beta, 2, 1), "beta")
    == `{beta|a}{mac|b}c`
}

test "a restricted editor refuses to tag" {
  var editor = selecting(`{mac|ab}`, :mac_beta, 0, 1)
  editor.toggle_restriction()
  expect after_tag(editor, "beta") fails :affects_others
  expect after_retag(editor, "beta") fails :affects_others
}

fn characters(text: Str) -> List<Text> { unicode.graphemes(text).map(each => Text(each)) }

test "Backspace and Delete take exactly one character from the view, wherever the caret is" (
  parts: List<Part>,
  viewer: Audience,
  is_restricted: Bool,
) {
  notes = "a\{nobody|b}" + written(parts.first_items(4))
  cells = markup.parse(notes)
  for at in 0..=cells.size {
    // No key puts the caret between a letter and its accent.
    if cells.get(at)?.char == '\u{301}' { continue }

    (before, after) =
      (characters(export(cells[..at], viewer)), characters(export(cells[at..], viewer)))
    for (direction, expected) in [
      (Direction.backward, before.first_items(max(before.size - 1, 0)) + after),
      (Direction.forward, before + after.last_items(max(after.size - 1, 0))),
    ] {
      var editor = selecting(notes, viewer, at, at)
      if is_restricted { editor.toggle_restriction() }
      editor.delete(direction)
      expect characters(export(editor.cells, viewer)) == expected
    }
  }
}

// Whole entries

// Notes, a view, and a selection or a cursor.
data Scene { runs: List<Run>, viewer: Audience?, is_restricted: Bool, anchor: u8?, cursor: u8 }

fn Scene.editor(self) -> Editor {
  notes = notes_of(@runs)
  places = markup.parse(notes).size + 1
  var editor = selecting(notes, @viewer, Int(@anchor else @cursor) % places, Int(@cursor) % places)
  if @is_restricted { editor.toggle_restriction() }
  editor
}

fn Editor.taken_by_model(self) -> (Int, Int)? {
  model.taken(@cells, @viewer, @anchor else @caret.at, @caret.at)
}

fn Editor.may_affect(self, audience: Audience) -> Bool {
  @lens() is not :restricted(_) or @viewer == audience
}

fn hidden_but_breaks(cells: [Cell], viewer: Audience?) -> List<Cell> {
  cells.filter(cell => cell.char is not '\r' | '\n' and not model.is_shown(cell, viewer))
}

fn text_for_nobody(cells: [Cell]) -> Size {
  cells.count(cell => cell.char is not '\r' | '\n' and cell.nesting.reach() == nobody)
}

test "deleting entries takes the lines that the model takes, and no hidden text" (scene: Scene) {
  before = scene.editor()
  var editor = copy before
  (first, last) = before.taken_by_model() else {
    expect editor.delete_entries() fails :no_line
    return
  }

  kept_for = editor.delete_entries()
  in_view = model.exported(before.cells, before.viewer).map(line => line.entry)
  lost = in_view.filter(entry => first <= entry <= last)
  for audience in Audience.all {
    lines = model.exported(before.cells, audience)
    kept = lines.filter(line => {
      not lost.has(line.entry)
        or not before.may_affect(audience)
        or model.has_hidden_text(before.cells, line.entry, before.viewer, audience)
    })

    expect export(editor.cells, audience) == kept.map(line => line.text).join("")
    expect kept_for.has(audience) == kept.any(line => lost.has(line.entry))
  }

  var unfound = hidden_but_breaks(before.cells, before.viewer).reversed()
  for cell in editor.cells {
    if unfound.last() == cell { _ = unfound.pop() }
  }

  expect unfound == []
  expect text_for_nobody(editor.cells) <= text_for_nobody(before.cells)

  // A passage for nobody that runs through two entries may become two, but none comes from nothing.
  expect editor.unseen.is_empty() or not before.unseen.is_empty()
  if before.viewer is some(viewer) {
    later = model.exported(before.cells, viewer).filter(line => line.entry > last)
    expect export(editor.cells[editor.caret.at..], viewer) == later.map(line => line.text).join("")
  }
}

fn ended(line: Str) -> Text {
  if line.ends_with("\n") {
    Text(line)
  } else if line.ends_with("\r") {
    "{line}\r\n"
  } else {
    "{line}\n"
  }
}

test "moving entries puts each line where the model does" (scene: Scene, way: Way) {
  before = scene.editor()
  var editor = copy before
  (first, last) = before.taken_by_model() else {
    expect editor.move_entries(way, "\n") fails :no_line
    return
  }

  editor.move_entries(way, "\n")
  (first_passed, last_passed) = model.passed(
    before.cells,
    before.viewer,
    first,
    last,
    way is :up,
  ) else {
    expect editor.cells == before.cells and editor.selection() == before.selection()
    return
  }

  (low, high) = (min(first, first_passed), max(last, last_passed))
  middle = max(first, first_passed)
  for audience in Audience.all {
    lines = model.exported(before.cells, audience)
    expected = lines.filter(line => line.entry < low).map(line => line.text)
      + lines.filter(line => middle <= line.entry <= high).map(line => ended(line.text))
      + lines.filter(line => low <= line.entry < middle).map(line => ended(line.text))
      + lines.filter(line => line.entry > high).map(line => line.text)
    expect export(editor.cells, audience)
      == (if before.may_affect(audience) {
        expected.join("")
      } else {
        export(before.cells, audience)
      })
  }

  expect editor.unseen.is_empty() or not before.unseen.is_empty()
}

// Returns the view's lines in the entries that a command would take, and the selected text.
fn Editor.in_hand(self) -> (List<Text>, List<Char>)? {
  (first, last) = try @taken_by_model()
  lines = model.exported(@cells, @viewer).filter(line => first <= line.entry <= last)
  (lines.map(line => ended(line.text)), @selected_cells().map(cell => cell.char))
}

test "after a move, the same lines are ready to move again, with the same text selected" (
  scene: Scene,
  viewer: Audience,
  way: Way,
) {
  var editor = Scene { ..scene, viewer }.editor()
  in_hand = editor.in_hand() else return
  editor.move_entries(way, "\n")
  expect editor.in_hand() == in_hand
}

test "tagging entries takes the lines that the model takes, from those who were named" (
  scene: Scene,
  chosen: Audiences,
) {
  before = scene.editor()
  var editor = copy before
  if before.lens() is :restricted(_) {
    expect editor.tag_entries(chosen) fails :affects_others
    return
  }

  (first, last) = before.taken_by_model() else {
    expect editor.tag_entries(chosen) fails :no_line
    return
  }

  named = before.readership()
  editor.tag_entries(chosen)
  for audience in Audience.all {
    lines = model.exported(before.cells, audience)
    kept = lines.filter(line => chosen.has(audience) or not (first <= line.entry <= last))
    expect export(editor.cells, audience) == kept.map(line => line.text).join("")

    has_lines = lines.any(line => first <= line.entry <= last)
    has_hidden = List
      .filled_by(last + 1 - first, i => first + i)
      .any(entry => model.has_hidden_text(before.cells, entry, before.viewer, audience))
    expect named.readers.has(audience) == has_lines
    expect named.outer.reaches(audience) or not has_lines
    expect named.hidden.losing(chosen).has(audience)
      == (has_hidden and has_lines and not chosen.has(audience))
  }

  expect named.hidden.gaining(chosen) == nobody
}

// Returns whether the cursor is just before a tick or just before shown text. It's none if a line
// break is next, since retagging that may bring a tick or take one away.
fn Editor.is_before_tick(self) -> Bool? {
  next = try @cells.get(@caret.at)
  if breaks.is_break(next.char) { none } else { not model.is_shown(next, @viewer) }
}

test "tagging entries that stay in view doesn't move the cursor, wherever it is" (
  scene: Scene,
  viewer: Audience,
  others: Audiences,
) {
  for cursor in 0..=markup.parse(notes_of(scene.runs)).size {
    before = Scene { ..scene, viewer, is_restricted: false, cursor: u8(cursor) }.editor()
    taken = before.taken_entries() catch :no_line { continue }
    var editor = copy before
    editor.tag_entries(others.union(Audiences.only(viewer)))
    expect export(editor.cells[..editor.caret.at], viewer) == export(before.cells[..cursor], viewer)
    if entry_tagging.whole(before.cells, taken).cells == before.cells.value {
      expect editor.caret.at == cursor
    }

    // From inside a tick, or inside a CR LF, the hidden text ahead may go to another line.
    is_at_side = cursor == 0
      or (model.is_shown(before.cells[cursor - 1], viewer)
        and before.cells[cursor - 1].char != '\r')
    if before.is_before_tick() is some(was) and (is_at_side or not was) {
      expect model.is_shown(editor.cells[editor.caret.at], viewer) == not was
    }
  }
}

// Replacing everywhere

// The scenes' notes have these letters, and they often meet.
type Letter = a | b | c

fn spelling(letters: [Letter]) -> Text {
  letters.first_items(3).map(letter => letter.name).join("")
}

// Returns what should become of the notes up to `end`, for an audience or else in All text.
fn Editor.replaced_by_model(self, find: Str, new_text: Str, audience: Audience?, end: Int) -> Text {
  is_affected = audience is not some(reader) or @may_affect(reader)
  its_new_text = if is_affected { new_text } else { find }
  model.replaced(@cells[..end], @viewer, @is_restricted, find, its_new_text, audience)
}

test "replacing gives each audience what the model does, and puts the cursor where it does" (
  scene: Scene,
  letters: List<Letter>,
  new_letters: List<Letter>,
) {
  find = each("a", "c", "aa", "ab", "bc", "a" + spelling(letters))
  new_text = each("", find, "語" + find, spelling(new_letters))
  before = scene.editor()
  var editor = copy before
  tally = editor.replace_all(find, new_text)

  matches = model.matches(before.cells, before.viewer, find)
  skipped = matches.filter(found => model.is_skipped(before.cells, found, before.is_restricted))
  expect tally == Tally { replaced: matches.size - skipped.size, skipped: skipped.size }
  if skipped.is_empty() {
    expect model.reading(editor.cells, editor.viewer)
      == model.reading(before.cells, before.viewer).replace(find, new_text)
  }

  for audience in Audience.all {
    expect export(editor.cells, audience)
      == before.replaced_by_model(find, new_text, audience, before.cells.size)
  }

  last = (skipped.first() else matches.last()) else {
    expect editor.caret == before.caret and editor.selection() == before.selection()
    return
  }

  expect model.reading(editor.cells[..editor.caret.at], editor.viewer)
    == before.replaced_by_model(find, new_text, before.viewer, last[last.size - 1] + 1)
  if skipped.is_empty() {
    expect editor.selection() is none and editor.caret.nesting == before.cells[last[0]].nesting
  } else {
    expect editor.selected_cells() == last.map(at => before.cells[at])
  }
}

// Returns whether `now` is `was` with `new_text` in place of some mentions of `find`.
fn swaps_only_mentions(was: Str, now: Str, find: Str, new_text: Str) -> Bool {
  if was.strip_prefix(find) is some(was_rest)
      and now.strip_prefix(new_text) is some(now_rest)
      and swaps_only_mentions(was_rest, now_rest, find, new_text) {
    return true
  }

  if was.is_empty() { return now.is_empty() }

  // The scenes' notes are ASCII.
  now.starts_with(was[..1]) and swaps_only_mentions(was[1..], now[1..], find, new_text)
}

test "in every export, replacing only puts the whole new text in place of a whole mention" (
  scene: Scene,
  viewer: Audience,
) {
  before = Scene { ..scene, viewer }.editor()

  // Whatever the view says is a match, so that many have a tick in them.
  text = model.reading(before.cells, viewer)
  for start in 0..text.size {
    for find in [2, 3].map(size => Text(text[start..].first_bytes(size))) {
      for new_text in ["", "new", find + "!"] {
        var editor = copy before
        _ = editor.replace_all(find, new_text)
        for audience in Audience.all {
          (was, now) = (export(before.cells, audience), export(editor.cells, audience))
          expect swaps_only_mentions(was, now, find, new_text)
        }
      }
    }
  }
}
