// What the screen shows. The tests of what each key does are in ui_tests/.
import unicode
import extra/tui { Color }
import ./audience { Audience }
import ./document { Cell, export }
import ./editor { Editor }
import ./samples { Part }
import ./ui_tests/keyboard {
  Press, as_windows_stable, back_tab, ctrl_h, end, keys_of, restrict, right, shift_right, tab, undo,
}
import ./ui_tests/writer { Writer, text_rows, writer_for }
import ./unseen

test "Tab goes through the views, with ticks where text is hidden" {
  var writer = Writer.new(`New {mac|Dock}{windows|taskbar} icon`)
  expect writer.screen().contains(`New {mac|Dock}{windows|taskbar} icon`)
  windows = writer.press(tab)
  expect windows.contains("‹ Windows stable ›") and windows.contains("New ¦taskbar icon")
  expect writer.press(tab.repeat(2)).contains("New Dock¦ icon")
  expect writer.press(back_tab.repeat(4)).contains("New ¦ icon")
  expect writer.press(tab).contains("‹ All text ›")
}

test "Shift selects text, and not the ticks in it" {
  var writer = Writer.new(`ab{mac|hidden}cd`, as_windows_stable + right + shift_right.repeat(3))
  expect ui.highlighted_text(writer.frame()).replace(" ", "") == "bc"
}

test "the strip shows who will receive the next words" {
  var writer = Writer.new(`a{not mac|b{stable|c}}`)
  expect writer.press(as_windows_stable)
    .contains("Windows ●stable ●beta  Mac ●stable ●beta  Linux ●stable ●beta")
  inside = writer.press(end)
  expect inside.contains("Windows ●stable ○beta  Mac ○stable ○beta  Linux ●stable ○beta")
  expect inside.contains("In not mac › stable")
  expect writer.press(restrict)
    .contains("Windows ●stable ○beta  Mac ○stable ○beta  Linux ○stable ○beta")
}

test "a narrow strip still has all six lamps" {
  var writer = Writer.new(`{beta|a}`, size: (32, 8))
  expect writer.screen().contains("Win ○s ●b Mac ○s ●b Lin ○s ●b")
}

test "the text behind a tick is previewed" {
  var writer = Writer.new(`a{mac|one⏎two}`)
  expect writer.press(as_windows_stable + right).contains("Hidden here: one↵two")
}

test "the title bar has a star while the notes differ from the file" {
  var writer = Writer.showing(App.new("n.md", "ab"))
  expect writer.press(end + ctrl_h).lines()[0].ends_with(" n.md*") and writer.notes() == "a"
  expect writer.press(undo).lines()[0].ends_with(" n.md")
}

// Returns the color of the text's first row at this column, and whether it's struck through.
fn look_at(frame: Frame, column: Size) -> (Color, Bool) {
  styles = frame.runs()[1].flat_map(run => List.filled(run.text.size, run.style))
  (styles[column + 1].color, styles[column + 1].strike)
}

test "the color of text says how many audiences receive it" {
  var writer = Writer.new(`a{beta|b{mac|c}}{nobody|d}`)
  frame = writer.frame()
  expect look_at(frame, 0) == (:usual, false)
  expect look_at(frame, `a{beta|`.size) == (:cyan, false)
  expect look_at(frame, `a{beta|b{mac|`.size) == (:magenta, false)
  expect look_at(frame, `a{beta|b{mac|c}}{nobody|`.size) == (:red, true)
}

test "a tab is drawn as four spaces, and another control character as a question mark" {
  var writer = Writer.new("a\tb\u{7}c", as_windows_stable)
  expect text_rows(writer.frame())[0] == "a    b?c"
}

test "typed braces are plain text, and don't look like a passage" {
  var writer = Writer.new("")
  expect writer.press(`{mac|a}`).contains(`\{mac|a\}`)
  expect writer.press(as_windows_stable).contains(` {mac|a}`)
}

test "an accent that has no letter in its passage is drawn on a dotted circle" {
  var writer = Writer.new("e")
  expect writer.press(as_windows_stable + restrict + end + "\u{301}").contains(" e◌\u{301}")
}

test "accents that are too many to draw are still in the notes" {
  var writer = Writer.new("")
  typed = "e" + "\u{301}".repeat(max_accents + 1)
  expect writer.press(as_windows_stable + typed).count("\u{301}") == max_accents
    and writer.notes() == typed
}

test "any size of screen works" (presses: List<Press>) {
  var writer = Writer.new(`語{mac|b}`, size: each((0, 0), (1, 1), (3, 6), (12, 7)))
  _ = writer.press(keys_of(presses, at_most: 20))
}

// Returns a fresh screen that has room for all of the notes, with no wrapping.
fn Writer.whole_frame(self, viewer: Audience) -> Frame {
  lines = with_ticks(@app.editor.cells, viewer).lines()
  columns = max(2 * (lines.map(line => line.char_count()).max() else 0) + 4, 80)
  session = ui.Session.new((columns, lines.size + 8))
  var roomy = Writer { app: App { ..@app, top: 0, notice: "" }, session }
  roomy.frame()
}

// A model of a view, which shares nothing with the glyphs or the layout.
fn with_ticks(cells: [Cell], viewer: Audience) -> Text {
  var text = ""
  for cell in cells {
    if cell.nesting.reaches(viewer) {
      text.push_char(cell.char)
    } else if not text.ends_with("¦") {
      text.add("¦")
    }
  }

  text
}

// The terminal library draws no more than this many accents on one character.
const max_accents = 15

// Spaces at the end of a row can't be seen, and nor can empty rows at the end of the screen.
fn as_seen(text: Str) -> Text {
  var seen = Text(text.lines().map(line => line.trim_end()).join("\n").trim_end())
  pile = "\u{301}".repeat(max_accents)
  while seen.contains(pile + "\u{301}") { seen = seen.replace(pile + "\u{301}", pile) }
  seen
}

// Leaves out all that depends on where the rows break, or that takes no column of its own.
fn letters(text: Str) -> Text {
  text.char_list()
    .filter(char => char is not ' ' | '\n' | '¦' | '◌' | '\u{301}')
    .map(char => "{char}")
    .join("")
}

// A position between a letter and its accent is drawn as the start of that letter.
fn letter_start(cells: [Cell], position: Size) -> Size {
  var at = position
  while 0 < at < cells.size
      and cells[at].char == '\u{301}'
      and cells[at - 1].char != '\n'
      and cells[at - 1].nesting == cells[at].nesting {
    at -= 1
  }

  at
}

fn expect_whole_screen_is_true(writer: Writer, viewer: Audience) {
  editor = writer.app.editor
  frame = writer.whole_frame(viewer)
  drawn = text_rows(frame).join("\n").replace("◌", "")
  expect as_seen(drawn) == as_seen(with_ticks(editor.cells, viewer))
  expect as_seen(drawn.replace("¦", "")) == as_seen(export(editor.cells, viewer))

  selected = match editor.selection() {
    some(span) => export(editor.cells[letter_start(editor.cells, span.start)..span.end], viewer)
    none => ""
  }

  expect letters(ui.highlighted_text(frame)) == letters(selected)

  title = frame.text().lines()[0]
  count = unseen.find(editor.cells).size
  expect title.contains("‹ {viewer.title()} ›")
  expect if count == 0 { not title.contains("nobody") } else { title.contains(" {count} passage") }
}

// The writer's own screen wraps and scrolls, so it shows a part of the export around the caret.
fn expect_screen_is_true_at_cursor(frame: Frame, editor: Editor, viewer: Audience) {
  rows = text_rows(frame)
  (column, row) = frame.cursor else panic("the cursor is shown")
  var before = rows[..row - 1].join(""), after = "", edge = 1
  for character in unicode.graphemes(rows[row - 1]) {
    if edge < column { before.add(character) } else { after.add(character) }
    edge += tui.display_width(character)
  }

  after.add(rows[row..].join(""))
  cells = editor.cells
  at = letter_start(cells, editor.caret.at)
  expect letters(export(cells[..at], viewer)).ends_with(letters(before))
  expect letters(export(cells[at..], viewer)).starts_with(letters(after))
  if cells.get(at) is some(next) and next.nesting.reaches(viewer) {
    expect letters(after).starts_with(letters("{next.char}"))
  }
}

test "after each key, an audience's screen shows its export, with a tick for each gap" (
  parts: List<Part>,
  first_viewer: Audience,
  is_restricted: Bool,
  presses: List<Press>,
) {
  // One screen soon scrolls, and the other soon wraps.
  size = each((80, 8), (10, 16))
  var writer = writer_for(parts, Int(first_viewer) + 1, is_restricted, size)
  for press in presses.first_items(30) {
    writer.session.send_keys(press.typed)
    frame = writer.frame()
    viewer = writer.app.editor.viewer else continue
    expect_whole_screen_is_true(writer, viewer)
    expect_screen_is_true_at_cursor(frame, writer.app.editor, viewer)
  }
}
