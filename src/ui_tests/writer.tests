// Types at the whole interface, with no terminal. In the notes that go in and come out, and in the
// exports, ⏎ stands for an LF.
import extra/term_ui as ui
import extra/tui { Frame }
import ../app { App }
import ../audience { Audience }
import ../document { export }
import ../markup
import ../samples { Part, written }
import ../view
import ./keyboard { restrict, tab }

pub data Writer { app: App, session: ui.Session }

// Opens the notes, and types the keys.
pub fn Writer.new(notes: Str, keys: Str = "", size: (Int, Int) = (80, 24)) -> Writer {
  var writer = Writer.showing(App.new("notes.md", notes.replace("⏎", "\n")), size)
  _ = writer.press(keys)
  writer
}

pub fn Writer.showing(take app: App, size: (Int, Int) = (80, 24)) -> Writer {
  var writer = Writer { app, session: ui.Session.new(size) }
  _ = writer.frame()
  writer
}

pub fn Writer.frame(edit self) -> Frame {
  edit app = @app
  @session.render((edit provider) => with ui.View = edit provider { view.show(edit app) })
}

pub fn Writer.screen(edit self) -> Text { @frame().text() }

// Returns the notes as they'd be saved.
pub fn Writer.notes(self) -> Text { markup.format(@app.editor.cells).replace("\n", "⏎") }

pub fn Writer.exports(self) -> List<Text> {
  Audience.all.map(audience => export(@app.editor.cells, audience).replace("\n", "⏎"))
}

// Types the keys, and returns the text on the screen.
pub fn Writer.press(edit self, keys: Str) -> Text {
  @session.send_keys(keys)
  @screen()
}

pub fn Writer.notes_after(edit self, keys: Str) -> Text {
  _ = @press(keys)
  @notes()
}

pub fn Writer.message_after(edit self, keys: Str) -> Text {
  rows = @press(keys).lines()
  Text(rows[rows.size - 2].trim())
}

// Opens the notes, types the keys, and returns the notes.
pub fn edited(notes: Str, keys: Str) -> Text { Writer.new(notes, keys).notes() }

pub type Start = Int where 0 <= it <= 6

// Starts in one of the seven views, on notes that have some nesting even if `parts` has none.
pub fn writer_for(
  parts: [Part],
  view: Start,
  is_restricted: Bool,
  size: (Int, Int) = (80, 12),
) -> Writer {
  notes = `a{mac|b{beta|c}}{stable|d}` + written(parts.first_items(6))
  Writer.new(notes, tab.repeat(view) + if is_restricted { restrict } else { "" }, size)
}

// Returns the rows of the text area, without the margin on their left.
pub fn text_rows(frame: Frame) -> List<Text> {
  lines = frame.text().lines()
  separator = lines.find_where(line => line.starts_with("─")) else panic("a line is below the text")
  lines[1..separator].map(line => Text(line.trim_prefix(" ")))
}

// Returns what follows `start` in a box, or none if the screen doesn't have it.
pub fn rest_of_row(screen: Str, start: Str) -> Text? {
  (_, after) = screen.cut_text(start)

  // The box's edge is thick beside its scroll bar.
  row = (try after).replace("┃", "│")
  (rest, _) = row.cut_text("│")
  Text(rest.trim())
}

// Returns whom the box names on its two lines about hidden text, or none for a line that's left
// out.
pub fn hidden_text_warnings(screen: Str) -> (Text?, Text?) {
  (
    rest_of_row(screen, "Hidden text will also go to:"),
    rest_of_row(screen, "Hidden text will no longer go to:"),
  )
}
