// These tests type at the whole interface, with no terminal.
import ./markup

const back_tab = "\x1b[Z"
const down = "\x1b[B"
const right = "\x1b[C"
const end_key = "\x1b[F"
const shift_right = "\x1b[1;2C"
const page_down = "\x1b[6~"

type Writer { app: App, session: ui.Session }

fn Writer.new(notes: Str, size: (Int, Int) = (80, 12)) -> Writer {
  var writer = Writer {
    app: App.new("notes.md", markup.parse(notes)),
    session: ui.Session.new(size),
  }

  _ = writer.frame()
  writer
}

fn Writer.frame(edit self) -> Frame {
  edit app = @app
  @session.render((edit provider) => with ui.View = edit provider { show(edit app) })
}

// Types the keys, and returns the text on the screen.
fn Writer.press(edit self, typed: Str) -> Text {
  @session.send_keys(typed)
  @frame().text()
}

test "Tab goes through the views, with ticks where text is hidden" {
  var writer = Writer.new(`New {mac|Dock}{windows|taskbar} icon`)
  expect writer.press("").contains(`New {mac|Dock}{windows|taskbar} icon`)
  windows = writer.press("\t")
  expect windows.contains("‹ Windows stable ›") and windows.contains("New ¦taskbar icon")
  expect writer.press("\t\t").contains("New Dock¦ icon")
  expect writer.press(back_tab.repeat(4)).contains("New ¦ icon")
  expect writer.press("\t").contains("‹ All text ›")
}

test "Shift selects text, and not the ticks in it" {
  var writer = Writer.new(`ab{mac|hidden}cd`)
  _ = writer.press("\t" + right + shift_right.repeat(3))
  expect ui.highlighted_text(writer.frame()).replace(" ", "") == "bc"
}

test "Down keeps its column through a short row" {
  var writer = Writer.new("long row\nx\nlonger row")
  _ = writer.press(end_key + down + down)
  expect writer.frame().cursor == (9, 3)
}

test "the text scrolls to follow the caret" {
  var writer = Writer.new(List.filled_by(50, line => "line {line};").join("\n"))
  screen = writer.press(page_down + down.repeat(30))
  expect screen.contains("line 35;") and not screen.contains("line 20;")
}
