// These tests type at the whole interface, with no terminal.
import ./markup

const back_tab = "\x1b[Z"

type Writer { app: App, session: ui.Session }

fn Writer.new(notes: Str, size: (Int, Int) = (80, 12)) -> Writer {
  var writer = Writer {
    app: App.new("notes.md", markup.parse(notes)),
    session: ui.Session.new(size),
  }

  _ = writer.frame()
  writer
}

fn Writer.frame(edit self) -> Frame {
  edit app = @app
  @session.render((edit provider) => with ui.View = edit provider { show(edit app) })
}

// Types the keys, and returns the text on the screen.
fn Writer.press(edit self, typed: Str) -> Text {
  @session.send_keys(typed)
  @frame().text()
}

test "Tab goes through the views, with ticks where text is hidden" {
  var writer = Writer.new(`New {mac|Dock}{windows|taskbar} icon`)
  expect writer.press("").contains(`New {mac|Dock}{windows|taskbar} icon`)
  windows = writer.press("\t")
  expect windows.contains("‹ Windows stable ›") and windows.contains("New ¦taskbar icon")
  expect writer.press("\t\t").contains("New Dock¦ icon")
  expect writer.press(back_tab.repeat(4)).contains("New ¦ icon")
  expect writer.press("\t").contains("‹ All text ›")
}
