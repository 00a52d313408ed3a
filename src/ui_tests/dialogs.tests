// The help, and the questions about quitting and saving.
import ../keys
import ./keyboard {
  Press, bracketed, ctrl_c, discard, enter, escape, export_all, help, line_feed, quit, save,
  tag_entries,
}
import ./writer { Writer, rest_of_row }

test "the help lists the keys, and typing doesn't reach the text behind it" {
  var writer = Writer.new("")
  expect writer.press(help + "abc").contains("Step out of this passage") and writer.notes() == ""
  expect not writer.press(enter).contains("Step out")
}

test "all of the help fits a screen of 80 by 24" {
  screen = Writer.new("").press(help)
  for (key, meaning) in keys.help { expect rest_of_row(screen, "│ {key} ") == meaning }
  expect ["Alt-Up Alt-Down", "^K", "^L", "^F", "red to nobody", "escape back"].all(
    s => screen.contains(s)
  )
}

test "an LF doesn't close the box of conditions, and CR LF only closes it" {
  var writer = Writer.new("a⏎b⏎")
  expect writer.press(tag_entries + "m" + line_feed).contains("Reaches")
  expect writer.notes_after(enter + line_feed + "x") == `{mac|xa⏎}b⏎`
}

test "an LF doesn't close the help, and CR LF only closes it" {
  var writer = Writer.new("a")
  expect writer.press(help + line_feed + "x").contains("Step out of this passage")
  expect writer.notes_after(enter + line_feed + "y") == "ya"
}

test "the question about quitting names its keys" {
  var writer = Writer.new("")
  expect writer.press("new" + quit)
    .contains("ctrl+s save and quit  ctrl+d discard them  escape back")
}

test "no key that's meant for the text agrees to replace another program's changes" {
  printable = List.filled_by(95, offset => "{Char(u8(32 + offset))}")
  save_export_quit: List<Text> = [save, export_all, quit]
  keys = printable + save_export_quit + Press.all.map(press => press.typed)
  agreeing = keys.filter(typed => {
    var writer = Writer.new("")
    writer.app.dialog = :confirm_overwrite(then_quit: false)
    _ = writer.frame()
    _ = writer.press(typed)
    writer.app.request is some(:overwrite(_))
  })

  expect agreeing == []
}

// Every ASCII key, the keys that move or delete with any modifiers, and pastes of any of those.
fn keys_and_pastes() -> List<Text> {
  var keys = List.filled_by(128, code => "{Char(u8(code))}")
  for mods in 1..=8 {
    keys.append(["A", "B", "C", "D", "F", "H"].map(letter => "\x1b[1;{mods}{letter}"))
    keys.append([3, 5, 6].map(number => "\x1b[{number};{mods}~"))
  }

  keys + keys.map(key => bracketed(key))
}

test "while quitting asks, whatever isn't one of its four answers is dropped" {
  answers: List<Text> = [save, discard, escape, ctrl_c]
  keys = keys_and_pastes() + Press.all.map(press => press.typed)
  heeded = keys.filter(typed => {
    var writer = Writer.new("")
    asking = writer.press("new" + quit)
    screen = writer.press(typed)
    screen != asking or writer.app.request is not none or writer.app.has_quit
  })

  expect Set.of(heeded) == Set.of(answers)
}
