// Moving the cursor, by the keys and the mouse.
import ./keyboard {
  as_mac_stable, as_windows_stable, click, ctrl_end, ctrl_home, ctrl_left, ctrl_right, down, drag,
  end, escape, home, left, page_down, page_up, right, select_all, shift_end, up, wheel_down,
  wheel_up,
}
import ./writer { Writer, edited }

test "Down keeps its column through a short row" {
  var writer = Writer.new("long row⏎x⏎longer row", end + down + down)
  expect writer.frame().cursor == (9, 3)
}

test "the text scrolls to follow the caret" {
  var writer = Writer.new(List.filled_by(50, line => "line {line};").join("⏎"), size: (80, 12))
  screen = writer.press(page_down + down.repeat(30))
  expect screen.contains("line 35;") and not screen.contains("line 20;")
}

test "a click places the caret, and a drag selects" {
  var writer = Writer.new("one⏎two three", drag((1, 0), (3, 1)) + "X")
  expect writer.notes() == "oX three"
  expect writer.notes_after(click(1, 5) + "!") == "oX three!"
}

test "the wheel moves the cursor by three rows" {
  expect edited("1⏎2⏎3⏎4⏎5⏎6⏎7⏎8⏎", wheel_down.repeat(2) + wheel_up + "x") == "1⏎2⏎3⏎x4⏎5⏎6⏎7⏎8⏎"
}

// At a tick

test "Ctrl-Right and Ctrl-Left pass a tick on their way to the next word" {
  (keys, expected) = each(
    (ctrl_right.repeat(2), `one {mac|two} three!`),
    (end + ctrl_left, `one {mac|two} !three`),
    (end + ctrl_left.repeat(2), `!one {mac|two} three`),
  )
  expect edited(`one {mac|two} three`, as_windows_stable + keys + "!") == expected
}

const shared_bullet = `- A long first line⏎- Shared{mac|⏎- Mac only}⏎`

test "the end of a line is before a tick that hides a line break" {
  keys = each(down + end, end + down, click(60, 1), click(9, 1), ctrl_end + up + end)
  line_break = each("⏎", "\r⏎")
  var writer = Writer.new(shared_bullet.replace("⏎", line_break), as_windows_stable + keys)
  expect writer.notes_after(" fix")
    == `- A long first line⏎- Shared fix{mac|⏎- Mac only}⏎`.replace("⏎", line_break)
}

test "Right still goes after a tick that hides a line break" {
  expect Writer.new(shared_bullet, as_windows_stable + down + end + right).notes_after(" fix")
    == `- A long first line⏎- Shared{mac|⏎- Mac only} fix⏎`
}

test "a selection to the end of a line stops before such a tick too" {
  keys = each(shift_end, click(60, 1, has_shift: true))
  expect Writer.new(shared_bullet, as_windows_stable + down + keys + escape).notes_after(" fix")
    == `- A long first line⏎- Shared fix{mac|⏎- Mac only}⏎`
}

test "a drag past the end of a line stops before such a tick too" {
  var writer = Writer.new(`- Shared{mac|⏎- Mac only}⏎`, as_windows_stable)
  _ = writer.press(drag((2, 0), (60, 0)) + escape)
  expect writer.notes_after(" fix") == `- Shared fix{mac|⏎- Mac only}⏎`
}

test "the end of the notes is before a tick that hides a line break" {
  keys = each(down, page_down, ctrl_end, wheel_down, click(0, 5))
  expect Writer.new(`Fixes{beta|⏎This is a preview.}`, as_mac_stable + keys).notes_after("!")
    == `Fixes!{beta|⏎This is a preview.}`
}

test "End passes a tick that hides no line break, or is alone on its line" {
  expect Writer.new(`- Shared{mac|, and Mac}⏎`, as_windows_stable + end).notes_after(".")
    == `- Shared{mac|, and Mac}.⏎`
  expect Writer.new(`{mac|- Mac only⏎}⏎Fixed⏎`, as_windows_stable + end).notes_after("x")
    == `{mac|- Mac only⏎}x⏎Fixed⏎`
  expect Writer.new(`a⏎{mac|b⏎}`, as_windows_stable + ctrl_end).notes_after("x") == `a⏎{mac|b⏎}x`
}

test "a tick that has wrapped onto a row of its own still ends its line" {
  var writer = Writer.new(`abcdefg{mac|⏎h}⏎`, size: (10, 12))
  _ = writer.press(as_windows_stable + down + each("", home, end))
  expect writer.frame().cursor == (1, 2) and writer.notes_after("!") == `abcdefg!{mac|⏎h}⏎`
}

const preview = `{beta|This is a preview.⏎}Heron 42⏎Fixes⏎`

test "the top of the notes is after a tick that begins the first row" {
  keys = each(up, up + up, page_up, ctrl_home, wheel_up)
  expect Writer.new(preview, as_mac_stable + down + keys).notes_after("# ")
    == `{beta|This is a preview.⏎}# Heron 42⏎Fixes⏎`
}

test "Left and Ctrl-A still go before a tick that begins the first row" {
  expect Writer.new(preview, as_mac_stable + down + ctrl_home + left).notes_after("# ")
    == "# {preview}"
  expect Writer.new(preview, as_mac_stable + select_all).notes_after("x")
    == `x{beta|This is a preview.⏎}`
}
