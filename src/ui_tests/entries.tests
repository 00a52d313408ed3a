// Moving, deleting and tagging whole entries.
import ../audience { Audience }
import ../document { export }
import ../markup
import ../model { is_subsequence }
import ../samples { Part }
import ./keyboard {
  Press, as_mac_beta, as_mac_stable, as_windows_beta, as_windows_stable, ctrl_c, ctrl_end,
  ctrl_home, delete_entries, down, end, enter, home, in_or_out, keys_of, left, move_down, move_up,
  restrict, right, select_all, shift_down, shift_right, shift_up, tag_entries, undo,
}
import ./writer { Start, Writer, edited, hidden_text_warnings, rest_of_row, writer_for }

const bullets = `- Press {mac|Cmd}{not mac|Ctrl}+G.⏎{windows|- Taskbar⏎}- Other⏎`
const added_bullet = `- A{mac|⏎- B}⏎- C⏎`

fn in_press() -> Writer { Writer.new(bullets, as_mac_beta + right.repeat(4)) }

fn by_platform(windows: Text, mac: Text, linux: Text) -> List<Text> {
  [windows, windows, mac, mac, linux, linux]
}

// Ctrl-K

test "Ctrl-K leaves an entry to those who have hidden text in it, and names them" {
  var writer = in_press()
  expect writer.press(delete_entries).lines().any(line => line.trim() == "Kept for: not mac")
  expect writer.notes() == `{not mac|- Press Ctrl+G.⏎}{windows|- Taskbar⏎}- Other⏎`
  expect writer.notes_after("x") == `{not mac|- Press Ctrl+G.⏎}{windows|- Taskbar⏎}x- Other⏎`
  expect writer.notes_after(undo + undo) == bullets
}

test "Ctrl-K leaves the selected entries that have no line in this view" {
  var writer = in_press()
  _ = writer.press(select_all + delete_entries)
  expect writer.exports() == by_platform("- Press Ctrl+G.⏎- Taskbar⏎", "", "- Press Ctrl+G.⏎")
}

test "in All text, Ctrl-K deletes an entry for everyone" {
  expect edited(bullets, delete_entries) == `{windows|- Taskbar⏎}- Other⏎`
}

test "only those who receive the hidden text keep the entry" {
  notes = `{mac|- Touch ID{beta|, and Watch}.⏎}- Other⏎`
  var stable = Writer.new(notes, as_mac_stable + ctrl_home + right.repeat(4) + delete_entries)
  expect stable.app.notice == "Kept for: mac beta"
  rest = "- Other⏎"
  expect stable.exports() == [rest, rest, rest, "- Touch ID, and Watch.⏎" + rest, rest, rest]

  var beta = Writer.new(notes, as_mac_beta + ctrl_home + right.repeat(4) + delete_entries)
  expect beta.app.notice == "" and beta.notes() == rest
}

test "Ctrl-K takes either of two bullets that share their line breaks" {
  expect edited(added_bullet, as_mac_stable + down + delete_entries) == "- A⏎- C⏎"
  expect edited(added_bullet, as_windows_stable + delete_entries) == `{mac|- B⏎}- C⏎`
}

test "Ctrl-K leaves hidden text that's for nobody on a line of its own" {
  expect edited(`a{nobody|b}⏎c⏎`, as_mac_beta + delete_entries) == `{nobody|b⏎}c⏎`
}

test "a restricted Ctrl-K takes an entry from one audience" {
  var writer = Writer.new("a⏎b⏎", as_mac_beta + restrict + delete_entries)
  expect writer.app.notice == "Kept for: not mac beta"
  expect writer.notes() == `{not mac beta|a⏎}b⏎`
}

// Alt-Up and Alt-Down

test "a move takes hidden text and the cursor along, and passes hidden entries" {
  var writer = in_press()
  lowest = `{windows|- Taskbar⏎}- Other⏎- Press {mac|Cmd}{not mac|Ctrl}+G.⏎`
  expect writer.notes_after(move_down) == lowest
  expect writer.frame().cursor == (5, 2)
  expect writer.notes_after(move_down) == lowest
  expect writer.notes_after(move_up)
    == `{windows|- Taskbar⏎}- Press {mac|Cmd}{not mac|Ctrl}+G.⏎- Other⏎`
  expect writer.notes_after(undo) == lowest and writer.notes_after(undo) == bullets
}

test "a move parts two bullets that share their line breaks" {
  writer = Writer.new(added_bullet, as_mac_stable + down + move_up)
  expect writer.exports() == by_platform("- A⏎- C⏎", "- B⏎- A⏎- C⏎", "- A⏎- C⏎")
}

test "in All text, the cursor follows an entry whose line breaks are retagged" {
  var writer = Writer.new(added_bullet, right.repeat(2) + move_down.repeat(2))
  expect writer.notes_after("x") == `{mac|- B⏎}- C⏎- xA⏎`
}

test "in All text, the selection follows an entry that gains a CR from the next" {
  var writer = Writer.new("A\{mac|⏎B}\r⏎C\r⏎", shift_down + move_down)
  expect markup.format(writer.app.editor.selected_cells()) == "A\{not mac|\r}\n"
}

test "a last line gets a line break when it's moved or passed" {
  line_break = each("⏎", "\r⏎")
  notes = `a{mac|⏎}b⏎c`.replace("⏎", line_break)
  var writer = Writer.new(notes, as_mac_stable + each(ctrl_end + move_up, move_down))
  expect writer.notes() == `c⏎a{mac|⏎}b⏎`.replace("⏎", line_break)
  moved = writer.notes()
  expect writer.press(ctrl_end + delete_entries).contains("no line") and writer.notes() == moved
}

test "only a last line that's moved or passed gets a line break, whoever receives it" {
  expect edited("a⏎b⏎c", move_down) == "b⏎a⏎c"
  expect edited(`a⏎{mac|b}`, move_down) == `{mac|b⏎}a⏎`
  expect edited(`a⏎{nobody|b}`, move_down) == `{nobody|b⏎}a⏎`
  expect edited(`a{mac|⏎b⏎}`, as_mac_stable + move_down) == `{mac|b⏎}a⏎`
  expect edited("a⏎b\r", move_down) == "b\r\r⏎a⏎"
}

test "the selection goes along with its entries, and each move is one step of undo" {
  var writer = Writer.new(`1⏎{linux|2⏎}3⏎4⏎5⏎`, as_mac_stable + ctrl_home + shift_down.repeat(2))
  expect writer.notes_after(move_down.repeat(2)) == `4⏎5⏎1⏎{linux|2⏎}3⏎`
  expect markup.format(writer.app.editor.selected_cells()) == "1\n3\n"
  expect writer.notes_after(undo) == `4⏎1⏎{linux|2⏎}3⏎5⏎`
}

test "a selection that ends between a CR and its LF goes along exactly" {
  var writer = Writer.new("a\{mac|\r}⏎b⏎", as_mac_beta + shift_right.repeat(2) + move_down)
  expect markup.format(writer.app.editor.selected_cells()) == "a\{mac|\r}"
}

test "a move that changes nothing makes no step of undo" {
  var writer = Writer.new("a⏎a⏎", move_up + move_down)
  expect writer.frame().cursor == (1, 2) and writer.press(undo).contains("nothing to undo")
}

test "a cursor that has stepped out of a passage stays out when it's moved" {
  expect Writer.new(`{mac|a}⏎b⏎`, as_mac_beta + home + right + in_or_out + move_down)
      .notes_after("x")
    == `b⏎{mac|a}x⏎`
}

test "under Ctrl-O, a move and Ctrl-K change one export" {
  var writer = in_press()
  var expected = writer.exports()
  for (keys, for_mac_beta) in [
    (restrict + move_down, "- Other⏎- Press Cmd+G.⏎"),
    (delete_entries, "- Other⏎"),
  ] {
    _ = writer.press(keys)
    expected[Int(Audience.mac_beta)] = for_mac_beta
    expect writer.exports() == expected
  }

  expect writer.notes_after(undo + undo) == bullets
}

test "a restricted move copies the entry once, and ends a last line for one audience" {
  expect edited("a⏎b⏎c", as_mac_beta + restrict + move_down.repeat(2))
    == `{not mac beta|a⏎}b⏎c{mac beta|⏎a⏎}`
}

test "a restricted move keeps an entry of several lines together for the next press" {
  writer = Writer.new(`a{mac|⏎}b⏎c⏎d⏎`, as_mac_beta + restrict + move_down.repeat(2))
  expect writer.exports()[Int(Audience.mac_beta)] == "c⏎d⏎a⏎b⏎"
}

test "a restricted move doesn't join an entry to another audience's last line" {
  var writer = Writer.new(`x⏎a{mac|⏎}{not mac|b}`, as_mac_beta + restrict + move_down + move_up)
  expect writer.exports() == by_platform("x⏎ab", "x⏎a⏎", "x⏎ab")
  _ = writer.press(delete_entries)
  expect writer.exports()[Int(Audience.mac_beta)] == "a⏎"
}

// Ctrl-L

test "Ctrl-L tags an entry whole, and says who will lose its hidden text" {
  var writer = in_press()
  screen = writer.press(tag_entries + "b")
  expect rest_of_row(screen, "Reaches:") == "beta"
  expect hidden_text_warnings(screen) == (none, "windows stable, linux stable")
  expect writer.notes_after(enter)
    == `{beta|- Press {mac|Cmd}{not mac|Ctrl}+G.⏎}{windows|- Taskbar⏎}- Other⏎`
  expect writer.frame().cursor == (5, 1) and writer.notes_after(undo) == bullets
}

test "Ctrl-L tags the hidden entries in a selection too" {
  var writer = in_press()
  before = writer.exports()
  _ = writer.press(select_all + tag_entries + "b" + enter)
  expect writer.exports() == ["", before[1], "", before[3], "", before[5]]
}

test "Ctrl-L's box counts neither a line break as hidden text, nor its receivers as readers" {
  var on_a = Writer.new(added_bullet, as_windows_stable)
  expect hidden_text_warnings(on_a.press(tag_entries + "w")) == (none, none)
  expect on_a.notes_after(enter) == `{windows|- A⏎}{mac|- B⏎}- C⏎`

  var on_b = Writer.new(added_bullet, as_mac_stable + down)
  expect rest_of_row(on_b.press(tag_entries + "b"), "Reaches:") == "mac beta (it's inside mac)"
  expect on_b.notes_after(enter) == `- A⏎{mac|{beta|- B⏎}}- C⏎`
}

test "Ctrl-L's longest line about hidden text can be read whole" {
  var writer = Writer.new(`a{not windows beta|b}`, as_windows_beta)
  expect hidden_text_warnings(writer.press(tag_entries + "45"))
    == (none, "windows stable, mac stable, linux beta")
}

test "if Ctrl-L hides the cursor's line, the cursor goes to the next" {
  expect Writer.new("a⏎b⏎", as_mac_stable + tag_entries + "w" + enter).notes_after("x")
    == `{windows|a⏎}xb⏎`
}

test "Ctrl-L leaves the cursor on its side of a tick" {
  (rights, expected) = each(
    (8, `{mac|Touch ID only{beta|, and Watch}.⏎}`),
    (9, `{mac|Touch ID{beta|, and Watch} only.⏎}`),
  )
  var writer = Writer.new(`Touch ID{beta|, and Watch}.⏎`, as_mac_stable + right.repeat(rights))
  expect writer.notes_after(tag_entries + "m" + enter + " only") == expected
}

test "Ctrl-L leaves the cursor before a tick that begins its line, and tags it with its entry" {
  keys = as_mac_stable + home + left + tag_entries + "m" + enter
  expect Writer.new(`{beta|New: }a⏎b⏎`, keys).notes_after("x") == `{mac|x{beta|New: }a⏎}b⏎`
  expect Writer.new(`{beta|New⏎}a⏎b⏎`, keys).notes_after("x") == `x{beta|New⏎}{mac|a⏎}b⏎`
}

test "Ctrl-L keeps the cursor at the end of a line whose line break it retags" {
  keys = as_windows_stable + end + each("", right) + tag_entries + "w" + enter
  expect Writer.new(added_bullet, keys).notes_after("x") == `{windows|- Ax⏎}{mac|- B⏎}- C⏎`
}

test "Ctrl-L changes nothing if it's canceled, or if everyone is chosen" {
  var writer = Writer.new(added_bullet, tag_entries + each("m" + ctrl_c, "a" + enter))
  expect writer.press(undo).contains("nothing to undo") and writer.notes() == added_bullet
}

test "Ctrl-L is refused under Ctrl-O" {
  var writer = in_press()
  expect writer.press(restrict + tag_entries).contains("lifts the restriction")
  expect writer.app.dialog is none and writer.notes() == bullets
}

// All of the commands

test "where there's no line, the commands on entries say so and change nothing" {
  notes = each("", "a⏎", `a⏎{linux|b}`)
  var writer = Writer.new(notes, as_mac_stable + ctrl_end)
  expect writer.press(each(delete_entries, tag_entries, move_up, move_down))
    .contains("There's no line here.")
  expect writer.press(undo).contains("nothing to undo") and writer.notes() == notes
}

test "after any keys, a command on entries keeps every line whole, and is one step of undo" (
  parts: List<Part>,
  view: Start,
  is_restricted: Bool,
  presses: List<Press>,
) {
  var writer = writer_for(parts, view, is_restricted)
  _ = writer.press(keys_of(presses, at_most: 15) + "go")
  _ = writer.press(each("", shift_up))
  before = copy writer.app.editor
  command = each(move_up, move_down, delete_entries, tag_entries)
  _ = writer.press(command)
  if writer.app.dialog is not none { _ = writer.press("b" + enter) }

  after = copy writer.app.editor
  for audience in Audience.all {
    (was, now) = (export(before.cells, audience), export(after.cells, audience))
    if command == move_up or command == move_down {
      expect now.lines().sorted() == was.lines().sorted()
    } else {
      expect is_subsequence(now.lines(), was.lines())
    }
  }

  if after.cells == before.cells { return }

  _ = writer.press("on" + undo)
  expect writer.app.editor.cells == after.cells
  _ = writer.press(undo)
  expect writer.app.editor.cells == before.cells
}
