// Tagging passages, changing their conditions, and visiting those for nobody.
import ../audience { Audience, Audiences, nobody }
import ../document { Cell }
import ../samples { Part }
import ./keyboard {
  Press, as_mac_stable, as_windows_beta, as_windows_stable, ctrl_home, delete, enter, escape, home,
  keys_of, next_unseen, retag, right, select_all, shift_right, tag, undo,
}
import ./writer { Writer, edited, hidden_text_warnings, writer_for }

test "a condition is picked by platform, by channel or one audience at a time" {
  (picks, spelling) = each(
    ("m", "mac"),
    ("b", "beta"),
    ("4", "mac beta"),
    ("wi", "not windows"),
    ("a6x7", "not linux beta"),
    ("mlm", "linux"),
    ("", "nobody"),
  )
  expect edited("a", select_all + tag + picks + enter) == "\{{spelling}|a}"
}

test "the picker says who the passage would reach inside the others" {
  var writer = Writer.new(`{mac|ab}`)
  expect writer.press(select_all + tag + "b").contains("Reaches:   mac beta (it's inside mac)")
  expect writer.press("bl").contains("Reaches:   nobody")
  expect not writer.press(escape).contains("Reaches") and writer.notes() == `{mac|ab}`
}

test "Ctrl-P starts from the passage's condition" {
  expect edited(`{mac|a}`, retag + "6" + enter) == `{mac, linux beta|a}`
  expect edited(`{mac|a}`, retag + "a" + enter) == "a"
  expect edited(`{mac|a}`, retag + "a" + enter + undo) == `{mac|a}`
}

test "Ctrl-P doesn't change just a part of the selection" {
  var writer = Writer.new(`a{mac|hidden}c`)
  screen = writer.press(as_windows_beta + select_all + tag + "b" + enter + select_all + retag)
  expect screen.contains("one at a time") and writer.app.dialog is none
  expect writer.notes() == `{beta|a}{mac|hidden}{beta|c}`

  // A tick that's inside the passage, or at the selection's edge, doesn't split it.
  expect edited(
    `{mac|x}{beta|a{mac|y}c}{mac|z}`,
    as_windows_beta + select_all + retag + "bw" + enter,
  ) == `{mac|x}{windows|a{mac|y}c}{mac|z}`
}

test "passages for nobody are counted in every view, and Ctrl-N visits each" {
  var writer = Writer.new(`{nobody|a} {mac|b{linux|c}}`)
  expect writer.press(as_windows_stable).contains("2 passages for nobody")

  // The caret is now past the first one's tick, so it comes to that by wrapping around.
  expect writer.press(next_unseen.repeat(2)).contains("1 of 2: unseen text, tagged nobody")
  second = writer.press(next_unseen)
  expect second.contains("‹ All text ›")
    and second.contains("2 of 2: unseen text, tagged mac › linux")
  expect writer.press(retag + "lb" + enter).contains("1 passage for nobody")
  expect writer.notes() == `{nobody|a} {mac|b{beta|c}}`
  expect not writer.press(next_unseen + delete).contains("for nobody")
  expect writer.press(next_unseen).contains("Every passage reaches someone.")
}

// What the box says about hidden text

const touch_id = `{mac|Touch ID{beta|, and a secret}.}`
const into_touch_as_mac_stable = as_mac_stable + home + right

test "Ctrl-P says who will also get hidden text" {
  var writer = Writer.new(touch_id)
  opened = writer.press(into_touch_as_mac_stable + retag)
  expect opened.contains("Reaches") and not opened.contains("Hidden text")
  expect hidden_text_warnings(writer.press("a")) == ("windows beta, linux beta", none)
  expect writer.notes_after(enter) == `Touch ID{beta|, and a secret}.`
}

test "Ctrl-P says who will lose hidden text, as the writer chooses" {
  var writer = Writer.new(touch_id)
  expect hidden_text_warnings(writer.press(into_touch_as_mac_stable + retag + "3")) == (none, none)
  expect hidden_text_warnings(writer.press("4w")) == ("windows beta", "mac beta")
  expect not writer.press(escape).contains("Reaches") and writer.notes() == touch_id
}

test "Ctrl-P says nothing about hidden text in All text" {
  var writer = Writer.new(touch_id)
  screen = writer.press(right + retag + each("", "a", "3", "34w"))
  expect screen.contains("Reaches") and not screen.contains("Hidden text")
}

// Spells those who receive one of these characters in `has` and not in `lacks`, if anyone does.
fn only_received_in(has: [Cell], lacks: [Cell], positions: [Int]) -> Text? {
  found = Audiences.matching(audience => positions.any(at => {
    has[at].nesting.reaches(audience) and not lacks[at].nesting.reaches(audience)
  }))

  if found == nobody { none } else { found.spelling() }
}

test "the box names exactly those who then gain hidden text, and those who lose some" (
  parts: List<Part>,
  presses: List<Press>,
  toggled: List<Audience>,
  selects: Bool,
  is_new: Bool,
) {
  var writer = writer_for(parts, each(0..=6), is_restricted: false, size: (80, 24))
  _ = writer.press(keys_of(presses, at_most: 10))
  _ = writer.press(ctrl_home)
  choice = "i" + toggled.first_items(6).map(audience => "{Int(audience) + 1}").join("")
  for _ in 0..8 {
    _ = writer.press(if selects { shift_right } else { right })
    var trial = Writer.showing(writer.app)
    if not trial.press(if is_new { tag } else { retag }).contains("Reaches") { continue }

    warnings = hidden_text_warnings(trial.press(choice))
    _ = trial.press(enter)
    (before, after) = (writer.app.editor.cells, trial.app.editor.cells)
    hidden = List
      .filled_by(before.size, at => Int(at))
      .filter(
        at => writer.app.editor.viewer is some(viewer) and not before[at].nesting.reaches(viewer)
      )
    expect warnings
      == (only_received_in(after, before, hidden), only_received_in(before, after, hidden))
  }
}

test "both lines about hidden text can be read whole, however long the rest of the box is" {
  depth = each(0, 100)
  passage = `{windows, mac stable, linux beta|a{not windows beta|b}}`
  notes = `{not linux stable|`.repeat(depth) + passage + "}".repeat(depth)
  var writer = Writer.new(notes)
  gaining = if depth == 0 { "mac beta, linux stable" } else { "mac beta" }
  expect hidden_text_warnings(writer.press(as_windows_beta + retag + "i"))
    == (gaining, "windows stable, mac stable, linux beta")
}
