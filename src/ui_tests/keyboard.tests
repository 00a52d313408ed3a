// What a terminal sends for each key and for the mouse, by what it does in the editor.

// Typing and deleting
pub const enter: Text = "\r"
pub const line_feed: Text = "\n"
pub const escape: Text = "\x1b"
pub const backspace: Text = "\x7f"
pub const ctrl_h: Text = "\x08"
pub const delete: Text = "\x1b[3~"

pub fn bracketed(text: Str) -> Text { "\x1b[200~{text}\x1b[201~" }

// Moving
pub const up: Text = "\x1b[A"
pub const down: Text = "\x1b[B"
pub const right: Text = "\x1b[C"
pub const left: Text = "\x1b[D"
pub const home: Text = "\x1b[H"
pub const end: Text = "\x1b[F"
pub const page_up: Text = "\x1b[5~"
pub const page_down: Text = "\x1b[6~"
pub const ctrl_right: Text = "\x1b[1;5C"
pub const ctrl_left: Text = "\x1b[1;5D"
pub const ctrl_home: Text = "\x1b[1;5H"
pub const ctrl_end: Text = "\x1b[1;5F"

// Selecting
pub const shift_up: Text = "\x1b[1;2A"
pub const shift_down: Text = "\x1b[1;2B"
pub const shift_right: Text = "\x1b[1;2C"
pub const shift_left: Text = "\x1b[1;2D"
pub const shift_end: Text = "\x1b[1;2F"
pub const ctrl_shift_left: Text = "\x1b[1;6D"
pub const select_all: Text = "\x01"

// Views. Those that begin with `as_` go there from "All text".
pub const tab: Text = "\t"
pub const back_tab: Text = "\x1b[Z"
pub const as_windows_stable: Text = tab
pub const as_windows_beta = tab.repeat(2)
pub const as_mac_stable = tab.repeat(3)
pub const as_mac_beta = tab.repeat(4)
pub const restrict: Text = "\x0f"

// Passages
pub const tag: Text = "\x14"
pub const retag: Text = "\x10"
pub const in_or_out: Text = "\x12"
pub const next_unseen: Text = "\x0e"

// Entries
pub const move_up: Text = "\x1b[1;3A"
pub const move_down: Text = "\x1b[1;3B"
pub const delete_entries: Text = "\x0b"
pub const tag_entries: Text = "\x0c"

// Editing. Ctrl-C copies, or closes a box.
pub const ctrl_c: Text = "\x03"
pub const cut: Text = "\x18"
pub const paste: Text = "\x16"
pub const undo: Text = "\x1a"
pub const redo: Text = "\x19"
pub const find_and_replace: Text = "\x06"

pub fn replacing(find: Str, new_text: Str) -> Text {
  find_and_replace + find + enter + new_text + enter
}

// Files, and the answers to the questions about them
pub const save: Text = "\x13"
pub const export_all: Text = "\x05"
pub const quit: Text = "\x11"
pub const discard: Text = "\x04"
pub const overwrite: Text = "\x17"

pub const help: Text = "\x07"

// The mouse. A column and a row are those of the text, counted from 0.
fn mouse(code: Int, column: Int, row: Int, is_release: Bool = false) -> Text {
  "\x1b[<{code};{column + 2};{row + 2}{if is_release { "m" } else { "M" }}"
}

pub const wheel_up = mouse(64, 3, 0)
pub const wheel_down = mouse(65, 3, 0)

pub fn click(column: Int, row: Int, has_shift: Bool = false) -> Text {
  code = if has_shift { 4 } else { 0 }
  mouse(code, column, row) + mouse(code, column, row, is_release: true)
}

pub fn drag(from: (Int, Int), to: (Int, Int)) -> Text {
  mouse(0, from.0, from.1) + mouse(32, to.0, to.1) + mouse(0, to.0, to.1, is_release: true)
}

// What a generated test chooses among.
pub table Press    | typed: Text {
  letter           | "x"
  space            | " "
  accent           | "\u{301}"
  wide             | "語"
  pasted_lines     | bracketed("one two three\rfour\r\rfive six")
  enter            | enter
  line_feed        | line_feed
  backspace        | backspace
  delete           | delete
  left             | left
  right            | right
  up               | up
  down             | down
  home             | home
  page_down        | page_down
  end              | end
  select_right     | shift_right.repeat(2)
  select_word_left | ctrl_shift_left
  select_down      | shift_down
  select_all       | select_all
  drag             | drag((1, 0), (4, 1))
  next_view        | tab
  previous_view    | back_tab
  restrict         | restrict
  in_or_out        | in_or_out
  tag_mac          | tag + "m" + enter
  tag_beta         | tag + "b" + enter
  retag_inverted   | retag + "i" + enter
  retag_everyone   | retag + "a" + enter
  move_up          | move_up
  move_down        | move_down
  delete_entries   | delete_entries
  tag_entries      | tag_entries + "b" + enter
  replace_letter   | replacing("a", "bc")
  remove_letters   | replacing("bc", "")
  next_unseen      | next_unseen
  copy_text        | ctrl_c
  cut              | cut
  paste            | paste
  undo             | undo
  redo             | redo
}

// Returns the keys of the first presses, since a test of them all would be slow.
pub fn keys_of(presses: [Press], at_most: Size) -> Text {
  presses.first_items(at_most).map(press => press.typed).join("")
}
