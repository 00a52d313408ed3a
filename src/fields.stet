// The two fields in which the writer says what to find, and what to replace it with.
import unicode
import extra/term_ui as ui
import extra/tui { Event, Style }
import ./document { Cell }

pub data Fields { find: Text = "", new_text: Text = "", is_in_find: Bool = true }

// Returns false if the event isn't typing, a paste or Backspace.
pub fn Fields.handle(edit self, event: Event, clipboard: [Cell]) -> Bool {
  edit field = if @is_in_find { @find } else { @new_text }
  match event {
    :key(:char(char), :plain) => field.push_char(char)
    :paste(text) => paste(edit field, text.char_list())
    :key(:char('v'), :ctrl) => paste(edit field, clipboard.map(cell => cell.char))
    :key(:backspace, _) | :key(:char('h'), :ctrl) => if not field.is_empty() {
      field.truncate(unicode.grapheme_start(field, field.size - 1))
    }
    else => return false
  }

  true
}

fn paste(edit field: Text, pasted: [Char]) {
  for char in pasted {
    if char is not '\r' | '\n' { field.push_char(char) }
  }
}

// A long text shows its end, which is where it's edited. The underline shows a space there.
fn show_field(title: Str, text: Str, has_cursor: Bool) {
  ui.row(() => {
    ui.label(title, style: Style { bold: has_cursor }, width: :fixed(14))
    ui.canvas(height: :fixed(1), (edit frame) => {
      drawn = text.replace("\t", "    ")
      width = tui.display_width(drawn)
      start = min(frame.columns - 1 - width, 0)
      frame.put(start, 0, drawn, Style { underline: true })
      if has_cursor { frame.cursor = (start + width, 0) }
    })
  })
}

// Returns true when the writer asks for the replacement.
pub fn show(edit fields: Fields) -> Bool {
  claim if result { not fields.find.is_empty() }

  show_field("Find", fields.find, has_cursor: fields.is_in_find)
  show_field("Replace with", fields.new_text, has_cursor: not fields.is_in_find)
  if ui.is_pressed(:tab, help: "other field") or ui.is_pressed(:tab, mods: :shift) {
    fields.is_in_find = not fields.is_in_find
  }

  is_enter = ui.is_pressed(:enter, help: if fields.is_in_find { "next" } else { "replace all" })
    or ui.is_pressed(:char('j'), mods: :ctrl)
  if not is_enter or fields.find.is_empty() { return false }
  if not fields.is_in_find { return true }

  fields.is_in_find = false
  false
}
