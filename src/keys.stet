// What each key and the mouse do in the text.
import extra/tui { Event, Key, MouseEvent }
import ./app { App, Area }
import ./fields { Fields }
import ./motion { Motion }

fn motion_of(key: Key, has_ctrl: Bool, page_rows: Size, column: Int) -> Motion? {
  match key {
    :left => if has_ctrl { :word_left } else { :left }
    :right => if has_ctrl { :word_right } else { :right }
    :home => if has_ctrl { :first } else { :row_start }
    :end => if has_ctrl { :last } else { :row_end }
    :up => :rows(-1, column)
    :down => :rows(1, column)
    :page_up => :rows(-page_rows, column)
    :page_down => :rows(page_rows, column)
    else => none
  }
}

// Returns true for the LF of a CR LF, whose CR has already counted as Enter. The text and
// `dialogs.box` pass it every event first, so nothing else needs to know about CR LF.
pub fn take_lf_after_cr(edit app: App, event: Event) -> Bool {
  follows_cr = replace(edit app.follows_cr, event is :key(:enter, _))
  follows_cr and event is :key(:char('j'), :ctrl)
}

// Returns false if the event means nothing here.
pub fn handle(edit app: App, event: Event, area: Area) -> Bool {
  if take_lf_after_cr(edit app, event) { return true }

  goal_column = app.goal_column.take() else app.window(area).column()
  app.notice.clear()
  match event {
    :key(:char(char), :plain) => app.type_text("{char}")
    :key(:enter, _) | :key(:char('j'), :ctrl) => app.type_text("\n")
    :paste(text) => app.paste_text(text)
    :key(:backspace, _) | :key(:char('h'), :ctrl) => app.delete(:backward)
    :key(:delete, _) => app.delete(:forward)
    :key(:up, :alt) => app.move_entries(:up)
    :key(:down, :alt) => app.move_entries(:down)
    :key(key, mods) if motion_of(key, mods.has_ctrl, area.rows, goal_column) is some(motion) =>
      app.move(motion, area, selects: mods.has_shift)
    :key(:char('a'), :ctrl) => app.editor.select_all()
    :key(:escape, _) => app.editor.move_to(app.editor.caret)
    :key(:tab, :plain) => app.editor.cycle_view(1)
    :key(:tab, :shift) => app.editor.cycle_view(-1)
    :key(:char('o'), :ctrl) => app.toggle_restriction()
    :key(:char('r'), :ctrl) => app.editor.cycle_nesting()
    :key(:char('c'), :ctrl) => if app.copy_selection() { app.notice = "Copied." }
    :key(:char('x'), :ctrl) => if app.copy_selection() { app.delete(:forward) }
    :key(:char('v'), :ctrl) => app.paste()
    :key(:char('f'), :ctrl) => app.dialog = :replace(Fields {}, area)
    :key(:char('k'), :ctrl) => app.delete_entries()
    :key(:char('t'), :ctrl) => app.start_tag()
    :key(:char('l'), :ctrl) => app.start_tag_entries()
    :key(:char('p'), :ctrl) => app.start_retag()
    :key(:char('n'), :ctrl) => app.go_to_unseen()
    :key(:char('z'), :ctrl) => app.travel(:undo)
    :key(:char('y'), :ctrl) => app.travel(:redo)
    :key(:char('e'), :ctrl) => app.request = :export
    :key(:char('s'), :ctrl) => app.request = :save(then_quit: false)
    :key(:char('q'), :ctrl) => app.ask_to_quit()
    :key(:function(1), _) | :key(:char('g'), :ctrl) => app.dialog = :help
    :mouse(mouse) => handle_mouse(edit app, mouse, area, goal_column)
    else => return false
  }

  app.scroll_to_caret(area)
  true
}

const wheel_rows = 3

fn handle_mouse(edit app: App, mouse: MouseEvent, area: Area, goal_column: Int) {
  match mouse.act {
    :press(:left) => app.point_at(mouse.column, mouse.row, area, selects: mouse.mods.has_shift)
    :drag(:left) => app.point_at(mouse.column, mouse.row, area, selects: true)
    :scroll_up => app.move(:rows(-wheel_rows, goal_column), area, selects: false)
    :scroll_down => app.move(:rows(wheel_rows, goal_column), area, selects: false)
    else => {}
  }
}

pub const reminder = "Tab view  ^O only this view  ^T tag  ^E export  ^S save  ^Q quit  F1 help"

pub const help: List<(Text, Text)> = [
  ("Tab Shift-Tab", "View the next or the previous audience"),
  ("^O", "Edit for only this audience, or share again"),
  ("^T", "Tag the selection, or the next words"),
  ("^L", "Tag whole lines, with their hidden text"),
  ("^P", "Change or remove this passage's condition"),
  ("^R", "Step out of this passage, or into its neighbor"),
  ("^N", "Go to the next passage that nobody would see"),
  ("^E", "Export all six variants"),
  ("Shift-arrows ^A", "Select, or select all"),
  ("^X ^C ^V", "Cut, copy and paste"),
  ("^F", "Find and replace throughout this view"),
  ("Alt-Up Alt-Down", "Move whole lines up or down"),
  ("^K", "Delete whole lines"),
  ("^Z ^Y", "Undo and redo"),
  ("^S ^Q", "Save, and quit"),
  ("F1 ^G", "Show this help"),
]
