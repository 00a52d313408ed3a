// What each key does in the text.
import extra/tui { Event, Key }
import ./app { App, Area }
import ./motion { Motion }

fn motion_of(key: Key, has_ctrl: Bool, page_rows: Size, column: Int) -> Motion? {
  match key {
    :left => if has_ctrl { :word_left } else { :left }
    :right => if has_ctrl { :word_right } else { :right }
    :home => if has_ctrl { :first } else { :row_start }
    :end => if has_ctrl { :last } else { :row_end }
    :up => :rows(-1, column)
    :down => :rows(1, column)
    :page_up => :rows(-page_rows, column)
    :page_down => :rows(page_rows, column)
    else => none
  }
}

// Returns false if the event means nothing here.
pub fn handle(edit app: App, event: Event, area: Area) -> Bool {
  goal_column = app.goal_column.take() else app.window(area).column()
  app.notice.clear()
  match event {
    :key(:char(char), :plain) => app.type_text("{char}")
    :key(:enter, _) => app.type_text("\n")
    :paste(text) => app.type_text(text)
    :key(:backspace, _) | :key(:char('h'), :ctrl) => app.delete(:backward)
    :key(:delete, _) => app.delete(:forward)
    :key(key, mods) if motion_of(key, mods.has_ctrl, area.rows, goal_column) is some(motion) =>
      app.move(motion, area, selects: mods.has_shift)
    :key(:char('a'), :ctrl) => app.editor.select_all()
    :key(:escape, _) => app.editor.move_to(app.editor.caret)
    :key(:tab, :plain) => app.editor.cycle_view(1)
    :key(:tab, :shift) => app.editor.cycle_view(-1)
    :key(:char('o'), :ctrl) => app.toggle_restriction()
    :key(:char('r'), :ctrl) => app.editor.cycle_nesting()
    :key(:char('c'), :ctrl) => if app.copy_selection() { app.notice = "Copied." }
    :key(:char('x'), :ctrl) => if app.copy_selection() { app.delete(:forward) }
    :key(:char('v'), :ctrl) => app.paste()
    :key(:char('t'), :ctrl) => app.start_tag()
    :key(:char('p'), :ctrl) => app.start_retag()
    :key(:char('n'), :ctrl) => app.go_to_unseen()
    :key(:char('z'), :ctrl) => app.travel(:undo)
    :key(:char('y'), :ctrl) => app.travel(:redo)
    :key(:char('e'), :ctrl) => app.request = :export
    :key(:char('s'), :ctrl) => app.request = :save(then_quit: false)
    :key(:char('q'), :ctrl) => app.ask_to_quit()
    else => return false
  }

  app.scroll_to_caret(area)
  true
}
