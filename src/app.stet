// The state of the interface around the editor.
import ./document { Cell }
import ./editor { Editor }
import ./layout { Excerpt, Page }
import ./motion { Motion, moved }

// The room that the text has on the screen.
pub data Area { columns: Size, rows: Size } where rows > 0

pub data App {
  file_name: Text,
  editor: Editor,
  // A position in the first row on the screen.
  top: Size = 0,
  // The column that Up and Down aim for, which lasts while they pass through shorter rows.
  goal_column: Int? = none,
}

pub fn App.new(file_name: Str, take cells: List<Cell>) -> App {
  App { file_name, editor: Editor.new(cells) }
}

pub fn App.page(self, area: Area) -> Page {
  Page { cells: @editor.cells, lens: @editor.lens(), columns: area.columns }
}

pub fn App.window(self, area: Area) -> Excerpt {
  @page(area).window(@editor.caret, @top, area.rows)
}

pub fn App.scroll_to_caret(edit self, area: Area) { @top = @window(area).rows[0].start() }

pub fn App.move(edit self, motion: Motion, area: Area, selects: Bool) {
  caret = moved(@page(area), @editor.caret, motion)
  @editor.move_to(caret, selects)
  if motion is :rows(_, column) { @goal_column = column }
}
