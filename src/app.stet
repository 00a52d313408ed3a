// The state of the interface around the editor.
import ./document { Cell }
import ./editor { Editor }
import ./layout { Excerpt, Page }

// The room that the text has on the screen.
pub data Area { columns: Size, rows: Size } where rows > 0

pub data App {
  file_name: Text,
  editor: Editor,
  // A position in the first row on the screen.
  top: Size = 0,
}

pub fn App.new(file_name: Str, take cells: List<Cell>) -> App {
  App { file_name, editor: Editor.new(cells) }
}

pub fn App.page(self, area: Area) -> Page {
  Page { cells: @editor.cells, lens: @editor.lens(), columns: area.columns }
}

pub fn App.window(self, area: Area) -> Excerpt {
  @page(area).window(@editor.caret, @top, area.rows)
}

pub fn App.scroll_to_caret(edit self, area: Area) { @top = @window(area).rows[0].start() }
