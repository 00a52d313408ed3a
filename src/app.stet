// The state of the interface around the editor.
import ./audience { nobody }
import ./document { Cell, cells_of }
import ./editor { Direction, Editor }
import ./entries { Way }
import ./fields { Fields }
import ./history { Travel }
import ./layout { Excerpt, Page }
import ./markup
import ./motion { Motion, caret_in_row, moved }
import ./nesting { Nesting }
import ./picker { Picker }

// The room that the text has on the screen.
pub data Area { columns: Size, rows: Size } where rows > 0

pub type Dialog =
  | confirm_quit
  | confirm_overwrite(then_quit: Bool)
  | pick(Picker)
  // The area is that of the text behind the box, which scrolls to where the cursor ends up.
  | replace(Fields, Area)
  | help

// Work that needs files. It's done as soon as the key has been handled.
pub type Request = save(then_quit: Bool) | overwrite(then_quit: Bool) | export

pub data App {
  file_name: Text,
  // What the file held when it was last read or saved.
  saved_text: Frozen<Text>,
  editor: Editor,
  // A position in the first row on the screen.
  top: Size = 0,
  // The column that Up and Down aim for, which lasts while they pass through shorter rows.
  goal_column: Int? = none,
  // What Enter types, which is CR LF if the file came with those.
  line_break: Text,
  // Whether the last thing that the writer pressed was Enter, which a terminal sends as CR.
  follows_cr: Bool = false,
  clipboard: Frozen<List<Cell>> = Frozen.of([]),
  // Shown until the next key.
  notice: Text = "",
  dialog: Dialog? = none,
  request: Request? = none,
  has_quit: Bool = false,
}

pub fn App.new(file_name: Str, text: Str) -> App {
  (first_line, _) = text.cut('\n')
  App {
    file_name,
    saved_text: Frozen.of(Text(text)),
    editor: Editor.new(markup.parse(text)),
    line_break: if first_line.ends_with("\r") { "\r\n" } else { "\n" },
  }
}

pub fn App.page(self, area: Area) -> Page {
  Page { cells: @editor.cells, lens: @editor.lens(), columns: area.columns }
}

pub fn App.window(self, area: Area) -> Excerpt {
  @page(area).window(@editor.caret, @top, area.rows)
}

pub fn App.scroll_to_caret(edit self, area: Area) { @top = @window(area).rows[0].start() }

pub fn App.move(edit self, motion: Motion, area: Area, selects: Bool) {
  caret = moved(@page(area), @editor.caret, motion)
  @editor.move_to(caret, selects)
  if motion is :rows(_, column) { @goal_column = column }
}

// Moves the caret to a place on the screen. A drag can go above or below the text, which scrolls
// it.
pub fn App.point_at(edit self, column: Int, row: Int, area: Area, selects: Bool) {
  window = @window(area)
  if window.rows.get(row) is some(pointed) {
    @editor.move_to(caret_in_row(@page(area), pointed, column), selects)
  } else {
    @move(:rows(row - window.row, column), area, selects)
  }
}

// Terminals send the line breaks of a paste in any of three ways.
fn App.with_line_breaks(self, text: Str) -> Text {
  text.replace("\r\n", "\n").replace("\r", "\n").replace("\n", @line_break)
}

pub fn App.type_text(edit self, text: Str) { @editor.type_text(@with_line_breaks(text)) }

// Text from the terminal has no conditions of its own.
pub fn App.paste_text(edit self, text: Str) {
  @editor.paste(cells_of(@with_line_breaks(text), Nesting.outermost()))
}

pub fn App.delete(edit self, direction: Direction) {
  span = @editor.deletion_span(direction) else return
  if @editor.cells[span.start..span.end].any(cell => not @editor.lens().shows(cell.nesting)) {
    @notice = "The text that's hidden at the tick was kept."
  }

  @editor.delete(direction)
}

pub fn App.move_entries(edit self, way: Way) {
  @editor.move_entries(way, @line_break) catch refusal { @notice = refusal.message }
}

pub fn App.delete_entries(edit self) {
  kept_for = @editor.delete_entries() catch refusal { return @notice.add(refusal.message) }
  if kept_for != nobody { @notice = "Kept for: {kept_for.spelling()}" }
}

// Returns false if no text is selected.
pub fn App.copy_selection(edit self) -> Bool {
  selected = @editor.selected_cells()
  if selected.is_empty() {
    @notice = "No text is selected. Shift and an arrow selects, and Ctrl-Q quits."
    return false
  }

  @clipboard = Frozen.of(selected)
  true
}

pub fn App.paste(edit self) {
  if @clipboard.is_empty() { return @notice.add("Nothing has been cut or copied yet.") }

  recipients = @editor.recipients()
  if @clipboard.any(cell => not cell.nesting.reach().has_all(recipients)) {
    @notice = "The pasted text kept its conditions, so fewer audiences get some of it."
  }

  @editor.paste(@clipboard)
}

pub fn App.toggle_restriction(edit self) {
  if @editor.viewer is none {
    @notice = "To edit for one audience only, first press Tab to view it."
  } else {
    @editor.toggle_restriction()
  }
}

pub fn App.travel(edit self, travel: Travel) {
  @editor.travel(travel) catch refusal { @notice = refusal.message }
}

pub fn App.ask_to_quit(edit self) {
  claim @has_quit == (old @has_quit or not old @editor.is_modified)

  if @editor.is_modified { @dialog = :confirm_quit } else { @has_quit = true }
}

pub fn App.start_tag(edit self) {
  if @editor.tag_refusal() is some(refusal) { return @notice.add(refusal.message) }
  @dialog = :pick(Picker { target: :new_passage, outer: @editor.typing_nesting(), chosen: nobody })
}

pub fn App.start_tag_entries(edit self) {
  found = @editor.readership() catch refusal { return @notice.add(refusal.message) }
  @dialog = :pick(Picker {
    target: :entries,
    outer: found.outer,
    chosen: nobody,
    readers: found.readers,
    hidden: found.hidden,
  })
}

pub fn App.start_retag(edit self) {
  if @editor.retag_refusal() is some(refusal) { return @notice.add(refusal.message) }

  nesting = @editor.typing_nesting()
  depth = nesting.depth() - 1
  @dialog = :pick(Picker {
    target: :current_passage,
    outer: nesting.outer(depth),
    chosen: nesting.conditions[depth],
    hidden: @editor.hidden_reach(),
  })
}

pub fn App.finish_tag(edit self, picked: Picker) {
  {
    match picked.target {
      :new_passage => @editor.tag(picked.chosen)
      :entries => @editor.tag_entries(picked.chosen)
      :current_passage => @editor.retag(picked.chosen)
    }
  } catch refusal {
    @notice = refusal.message
  }
}

pub fn App.replace_all(edit self, find: Str, new_text: Str, area: Area) {
  tally = @editor.replace_all(find, new_text)
  skipped = if tally.skipped == 0 { "" } else { ", skipped {tally.skipped}" }
  @notice = "Replaced {tally.replaced}{skipped}."
  @scroll_to_caret(area)
}

pub fn App.go_to_unseen(edit self) {
  index = @editor.go_to_unseen() else return @notice.add("Every passage reaches someone.")
  conditions = @editor.unseen[index].nesting.spelling()
  @notice =
    "{index + 1} of {@editor.unseen.size}: unseen text, tagged {conditions}. Ctrl-P changes it."
}
