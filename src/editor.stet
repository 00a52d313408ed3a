// The notes that are being edited, and what the writer can do to them. This module knows nothing
// about keys or the screen.
import ./audience { Audience }
import ./caret { Caret, hidden_end, usual_caret }
import ./document { Cell, Span }
import ./lens { Lens }

// The cells are shared, because the whole state is copied at each key.
pub type Editor {
  pub readonly cells: Frozen<List<Cell>>,
  // The audience whose variant is shown, or none if everything is.
  pub readonly viewer: Audience? = none,
  pub readonly caret: Caret,
  // The other end of the selection.
  anchor: Size? = none,
}

pub fn Editor.new(take cells: List<Cell>) -> Editor {
  caret = usual_caret(cells, 0, :everything)
  Editor { cells: Frozen.of(cells), caret }
}

pub fn Editor.lens(self) -> Lens {
  viewer = @viewer else return :everything
  :shared(viewer)
}

pub fn Editor.selection(self) -> Span? {
  anchor = try @anchor
  if anchor == @caret.at { return none }
  Span { start: min(anchor, @caret.at), end: max(anchor, @caret.at) }
}

pub fn Editor.move_to(edit self, take caret: Caret, selects: Bool = false) {
  require caret.at <= @cells.size

  @anchor = if selects { @anchor else @caret.at } else { none }
  @caret = caret
}

pub fn Editor.select_all(edit self) {
  @anchor = 0
  @caret = usual_caret(@cells, @cells.size, @lens())
}

// If the caret's place becomes hidden, it moves past the tick, so that typing can't land in the
// middle of another audience's words.
pub fn Editor.view_as(edit self, viewer: Audience?) {
  @viewer = viewer
  @anchor = none
  lens = @lens()
  follows_hidden = @caret.at > 0 and not lens.shows(@cells[@caret.at - 1].nesting)
  if follows_hidden or not lens.shows(@caret.nesting) {
    @caret = usual_caret(@cells, hidden_end(@cells, @caret.at, lens), lens)
  }
}

// Steps through the views, which are everything and then each audience.
pub fn Editor.cycle_view(edit self, step: Int) {
  current = @viewer.map(viewer => Int(viewer) + 1) else 0
  next = (current + step).floor_mod(Audience.all.size + 1)
  @view_as(Audience.all.get(next - 1))
}
