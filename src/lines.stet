// Where a view's ticks and lines begin and end. A tick stands for a run of hidden cells, and a line
// ends at an LF that's shown.
import ./document { Cell }
import ./lens { Lens }

// Returns the end of the hidden text that starts here, which is `start` if there's none.
pub fn hidden_end(cells: [Cell], start: Size, lens: Lens) -> Size {
  start + (cells[start..].find_where(cell => lens.shows(cell.nesting)) else cells.size - start)
}

// Returns the start of the hidden text that ends here, which is `end` if there's none.
pub fn hidden_start(cells: [Cell], end: Size, lens: Lens) -> Size {
  cells[..end].find_last_where(cell => lens.shows(cell.nesting)).map(at => at + 1) else 0
}

pub fn is_shown_lf(cell: Cell, lens: Lens) -> Bool {
  cell.char == '\n' and lens.shows(cell.nesting)
}

// Returns whether this cell is shown as a part of a line's text, and not of its line break.
pub fn is_text(cells: [Cell], at: Size, lens: Lens) -> Bool {
  if cells[at].char == '\n' or not lens.shows(cells[at].nesting) { return false }
  cells[at].char != '\r' or cells.get(hidden_end(cells, at + 1, lens))?.char != '\n'
}

// Returns where the line that has this position starts, which is before any tick that begins it.
pub fn line_start(cells: [Cell], at: Size, lens: Lens) -> Size {
  cells[..at].find_last_where(cell => is_shown_lf(cell, lens)).map(lf => lf + 1) else 0
}

// Returns the first character that's shown on the line that has this position. After the view's
// last line break, there may be none.
pub fn first_on_line(cells: [Cell], at: Size, lens: Lens) -> Size? {
  first = hidden_end(cells, line_start(cells, at, lens), lens)
  if first < cells.size { first } else { none }
}

// The hidden text around a position, which may be empty, and whether its line shows text on each
// side of it.
pub data Gap { start: Size, end: Size, follows_text: Bool, precedes_text: Bool }

pub fn gap_at(cells: [Cell], at: Size, lens: Lens) -> Gap {
  (start, end) = (hidden_start(cells, at, lens), hidden_end(cells, at, lens))
  Gap {
    start,
    end,
    follows_text: start > 0 and not is_shown_lf(cells[start - 1], lens),
    precedes_text: end < cells.size and is_text(cells, end, lens),
  }
}
