// Wraps the notes into rows. Only the lines near the caret are laid out, however long the notes
// are.
import ./caret { Caret }
import ./document { Cell }
import ./glyphs { Glyph }
import ./lens { Lens }

// A row has at least one glyph.
pub data Row { glyphs: List<Glyph> }

pub fn Row.start(self) -> Size { @glyphs[0].caret.at }

pub fn Row.last(self) -> read Glyph { @glyphs[@glyphs.size - 1] }

// Consecutive rows, and the row and glyph that the caret is drawn on.
pub data Excerpt { rows: List<Row>, row: Size, glyph: Size }

pub fn Excerpt.column(self) -> Int { @rows[@row].glyphs[..@glyph].sum(glyph => glyph.width()) }

// The notes as they're seen through a lens, on a screen of some width.
pub data Page { cells: [Cell], lens: Lens, columns: Size }

// Breaks after a space where it can. Words stay out of the last column, so that there's room for
// the space or the line break after them.
fn wrap(take line: List<Glyph>, columns: Size) -> List<Row> {
  var rows = List<Row>(), row = List<Glyph>(), width = 0
  for glyph in take line {
    room = if glyph.kind is :space | :line_break | :end { columns } else { columns - 1 }
    while not row.is_empty() and width + glyph.width() > room {
      space = row.find_last_where(earlier => earlier.kind is :space)
      carried = row.split_off(space.map(at => at + 1) else row.size)
      rows.push(Row { glyphs: replace(edit row, carried) })
      width = row.sum(earlier => earlier.width())
    }

    width += glyph.width()
    row.push(glyph)
  }

  rows.push(Row { glyphs: row })
  rows
}

fn Page.rows_of_line(self, position: Size) -> List<Row> {
  wrap(glyphs.line_at(@cells, position, @lens), @columns)
}

pub fn Page.first_row(self) -> Row { @rows_of_line(0)[0] }

pub fn Page.last_row(self) -> Row {
  var rows = @rows_of_line(@cells.size)
  rows.remove(rows.size - 1)
}

fn find_glyph(rows: [Row], matches: fn(Glyph) -> Bool) -> (Size, Size)? {
  for index, row in rows {
    if row.glyphs.find_where(matches) is some(glyph) { return (index, glyph) }
  }

  none
}

// Returns the caret's row, with at least `margin` more on each side if there are that many.
pub fn Page.around(self, caret: Caret, margin: Size) -> Excerpt {
  var rows = @rows_of_line(caret.at)
  (row_in_line, glyph) = find_glyph(rows, each => each.caret == caret)
    else find_glyph(rows, each => caret.at < each.end or each.kind is :end)
    else panic("a line has every position from its start to its end")

  var row = row_in_line
  while row < margin and rows[0].start() > 0 {
    above = @rows_of_line(rows[0].start() - 1)
    row += above.size
    rows.replace_range(0, 0, above)
  }

  while rows.size <= row + margin and rows[rows.size - 1].last().kind is not :end {
    rows.append(@rows_of_line(rows[rows.size - 1].last().end))
  }

  Excerpt { rows, row, glyph }
}

// Returns the rows that fill a screen. They start with the row that has the position `top`, or as
// near to that as keeps the caret on the screen.
pub fn Page.window(self, caret: Caret, top: Size, height: Size) -> Excerpt {
  require height > 0

  near = @around(caret, height - 1)
  wanted = near.rows[..near.row + 1].find_last_where(row => row.start() <= top) else 0
  first = max(wanted, near.row + 1 - height)
  Excerpt {
    rows: copy near.rows[first..].first_items(height),
    row: near.row - first,
    glyph: near.glyph,
  }
}
