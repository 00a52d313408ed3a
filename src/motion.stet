// Where the caret goes when it's moved.
import ./caret { Caret, usual_caret }
import ./glyphs { Glyph }
import ./layout { Page, Row }
import ./lines { gap_at }

pub type Motion =
  | left
  | right
  | word_left
  | word_right
  | row_start
  | row_end
  | first
  | last
  // Down by this many rows, or up if it's negative, to the glyph at a column.
  | rows(count: Int, column: Int)

// Returns where the caret stops when it's sent to this glyph of a row. Beside a tick, that's the
// side on which typing joins the text that's shown, and not a hidden line.
fn stop_at(page: Page, row: Row, index: Size) -> Caret {
  (cells, lens, glyph) = (page.cells, page.lens, row.glyphs[index])

  // This goes by the line and not the row, since a row can break at a tick.
  gap = gap_at(cells, glyph.caret.at, lens)
  ends_text = gap.follows_text and not gap.precedes_text
  if ends_text and cells[gap.start..gap.end].any(cell => cell.char == '\n') {
    return usual_caret(cells, gap.start, lens)
  }

  // A tick that begins a row usually stands for whole lines. Passing one that's alone there takes
  // the caret to the next row, so that's only done to reach the start of its line's text.
  begins_row = index == 0 and glyph.kind is :tick
  begins_text = gap.precedes_text and not gap.follows_text
  if begins_row and (row.glyphs.size > 1 or begins_text) {
    return usual_caret(cells, gap.end, lens)
  }

  glyph.caret
}

pub fn caret_in_row(page: Page, row: Row, column: Int) -> Caret {
  var right_edge = 0
  for index, glyph in row.glyphs {
    right_edge += glyph.width()
    if column < right_edge { return stop_at(page, row, index) }
  }

  end_of_row(page, row)
}

fn end_of_row(page: Page, row: Row) -> Caret { stop_at(page, row, row.glyphs.size - 1) }

fn top(page: Page) -> Caret { caret_in_row(page, page.first_row(), 0) }

fn bottom(page: Page) -> Caret { end_of_row(page, page.last_row()) }

pub fn moved(page: Page, caret: Caret, motion: Motion) -> Caret {
  near = page.around(caret, if motion is :rows(count, _) { count.abs() } else { 1 })
  glyphs = near.rows.flat_map(row => row.glyphs)
  current = near.rows[..near.row].sum(row => row.glyphs.size) + near.glyph
  match motion {
    :left => glyphs[max(current - 1, 0)].caret
    :right => glyphs[min(current + 1, glyphs.size - 1)].caret
    :word_left => glyphs[word_start(glyphs[..current])].caret
    :word_right => glyphs[min(current + word_end(glyphs[current..]), glyphs.size - 1)].caret
    :row_start => caret_in_row(page, near.rows[near.row], 0)
    :row_end => end_of_row(page, near.rows[near.row])
    :first => top(page)
    :last => bottom(page)
    :rows(count, column) => {
      if near.rows.get(near.row + count) is some(row) { return caret_in_row(page, row, column) }
      if count < 0 { top(page) } else { bottom(page) }
    }
  }
}

// Returns where the last word of these glyphs starts.
fn word_start(glyphs: [Glyph]) -> Size {
  letter = glyphs.find_last_where(glyph => glyph.kind is :letter) else return 0
  glyphs[..letter].find_last_where(glyph => glyph.kind is not :letter).map(at => at + 1) else 0
}

// Returns where the first word of these glyphs ends.
fn word_end(glyphs: [Glyph]) -> Size {
  letter = glyphs.find_where(glyph => glyph.kind is :letter) else return glyphs.size
  letter
    + (glyphs[letter..].find_where(glyph => glyph.kind is not :letter) else glyphs.size - letter)
}
