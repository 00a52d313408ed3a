// Where the caret goes when it's moved.
import ./caret { Caret, usual_caret }
import ./glyphs { Glyph }
import ./layout { Page, Row }
import ./lines { hidden_end, hidden_start, is_text }

pub type Motion =
  | left
  | right
  | word_left
  | word_right
  | row_start
  | row_end
  | first
  | last
  // Down by this many rows, or up if it's negative, to the glyph at a column.
  | rows(count: Int, column: Int)

// Brings a caret at either end of a line to the same side of a tick as the line's text, where
// typing would otherwise join a hidden line. It goes by the cells, since a row can break at a tick.
fn beside_text(page: Page, caret: Caret) -> Caret {
  (cells, lens) = (page.cells, page.lens)
  start = hidden_start(cells, caret.at, lens)
  end = hidden_end(cells, caret.at, lens)
  begins_line = start == 0 or cells[start - 1].char == '\n'
  ends_line = end == cells.size or not is_text(cells, end, lens)
  if begins_line and not ends_line and caret.at < end { return usual_caret(cells, end, lens) }

  hides_break = cells[start..caret.at].any(cell => cell.char == '\n')
  if ends_line and not begins_line and hides_break {
    usual_caret(cells, start, lens)
  } else {
    caret
  }
}

// At the start of a row, the caret goes after a tick. That tick usually stands for whole lines, and
// words that were typed before it would be joined to the first of them.
pub fn caret_in_row(page: Page, row: Row, column: Int) -> Caret {
  var right_edge = 0
  for index, glyph in row.glyphs {
    right_edge += glyph.width()
    if column < right_edge and not (index == 0 and glyph.kind is :tick) {
      return beside_text(page, glyph.caret)
    }
  }

  beside_text(page, row.last().caret)
}

fn top(page: Page) -> Caret { caret_in_row(page, page.first_row(), 0) }

fn bottom(page: Page) -> Caret { beside_text(page, page.last_caret()) }

pub fn moved(page: Page, caret: Caret, motion: Motion) -> Caret {
  near = page.around(caret, if motion is :rows(count, _) { count.abs() } else { 1 })
  glyphs = near.rows.flat_map(row => row.glyphs)
  current = near.rows[..near.row].sum(row => row.glyphs.size) + near.glyph
  match motion {
    :left => glyphs[max(current - 1, 0)].caret
    :right => glyphs[min(current + 1, glyphs.size - 1)].caret
    :word_left => glyphs[word_start(glyphs[..current])].caret
    :word_right => glyphs[min(current + word_end(glyphs[current..]), glyphs.size - 1)].caret
    :row_start => caret_in_row(page, near.rows[near.row], 0)
    :row_end => beside_text(page, near.rows[near.row].last().caret)
    :first => top(page)
    :last => bottom(page)
    :rows(count, column) => {
      if near.rows.get(near.row + count) is some(row) { return caret_in_row(page, row, column) }
      if count < 0 { top(page) } else { bottom(page) }
    }
  }
}

// Returns where the last word of these glyphs starts.
fn word_start(glyphs: [Glyph]) -> Size {
  letter = glyphs.find_last_where(glyph => glyph.kind is :letter) else return 0
  glyphs[..letter].find_last_where(glyph => glyph.kind is not :letter).map(at => at + 1) else 0
}

// Returns where the first word of these glyphs ends.
fn word_end(glyphs: [Glyph]) -> Size {
  letter = glyphs.find_where(glyph => glyph.kind is :letter) else return glyphs.size
  letter
    + (glyphs[letter..].find_where(glyph => glyph.kind is not :letter) else glyphs.size - letter)
}
