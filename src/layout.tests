import ./caret { usual_caret }
import ./markup
import ./samples { Part, written }

fn window_text(notes: Str, at: Size, top: Size, size: (Size, Size)) -> List<Text> {
  cells = markup.parse(notes)
  page = Page { cells, lens: :shared(:mac_beta), columns: size.0 }
  window = page.window(usual_caret(cells, at, page.lens), top, size.1)
  window.rows.map(row => row.glyphs.map(glyph => glyph.text).join(""))
}

test "rows break after a space, or inside a word that's too long" {
  expect window_text("one two three", 0, 0, (8, 9)) == ["one two ", "three "]
  expect window_text("a 語語語語", 0, 0, (6, 9)) == ["a ", "語語", "語語 "]
}

test "the window moves only as far as it must to show the caret" {
  notes = "a\nb\nc\nd\ne"
  expect window_text(notes, at: 4, top: 2, size: (9, 2)) == ["b ", "c "]
  expect window_text(notes, at: 6, top: 2, size: (9, 2)) == ["c ", "d "]
  expect window_text(notes, at: 0, top: 2, size: (9, 2)) == ["a ", "b "]
}

test "the caret is always in the window, and rows fit" (
  parts: List<Part>,
  lens: Lens,
  position: u8,
  top: u8,
) {
  cells = markup.parse(written(parts))
  at = position % (cells.size + 1)
  page = Page { cells, lens, columns: each(0, 3, 20) }
  window = page.window(usual_caret(cells, at, lens), top, 3)
  glyph = window.rows[window.row].glyphs[window.glyph]
  expect window.rows.size <= 3 and glyph.caret.at <= at <= glyph.end
  for row in window.rows {
    expect row.glyphs.size == 1 or row.glyphs.sum(drawn => drawn.width()) <= page.columns
  }
}
