import ./caret { usual_caret }
import ./lens { Lens }
import ./markup

// Returns the position and the depth of the caret after each motion.
fn visits(notes: Str, lens: Lens, motions: [Motion]) -> List<(Size, Size)> {
  cells = markup.parse(notes)
  page = Page { cells, lens, columns: 20 }
  var caret = usual_caret(cells, 0, lens)
  motions.map(motion => {
    caret = moved(page, caret, motion)
    (caret.at, caret.nesting.depth())
  })
}

test "a tick is one step, however much it hides" {
  expect visits(`a{linux|xyz}b`, :shared(:mac_beta), [:right, :right, :right, :right, :left, :left])
    == [(1, 0), (4, 0), (5, 0), (5, 0), (4, 0), (1, 0)]
}

test "when everything is shown, the caret steps into and out of passages" {
  expect visits(`a{mac|x}b`, :everything, [:right, :right, :right, :right, :left])
    == [(1, 0), (1, 1), (2, 1), (2, 0), (2, 1)]
}

test "the start of a row is after the lines that are hidden above it" {
  motions: List<Motion> = [:rows(1, 0), :row_end, :row_start, :left]
  expect visits("a\n\{linux|x\n}bc", :shared(:mac_beta), motions)
    == [(4, 0), (6, 0), (4, 0), (2, 0)]
}

test "moving past the first or the last row goes to that end" {
  expect visits("ab\ncd", :everything, [:rows(1, 1), :rows(1, 1), :rows(-9, 1), :last, :first])
    == [(4, 0), (5, 0), (0, 0), (5, 0), (0, 0)]
}

test "the caret moves by words" {
  motions: List<Motion> = [:word_right, :word_right, :word_right, :word_left, :word_left]
  expect visits("one  two", :everything, motions) == [(3, 0), (8, 0), (8, 0), (5, 0), (0, 0)]
}
