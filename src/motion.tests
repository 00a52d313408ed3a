import ./audience { Audience }
import ./caret { usual_caret }
import ./document { Cell }
import ./lens { Lens }
import ./markup
import ./model
import ./samples { Run, notes_of }

// Returns the position and the depth of the caret after each motion.
fn visits(notes: Str, lens: Lens, motions: [Motion]) -> List<(Size, Size)> {
  cells = markup.parse(notes)
  page = Page { cells, lens, columns: 20 }
  var caret = usual_caret(cells, 0, lens)
  motions.map(motion => {
    caret = moved(page, caret, motion)
    (caret.at, caret.nesting.depth())
  })
}

test "a tick is one step, however much it hides" {
  expect visits(`a{linux|xyz}b`, :shared(:mac_beta), [:right, :right, :right, :right, :left, :left])
    == [(1, 0), (4, 0), (5, 0), (5, 0), (4, 0), (1, 0)]
}

test "when everything is shown, the caret steps into and out of passages" {
  expect visits(`a{mac|x}b`, :everything, [:right, :right, :right, :right, :left])
    == [(1, 0), (1, 1), (2, 1), (2, 0), (2, 1)]
}

test "the start of a row is after the lines that are hidden above it" {
  motions: List<Motion> = [:rows(1, 0), :row_end, :row_start, :left]
  expect visits("a\n\{linux|x\n}bc", :shared(:mac_beta), motions)
    == [(4, 0), (6, 0), (4, 0), (2, 0)]
}

test "moving past the first or the last row goes to that end" {
  expect visits("ab\ncd", :everything, [:rows(1, 1), :rows(1, 1), :rows(-9, 1), :last, :first])
    == [(4, 0), (5, 0), (0, 0), (5, 0), (0, 0)]
}

test "the caret moves by words" {
  motions: List<Motion> = [:word_right, :word_right, :word_right, :word_left, :word_left]
  expect visits("one  two", :everything, motions) == [(3, 0), (8, 0), (8, 0), (5, 0), (0, 0)]
}

test "a CR that a tick parts from its LF is drawn, so the line ends just after it" {
  expect visits("\r\{mac|\n}\n", :shared(:linux_beta), [:row_end]) == [(1, 0)]
}

// Returns whether a letter that's typed at the caret shares a line of All text with some of the
// text that's shown on its line, if there's any.
fn joins_shown_text(cells: [Cell], caret: Caret, viewer: Audience) -> Bool {
  at = Int(caret.at)
  typed = cells[..at] + [Cell { char: 'Z', nesting: caret.nesting }] + cells[at..]
  line = model.lines(typed, viewer).first_where(line => line.text.has(at)) else return false
  others = line.text.filter(other => other != at)
  others.is_empty()
    or others.any(other => typed[min(at, other)..max(at, other)].all(cell => cell.char != '\n'))
}

test "after a move by rows or to an end, no hidden line break parts typing from its line's text" (
  runs: List<Run>,
  viewer: Audience,
) {
  cells = markup.parse(notes_of(runs))

  // A click is a move by no rows.
  var motions: List<Motion> = [:row_start, :row_end, :first, :last]
  for count in [-3, -1, 0, 1, 3] {
    for column in [0, 1, 2, 80] { motions.push(:rows(count, column)) }
  }

  // The narrow pages wrap around a tick, or leave it alone on its row.
  for columns in [Size(80), 4, 2, 1] {
    page = Page { cells, lens: :shared(viewer), columns }
    for at in 0..=cells.size {
      for motion in motions {
        caret = moved(page, usual_caret(cells, at, page.lens), motion)
        expect joins_shown_text(cells, caret, viewer)
      }
    }
  }
}
