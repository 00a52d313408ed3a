// Finding passages, making them and changing their conditions.
import ./audience { Audience, Audiences }
import ./document { Cell, Span }
import ./lens { Lens }
import ./nesting { Nesting }

// Returns the passage with this nesting that touches this position. It's empty if there's none.
pub fn passage_at(cells: [Cell], at: Size, nesting: Nesting) -> Span {
  before = cells[..at].find_last_where(cell => not cell.nesting.is_within(nesting))
  after = cells[at..].find_where(cell => not cell.nesting.is_within(nesting))
  Span { start: before.map(i => i + 1) else 0, end: after.map(i => at + i) else cells.size }
}

// Returns the notes with a new passage around the text that's shown in `span`. It goes inside the
// first `depth` passages of that text, and around any others.
pub fn tagged(
  cells: [Cell],
  span: Span,
  depth: Size,
  condition: Audiences,
  lens: Lens,
) -> List<Cell> {
  claim result.size == cells.size
  claim every at in 0..cells.size {
    if span.start <= at < span.end and lens.shows(cells[at].nesting) {
      result[at].char == cells[at].char and every audience: Audience {
        result[at].nesting.reaches(audience)
          == (cells[at].nesting.reaches(audience) and condition.has(audience))
      }
    } else {
      result[at] == cells[at]
    }
  }

  List.filled_by(cells.size, at => {
    cell = cells[at]
    if span.start <= at < span.end and lens.shows(cell.nesting) {
      Cell { ..cell, nesting: cell.nesting.with_inserted(depth, condition) }
    } else {
      cell
    }
  })
}

// Returns the notes with another condition on the passage at `span`, which is inside `depth`
// others.
pub fn retagged(cells: [Cell], span: Span, depth: Size, condition: Audiences) -> List<Cell> {
  var edited = copy cells
  for edit cell in edited[span.start..span.end] {
    cell.nesting = cell.nesting.with_replaced(depth, condition)
  }

  edited
}
