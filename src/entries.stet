// Finds the entries: the lines of "All text", joined wherever an export's line has text from
// several. A view's line belongs to the entry that has its first shown character.
import ./audience { Audience, Audiences }
import ./breaks { text_end }
import ./document { Cell, Span }
import ./lens { Lens }
import ./lines { first_on_line, hidden_start, is_shown_lf, is_text }

// Returns the edges of the entries, from the start of the notes to their end.
pub fn edges(cells: [Cell]) -> List<Size> {
  var found: List<Size> = [0]

  // For each audience, where the latest text of its current line is.
  var latest_text: [Size?; 6] = [none; 6]
  for at, cell in cells {
    for audience in Audience.all {
      edit latest = latest_text[Int(audience)]
      if is_text(cells, at, :shared(audience)) {
        while latest is some(earlier) and found[found.size - 1] > earlier { _ = found.pop() }
        latest = at
      } else if is_shown_lf(cell, :shared(audience)) {
        latest = none
      }
    }

    if cell.char == '\n' or at == cells.size - 1 { found.push(at + 1) }
  }

  found
}

// Returns the index of the entry that has this cell.
fn index_at(edges: [Size], at: Size) -> Size { edges.partition_point(edge => edge <= at) - 1 }

// The entries that a command takes, which run from `edges[first]` to `edges[end]`.
pub data Taken { edges: List<Size>, first: Size, end: Size } where first < end < edges.size

pub fn Taken.span(self) -> Span { Span { start: @edges[@first], end: @edges[@end] } }

pub fn Taken.count(self) -> Size { @end - @first }

pub fn Taken.entry(self, i: Size) -> Span {
  Span { start: @edges[@first + i], end: @edges[@first + i + 1] }
}

pub fn Taken.own_edges(self) -> [Size] { @edges[@first..@end + 1] }

// Returns the entries of the lines that have selected text, or else that of the cursor's line.
pub fn taken(cells: [Cell], selected: Span, cursor: Size, lens: Lens) -> Taken? {
  shown_end = hidden_start(cells, selected.end, lens)
  (from, to) = if shown_end > selected.start {
    (selected.start, shown_end - 1)
  } else {
    (cursor, cursor)
  }

  (first_line, last_line) =
    (try first_on_line(cells, from, lens), try first_on_line(cells, to, lens))
  all = edges(cells)
  Taken { first: index_at(all, first_line), end: index_at(all, last_line) + 1, edges: all }
}

// Returns the first character of the view's first line that belongs after this edge.
fn line_after(cells: [Cell], edge: Size, lens: Lens) -> Size? {
  start = try first_on_line(cells, edge, lens)
  if start >= edge { return start }
  first_on_line(
    cells,
    edge + (try cells[edge..].find_where(cell => is_shown_lf(cell, lens))) + 1,
    lens,
  )
}

// Returns the first character of the view's last line that belongs before this edge.
fn line_before(cells: [Cell], edge: Size, lens: Lens) -> Size? {
  end = hidden_start(cells, edge, lens)
  if end == 0 { none } else { first_on_line(cells, end - 1, lens) }
}

// Returns the first character of the view's first line in these entries.
pub fn Taken.first_shown(self, cells: [Cell], lens: Lens) -> Size {
  line_after(cells, @span().start, lens) else panic("the first entry has a line in this view")
}

pub type Way = up | down

// Returns these entries and those that a move passes, as far as the nearest that has a line in this
// view.
pub fn Taken.with_passed(self, cells: [Cell], way: Way, lens: Lens) -> Taken? {
  span = @span()
  match way {
    :up => Taken { ..self, first: index_at(@edges, try line_before(cells, span.start, lens)) }
    :down => Taken { ..self, end: index_at(@edges, try line_after(cells, span.end, lens)) + 1 }
  }
}

// The notes, and where the entries now are.
pub data Placed { cells: List<Cell>, span: Span }

pub fn Placed.entries(self) -> [Cell] { @cells[@span.start..@span.end] }

// Returns who receives any of these cells.
pub fn readers(cells: [Cell]) -> Audiences {
  Audiences.matching(audience => cells.any(cell => cell.nesting.reaches(audience)))
}

// Returns who receives hidden text in this entry, not counting the line break that ends it.
pub fn hidden_readers(cells: [Cell], entry: Span, lens: Lens) -> Audiences {
  text = cells[entry.start..text_end(cells, entry)]
  Audiences.matching(audience => text.any(cell => {
    not lens.shows(cell.nesting) and cell.nesting.reaches(audience)
  }))
}
