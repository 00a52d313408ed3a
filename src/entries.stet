// Finds the entries: the lines of "All text", joined wherever an export's line has text from
// several.
import ./audience { Audience }
import ./caret { hidden_end }
import ./document { Cell, Span }
import ./lens { Lens }

// Returns whether the audience receives this cell as a part of a line's text, and not of its break.
fn is_text_for(cells: [Cell], at: Size, audience: Audience) -> Bool {
  if cells[at].char == '\n' or not cells[at].nesting.reaches(audience) { return false }
  cells[at].char != '\r' or cells.get(hidden_end(cells, at + 1, :shared(audience)))?.char != '\n'
}

// Returns the edges of the entries, from the start of the notes to their end.
pub fn edges(cells: [Cell]) -> List<Size> {
  var found: List<Size> = [0]

  // For each audience, where the latest text of its current line is.
  var latest_text: [Size?; 6] = [none; 6]
  for at, cell in cells {
    for audience in Audience.all {
      edit latest = latest_text[Int(audience)]
      if is_text_for(cells, at, audience) {
        while latest is some(earlier) and found[found.size - 1] > earlier { _ = found.pop() }
        latest = at
      } else if cell.char == '\n' and cell.nesting.reaches(audience) {
        latest = none
      }
    }

    if cell.char == '\n' or at == cells.size - 1 { found.push(at + 1) }
  }

  found
}

// Returns the first character of the view's line that has this position. That character says which
// entry the line belongs to. After the view's last line break, there's no line.
fn line_start(cells: [Cell], at: Size, lens: Lens) -> Size? {
  previous = cells[..at].find_last_where(cell => cell.char == '\n' and lens.shows(cell.nesting))
  start = hidden_end(cells, previous.map(i => i + 1) else 0, lens)
  if start < cells.size { start } else { none }
}

// Returns the index of the entry that has this cell.
fn index_at(edges: [Size], at: Size) -> Size { edges.partition_point(edge => edge <= at) - 1 }

// The entries that a command takes, which run from `edges[first]` to `edges[end]`.
pub data Taken { edges: List<Size>, first: Size, end: Size } where first < end < edges.size

pub fn Taken.span(self) -> Span { Span { start: @edges[@first], end: @edges[@end] } }

pub fn Taken.count(self) -> Size { @end - @first }

pub fn Taken.entry(self, i: Size) -> Span {
  Span { start: @edges[@first + i], end: @edges[@first + i + 1] }
}

pub fn Taken.own_edges(self) -> [Size] { @edges[@first..@end + 1] }

// Returns the entries of the lines that have selected text, or else that of the cursor's line.
pub fn taken(cells: [Cell], selected: Span, cursor: Size, lens: Lens) -> Taken? {
  last_shown = cells[selected.start..selected.end].find_last_where(cell => lens.shows(cell.nesting))
  (from, to) = match last_shown {
    some(offset) => (selected.start, selected.start + offset)
    none => (cursor, cursor)
  }

  (first_line, last_line) = (try line_start(cells, from, lens), try line_start(cells, to, lens))
  all = edges(cells)
  Taken { first: index_at(all, first_line), end: index_at(all, last_line) + 1, edges: all }
}
