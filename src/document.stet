// The notes, and the variant of them that each audience receives.
//
// There's no tree of passages. Each character carries the conditions that enclose it, and a passage
// is a run of characters whose conditions begin the same way. So removing or adding characters
// can't change who receives any of the others.
import ./audience { Audience }
import ./nesting { Nesting }

pub data Cell { char: Char, nesting: Nesting }

// The cells from `start` up to, but not including, `end`.
pub data Span { start: Size, end: Size } where start <= end

pub fn cells_of(text: Str, nesting: Nesting) -> List<Cell> {
  claim result.size == text.char_list().size, result.map(cell => cell.char) == text.char_list()
  claim every audience: Audience {
    variant(result, audience) == if nesting.reaches(audience) { text.char_list() } else { [] }
  }

  var cells = List<Cell>()
  chars = text.char_list()
  for at, char in chars {
    invariant every audience: Audience {
      variant(cells, audience) == if nesting.reaches(audience) { chars[..at] } else { [] }
    }

    cells.push(Cell { char, nesting })
  }

  cells
}

// Adds a cell. If the one before has the same conditions, the two share them, which saves hundreds
// of megabytes when one megabyte is retagged.
pub fn add_cell(edit cells: List<Cell>, char: Char, take nesting: Nesting) {
  claim cells == old cells + [Cell { char, nesting: old nesting }]

  if cells.last() is some(last) and last.nesting == nesting { nesting = last.nesting }
  cells.push(Cell { char, nesting })
}

// Returns the cells as they are once they've been moved to a place with this nesting.
pub fn moved_into(cells: [Cell], nesting: Nesting) -> List<Cell> {
  claim result.map(cell => cell.char) == cells.map(cell => cell.char), result.size == cells.size
  claim every audience: Audience {
    variant(result, audience)
      == if nesting.reaches(audience) { variant(cells, audience) } else { [] }
  }

  var moved = List<Cell>()
  for at, cell in cells {
    invariant every audience: Audience {
      variant(moved, audience)
        == if nesting.reaches(audience) { variant(cells[..at], audience) } else { [] }
    }

    moved.push(Cell { ..cell, nesting: nesting.around(cell.nesting) })
  }

  moved
}

// The spec's rule: text appears where its own condition and all the enclosing ones hold.
pub spec fn appears(cell: Cell, audience: Audience) -> Bool {
  every condition in cell.nesting.conditions { condition.has(audience) }
}

pub spec fn variant(cells: [Cell], audience: Audience) -> [Char] {
  cells.filter(cell => appears(cell, audience)).map(cell => cell.char)
}

pub spec fn differs_only_within(before: [Cell], after: [Cell], span: Span) -> Bool {
  end = after.size - (before.size - span.end)
  span.end <= before.size
    and span.start <= end
    and after[..span.start] == before[..span.start]
    and after[end..] == before[span.end..]
}

// Returns the part of `before` that's left once what both have at their starts and ends is set
// aside.
pub fn changed_span(before: [Cell], after: [Cell]) -> Span {
  claim differs_only_within(before, after, result)

  shorter = min(before.size, after.size)
  var head = 0, tail = 0
  while head < shorter and before[head] == after[head] { head += 1 }
  while head + tail < shorter and before[before.size - 1 - tail] == after[after.size - 1 - tail] {
    tail += 1
  }

  Span { start: head, end: before.size - tail }
}

// The span is the whole of a passage: its text is inside it, and the text on each side isn't.
pub spec fn is_passage(cells: [Cell], span: Span, nesting: Nesting) -> Bool {
  span.end <= cells.size
    and (every at in span.start..span.end { cells[at].nesting.is_inside(nesting) })
    and (span.start == 0 or not cells[span.start - 1].nesting.is_inside(nesting))
    and (span.end == cells.size or not cells[span.end].nesting.is_inside(nesting))
}

// Returns the text that this audience receives.
pub fn export(cells: [Cell], audience: Audience) -> Text {
  claim result.char_list() == variant(cells, audience)

  var text = ""
  for at, cell in cells {
    invariant text.char_list() == variant(cells[..at], audience)

    if cell.nesting.reaches(audience) { text.push_char(cell.char) }
  }

  text
}
