// Adding and deleting text through a lens.
import ./audience { Audience, Audiences }
import ./document { Cell, Span, appears, variant }
import ./lens { Lens }
import ./nesting { Nesting }

// No hidden character is removed, or given other conditions.
pub spec fn keeps_hidden(before: [Cell], after: [Cell], lens: Lens) -> Bool {
  every hidden: Cell {
    if lens.viewer() is some(viewer) and not appears(hidden, viewer) {
      after.count(cell => cell == hidden) >= before.count(cell => cell == hidden)
    }
  }
}

// If the lens is restricted to one audience, each of the others receives the same text as before.
pub spec fn spares_others(before: [Cell], after: [Cell], lens: Lens) -> Bool {
  every audience: Audience {
    if not lens.may_affect(audience) { variant(after, audience) == variant(before, audience) }
  }
}

// Returns the notes with `added` inserted at `at`.
pub fn inserted(cells: [Cell], at: Size, added: [Cell], lens: Lens) -> List<Cell> {
  require at <= cells.size
  claim keeps_hidden(cells, result, lens)
  claim every audience: Audience {
    variant(result, audience)
      == if lens.may_affect(audience) {
        variant(cells[..at], audience) + variant(added, audience) + variant(cells[at..], audience)
      } else {
        variant(cells, audience)
      }
  }

  var edited = copy cells[..at]
  for cell in added {
    edited.push(Cell { ..cell, nesting: lens.confine(cell.nesting) })
  }

  edited.extend(cells[at..])
  edited
}

// Returns what's left of a cell once it has been deleted. A restricted deletion keeps the cell for
// the other audiences that receive it.
fn remains(cell: Cell, lens: Lens) -> Cell? {
  if not lens.shows(cell.nesting) { return cell }
  if lens is :restricted(viewer) and cell.nesting.reaches_other_than(viewer) {
    return Cell { ..cell, nesting: cell.nesting.narrowed(Audiences.only(viewer).opposite()) }
  }

  none
}

fn remains_of_all(cells: [Cell], lens: Lens) -> List<Cell> {
  claim keeps_hidden(cells, result, lens), spares_others(cells, result, lens)
  claim if lens is :shared(viewer) { result == cells.filter(cell => not appears(cell, viewer)) }
  claim if lens is :everything or cells.is_empty() { result.size == 0 }
  claim if lens.viewer() is some(viewer) { variant(result, viewer).size == 0 }

  var kept = List<Cell>()
  for cell in cells {
    if remains(cell, lens) is some(left) { kept.push(left) }
  }

  kept
}

// Returns the notes without the text that the lens shows in `span`.
pub fn deleted(cells: [Cell], span: Span, lens: Lens) -> List<Cell> {
  require span.end <= cells.size

  claim keeps_hidden(cells, result, lens), spares_others(cells, result, lens)

  // A shared deletion leaves the hidden text exactly as it was. A restricted one adds to it.
  claim if lens is :shared(viewer) {
    result.filter(cell => not appears(cell, viewer))
      == cells.filter(cell => not appears(cell, viewer))
  }

  // The viewer loses the text in the span, and no other.
  claim if span.start == span.end { result == cells }
  claim if lens is :everything { result == cells[..span.start] + cells[span.end..] }
  claim if lens.viewer() is some(viewer) {
    variant(result, viewer)
      == variant(cells[..span.start], viewer) + variant(cells[span.end..], viewer)
  }

  kept = remains_of_all(cells[span.start..span.end], lens)
  prove cells == cells[..span.start] + cells[span.start..span.end] + cells[span.end..]
  var edited = copy cells[..span.start]
  edited.extend(kept)
  edited.extend(cells[span.end..])
  edited
}

// Returns the passages that enclose all of these cells that are shown, or none if none is shown.
pub fn enclosing(cells: [Cell], lens: Lens) -> Nesting? {
  first = try cells.first_where(cell => lens.shows(cell.nesting))
  var depth = first.nesting.depth()
  for cell in cells {
    if lens.shows(cell.nesting) { depth = min(depth, first.nesting.shared_depth(cell.nesting)) }
  }

  first.nesting.outer(depth)
}
