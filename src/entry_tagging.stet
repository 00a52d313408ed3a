// Tagging whole entries. Their line breaks are settled first, so that no line is cut.
part proofs/entry_tagging

import ./audience { Audience, Audiences, nobody }
import ./breaks { Settled, without_breaks }
import ./document { Cell, Span, appears, variant }
import ./edits
import ./entries { Placed, Taken, hidden_readers, readers }
import ./lens { Lens }
import ./nesting { Nesting }
import ./passages { HiddenReach, is_tagging }

pub spec fn spelled(cells: [Cell]) -> [Char] { cells.map(cell => cell.char) }

// Returns the notes with these entries settled, and where they are then.
pub fn whole(cells: [Cell], taken: Taken) -> Placed {
  claim every audience: Audience { variant(result.cells, audience) == variant(cells, audience) }
  claim without_breaks(result.cells) == without_breaks(cells)

  Settled { cells: settled, edges } = breaks.settled(cells, taken.own_edges())
  Placed { cells: settled, span: Span { start: edges[0], end: edges[taken.count()] } }
}

// Returns the passages that enclose all of the entries.
pub fn outer(placed: Placed) -> Nesting {
  edits.enclosing(placed.entries(), :everything) else Nesting.outermost()
}

// Returns the notes with a new passage around all of the entries, even what's hidden in them.
pub fn tagged(placed: Placed, condition: Audiences) -> List<Cell> {
  claim is_tagging(placed.cells, result, placed.span, condition, :everything)
  claim every audience: Audience {
    if condition.has(audience) { variant(result, audience) == variant(placed.cells, audience) }
  }

  claim spelled(without_breaks(result)) == spelled(without_breaks(placed.cells))

  edited = passages.tagged(placed.cells, placed.span, outer(placed).depth(), condition, :everything)
  proof tagging_keeps_text(placed.cells, edited, condition)
  edited
}

// The passages around some entries, who has a line in them, and who has hidden text on such a line.
pub data Readership { outer: Nesting, readers: Audiences, hidden: HiddenReach }

pub fn readership(cells: [Cell], taken: Taken, lens: Lens) -> Readership {
  var with_hidden = nobody
  for i in 0..taken.count() {
    with_hidden = with_hidden.union(hidden_readers(cells, taken.entry(i), lens))
  }

  placed = whole(cells, taken)
  with_lines = readers(placed.entries())
  now = with_hidden.intersection(with_lines)

  // The new passage has no condition yet, so its hidden text already reaches all that it could.
  hidden = HiddenReach { now, untagged: now }
  Readership { outer: outer(placed), readers: with_lines, hidden }
}
