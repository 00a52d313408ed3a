// Changing whole entries. Each edit settles their line breaks first, so that no line is cut.
import ./audience { Audiences, nobody }
import ./breaks { add_break, is_break, text_end }
import ./document { Cell, Span }
import ./entries { Taken }
import ./lens { Lens }

// Returns who receives any of these cells.
fn readers(cells: [Cell]) -> Audiences {
  Audiences.matching(audience => cells.any(cell => cell.nesting.reaches(audience)))
}

// Returns who receives hidden text in this entry, not counting the line break that ends it.
fn hidden_readers(cells: [Cell], entry: Span, lens: Lens) -> Audiences {
  text = cells[entry.start..text_end(cells, entry)]
  Audiences.matching(audience => text.any(cell => {
    not lens.shows(cell.nesting) and cell.nesting.reaches(audience)
  }))
}

// Adds what's left of a settled entry once all but the keepers have lost it.
fn add_remains(edit edited: List<Cell>, entry: [Cell], keepers: Audiences, lens: Lens) {
  for cell in entry {
    reach = cell.nesting.reach()
    if not lens.shows(cell.nesting) and (not is_break(cell.char) or keepers.has_all(reach)) {
      edited.push(cell)
    } else if reach.intersection(keepers) != nobody {
      edited.push(Cell { ..cell, nesting: cell.nesting.narrowed(keepers) })
    } else if is_break(cell.char) {
      add_break(edit edited, cell.char, nobody)
    }
  }
}

// The notes, the end of what's left of the entries, and who keeps one that the view has lost.
pub data Deletion { cells: List<Cell>, end: Size, kept_for: Audiences }

pub fn deleted(cells: [Cell], taken: Taken, lens: Lens) -> Deletion {
  settled = breaks.settled(cells, taken.own_edges())
  var edited = copy settled.cells[..settled.edges[0]], kept_for = nobody
  for i in 0..taken.count() {
    entry = settled.cells[settled.edges[i]..settled.edges[i + 1]]
    if not entry.any(cell => lens.shows(cell.nesting)) {
      edited.extend(entry)
      continue
    }

    keepers = match lens {
      :restricted(viewer) => Audiences.only(viewer).opposite()
      else => hidden_readers(cells, taken.entry(i), lens)
    }

    add_remains(edit edited, entry, keepers, lens)
    kept_for = kept_for.union(keepers.intersection(readers(entry)))
  }

  end = edited.size
  edited.extend(settled.cells[settled.edges[taken.count()]..])
  Deletion { cells: edited, end, kept_for }
}
