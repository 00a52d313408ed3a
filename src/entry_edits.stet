// Changing whole entries. Each edit settles their line breaks first, so that no line is cut.
import ./audience { Audiences, nobody }
import ./breaks { Settled, add_break, is_break, text_end }
import ./document { Cell, Span }
import ./entries { Taken, Way }
import ./lens { Lens }

// Returns who receives any of these cells.
fn readers(cells: [Cell]) -> Audiences {
  Audiences.matching(audience => cells.any(cell => cell.nesting.reaches(audience)))
}

// Returns who receives hidden text in this entry, not counting the line break that ends it.
fn hidden_readers(cells: [Cell], entry: Span, lens: Lens) -> Audiences {
  text = cells[entry.start..text_end(cells, entry)]
  Audiences.matching(audience => text.any(cell => {
    not lens.shows(cell.nesting) and cell.nesting.reaches(audience)
  }))
}

// Adds what's left of a settled entry once all but the keepers have lost it.
fn add_remains(edit edited: List<Cell>, entry: [Cell], keepers: Audiences, lens: Lens) {
  for cell in entry {
    reach = cell.nesting.reach()
    if not lens.shows(cell.nesting) and (not is_break(cell.char) or keepers.has_all(reach)) {
      edited.push(cell)
    } else if reach.intersection(keepers) != nobody {
      edited.push(Cell { ..cell, nesting: cell.nesting.narrowed(keepers) })
    } else if is_break(cell.char) {
      add_break(edit edited, cell.char, nobody)
    }
  }
}

// The notes, the end of what's left of the entries, and who keeps one that the view has lost.
pub data Deletion { cells: List<Cell>, end: Size, kept_for: Audiences }

pub fn deleted(cells: [Cell], taken: Taken, lens: Lens) -> Deletion {
  settled = breaks.settled(cells, taken.own_edges())
  var edited = copy settled.cells[..settled.edges[0]], kept_for = nobody
  for i in 0..taken.count() {
    entry = settled.cells[settled.edges[i]..settled.edges[i + 1]]
    if not entry.any(cell => lens.shows(cell.nesting)) {
      edited.extend(entry)
      continue
    }

    keepers = match lens {
      :restricted(viewer) => Audiences.only(viewer).opposite()
      else => hidden_readers(cells, taken.entry(i), lens)
    }

    add_remains(edit edited, entry, keepers, lens)
    kept_for = kept_for.union(keepers.intersection(readers(entry)))
  }

  end = edited.size
  edited.extend(settled.cells[settled.edges[taken.count()]..])
  Deletion { cells: edited, end, kept_for }
}

// Returns the notes with a line break after each export's last line, if that has none and belongs
// in `span`.
fn with_last_lines_ended(cells: [Cell], span: Span, line_break: Str) -> List<Cell> {
  unended = Audiences.matching(audience => {
    entries.line_start(cells, cells.size, :shared(audience)) is some(start)
      and span.start <= start < span.end
  })

  // An LF alone would turn a CR that ends the text into a part of the line break.
  with_cr = Audiences.matching(audience => {
    unended.has(audience)
      and (line_break == "\r\n"
        or cells.last_where(cell => cell.nesting.reaches(audience))?.char == '\r')
  })

  var ended = copy cells
  if unended == nobody and span.end < cells.size { return ended }

  if with_cr != nobody or line_break == "\r\n" { add_break(edit ended, '\r', with_cr) }
  add_break(edit ended, '\n', unended)
  ended
}

fn settled_for_move(cells: [Cell], region: Taken, line_break: Str) -> Settled {
  ended = with_last_lines_ended(cells, region.span(), line_break)

  // If the last entry had no line break, the new one is a part of it.
  var edges = copy region.own_edges()
  if cells[region.span().end - 1].char != '\n' { edges[region.count()] = ended.size }
  breaks.settled(ended, edges)
}

// The notes, and where the entries now are.
pub data Placed { cells: List<Cell>, span: Span }

// Returns none if there's no entry to pass.
pub fn moved(cells: [Cell], taken: Taken, way: Way, lens: Lens, line_break: Str) -> Placed? {
  region = try taken.with_passed(cells, way, lens)
  settled = settled_for_move(cells, region, line_break)
  (start, end) = (settled.edges[0], settled.edges[region.count()])
  middle = settled.edges[(if way is :up { taken.first } else { taken.end }) - region.first]

  var edited = copy settled.cells[..start]
  edited.extend(settled.cells[middle..end])
  rising = Span { start, end: edited.size }
  edited.extend(settled.cells[start..middle])
  sinking = Span { start: rising.end, end: edited.size }
  edited.extend(settled.cells[end..])
  Placed { cells: edited, span: if way is :up { rising } else { sinking } }
}
