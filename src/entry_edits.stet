// Changing whole entries. Each edit settles their line breaks first, so that no line is cut.
import ./audience { Audiences, nobody }
import ./breaks { Settled, add_break, is_break, text_end }
import ./document { Cell, Span, add_cell }
import ./edits
import ./entries { Taken, Way }
import ./lens { Lens }
import ./nesting { Nesting }
import ./passages { HiddenReach }

// Returns who receives any of these cells.
fn readers(cells: [Cell]) -> Audiences {
  Audiences.matching(audience => cells.any(cell => cell.nesting.reaches(audience)))
}

// Returns who receives hidden text in this entry, not counting the line break that ends it.
fn hidden_readers(cells: [Cell], entry: Span, lens: Lens) -> Audiences {
  text = cells[entry.start..text_end(cells, entry)]
  Audiences.matching(audience => text.any(cell => {
    not lens.shows(cell.nesting) and cell.nesting.reaches(audience)
  }))
}

// Adds what's left of a settled entry once all but the keepers have lost it.
fn add_remains(edit edited: List<Cell>, entry: [Cell], keepers: Audiences, lens: Lens) {
  for cell in entry {
    reach = cell.nesting.reach()
    if not lens.shows(cell.nesting) and (not is_break(cell.char) or keepers.has_all(reach)) {
      edited.push(cell)
    } else if reach.intersection(keepers) != nobody {
      add_cell(edit edited, cell.char, cell.nesting.narrowed(keepers))
    } else if is_break(cell.char) {
      add_break(edit edited, cell.char, nobody)
    }
  }
}

// The notes, the end of what's left of the entries, and who keeps one that the view has lost.
pub data Deletion { cells: List<Cell>, end: Size, kept_for: Audiences }

pub fn deleted(cells: [Cell], taken: Taken, lens: Lens) -> Deletion {
  settled = breaks.settled(cells, taken.own_edges())
  var edited = copy settled.cells[..settled.edges[0]], kept_for = nobody
  for i in 0..taken.count() {
    entry = settled.cells[settled.edges[i]..settled.edges[i + 1]]
    if not entry.any(cell => lens.shows(cell.nesting)) {
      edited.extend(entry)
      continue
    }

    keepers = match lens {
      :restricted(viewer) => Audiences.only(viewer).opposite()
      else => hidden_readers(cells, taken.entry(i), lens)
    }

    add_remains(edit edited, entry, keepers, lens)
    kept_for = kept_for.union(keepers.intersection(readers(entry)))
  }

  end = edited.size
  edited.extend(settled.cells[settled.edges[taken.count()]..])
  Deletion { cells: edited, end, kept_for }
}

// Returns the notes with a line break after each export's last line, if that has none and belongs
// in `span`.
fn with_last_lines_ended(cells: [Cell], span: Span, lens: Lens, line_break: Str) -> List<Cell> {
  unended = Audiences.matching(audience => {
    (lens is not :restricted(_) or lens.viewer() == audience)
      and entries.line_start(cells, cells.size, :shared(audience)) is some(start)
      and span.start <= start < span.end
  })

  // An LF alone would turn a CR that ends the text into a part of the line break.
  with_cr = Audiences.matching(audience => {
    unended.has(audience)
      and (line_break == "\r\n"
        or cells.last_where(cell => cell.nesting.reaches(audience))?.char == '\r')
  })

  var ended = copy cells
  if unended == nobody and span.end < cells.size { return ended }

  if with_cr != nobody or line_break == "\r\n" { add_break(edit ended, '\r', with_cr) }
  add_break(edit ended, '\n', unended)
  ended
}

fn settled_for_move(cells: [Cell], region: Taken, lens: Lens, line_break: Str) -> Settled {
  ended = with_last_lines_ended(cells, region.span(), lens, line_break)

  // If the last entry had no line break, the new one is a part of it.
  var edges = copy region.own_edges()
  if cells[region.span().end - 1].char != '\n' { edges[region.count()] = ended.size }
  breaks.settled(ended, edges)
}

// The notes, and where the entries now are.
pub data Placed { cells: List<Cell>, span: Span }

// Adds these cells for the audiences that the lens may not affect.
fn add_for_others(edit edited: List<Cell>, cells: [Cell], lens: Lens) {
  if lens is :restricted(viewer) {
    add_remains(edit edited, cells, Audiences.only(viewer).opposite(), lens)
  }
}

// Adds these cells for the audiences that the lens may affect, and returns where they are.
fn add_for_affected(edit edited: List<Cell>, cells: [Cell], lens: Lens) -> Span {
  start = edited.size
  for cell in cells {
    if lens is not :restricted(_) or lens.shows(cell.nesting) {
      add_cell(edit edited, cell.char, lens.confine(cell.nesting))
    }
  }

  Span { start, end: edited.size }
}

// Adds these entries for everyone, and returns where they are. If they end in the middle of another
// audience's last line, the view's last line break goes after that, so that the next entry is
// apart.
fn add_for_all(edit edited: List<Cell>, cells: [Cell], lens: Lens) -> Span {
  start = edited.size
  cut = match cells.find_last_where(cell => entries.is_lf(cell, lens)) {
    some(lf) if cells.last()?.char != '\n' => text_end(cells, Span { start: 0, end: lf + 1 })
    else => cells.size
  }

  edited.extend(cells[..cut])
  add_for_others(edit edited, cells[cut..], lens)
  Span { start, end: add_for_affected(edit edited, cells[cut..], lens).end }
}

// Adds `lower` and then `upper`, and returns where each is. Under a restriction, one of them is
// copied, and also stays on its old side for the other audiences.
fn add_swapped(
  edit edited: List<Cell>,
  upper: [Cell],
  lower: [Cell],
  copies_upper: Bool,
  lens: Lens,
) -> (Span, Span) {
  if copies_upper {
    add_for_others(edit edited, upper, lens)
    risen = add_for_all(edit edited, lower, lens)
    return (risen, add_for_affected(edit edited, upper, lens))
  }

  risen = add_for_affected(edit edited, lower, lens)
  sunk = add_for_all(edit edited, upper, lens)
  add_for_others(edit edited, lower, lens)
  (risen, sunk)
}

// A copy for one audience has an entry for each of its lines.
fn would_fall_apart(cells: [Cell], edges: [Size], lens: Lens) -> Bool {
  for i in 1..edges.size {
    if cells[edges[i - 1]..edges[i]].count(cell => entries.is_lf(cell, lens)) > 1 { return true }
  }

  false
}

// Returns none if there's no entry to pass.
pub fn moved(cells: [Cell], taken: Taken, way: Way, lens: Lens, line_break: Str) -> Placed? {
  region = try taken.with_passed(cells, way, lens)
  settled = settled_for_move(cells, region, lens, line_break)
  own_edges = settled.edges[taken.first - region.first..taken.end - region.first + 1]
  (start, end) = (settled.edges[0], settled.edges[region.count()])
  middle = own_edges[if way is :up { 0 } else { taken.count() }]

  // It's the moved entries that are copied, unless the next press would then take only a part of
  // them.
  copies_upper = (way is :down) != would_fall_apart(settled.cells, own_edges, lens)
  (upper, lower) = (settled.cells[start..middle], settled.cells[middle..end])
  var edited = copy settled.cells[..start]
  (risen, sunk) = add_swapped(edit edited, upper, lower, copies_upper, lens)
  edited.extend(settled.cells[end..])
  Placed { cells: edited, span: if way is :up { risen } else { sunk } }
}

// Returns the notes with these entries settled, and where they are then.
pub fn whole(cells: [Cell], taken: Taken) -> Placed {
  Settled { cells: settled, edges } = breaks.settled(cells, taken.own_edges())
  Placed { cells: settled, span: Span { start: edges[0], end: edges[taken.count()] } }
}

pub fn Placed.entries(self) -> [Cell] { @cells[@span.start..@span.end] }

// Returns the passages that enclose all of the entries.
fn Placed.outer(self) -> Nesting {
  edits.enclosing(@entries(), :everything) else Nesting.outermost()
}

// Returns the notes with a new passage around all of the entries, even what's hidden in them.
pub fn Placed.tagged(self, condition: Audiences) -> List<Cell> {
  passages.tagged(@cells, @span, @outer().depth(), condition, :everything)
}

// The passages around some entries, who has a line in them, and who has hidden text on such a line.
pub data Readership { outer: Nesting, readers: Audiences, hidden: HiddenReach }

pub fn readership(cells: [Cell], taken: Taken, lens: Lens) -> Readership {
  var with_hidden = nobody
  for i in 0..taken.count() {
    with_hidden = with_hidden.union(hidden_readers(cells, taken.entry(i), lens))
  }

  placed = whole(cells, taken)
  with_lines = readers(placed.entries())
  hidden = HiddenReach { now: with_hidden.intersection(with_lines) }
  Readership { outer: placed.outer(), readers: with_lines, hidden }
}
