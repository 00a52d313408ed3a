// Moving whole entries. Their line breaks are settled first, so that no line is cut.
import ./audience { Audiences, nobody }
import ./breaks { Settled, add_break, text_end, words }
import ./document { Cell, Span, add_cell }
import ./edits { spares_others }
import ./entries { Placed, Taken, Way }
import ./entry_deleting { add_remains }
import ./lens { Lens }
import ./lines { first_on_line, is_shown_lf }

// Returns the notes with a line break after each export's last line, if that has none and belongs
// in `span`.
fn with_last_lines_ended(cells: [Cell], span: Span, lens: Lens, line_break: Str) -> List<Cell> {
  claim words(result) == words(cells), spares_others(cells, result, lens)

  unended = Audiences.matching(audience => {
    not lens.spared().has(audience)
      and first_on_line(cells, cells.size, :shared(audience)) is some(start)
      and span.start <= start < span.end
  })

  // An LF alone would turn a CR that ends the text into a part of the line break.
  with_cr = Audiences.matching(audience => {
    unended.has(audience)
      and (line_break == "\r\n"
        or cells.last_where(cell => cell.nesting.reaches(audience))?.char == '\r')
  })

  var ended = copy cells
  if unended == nobody and span.end < cells.size { return ended }

  if with_cr != nobody or line_break == "\r\n" { add_break(edit ended, '\r', with_cr) }
  add_break(edit ended, '\n', unended)
  ended
}

fn settled_for_move(cells: [Cell], region: Taken, lens: Lens, line_break: Str) -> Settled {
  claim words(result.cells) == words(cells), spares_others(cells, result.cells, lens)

  ended = with_last_lines_ended(cells, region.span(), lens, line_break)

  // If the last entry had no line break, the new one is a part of it.
  var edges = copy region.own_edges()
  if cells[region.span().end - 1].char != '\n' { edges[region.count()] = ended.size }
  breaks.settled(ended, edges)
}

// Adds these cells for the audiences that the lens may not affect.
fn add_for_others(edit edited: List<Cell>, cells: [Cell], lens: Lens) {
  claim if lens is not :restricted(_) { edited == old edited }
  claim spares_others(old edited + cells, edited, lens)

  if lens is :restricted(_) { add_remains(edit edited, cells, lens.spared(), lens) }
}

// Adds these cells for the audiences that the lens may affect, and returns where they are.
fn add_for_affected(edit edited: List<Cell>, cells: [Cell], lens: Lens) -> Span {
  claim if lens is not :restricted(_) { edited == old edited + cells }
  claim spares_others(old edited, edited, lens)

  start = edited.size
  for at, cell in cells {
    invariant if lens is not :restricted(_) { edited == old edited + cells[..at] }

    if lens is not :restricted(_) or lens.shows(cell.nesting) {
      add_cell(edit edited, cell.char, lens.confine(cell.nesting))
    }
  }

  Span { start, end: edited.size }
}

// Adds these entries for everyone, and returns where they are. If they end in the middle of another
// audience's last line, the view's last line break goes after that, so that the next entry is
// apart.
fn add_for_all(edit edited: List<Cell>, cells: [Cell], lens: Lens) -> Span {
  claim if lens is not :restricted(_) { edited == old edited + cells }
  claim spares_others(old edited + cells, edited, lens)

  start = edited.size
  cut = match cells.find_last_where(cell => is_shown_lf(cell, lens)) {
    some(lf) if cells.last()?.char != '\n' => text_end(cells, Span { start: 0, end: lf + 1 })
    else => cells.size
  }

  edited.extend(cells[..cut])
  add_for_others(edit edited, cells[cut..], lens)
  Span { start, end: add_for_affected(edit edited, cells[cut..], lens).end }
}

// Adds `lower` and then `upper`, and returns where each is. Under a restriction, one of them is
// copied, and also stays on its old side for the other audiences.
fn add_swapped(
  edit edited: List<Cell>,
  upper: [Cell],
  lower: [Cell],
  copies_upper: Bool,
  lens: Lens,
) -> (Span, Span) {
  claim if lens is not :restricted(_) { edited == old edited + lower + upper }
  claim spares_others(old edited + upper + lower, edited, lens)

  if copies_upper {
    add_for_others(edit edited, upper, lens)
    risen = add_for_all(edit edited, lower, lens)
    return (risen, add_for_affected(edit edited, upper, lens))
  }

  risen = add_for_affected(edit edited, lower, lens)
  sunk = add_for_all(edit edited, upper, lens)
  add_for_others(edit edited, lower, lens)
  (risen, sunk)
}

// A copy for one audience has an entry for each of its lines.
fn would_fall_apart(cells: [Cell], edges: [Size], lens: Lens) -> Bool {
  for i in 1..edges.size {
    if cells[edges[i - 1]..edges[i]].count(cell => is_shown_lf(cell, lens)) > 1 { return true }
  }

  false
}

// Returns none if there's no entry to pass.
pub fn moved(cells: [Cell], taken: Taken, way: Way, lens: Lens, line_break: Str) -> Placed? {
  claim if result is some(placed) {
    spares_others(cells, placed.cells, lens)
      and (lens is :restricted(_) or is_permutation(words(placed.cells), words(cells)))
  }

  region = try taken.with_passed(cells, way, lens)
  settled = settled_for_move(cells, region, lens, line_break)
  own_edges = settled.edges[taken.first - region.first..taken.end - region.first + 1]
  (start, end) = (settled.edges[0], settled.edges[region.count()])
  middle = own_edges[if way is :up { 0 } else { taken.count() }]

  // It's the moved entries that are copied, unless the next press would then take only a part of
  // them.
  copies_upper = (way is :down) != would_fall_apart(settled.cells, own_edges, lens)
  (upper, lower) = (settled.cells[start..middle], settled.cells[middle..end])
  prove settled.cells == settled.cells[..start] + upper + lower + settled.cells[end..]
  var edited = copy settled.cells[..start]
  (risen, sunk) = add_swapped(edit edited, upper, lower, copies_upper, lens)
  edited.extend(settled.cells[end..])
  Placed { cells: edited, span: if way is :up { risen } else { sunk } }
}
