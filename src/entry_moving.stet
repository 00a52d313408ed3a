// Moving whole entries. Their line breaks are settled first, so that no line is cut.
import ./audience { Audiences, nobody }
import ./breaks { Settled, add_break, text_end, without_breaks }
import ./document { Cell, Span, add_cell }
import ./edits { spares_others }
import ./entries { Placed, Taken, Way }
import ./entry_deleting { keep_entry_for }
import ./lens { Lens }
import ./lines { first_on_line, is_shown_lf }

// Returns the notes with a line break after each export's last line, if that has none and belongs
// in `span`.
fn with_last_lines_ended(cells: [Cell], span: Span, lens: Lens, line_break: Str) -> List<Cell> {
  claim without_breaks(result) == without_breaks(cells), spares_others(cells, result, lens)

  unended = Audiences.matching(audience => {
    not lens.spared().has(audience)
      and first_on_line(cells, cells.size, :shared(audience)) is some(start)
      and span.start <= start < span.end
  })

  // An LF alone would turn a CR that ends the text into a part of the line break.
  with_cr = Audiences.matching(audience => {
    unended.has(audience)
      and (line_break == "\r\n"
        or cells.last_where(cell => cell.nesting.reaches(audience))?.char == '\r')
  })

  var ended = copy cells
  if unended == nobody and span.end < cells.size { return ended }

  if with_cr != nobody or line_break == "\r\n" { add_break(edit ended, '\r', with_cr) }
  add_break(edit ended, '\n', unended)
  ended
}

fn settled_for_move(cells: [Cell], region: Taken, lens: Lens, line_break: Str) -> Settled {
  claim without_breaks(result.cells) == without_breaks(cells),
    spares_others(cells, result.cells, lens)

  ended = with_last_lines_ended(cells, region.span(), lens, line_break)

  // If the last entry had no line break, the new one is a part of it.
  var edges = copy region.own_edges()
  if cells[region.span().end - 1].char != '\n' { edges[region.count()] = ended.size }
  breaks.settled(ended, edges)
}

// Adds what stays at the old place of cells that move. That's for those whom a restriction spares,
// so it's nothing in a shared move.
fn add_left_behind(edit edited: List<Cell>, cells: [Cell], lens: Lens) {
  claim if lens is not :restricted(_) { edited == old edited }
  claim spares_others(old edited + cells, edited, lens)

  if lens is :restricted(_) { keep_entry_for(edit edited, cells, lens.spared(), lens) }
}

// Adds cells that move at their new place, and returns where they are. Under a restriction, they're
// a copy for the audience in view.
fn add_relocated(edit edited: List<Cell>, cells: [Cell], lens: Lens) -> Span {
  claim if lens is not :restricted(_) { edited == old edited + cells }
  claim spares_others(old edited, edited, lens)

  start = edited.size
  for at, cell in cells {
    invariant if lens is not :restricted(_) { edited == old edited + cells[..at] }

    if lens is not :restricted(_) or lens.shows(cell.nesting) {
      add_cell(edit edited, cell.char, lens.confine(cell.nesting))
    }
  }

  Span { start, end: edited.size }
}

// Adds the entries that the others move past, and returns where they are. If they end in the middle
// of another audience's last line, the view's last line break goes after that, so that the next
// entry is apart.
fn add_stationary(edit edited: List<Cell>, cells: [Cell], lens: Lens) -> Span {
  claim if lens is not :restricted(_) { edited == old edited + cells }
  claim spares_others(old edited + cells, edited, lens)

  start = edited.size
  cut = match cells.find_last_where(cell => is_shown_lf(cell, lens)) {
    some(lf) if cells.last()?.char != '\n' => text_end(cells, Span { start: 0, end: lf + 1 })
    else => cells.size
  }

  edited.extend(cells[..cut])
  add_left_behind(edit edited, cells[cut..], lens)
  Span { start, end: add_relocated(edit edited, cells[cut..], lens).end }
}

type Side = upper | lower

// Adds `lower` and then `upper`, and returns where each is. One side is relocated past the other.
// Which one only matters under a restriction, where it's copied and also left behind.
fn add_swapped(
  edit edited: List<Cell>,
  upper: [Cell],
  lower: [Cell],
  relocated: Side,
  lens: Lens,
) -> (Span, Span) {
  claim if lens is not :restricted(_) { edited == old edited + lower + upper }
  claim spares_others(old edited + upper + lower, edited, lens)

  if relocated is :upper {
    add_left_behind(edit edited, upper, lens)
    risen = add_stationary(edit edited, lower, lens)
    return (risen, add_relocated(edit edited, upper, lens))
  }

  risen = add_relocated(edit edited, lower, lens)
  sunk = add_stationary(edit edited, upper, lens)
  add_left_behind(edit edited, lower, lens)
  (risen, sunk)
}

// Returns whether any of the entries at these edges ends more than one of the view's lines.
fn has_entry_of_several_lines(cells: [Cell], edges: [Size], lens: Lens) -> Bool {
  for i in 1..edges.size {
    if cells[edges[i - 1]..edges[i]].count(cell => is_shown_lf(cell, lens)) > 1 { return true }
  }

  false
}

// It's usually the writer's own entries that are relocated. But a copy for one audience has an
// entry for each of its lines, so if one of hers has several, the next press would take only a part
// of it.
fn side_to_relocate(cells: [Cell], own_edges: [Size], way: Way, lens: Lens) -> Side {
  (own, passed) = if way is :up { (Side.lower, Side.upper) } else { (Side.upper, Side.lower) }
  if has_entry_of_several_lines(cells, own_edges, lens) { passed } else { own }
}

// Returns none if there's no entry to pass.
pub fn moved(cells: [Cell], taken: Taken, way: Way, lens: Lens, line_break: Str) -> Placed? {
  claim if result is some(placed) {
    spares_others(cells, placed.cells, lens)
      and (lens is :restricted(_)
        or is_permutation(without_breaks(placed.cells), without_breaks(cells)))
  }

  region = try taken.with_passed(cells, way, lens)
  settled = settled_for_move(cells, region, lens, line_break)
  own_edges = settled.edges[taken.first - region.first..taken.end - region.first + 1]
  (start, end) = (settled.edges[0], settled.edges[region.count()])
  middle = own_edges[if way is :up { 0 } else { taken.count() }]
  relocated = side_to_relocate(settled.cells, own_edges, way, lens)

  (upper, lower) = (settled.cells[start..middle], settled.cells[middle..end])
  prove settled.cells == settled.cells[..start] + upper + lower + settled.cells[end..]
  var edited = copy settled.cells[..start]
  (risen, sunk) = add_swapped(edit edited, upper, lower, relocated, lens)
  edited.extend(settled.cells[end..])
  Placed { cells: edited, span: if way is :up { risen } else { sunk } }
}
