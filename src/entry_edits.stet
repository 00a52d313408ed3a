// Changing whole entries. Each edit settles their line breaks first, so that no line is cut.
part proofs/entry_edits

import ./audience { Audience, Audiences, nobody }
import ./breaks { Settled, add_break, is_break, text_end, words }
import ./document { Cell, Span, add_cell, appears, variant }
import ./edits { is_hidden, keeps_hidden, keeps_hidden_join, spares_others }
import ./entries { Taken, Way }
import ./lens { Lens }
import ./lines { first_on_line, is_shown_lf }
import ./nesting { Nesting }
import ./passages { HiddenReach, is_tagging }

// All hidden text, apart from line breaks, is still there, in order and with the same conditions.
pub spec fn keeps_hidden_words(before: [Cell], after: [Cell], lens: Lens) -> Bool {
  keeps_hidden(words(before), words(after), lens)
}

pub spec fn spelled(cells: [Cell]) -> [Char] { cells.map(cell => cell.char) }

// Returns who receives any of these cells.
fn readers(cells: [Cell]) -> Audiences {
  Audiences.matching(audience => cells.any(cell => cell.nesting.reaches(audience)))
}

// Returns who receives hidden text in this entry, not counting the line break that ends it.
fn hidden_readers(cells: [Cell], entry: Span, lens: Lens) -> Audiences {
  text = cells[entry.start..text_end(cells, entry)]
  Audiences.matching(audience => text.any(cell => {
    not lens.shows(cell.nesting) and cell.nesting.reaches(audience)
  }))
}

// Adds what's left of a cell of a settled entry, once all but the keepers have lost it.
fn add_remnant(edit edited: List<Cell>, cell: Cell, keepers: Audiences, lens: Lens) {
  claim edited.size >= old edited.size, edited[..old edited.size] == old edited
  claim keeps_hidden_words([cell], edited[old edited.size..], lens)
  claim every audience: Audience {
    if keepers.has(audience) {
      variant(edited, audience) == variant(old edited, audience) + variant([cell], audience)
    }
  }

  spec start = edited.size
  reach = cell.nesting.reach()
  if not lens.shows(cell.nesting) and (not is_break(cell.char) or keepers.has_all(reach)) {
    return edited.push(cell)
  }

  if reach.intersection(keepers) != nobody {
    add_cell(edit edited, cell.char, cell.nesting.narrowed(keepers))
  } else if is_break(cell.char) {
    add_break(edit edited, cell.char, nobody)
  }

  proof shown_words_may_go([cell], edited[start..], lens)
}

fn add_remains(edit edited: List<Cell>, entry: [Cell], keepers: Audiences, lens: Lens) {
  claim edited.size >= old edited.size, edited[..old edited.size] == old edited
  claim keeps_hidden_words(entry, edited[old edited.size..], lens)
  claim every audience: Audience {
    if keepers.has(audience) {
      variant(edited, audience) == variant(old edited, audience) + variant(entry, audience)
    }
  }

  spec start = edited.size
  for at, cell in entry {
    invariant edited.size >= start, edited[..start] == old edited
    invariant keeps_hidden_words(entry[..at], edited[start..], lens)
    invariant every audience: Audience {
      if keepers.has(audience) {
        variant(edited, audience) == variant(old edited, audience) + variant(entry[..at], audience)
      }
    }

    spec middle = edited.size
    add_remnant(edit edited, cell, keepers, lens)
    proof hidden_words_join(entry[..at], edited[start..middle], [cell], edited[middle..], lens)
    prove edited[start..] == edited[start..middle] + edited[middle..]
    prove entry[..at + 1] == entry[..at] + [cell]
  }
}

// The notes, the end of what's left of the entries, and who keeps one that the view has lost.
pub data Deletion { cells: List<Cell>, end: Size, kept_for: Audiences }

pub fn deleted(cells: [Cell], taken: Taken, lens: Lens) -> Deletion {
  claim keeps_hidden_words(cells, result.cells, lens), spares_others(cells, result.cells, lens)

  settled = breaks.settled(cells, taken.own_edges())
  var edited = copy settled.cells[..settled.edges[0]], kept_for = nobody
  for i in 0..taken.count() {
    // `edited` stands for the notes up to this entry.
    invariant keeps_hidden_words(settled.cells[..settled.edges[i]], edited, lens)
    invariant spares_others(settled.cells[..settled.edges[i]], edited, lens)

    entry = settled.cells[settled.edges[i]..settled.edges[i + 1]]
    spec (done, before) = (settled.cells[..settled.edges[i]], edited)
    if entry.any(cell => lens.shows(cell.nesting)) {
      keepers = if lens is :restricted(_) {
        lens.spared()
      } else {
        hidden_readers(cells, taken.entry(i), lens)
      }

      add_remains(edit edited, entry, keepers, lens)
      kept_for = kept_for.union(keepers.intersection(readers(entry)))
    } else {
      edited.extend(entry)
    }

    proof hidden_words_join(done, before, entry, edited[before.size..], lens)
    prove edited == before + edited[before.size..]
    prove settled.cells[..settled.edges[i + 1]] == done + entry
  }

  (end, rest) = (edited.size, settled.cells[settled.edges[taken.count()]..])
  proof hidden_words_join(settled.cells[..settled.edges[taken.count()]], edited, rest, rest, lens)
  prove settled.cells == settled.cells[..settled.edges[taken.count()]] + rest
  prove spares_others(settled.cells, edited + rest, lens)
  edited.extend(rest)
  Deletion { cells: edited, end, kept_for }
}

// Returns the notes with a line break after each export's last line, if that has none and belongs
// in `span`.
fn with_last_lines_ended(cells: [Cell], span: Span, lens: Lens, line_break: Str) -> List<Cell> {
  claim words(result) == words(cells), spares_others(cells, result, lens)

  unended = Audiences.matching(audience => {
    not lens.spared().has(audience)
      and first_on_line(cells, cells.size, :shared(audience)) is some(start)
      and span.start <= start < span.end
  })

  // An LF alone would turn a CR that ends the text into a part of the line break.
  with_cr = Audiences.matching(audience => {
    unended.has(audience)
      and (line_break == "\r\n"
        or cells.last_where(cell => cell.nesting.reaches(audience))?.char == '\r')
  })

  var ended = copy cells
  if unended == nobody and span.end < cells.size { return ended }

  if with_cr != nobody or line_break == "\r\n" { add_break(edit ended, '\r', with_cr) }
  add_break(edit ended, '\n', unended)
  ended
}

fn settled_for_move(cells: [Cell], region: Taken, lens: Lens, line_break: Str) -> Settled {
  claim words(result.cells) == words(cells), spares_others(cells, result.cells, lens)

  ended = with_last_lines_ended(cells, region.span(), lens, line_break)

  // If the last entry had no line break, the new one is a part of it.
  var edges = copy region.own_edges()
  if cells[region.span().end - 1].char != '\n' { edges[region.count()] = ended.size }
  breaks.settled(ended, edges)
}

// The notes, and where the entries now are.
pub data Placed { cells: List<Cell>, span: Span }

// Adds these cells for the audiences that the lens may not affect.
fn add_for_others(edit edited: List<Cell>, cells: [Cell], lens: Lens) {
  claim if lens is not :restricted(_) { edited == old edited }
  claim spares_others(old edited + cells, edited, lens)

  if lens is :restricted(_) { add_remains(edit edited, cells, lens.spared(), lens) }
}

// Adds these cells for the audiences that the lens may affect, and returns where they are.
fn add_for_affected(edit edited: List<Cell>, cells: [Cell], lens: Lens) -> Span {
  claim if lens is not :restricted(_) { edited == old edited + cells }
  claim spares_others(old edited, edited, lens)

  start = edited.size
  for at, cell in cells {
    invariant if lens is not :restricted(_) { edited == old edited + cells[..at] }

    if lens is not :restricted(_) or lens.shows(cell.nesting) {
      add_cell(edit edited, cell.char, lens.confine(cell.nesting))
    }
  }

  Span { start, end: edited.size }
}

// Adds these entries for everyone, and returns where they are. If they end in the middle of another
// audience's last line, the view's last line break goes after that, so that the next entry is
// apart.
fn add_for_all(edit edited: List<Cell>, cells: [Cell], lens: Lens) -> Span {
  claim if lens is not :restricted(_) { edited == old edited + cells }
  claim spares_others(old edited + cells, edited, lens)

  start = edited.size
  cut = match cells.find_last_where(cell => is_shown_lf(cell, lens)) {
    some(lf) if cells.last()?.char != '\n' => text_end(cells, Span { start: 0, end: lf + 1 })
    else => cells.size
  }

  edited.extend(cells[..cut])
  add_for_others(edit edited, cells[cut..], lens)
  Span { start, end: add_for_affected(edit edited, cells[cut..], lens).end }
}

// Adds `lower` and then `upper`, and returns where each is. Under a restriction, one of them is
// copied, and also stays on its old side for the other audiences.
fn add_swapped(
  edit edited: List<Cell>,
  upper: [Cell],
  lower: [Cell],
  copies_upper: Bool,
  lens: Lens,
) -> (Span, Span) {
  claim if lens is not :restricted(_) { edited == old edited + lower + upper }
  claim spares_others(old edited + upper + lower, edited, lens)

  if copies_upper {
    add_for_others(edit edited, upper, lens)
    risen = add_for_all(edit edited, lower, lens)
    return (risen, add_for_affected(edit edited, upper, lens))
  }

  risen = add_for_affected(edit edited, lower, lens)
  sunk = add_for_all(edit edited, upper, lens)
  add_for_others(edit edited, lower, lens)
  (risen, sunk)
}

// A copy for one audience has an entry for each of its lines.
fn would_fall_apart(cells: [Cell], edges: [Size], lens: Lens) -> Bool {
  for i in 1..edges.size {
    if cells[edges[i - 1]..edges[i]].count(cell => is_shown_lf(cell, lens)) > 1 { return true }
  }

  false
}

// Returns none if there's no entry to pass.
pub fn moved(cells: [Cell], taken: Taken, way: Way, lens: Lens, line_break: Str) -> Placed? {
  claim if result is some(placed) {
    spares_others(cells, placed.cells, lens)
      and (lens is :restricted(_) or is_permutation(words(placed.cells), words(cells)))
  }

  region = try taken.with_passed(cells, way, lens)
  settled = settled_for_move(cells, region, lens, line_break)
  own_edges = settled.edges[taken.first - region.first..taken.end - region.first + 1]
  (start, end) = (settled.edges[0], settled.edges[region.count()])
  middle = own_edges[if way is :up { 0 } else { taken.count() }]

  // It's the moved entries that are copied, unless the next press would then take only a part of
  // them.
  copies_upper = (way is :down) != would_fall_apart(settled.cells, own_edges, lens)
  (upper, lower) = (settled.cells[start..middle], settled.cells[middle..end])
  prove settled.cells == settled.cells[..start] + upper + lower + settled.cells[end..]
  var edited = copy settled.cells[..start]
  (risen, sunk) = add_swapped(edit edited, upper, lower, copies_upper, lens)
  edited.extend(settled.cells[end..])
  Placed { cells: edited, span: if way is :up { risen } else { sunk } }
}

// Returns the notes with these entries settled, and where they are then.
pub fn whole(cells: [Cell], taken: Taken) -> Placed {
  claim every audience: Audience { variant(result.cells, audience) == variant(cells, audience) }
  claim words(result.cells) == words(cells)

  Settled { cells: settled, edges } = breaks.settled(cells, taken.own_edges())
  Placed { cells: settled, span: Span { start: edges[0], end: edges[taken.count()] } }
}

pub fn Placed.entries(self) -> [Cell] { @cells[@span.start..@span.end] }

// Returns the passages that enclose all of the entries.
pub fn Placed.outer(self) -> Nesting {
  edits.enclosing(@entries(), :everything) else Nesting.outermost()
}

// Returns the notes with a new passage around all of the entries, even what's hidden in them.
pub fn Placed.tagged(self, condition: Audiences) -> List<Cell> {
  claim is_tagging(@cells, result, @span, condition, :everything)
  claim every audience: Audience {
    if condition.has(audience) { variant(result, audience) == variant(@cells, audience) }
  }

  claim spelled(words(result)) == spelled(words(@cells))

  edited = passages.tagged(@cells, @span, @outer().depth(), condition, :everything)
  proof tagging_keeps_text(@cells, edited, condition)
  edited
}

// The passages around some entries, who has a line in them, and who has hidden text on such a line.
pub data Readership { outer: Nesting, readers: Audiences, hidden: HiddenReach }

pub fn readership(cells: [Cell], taken: Taken, lens: Lens) -> Readership {
  var with_hidden = nobody
  for i in 0..taken.count() {
    with_hidden = with_hidden.union(hidden_readers(cells, taken.entry(i), lens))
  }

  placed = whole(cells, taken)
  with_lines = readers(placed.entries())
  hidden = HiddenReach { now: with_hidden.intersection(with_lines) }
  Readership { outer: placed.outer(), readers: with_lines, hidden }
}
