// Deleting whole entries. Their line breaks are settled first, so that no line is cut.
part proofs/entry_deleting

import ./audience { Audience, Audiences, nobody }
import ./breaks { add_break, is_break, without_breaks }
import ./document { Cell, add_cell, variant }
import ./edits { is_hidden, keeps_hidden, keeps_hidden_join, spares_others }
import ./entries { Taken, hidden_readers, readers }
import ./lens { Lens }

// All hidden text, apart from line breaks, is still there, in order and with the same conditions.
pub spec fn keeps_hidden_but_breaks(before: [Cell], after: [Cell], lens: Lens) -> Bool {
  keeps_hidden(without_breaks(before), without_breaks(after), lens)
}

// Adds what's left of a cell of a settled entry, once all but the keepers have lost it.
fn keep_cell_for(edit edited: List<Cell>, cell: Cell, keepers: Audiences, lens: Lens) {
  claim edited.size >= old edited.size, edited[..old edited.size] == old edited
  claim keeps_hidden_but_breaks([cell], edited[old edited.size..], lens)
  claim every audience: Audience {
    if keepers.has(audience) {
      variant(edited, audience) == variant(old edited, audience) + variant([cell], audience)
    }
  }

  spec start = edited.size
  reach = cell.nesting.reach()
  if not lens.shows(cell.nesting) and (not is_break(cell.char) or keepers.has_all(reach)) {
    return edited.push(cell)
  }

  if reach.intersection(keepers) != nobody {
    add_cell(edit edited, cell.char, cell.nesting.narrowed(keepers))
  } else if is_break(cell.char) {
    add_break(edit edited, cell.char, nobody)
  }

  proof shown_text_may_go([cell], edited[start..], lens)
}

// Adds what's left of a settled entry, once all but the keepers have lost it.
pub fn keep_entry_for(edit edited: List<Cell>, entry: [Cell], keepers: Audiences, lens: Lens) {
  claim edited.size >= old edited.size, edited[..old edited.size] == old edited
  claim keeps_hidden_but_breaks(entry, edited[old edited.size..], lens)
  claim every audience: Audience {
    if keepers.has(audience) {
      variant(edited, audience) == variant(old edited, audience) + variant(entry, audience)
    }
  }

  spec start = edited.size
  for at, cell in entry {
    invariant edited.size >= start, edited[..start] == old edited
    invariant keeps_hidden_but_breaks(entry[..at], edited[start..], lens)
    invariant every audience: Audience {
      if keepers.has(audience) {
        variant(edited, audience) == variant(old edited, audience) + variant(entry[..at], audience)
      }
    }

    spec middle = edited.size
    keep_cell_for(edit edited, cell, keepers, lens)
    proof hidden_but_breaks_join(entry[..at], edited[start..middle], [cell], edited[middle..], lens)
    prove edited[start..] == edited[start..middle] + edited[middle..]
    prove entry[..at + 1] == entry[..at] + [cell]
  }
}

// The notes, the end of what's left of the entries, and who keeps one that the view has lost.
pub data Deletion { cells: List<Cell>, end: Size, kept_for: Audiences }

pub fn deleted(cells: [Cell], taken: Taken, lens: Lens) -> Deletion {
  claim keeps_hidden_but_breaks(cells, result.cells, lens), spares_others(cells, result.cells, lens)

  settled = breaks.settled(cells, taken.own_edges())
  var edited = copy settled.cells[..settled.edges[0]], kept_for = nobody
  for i in 0..taken.count() {
    // `edited` stands for the notes up to this entry.
    invariant keeps_hidden_but_breaks(settled.cells[..settled.edges[i]], edited, lens)
    invariant spares_others(settled.cells[..settled.edges[i]], edited, lens)

    entry = settled.cells[settled.edges[i]..settled.edges[i + 1]]
    spec (done, before) = (settled.cells[..settled.edges[i]], edited)
    if entry.any(cell => lens.shows(cell.nesting)) {
      keepers = if lens is :restricted(_) {
        lens.spared()
      } else {
        hidden_readers(cells, taken.entry(i), lens)
      }

      keep_entry_for(edit edited, entry, keepers, lens)
      kept_for = kept_for.union(keepers.intersection(readers(entry)))
    } else {
      edited.extend(entry)
    }

    proof hidden_but_breaks_join(done, before, entry, edited[before.size..], lens)
    prove edited == before + edited[before.size..]
    prove settled.cells[..settled.edges[i + 1]] == done + entry
  }

  (end, rest) = (edited.size, settled.cells[settled.edges[taken.count()]..])
  proof hidden_but_breaks_join(
    settled.cells[..settled.edges[taken.count()]],
    edited,
    rest,
    rest,
    lens,
  )
  prove settled.cells == settled.cells[..settled.edges[taken.count()]] + rest
  prove spares_others(settled.cells, edited + rest, lens)
  edited.extend(rest)
  Deletion { cells: edited, end, kept_for }
}
