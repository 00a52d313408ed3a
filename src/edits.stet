// Adding and deleting text through a lens.
part proofs/edits

import ./audience { Audience }
import ./document { Cell, Span, appears, variant }
import ./lens { Lens }
import ./nesting { Nesting }
import ./subsequence { is_subsequence, subsequence_filter, subsequence_join }

pub spec fn is_hidden(cell: Cell, lens: Lens) -> Bool {
  lens.viewer() is some(viewer) and not appears(cell, viewer)
}

// Every hidden character is still there, in the same order and with the same conditions.
pub spec fn keeps_hidden(before: [Cell], after: [Cell], lens: Lens) -> Bool {
  opaque

  is_subsequence(before.filter(cell => is_hidden(cell, lens)), after)
}

// If the lens is restricted to one audience, each of the others receives the same text as before.
pub spec fn spares_others(before: [Cell], after: [Cell], lens: Lens) -> Bool {
  every audience: Audience {
    if not lens.may_affect(audience) { variant(after, audience) == variant(before, audience) }
  }
}

// Whether anything is left of this cell when a deletion covers it.
spec fn survives(cell: Cell, lens: Lens) -> Bool {
  is_hidden(cell, lens)
    or any other: Audience { appears(cell, other) and not lens.may_affect(other) }
}

// A hidden cell is left as it was. Any other is left for just those whom the edit may not affect.
spec fn is_left_of(cell: Cell, left: Cell, lens: Lens) -> Bool {
  if is_hidden(cell, lens) { return left == cell }
  left.char == cell.char and every audience: Audience {
    appears(left, audience) == (appears(cell, audience) and not lens.may_affect(audience))
  }
}

// `left` has what survives a deletion of `cells`, in order, and nothing else.
pub spec fn is_remainder(cells: [Cell], left: [Cell], lens: Lens) -> Bool {
  opaque

  survivors = cells.filter(cell => survives(cell, lens))
  left.size == survivors.size
    and every at in 0..left.size { is_left_of(survivors[at], left[at], lens) }
}

// The text that's shown in `span` has made way for `added_count` characters. What's hidden in the
// span comes right after those, and everything on either side is as it was.
pub spec fn is_splice(
  before: [Cell],
  after: [Cell],
  span: Span,
  added_count: Int,
  lens: Lens,
) -> Bool {
  (left_start, left_end) = (span.start + added_count, after.size - (before.size - span.end))
  span.end <= before.size
    and span.start <= left_start <= left_end
    and after[..span.start] == before[..span.start]
    and is_remainder(before[span.start..span.end], after[left_start..left_end], lens)
    and after[left_end..] == before[span.end..]
}

// What an audience still receives of these cells once they've been deleted.
pub spec fn spared_text(cells: [Cell], lens: Lens, audience: Audience) -> [Char] {
  if not lens.may_affect(audience) { return variant(cells, audience) }
  variant(cells.filter(cell => is_hidden(cell, lens)), audience)
}

// What an audience should receive once `span` has been replaced, if its share of the new text is
// `new_text`.
pub spec fn reworded(
  cells: [Cell],
  span: Span,
  new_text: [Char],
  lens: Lens,
  audience: Audience,
) -> [Char] {
  if span.end > cells.size { return [] }
  variant(cells[..span.start], audience)
    + new_text
    + spared_text(cells[span.start..span.end], lens, audience)
    + variant(cells[span.end..], audience)
}

// Returns the notes with `added` inserted at `at`.
pub fn inserted(cells: [Cell], at: Size, added: [Cell], lens: Lens) -> List<Cell> {
  require at <= cells.size
  claim result.size == cells.size + added.size
  claim result[..at] == cells[..at], result[at + added.size..] == cells[at..]
  claim keeps_hidden(cells, result, lens)
  claim every audience: Audience {
    variant(result, audience)
      == if lens.may_affect(audience) {
        variant(cells[..at], audience) + variant(added, audience) + variant(cells[at..], audience)
      } else {
        variant(cells, audience)
      }
  }

  var edited = copy cells[..at]
  for cell in added {
    edited.push(Cell { ..cell, nesting: lens.confine(cell.nesting) })
  }

  proof keeps_hidden_within(cells, Span { start: at, end: at }, edited[at..], lens)
  edited.extend(cells[at..])
  edited
}

// Returns what's left of a cell once it has been deleted. A restricted deletion keeps the cell for
// the other audiences that receive it.
fn remains(cell: Cell, lens: Lens) -> Cell? {
  claim (result is not none) == survives(cell, lens)
  claim if result is some(left) { is_left_of(cell, left, lens) }

  if not lens.shows(cell.nesting) { return cell }
  if lens is :restricted(viewer) and cell.nesting.reaches_other_than(viewer) {
    return Cell { ..cell, nesting: cell.nesting.narrowed(lens.spared()) }
  }

  none
}

pub fn remains_of_all(cells: [Cell], lens: Lens) -> List<Cell> {
  claim is_remainder(cells, result, lens)
  claim every audience: Audience {
    variant(result, audience) == spared_text(cells, lens, audience)
  }

  claim keeps_hidden(cells, result, lens), spares_others(cells, result, lens)

  var kept = List<Cell>()
  for at, cell in cells {
    // `kept` has what survives of the cells so far.
    invariant is_remainder(cells[..at], kept, lens)

    // Without this, the proof needs a long search.
    invariant every audience: Audience {
      variant(kept, audience) == spared_text(cells[..at], lens, audience)
    }

    if remains(cell, lens) is some(left) { kept.push(left) }
  }

  // Every hidden cell survives as it was.
  proof remainder_keeps_hidden(cells, kept, lens)
  kept
}

// Returns the notes without the text that the lens shows in `span`.
pub fn deleted(cells: [Cell], span: Span, lens: Lens) -> List<Cell> {
  require span.end <= cells.size

  claim is_splice(cells, result, span, 0, lens)
  claim every audience: Audience {
    variant(result[span.start..], audience)
      == spared_text(cells[span.start..span.end], lens, audience)
        + variant(cells[span.end..], audience)
  }

  claim keeps_hidden(cells, result, lens), spares_others(cells, result, lens)

  kept = remains_of_all(cells[span.start..span.end], lens)
  var edited = copy cells[..span.start]
  edited.extend(kept)
  edited.extend(cells[span.end..])

  // Only the span has changed, so what's true of `kept` carries over to the whole of the notes.
  prove edited == cells[..span.start] + kept + cells[span.end..]
  prove edited[span.start..edited.size - (cells.size - span.end)] == kept
  proof spares_others_within(cells, span, kept, lens)
  proof splice_keeps_hidden(cells, edited, span, 0, lens)
  edited
}

// Returns the passages that enclose all of these cells that are shown, or none if none is shown.
pub fn enclosing(cells: [Cell], lens: Lens) -> Nesting? {
  claim (result is none) == every cell in cells { is_hidden(cell, lens) }
  claim if result is some(outer) {
    lens.shows(outer)
      and every cell in cells { is_hidden(cell, lens) or cell.nesting.is_inside(outer) }
  }

  first = try cells.first_where(cell => lens.shows(cell.nesting))
  var depth = first.nesting.depth()
  for cell in cells {
    if lens.shows(cell.nesting) { depth = min(depth, first.nesting.shared_depth(cell.nesting)) }
  }

  first.nesting.outer(depth)
}
