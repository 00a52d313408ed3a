// Where the next words go.
import ./document { Cell }
import ./lens { Lens }
import ./lines { hidden_end }
import ./nesting { Nesting }

// At the edge of a passage, one position is both inside it and outside it, so a caret also says
// which passages it's in.
pub data Caret { at: Size, nesting: Nesting }

// Returns the cell at this position, unless it's hidden or there's none.
fn shown_cell(cells: [Cell], at: Int, lens: Lens) -> Cell? {
  cell = try cells.get(at)
  if lens.shows(cell.nesting) { cell } else { none }
}

// Returns a caret that continues the text before it, or at the start of a line, the text after it.
pub fn usual_caret(cells: [Cell], at: Size, lens: Lens) -> Caret {
  claim lens.shows(result.nesting)

  if shown_cell(cells, at - 1, lens) is some(before) and before.char != '\n' {
    return Caret { at, nesting: before.nesting }
  }

  if shown_cell(cells, at, lens) is some(after) { return Caret { at, nesting: after.nesting } }
  if at == 0 or at == cells.size { return Caret { at, nesting: Nesting.outermost() } }

  // It stays in the passages that enclose both sides, as far as they're shown.
  var nesting = cells[at].nesting.outer(cells[at].nesting.shared_depth(cells[at - 1].nesting))
  while not lens.shows(nesting) { nesting = nesting.outer(nesting.depth() - 1) }
  Caret { at, nesting }
}

// Returns a caret that suits the lens. If this one's place is hidden, that's past the tick, so that
// typing can't land in the middle of another audience's words.
pub fn shown_caret(cells: [Cell], caret: Caret, lens: Lens) -> Caret {
  claim lens.shows(result.nesting)

  follows_hidden = caret.at > 0 and not lens.shows(cells[caret.at - 1].nesting)
  if lens.shows(caret.nesting) and not follows_hidden { return caret }
  caret_past_tick(cells, caret.at, lens)
}

// Returns a caret for the first text that's shown from this position on, or else for the end.
pub fn caret_past_tick(cells: [Cell], at: Size, lens: Lens) -> Caret {
  claim lens.shows(result.nesting)

  usual_caret(cells, hidden_end(cells, at, lens), lens)
}

// Returns every nesting that words at this position can have, going out through the passages before
// it and then into those after it.
pub fn nestings_at(cells: [Cell], at: Size, lens: Lens) -> List<Nesting> {
  var found = List<Nesting>()
  if cells.get(at - 1) is some(before) {
    for depth in reverse 1..=before.nesting.depth() { found.push(before.nesting.outer(depth)) }
  }

  found.push(Nesting.outermost())
  if cells.get(at) is some(after) {
    for depth in 1..=after.nesting.depth() { found.push_unique(after.nesting.outer(depth)) }
  }

  found.filter(nesting => lens.shows(nesting))
}
