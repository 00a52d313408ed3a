// Carries the cursor and the selection through a move or a tagging of entries.
//
// The rule is that a position keeps its place in the view: it stays after the same shown characters
// of its entries, and on the same side of a tick. Counting cells wouldn't do, since the command may
// retag, add and remove line breaks.
import ./caret { Caret, caret_past_tick, usual_caret }
import ./document { Cell, changed_span }
import ./entries { Placed, Taken }
import ./lens { Lens }
import ./lines { hidden_end }
import ./nesting { Nesting }

// `taken` are the entries in the notes `before`. `after` has the same entries with their own line
// breaks, and without any new tag.
pub data Carry { before: [Cell], taken: read Taken, after: read Placed, is_move: Bool, lens: Lens }

// Returns where a position on the entries' lines ends up.
pub fn Carry.position(self, at: Size) -> Size {
  if not @is_move and @untouched_position(at) is some(same) { return same }

  place = @after_same_characters(at)
  own = @taken.span()
  if own.start <= at < own.end and not @is_shown(at) { return place }

  // It wasn't before a tick of theirs, so it passes any. It only leaves the entries to stay with
  // the shown text that came next, which a move takes it away from.
  limit = if not @is_move and @is_shown(at) { @after.cells.size } else { @after.span.end }
  hidden_end(@after.cells[..limit], place, @lens)
}

fn Carry.is_shown(self, at: Size) -> Bool { @lens.shows(@before[at].nesting) }

// If all of the notes on one side of a position are as they were, its place is known exactly.
fn Carry.untouched_position(self, at: Size) -> Size? {
  changed = changed_span(@before, @after.cells)
  if at <= changed.start { return at }
  if at >= changed.end { @after.cells.size - (@before.size - at) } else { none }
}

// Finds the entries' shown characters that came before `at`, and returns the place just after them.
fn Carry.after_same_characters(self, at: Size) -> Size {
  (placed, first) = (@after.entries(), @taken.first_shown(@before, @lens))
  var place = 0
  for i in first..at {
    if not @is_shown(i) { continue }

    // "All text" shows every audience's line breaks, so an entry can gain a CR that was in a later
    // one. Unless that's passed, nothing after it would match.
    var next = hidden_end(placed, place, @lens)
    is_added_cr = placed.get(next)?.char == '\r' and @before[i].char != '\r'
    if is_added_cr { next = hidden_end(placed, next + 1, @lens) }

    // A character that doesn't match is a part of a line break that was removed.
    if placed.get(next)?.char == @before[i].char { place = next + 1 }
  }

  @after.span.start + place
}

// The caret takes the usual passages of its new place. If those are the same as at the old one, it
// keeps its own, so a writer who has stepped out of a passage stays out.
pub fn Carry.moved_caret(self, caret: Caret) -> Caret {
  claim if @lens.shows(caret.nesting) { @lens.shows(result.nesting) }

  usual = usual_caret(@after.cells, @position(caret.at), @lens)
  is_alike = usual.nesting == usual_caret(@before, caret.at, @lens).nesting
  if is_alike { Caret { ..caret, at: usual.at } } else { usual }
}

// The caret takes the usual passages of its place in `tagged`, which has the entries inside the new
// `passage`. If that hides them, it goes on to the next text that's shown.
pub fn Carry.tagged_caret(self, caret: Caret, tagged: [Cell], passage: Nesting) -> Caret {
  claim @lens.shows(result.nesting)

  at = @position(caret.at)
  if not @lens.shows(passage) { return caret_past_tick(tagged, at, @lens) }

  // Before a tick that begins the entries, there's no shown text to take the new tag from.
  is_before_first_tick = at == @after.span.start and hidden_end(tagged, at, @lens) > at
  if is_before_first_tick { Caret { at, nesting: passage } } else { usual_caret(tagged, at, @lens) }
}
