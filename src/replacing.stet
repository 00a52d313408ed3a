// Replacing some words wherever a view has them.
import ./caret { Caret, hidden_end, usual_caret }
import ./document { Cell, Span, cells_of }
import ./edits
import ./lens { Lens }
import ./nesting { Nesting }

// How many matches were replaced, and how many were skipped because their conditions differ.
pub data Tally { replaced: Int = 0, skipped: Int = 0 }

pub data Replacement {
  cells: List<Cell>,
  tally: Tally = Tally {},
  // Where the cursor goes, or none if there was no match.
  caret: Caret? = none,
  // The start of the first match that was skipped. The caret is then at its end.
  anchor: Size? = none,
}

// Returns what the view says, without its ticks or markup.
pub fn view_text(cells: [Cell], lens: Lens) -> Text {
  var text = ""
  for cell in cells {
    if lens.shows(cell.nesting) { text.push_char(cell.char) }
  }

  text
}

// Returns the position just after the next `count` characters that are shown.
fn past_shown(cells: [Cell], start: Size, count: Size, lens: Lens) -> Size {
  var at = start
  for _ in 0..count { at = hidden_end(cells, at, lens) + 1 }
  at
}

// Returns the conditions of a match's characters, or none if they differ.
fn common_nesting(matched: [Cell], lens: Lens) -> Nesting? {
  nesting = matched[0].nesting
  is_uniform = matched.all(cell => cell.nesting == nesting or not lens.shows(cell.nesting))
  if is_uniform { nesting } else { none }
}

// Adds what takes the place of a match. What's hidden in it comes after the new words, as it does
// after those that are typed over a selection.
fn Replacement.add_match(edit self, matched: [Cell], find: Str, words: Str, lens: Lens) {
  start = @cells.size
  nesting = common_nesting(matched, lens) else {
    @cells.extend(matched)
    @tally.skipped += 1
    if @anchor is none {
      (@anchor, @caret) = (start, usual_caret(@cells, @cells.size, lens))
    }

    return
  }

  // Retyping the same words would move hidden text or fork shared text, to no purpose.
  is_same = words == find
  if is_same {
    @cells.extend(matched)
  } else {
    @cells.append(cells_of(words, lens.confine(nesting)))
  }

  if @anchor is none { @caret = Caret { at: @cells.size, nesting } }
  if not is_same { @cells.append(edits.remains_of_all(matched, lens)) }
  @tally.replaced += 1
}

// Returns the notes with `words` in place of each match of `find` in the view.
pub fn replaced(cells: [Cell], find: Str, words: Str, lens: Lens) -> Replacement {
  require not find.is_empty()

  // The view is searched as text, which takes linear time however long `find` is.
  text = view_text(cells, lens)
  var done = Replacement { cells: [] }, at = 0, rest = text[..]
  while rest.find_bytes(find) is some(offset) {
    start = hidden_end(cells, past_shown(cells, at, rest[..offset].char_count(), lens), lens)
    end = past_shown(cells, start, find.char_count(), lens)
    done.cells.extend(cells[at..start])
    done.add_match(cells[start..end], find, words, lens)
    (at, rest) = (end, rest[offset + find.size..])
  }

  done.cells.extend(cells[at..])
  done
}
