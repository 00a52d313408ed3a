// Replacing some words wherever a view has them.
part proofs/replacing

import ./audience { Audience }
import ./caret { Caret, usual_caret }
import ./document { Cell, appears, cells_of, variant }
import ./edits { is_hidden, keeps_hidden, keeps_hidden_join, spared_text, spares_others }
import ./lens { Lens }
import ./lines { hidden_end }
import ./nesting { Nesting }

// How many matches were replaced, and how many were skipped.
pub data Tally { replaced: Int = 0, skipped: Int = 0 }

pub data Replacement {
  cells: List<Cell>,
  tally: Tally = Tally {},
  // Where the cursor goes, or none if there was no match.
  caret: Caret? = none,
  // The start of the first match that was skipped. The caret is then at its end.
  anchor: Size? = none,
}

// The code points of the characters that are shown.
pub spec fn shown(cells: [Cell], lens: Lens) -> [Int] {
  cells.filter(cell => not is_hidden(cell, lens)).map(cell => Int(u32(cell.char)))
}

// The view says `text`, and afterward says what std's plain `replace` makes of that.
pub spec fn reads_as_replaced(
  before: [Cell],
  after: [Cell],
  text: [u8],
  find: [u8],
  new_text: [u8],
  lens: Lens,
) -> Bool {
  shown(before, lens) == utf8_chars(text)
    and shown(after, lens) == utf8_chars(text.replace(find, new_text))
}

// Returns what the view says, without its ticks or markup.
pub fn view_text(cells: [Cell], lens: Lens) -> Text {
  claim utf8_chars(result) == shown(cells, lens)

  var text = ""
  for at, cell in cells {
    invariant text.char_list()
      == cells[..at].filter(each => not is_hidden(each, lens)).map(each => each.char)

    if lens.shows(cell.nesting) { text.push_char(cell.char) }
  }

  text
}

// Returns the position just after the next `count` characters that are shown.
fn past_shown(cells: [Cell], start: Size, count: Size, lens: Lens) -> Size {
  proved require start <= cells.size, count <= shown(cells[start..], lens).size
  claim start + count <= result <= cells.size
  claim shown(cells[start..result], lens) == shown(cells[start..], lens)[..count]
  claim shown(cells[result..], lens) == shown(cells[start..], lens)[count..]

  var at = start
  for passed in 0..count {
    invariant start + passed <= at <= cells.size, shown(cells[start..at], lens).size == passed

    next = hidden_end(cells, at, lens)
    proof only_hidden_is_passed(cells, at, next, lens)
    at = next + 1
  }

  at
}

// Those who receive text that's hidden in a match don't read it as one mention. That's harmless
// only under a restriction, where they keep the old words.
spec fn is_skipped(matched: [Cell], lens: Lens) -> Bool {
  any cell in matched {
    if is_hidden(cell, lens) {
      lens is not :restricted(_)
    } else {
      cell.nesting != matched[0].nesting
    }
  }
}

// Returns the conditions of a match's characters, or none if it has to be skipped.
fn common_nesting(matched: [Cell], lens: Lens) -> Nesting? {
  claim (result is none) == is_skipped(matched, lens)
  claim if result is some(common) { common == matched[0].nesting }

  nesting = matched[0].nesting
  is_uniform = matched.all(cell => {
    if lens.shows(cell.nesting) { cell.nesting == nesting } else { lens is :restricted(_) }
  })

  if is_uniform { nesting } else { none }
}

pub spec fn Replacement.has_shown_caret(self, lens: Lens) -> Bool {
  @caret is not some(caret) or lens.shows(caret.nesting)
}

// Adds what takes the place of a match. Under a restriction, the other audiences' text comes after
// the new words, as it does after those that are typed over a selection.
fn Replacement.add_match(edit self, matched: [Cell], find: Str, new_text: Str, lens: Lens) {
  proved require matched.size > 0, not is_hidden(matched[0], lens)
  proved require shown(matched, lens) == utf8_chars(find)
  claim @cells.size >= old @cells.size, @cells[..old @cells.size] == old @cells
  claim keeps_hidden(matched, @cells[old @cells.size..], lens)
  claim spares_others(matched, @cells[old @cells.size..], lens)
  claim @caret is not none or (old @caret is none and old @anchor is not none)
  claim if old @has_shown_caret(lens) { @has_shown_caret(lens) }
  claim @tally.skipped == old @tally.skipped + if is_skipped(matched, lens) { 1 } else { 0 }
  claim is_skipped(matched, lens) or shown(@cells[old @cells.size..], lens) == utf8_chars(new_text)

  // The new words go to those who had the old ones, as far as a restriction allows, and no others.
  claim if is_skipped(matched, lens) or new_text == find {
    @cells[old @cells.size..] == matched
  } else {
    every audience: Audience {
      gets_new_text = appears(matched[0], audience) and lens.may_affect(audience)
      variant(@cells[old @cells.size..], audience)
        == (if gets_new_text { new_text.char_list() } else { [] })
          + spared_text(matched, lens, audience)
    }
  }

  // Nobody's text changes, unless it said just the old words here and now says just the new.
  claim every audience: Audience {
    (was, now) = (variant(matched, audience), variant(@cells[old @cells.size..], audience))
    now == was or (was == find.char_list() and now == new_text.char_list())
  }

  start = @cells.size
  nesting = common_nesting(matched, lens) else {
    @cells.extend(matched)
    @tally.skipped += 1
    if @anchor is none {
      (@anchor, @caret) = (start, usual_caret(@cells, @cells.size, lens))
    }

    return
  }

  @tally.replaced += 1

  // Retyping the same words would move hidden text or fork shared text, to no purpose.
  (added, left) = if new_text == find {
    (copy matched, List<Cell>())
  } else {
    (cells_of(new_text, lens.confine(nesting)), edits.remains_of_all(matched, lens))
  }

  proof match_is_whole(matched, find, lens)
  proof if new_text != find { retyping(matched, added, left, new_text, lens) }
  prove if new_text == find { added + left == matched }
  if @anchor is none { @caret = Caret { at: start + added.size, nesting } }
  @cells.extend(added)
  @cells.extend(left)
  prove @cells[start..] == added + left
}

// Returns the notes with `new_text` in place of each match of `find` in the view.
pub fn replaced(cells: [Cell], find: Str, new_text: Str, lens: Lens) -> Replacement {
  require not find.is_empty()
  claim keeps_hidden(cells, result.cells, lens), spares_others(cells, result.cells, lens)
  claim result.has_shown_caret(lens)
  claim if result.caret is none { result.cells == cells }
  claim if result.tally.skipped == 0 and view_text(cells, lens) returns text {
    reads_as_replaced(cells, result.cells, text, find, new_text, lens)
  }

  // The view is searched as text, which takes linear time however long `find` is.
  text = view_text(cells, lens)
  var done = Replacement { cells: [] }, at = 0, rest = text[..]
  while rest.find_bytes(find) is some(offset) {
    // `done` stands for the notes before `at`.
    invariant at <= cells.size,
      keeps_hidden(cells[..at], done.cells, lens),
      spares_others(cells[..at], done.cells, lens)

    // `rest` is what the view says from there on.
    invariant shown(cells[at..], lens) == utf8_chars(rest)
    invariant done.has_shown_caret(lens), done.tally.skipped >= 0
    invariant if done.caret is none { at == 0 and done.cells.size == 0 and done.anchor is none }
    invariant if done.tally.skipped == 0 {
      shown(done.cells, lens) + utf8_chars(rest.bytes.replace(find, new_text))
        == utf8_chars(text.bytes.replace(find, new_text))
    }

    proof first_match_splits(rest, find, new_text, offset)
    spec before = done.cells
    passed = past_shown(cells, at, rest[..offset].char_count(), lens)
    start = hidden_end(cells, passed, lens)
    proof only_hidden_is_passed(cells, passed, start, lens)
    proof shown_split(cells, at, passed, start, lens)
    end = past_shown(cells, start, find.char_count(), lens)
    done.cells.extend(cells[at..start])
    spec middle = done.cells
    proof goes_on(cells, at, start, before, cells[at..start], lens)
    done.add_match(cells[start..end], find, new_text, lens)
    proof goes_on(cells, start, end, middle, done.cells[middle.size..], lens)
    (at, rest) = (end, rest[offset + find.size..])
  }

  proof goes_on(cells, at, cells.size, done.cells, cells[at..], lens)
  done.cells.extend(cells[at..])
  done
}
