// Finding passages, making them and changing their conditions.
import ./audience { Audience, Audiences, everyone, nobody }
import ./document { Cell, Span, add_cell, appears, is_passage }
import ./edits { is_hidden }
import ./lens { Lens }
import ./nesting { Nesting }

// Returns the passage with this nesting that touches this position. It's empty if there's none.
pub fn passage_at(cells: [Cell], at: Size, nesting: Nesting) -> Span {
  claim is_passage(cells, result, nesting), result.start <= at <= result.end

  before = cells[..at].find_last_where(cell => not cell.nesting.is_within(nesting))
  after = cells[at..].find_where(cell => not cell.nesting.is_within(nesting))
  Span { start: before.map(i => i + 1) else 0, end: after.map(i => at + i) else cells.size }
}

// The text that's shown in `span` now needs `condition` as well, and the rest is as it was.
pub spec fn is_tagging(
  before: [Cell],
  after: [Cell],
  span: Span,
  condition: Audiences,
  lens: Lens,
) -> Bool {
  after.size == before.size and every at in 0..before.size {
    if span.start <= at < span.end and not is_hidden(before[at], lens) {
      after[at].char == before[at].char and every audience: Audience {
        appears(after[at], audience) == (appears(before[at], audience) and condition.has(audience))
      }
    } else {
      after[at] == before[at]
    }
  }
}

// Returns the notes with a new passage around the text that's shown in `span`. It goes inside the
// first `depth` passages of that text, and around any others.
pub fn tagged(
  cells: [Cell],
  span: Span,
  depth: Size,
  condition: Audiences,
  lens: Lens,
) -> List<Cell> {
  claim is_tagging(cells, result, span, condition, lens)

  var edited = List<Cell>()
  for at, cell in cells {
    if span.start <= at < span.end and lens.shows(cell.nesting) {
      add_cell(edit edited, cell.char, cell.nesting.with_inserted(depth, condition))
    } else {
      edited.push(cell)
    }
  }

  edited
}

// In `span`, the condition at this depth is now `condition`, or is gone if that's for everyone. The
// conditions outside it and inside it are as they were, and so is all of the text.
pub spec fn is_retagging(
  before: [Cell],
  after: [Cell],
  span: Span,
  depth: Int,
  condition: Audiences,
) -> Bool {
  after.size == before.size and every at in 0..before.size {
    if span.start <= at < span.end {
      was = before[at].nesting.conditions.value
      after[at].char == before[at].char
        and 0 <= depth < was.size
        and after[at].nesting.conditions.value
          == was[..depth]
            + (if condition == everyone { [] } else { [condition] })
            + was[depth + 1..]
    } else {
      after[at] == before[at]
    }
  }
}

// Returns the notes with another condition on the passage at `span`, which is inside `depth`
// others.
pub fn retagged(cells: [Cell], span: Span, depth: Size, condition: Audiences) -> List<Cell> {
  claim is_retagging(cells, result, span, depth, condition)
  claim every at in span.start..span.end {
    every audience: Audience {
      appears(result[at], audience)
        == (cells[at].nesting.holds_apart_from(depth, audience) and condition.has(audience))
    }
  }

  var edited = copy cells
  for edit cell in edited[span.start..span.end] {
    cell.nesting = cell.nesting.with_replaced(depth, condition)
  }

  edited
}

// The audience now receives a character that was hidden, and that it didn't receive before.
pub spec fn gains_hidden(before: [Cell], after: [Cell], lens: Lens, audience: Audience) -> Bool {
  any at in 0..min(before.size, after.size) {
    is_hidden(before[at], lens)
      and not appears(before[at], audience)
      and appears(after[at], audience)
  }
}

// The audience no longer receives a character that was hidden.
pub spec fn loses_hidden(before: [Cell], after: [Cell], lens: Lens, audience: Audience) -> Bool {
  any at in 0..min(before.size, after.size) {
    is_hidden(before[at], lens)
      and appears(before[at], audience)
      and not appears(after[at], audience)
  }
}

// Who receives some of the text that's hidden in a passage, and who would if it had no condition.
pub data HiddenReach { now: Audiences = nobody, untagged: Audiences = nobody }

// The passage is at `span`, and is inside `depth` others.
pub fn hidden_reach(cells: [Cell], span: Span, depth: Size, lens: Lens) -> HiddenReach {
  claim every audience: Audience {
    result.now.has(audience) == any at in span.start..span.end {
      is_hidden(cells[at], lens) and appears(cells[at], audience)
    }
  }

  claim every audience: Audience {
    result.untagged.has(audience) == any at in span.start..span.end {
      is_hidden(cells[at], lens) and cells[at].nesting.holds_apart_from(depth, audience)
    }
  }

  passage = cells[span.start..span.end]
  HiddenReach {
    now: Audiences.matching(audience => passage.any(cell => {
      not lens.shows(cell.nesting) and cell.nesting.reaches(audience)
    })),
    untagged: Audiences.matching(audience => passage.any(cell => {
      not lens.shows(cell.nesting) and cell.nesting.reaches_apart_from(depth, audience)
    })),
  }
}

// Returns who would start to receive hidden text, if the passage had this condition.
pub fn HiddenReach.gaining(self, condition: Audiences) -> Audiences {
  @untagged.intersection(condition).without(@now)
}

// Returns who would stop receiving hidden text, if the passage had this condition.
pub fn HiddenReach.losing(self, condition: Audiences) -> Audiences { @now.without(condition) }
