// Why each way of changing the notes keeps their hidden text in order, and spares the others.
part of edits

pub proof fn no_change_keeps_hidden(before: [Cell], after: [Cell], lens: Lens) {
  about keeps_hidden(before, after, lens)
  claim if before == after or before.size == 0 { keeps_hidden(before, after, lens) }

  subsequence_filter(before, cell => is_hidden(cell, lens))
}

pub proof fn keeps_hidden_join(a: [Cell], new_a: [Cell], b: [Cell], new_b: [Cell], lens: Lens) {
  require keeps_hidden(a, new_a, lens), keeps_hidden(b, new_b, lens)
  claim keeps_hidden(a + b, new_a + new_b, lens)

  subsequence_join(
    a.filter(cell => is_hidden(cell, lens)),
    new_a,
    b.filter(cell => is_hidden(cell, lens)),
    new_b,
  )
}

// If the notes differ only within `span`, that's the only place where hidden text could be lost.
pub proof fn keeps_hidden_within(before: [Cell], span: Span, middle: [Cell], lens: Lens) {
  require span.end <= before.size, keeps_hidden(before[span.start..span.end], middle, lens)
  claim keeps_hidden(before, before[..span.start] + middle + before[span.end..], lens)

  (head, inner, tail) = (before[..span.start], before[span.start..span.end], before[span.end..])

  // The three parts are joined one at a time.
  keeps_hidden_join(head, head, inner, middle, lens)
  keeps_hidden_join(head + inner, head + middle, tail, tail, lens)
}

pub proof fn in_place_keeps_hidden(before: [Cell], after: [Cell], lens: Lens) {
  require before.size == after.size
  require every at in 0..before.size {
    if is_hidden(before[at], lens) { after[at] == before[at] }
  }

  claim keeps_hidden(before, after, lens)
  decreases before.size

  if before.size > 0 {
    last = before.size - 1
    in_place_keeps_hidden(before[..last], after[..last], lens)
  }
}

proof fn hidden_survives(cells: [Cell], lens: Lens) {
  claim cells.filter(cell => survives(cell, lens)).filter(cell => is_hidden(cell, lens))
    == cells.filter(cell => is_hidden(cell, lens))
}

proof fn remainder_keeps_hidden(cells: [Cell], left: [Cell], lens: Lens) {
  require is_remainder(cells, left, lens)
  claim keeps_hidden(cells, left, lens)

  survivors = cells.filter(cell => survives(cell, lens))
  in_place_keeps_hidden(survivors, left, lens)
  hidden_survives(cells, lens)
}

pub proof fn splice_keeps_hidden(
  before: [Cell],
  after: [Cell],
  span: Span,
  added_count: Int,
  lens: Lens,
) {
  require is_splice(before, after, span, added_count, lens)
  claim keeps_hidden(before, after, lens)

  inner = before[span.start..span.end]
  added = after[span.start..span.start + added_count]
  left = after[span.start + added_count..after.size - (before.size - span.end)]
  remainder_keeps_hidden(inner, left, lens)
  keeps_hidden_join([], added, inner, left, lens)
  keeps_hidden_within(before, span, added + left, lens)
}

// If the notes differ only within `span`, that's the only place where another audience could
// notice.
pub proof fn spares_others_within(before: [Cell], span: Span, middle: [Cell], lens: Lens) {
  require span.end <= before.size, spares_others(before[span.start..span.end], middle, lens)
  claim spares_others(before, before[..span.start] + middle + before[span.end..], lens)

  prove before == before[..span.start] + before[span.start..span.end] + before[span.end..]
}
