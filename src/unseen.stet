// Finds the passages that nobody would ever see.
import ./audience { Audience }
import ./document { Cell, Span, appears, is_passage }
import ./nesting { Nesting }

// The last condition of `nesting` is the one that leaves nobody. Passages that are inside this one
// aren't listed again.
pub data Unseen { span: Span, nesting: Nesting }

fn reaches_nobody(nesting: Nesting) -> Bool {
  claim result == every audience: Audience { not nesting.reaches(audience) }

  Audience.all.all(audience => not nesting.reaches(audience))
}

// Nobody receives this passage, but someone receives the text just outside it.
pub spec fn is_outermost_unseen(nesting: Nesting) -> Bool {
  opaque

  nesting.depth() > 0
    and (every audience: Audience { not nesting.reaches(audience) })
    and any audience: Audience { nesting.outer(nesting.depth() - 1).reaches(audience) }
}

fn outermost_unseen(nesting: Nesting) -> Nesting {
  claim nesting.is_inside(result), is_outermost_unseen(result)

  var depth = 1
  while not reaches_nobody(nesting.outer(depth)) { depth += 1 }
  nesting.outer(depth)
}

spec fn Unseen.is_whole_in(self, cells: [Cell]) -> Bool {
  @span.start < @span.end and is_passage(cells, @span, @nesting)
}

// Returns them in order.
pub fn find(cells: [Cell]) -> List<Unseen> {
  // A character is pointed out if, and only if, it's in nobody's export.
  claim every at in 0..cells.size {
    (any found in result { found.span.start <= at < found.span.end })
      == every audience: Audience { not appears(cells[at], audience) }
  }

  // Each is one whole passage, listed once, so the count is right too.
  claim every found in result {
    found.is_whole_in(cells) and is_outermost_unseen(found.nesting)
  }

  claim every i in 1..result.size { result[i - 1].span.end <= result[i].span.start }

  var passages = List<Unseen>()
  for at, cell in cells {
    invariant every found in passages { is_outermost_unseen(found.nesting) }
    invariant every i in 0..passages.size - 1 { passages[i].span.end < at }
    invariant if at > 0 and reaches_nobody(cells[at - 1].nesting) {
      passages.last() is some(last) and last.span.end == at
    }

    invariant every found in passages { found.is_whole_in(cells[..at]) }

    if not reaches_nobody(cell.nesting) { continue }

    if edit passages.last() is some(last)
        and last.span.end == at
        and cell.nesting.is_within(last.nesting) {
      last.span = Span { start: last.span.start, end: at + 1 }
    } else {
      passages.push(Unseen {
        span: Span { start: at, end: at + 1 },
        nesting: outermost_unseen(cell.nesting),
      })
    }
  }

  passages
}

proof fn hides_its_text(passage: Nesting, inner: Nesting) {
  about is_outermost_unseen(passage), inner.is_inside(passage)
  claim if is_outermost_unseen(passage) and inner.is_inside(passage) {
    every audience: Audience { not inner.reaches(audience) }
  }
}

// This is why a new entry never begins in the middle of a passage.
proof fn only_one_is_outermost(a: Nesting, b: Nesting, inner: Nesting) {
  about is_outermost_unseen(a), is_outermost_unseen(b), inner.is_inside(a), inner.is_inside(b)
  claim if is_outermost_unseen(a)
      and is_outermost_unseen(b)
      and inner.is_inside(a)
      and inner.is_inside(b) {
    a == b
  }
}
