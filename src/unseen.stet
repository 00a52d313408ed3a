// Finds the passages that nobody would ever see.
import ./audience { Audience }
import ./document { Cell, Span, appears }
import ./nesting { Nesting }

// The last condition of `nesting` is the one that leaves nobody. Passages that are inside this one
// aren't listed again.
pub data Unseen { span: Span, nesting: Nesting }

fn reaches_nobody(nesting: Nesting) -> Bool {
  claim result == every audience: Audience { not nesting.reaches(audience) }

  Audience.all.all(audience => not nesting.reaches(audience))
}

fn outermost_unseen(nesting: Nesting) -> Nesting {
  var depth = 1
  while not reaches_nobody(nesting.outer(depth)) { depth += 1 }
  nesting.outer(depth)
}

// Returns them in order.
pub fn find(cells: [Cell]) -> List<Unseen> {
  // A character is pointed out if, and only if, it's in nobody's export.
  claim every at in 0..cells.size {
    (any found in result { found.span.start <= at < found.span.end })
      == every audience: Audience { not appears(cells[at], audience) }
  }

  var passages = List<Unseen>()
  for at, cell in cells {
    if not reaches_nobody(cell.nesting) { continue }

    if edit passages.last() is some(last)
        and last.span.end == at
        and cell.nesting.is_within(last.nesting) {
      last.span = Span { start: last.span.start, end: at + 1 }
    } else {
      passages.push(Unseen {
        span: Span { start: at, end: at + 1 },
        nesting: outermost_unseen(cell.nesting),
      })
    }
  }

  passages
}
