// Retags line breaks, so that each line of each export ends in its own entry.
//
// In `A{mac|⏎B}⏎`, Windows gets the line break after A from the entry of B. Once that's been
// settled as `A⏎{mac|B⏎}`, which has the same exports, either entry can be moved or removed by
// itself.
import ./audience { Audience, Audiences, nobody }
import ./caret { hidden_end }
import ./document { Cell, Span }
import ./nesting { Nesting }

pub fn is_break(char: Char) -> Bool { char is '\r' | '\n' }

// Returns where the line break that ends this entry starts, or the entry's end if it has none.
pub fn text_end(cells: [Cell], entry: Span) -> Size {
  claim entry.start <= result <= entry.end

  last = entry.end - 1
  if last < entry.start or cells[last].char != '\n' { return entry.end }

  has_cr = last > entry.start
    and cells[last - 1].char == '\r'
    and cells[last].nesting.reach().has_all(cells[last - 1].nesting.reach())
  if has_cr { last - 1 } else { last }
}

// Adds a character of a line break, for exactly these audiences. If that's nobody, it's only needed
// after text that's for nobody too, which would otherwise join the next entry.
pub fn add_break(edit cells: List<Cell>, char: Char, audiences: Audiences) {
  last = cells.last() else Cell { char: '\n', nesting: Nesting.outermost() }
  if audiences != nobody or (last.char != '\n' and last.nesting.reach() == nobody) {
    cells.push(Cell { char, nesting: last.nesting.fitted_to(audiences) })
  }
}

// A copy of the notes that's being made, in which an audience may get its next line break early.
type Draft {
  cells: List<Cell> = [],
  // How much of the notes has been copied for everyone.
  at: Size = 0,
  // How much has been copied for each audience, if that's more.
  ahead: [Size; 6] = [0; 6],
  // Those whose latest line hasn't ended.
  in_line: Audiences = nobody,
}

fn Draft.position(self, audience: Audience) -> Size { max(@at, @ahead[Int(audience)]) }

// Returns who receives the cell at this position, and hasn't had it early.
fn Draft.waiting_for(self, notes: [Cell], at: Size) -> Audiences {
  Audiences.matching(audience => notes[at].nesting.reaches(audience) and @position(audience) <= at)
}

fn Draft.note_sent(edit self, char: Char, audiences: Audiences) {
  @in_line = if char == '\n' { @in_line.without(audiences) } else { @in_line.union(audiences) }
}

// `is_spent` says that these cells are a line break whose place another has taken.
fn Draft.copy_up_to(edit self, notes: [Cell], end: Size, is_spent: Bool = false) {
  while @at < end {
    cell = notes[@at]
    waiting = @waiting_for(notes, @at)
    if waiting == cell.nesting.reach() and not is_spent {
      @cells.push(cell)
    } else {
      add_break(edit @cells, cell.char, waiting)
    }

    @note_sent(cell.char, waiting)
    @at += 1
  }
}

// Copies this character now, for those of the audiences that would receive it next.
fn Draft.bring_forward(edit self, notes: [Cell], char: Char, audiences: Audiences) {
  var receivers = nobody
  for audience in Audience.all {
    if not audiences.has(audience) { continue }

    next = hidden_end(notes, @position(audience), :shared(audience))
    is_next = next < notes.size and notes[next].char == char
    @ahead[Int(audience)] = if is_next { next + 1 } else { next }
    if is_next { receivers = receivers.union(Audiences.only(audience)) }
  }

  if receivers != nobody { add_break(edit @cells, char, receivers) }
  @note_sent(char, receivers)
}

// Copies up to the end of an entry, and gives the lines in it their line breaks.
fn Draft.copy_entry(edit self, notes: [Cell], end: Size) {
  @copy_up_to(notes, text_end(notes, Span { start: @at, end }))
  ended = if @at < end { @waiting_for(notes, end - 1) } else { nobody }
  if ended.has_all(@in_line) { return @copy_up_to(notes, end) }

  (ending, size_before) = (ended.union(@in_line), @cells.size)
  @bring_forward(notes, '\r', ending)
  @bring_forward(notes, '\n', ending)
  @copy_up_to(notes, end, is_spent: @cells.size > size_before)
}

// The notes, and where some edges of their entries now are.
pub data Settled { cells: List<Cell>, edges: List<Size> }

// Returns the notes with no line of any export crossing one of these edges.
pub fn settled(notes: [Cell], edges: [Size]) -> Settled {
  var draft = Draft {}, new_edges = List<Size>()
  for edge in edges {
    draft.copy_entry(notes, edge)
    new_edges.push(draft.cells.size)
  }

  draft.copy_up_to(notes, notes.size)
  Settled { cells: draft.cells, edges: new_edges }
}
