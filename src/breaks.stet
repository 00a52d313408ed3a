// Retags line breaks, so that each line of each export ends in its own entry.
//
// In `A{mac|⏎B}⏎`, Windows gets the line break after A from the entry of B. Once that's been
// settled as `A⏎{mac|B⏎}`, which has the same exports, either entry can be moved or removed by
// itself.
import ./audience { Audience, Audiences, nobody }
import ./document { Cell, Span, appears, variant }
import ./lines { hidden_end }
import ./nesting { Nesting }

pub fn is_break(char: Char) -> Bool { char is '\r' | '\n' }

// The cells that aren't a part of any line break.
pub spec fn without_breaks(cells: [Cell]) -> [Cell] {
  cells.filter(cell => not is_break(cell.char))
}

// Returns where the line break that ends this entry starts, or the entry's end if it has none.
pub fn text_end(cells: [Cell], entry: Span) -> Size {
  claim entry.start <= result <= entry.end
  claim every at in result..entry.end { is_break(cells[at].char) }

  last = entry.end - 1
  if last < entry.start or cells[last].char != '\n' { return entry.end }

  has_cr = last > entry.start
    and cells[last - 1].char == '\r'
    and cells[last].nesting.reach().has_all(cells[last - 1].nesting.reach())
  if has_cr { last - 1 } else { last }
}

// Adds a character of a line break, for exactly these audiences. If that's nobody, it's only needed
// after text that's for nobody too, which would otherwise join the next entry.
pub fn add_break(edit cells: List<Cell>, char: Char, audiences: Audiences) {
  claim every audience: Audience {
    variant(cells, audience)
      == variant(old cells, audience) + if audiences.has(audience) { [char] } else { [] }
  }

  claim cells.size >= old cells.size, cells[..old cells.size] == old cells
  claim if is_break(char) { without_breaks(cells) == without_breaks(old cells) }

  last = cells.last() else Cell { char: '\n', nesting: Nesting.outermost() }
  if audiences != nobody or (last.char != '\n' and last.nesting.reach() == nobody) {
    cells.push(Cell { char, nesting: last.nesting.fitted_to(audiences) })
  }
}

// A copy of the notes that's being made, in which an audience may get its next line break early.
type Draft {
  cells: List<Cell> = [],
  // How much of the notes has been copied for everyone.
  at: Size = 0,
  // How much has been copied for each audience, if that's more.
  ahead: [Size; 6] = [0; 6],
  // Those whose latest line hasn't ended.
  in_line: Audiences = nobody,
}

fn Draft.position(self, audience: Audience) -> Size { max(@at, @ahead[Int(audience)]) }

// Each audience has had all of its text up to its position, and only line breaks have come early.
spec fn Draft.is_copy_of(self, notes: [Cell]) -> Bool {
  @at <= notes.size
    and without_breaks(@cells) == without_breaks(notes[..@at])
    and every audience: Audience {
      @position(audience) <= notes.size
        and variant(@cells, audience) == variant(notes[..@position(audience)], audience)
        and every i in @at..@position(audience) {
          is_break(notes[i].char) or not appears(notes[i], audience)
        }
    }
}

// Returns who receives the cell at this position, and hasn't had it early.
fn Draft.waiting_for(self, notes: [Cell], at: Size) -> Audiences {
  Audiences.matching(audience => notes[at].nesting.reaches(audience) and @position(audience) <= at)
}

fn Draft.note_sent(edit self, char: Char, audiences: Audiences) {
  @in_line = if char == '\n' { @in_line.without(audiences) } else { @in_line.union(audiences) }
}

// `is_spent` says that the cell is a part of a line break whose place another has taken.
fn Draft.copy_next(edit self, notes: [Cell], is_spent: Bool) {
  proved require @is_copy_of(notes), @at < notes.size, not is_spent or is_break(notes[@at].char)
  claim @is_copy_of(notes), @at == old @at + 1

  cell = notes[@at]
  waiting = @waiting_for(notes, @at)
  if waiting == cell.nesting.reach() and not is_spent {
    @cells.push(cell)
  } else {
    add_break(edit @cells, cell.char, waiting)
  }

  @note_sent(cell.char, waiting)
  @at += 1
}

fn Draft.copy_up_to(edit self, notes: [Cell], end: Size) {
  require @at <= end <= notes.size
  proved require @is_copy_of(notes)
  claim @is_copy_of(notes), @at == end

  while @at < end { @copy_next(notes, is_spent: false) }
}

// Skips to the next character that the audience receives, and past it if it's this one.
fn advanced(notes: [Cell], from: Size, char: Char, audience: Audience) -> (Size, Bool) {
  claim from <= result.0 <= notes.size
  claim variant(notes[..result.0], audience)
    == variant(notes[..from], audience) + if result.1 { [char] } else { [] }
  claim every i in from..result.0 { notes[i].char == char or not appears(notes[i], audience) }

  next = hidden_end(notes, from, :shared(audience))
  is_next = next < notes.size and notes[next].char == char

  // The audience receives nothing of what's skipped.
  prove notes[..next] == notes[..from] + notes[from..next]
  prove variant(notes[from..next], audience) == []
  (if is_next { next + 1 } else { next }, is_next)
}

// Copies this character now, for those of the audiences that would receive it next.
fn Draft.bring_forward(edit self, notes: [Cell], char: Char, audiences: Audiences) {
  proved require @is_copy_of(notes), is_break(char)
  claim @is_copy_of(notes), @at == old @at

  var receivers = nobody
  for index, audience in Audience.all {
    invariant every other: Audience {
      from = (old self).position(other)
      from <= @position(other) <= notes.size
        and (Int(other) < index or (@position(other) == from and not receivers.has(other)))
        and variant(notes[..@position(other)], other)
          == variant(notes[..from], other) + (if receivers.has(other) { [char] } else { [] })
        and every i in from..@position(other) {
          notes[i].char == char or not appears(notes[i], other)
        }
    }

    if not audiences.has(audience) { continue }

    (position, is_next) = advanced(notes, @position(audience), char, audience)
    @ahead[Int(audience)] = position
    if is_next { receivers = receivers.union(Audiences.only(audience)) }
  }

  if receivers != nobody { add_break(edit @cells, char, receivers) }
  @note_sent(char, receivers)
}

// Copies up to the end of an entry, and gives the lines in it their line breaks.
fn Draft.copy_entry(edit self, notes: [Cell], end: Size) {
  require @at <= end <= notes.size
  proved require @is_copy_of(notes)
  claim @is_copy_of(notes), @at == end

  @copy_up_to(notes, text_end(notes, Span { start: @at, end }))
  ended = if @at < end { @waiting_for(notes, end - 1) } else { nobody }
  if ended.has_all(@in_line) { return @copy_up_to(notes, end) }

  (ending, size_before) = (ended.union(@in_line), @cells.size)
  @bring_forward(notes, '\r', ending)
  @bring_forward(notes, '\n', ending)
  is_spent = @cells.size > size_before
  while @at < end { @copy_next(notes, is_spent) }
}

// The notes, and where some edges of their entries now are.
pub data Settled { cells: List<Cell>, edges: List<Size> }

// Returns the notes with no line of any export crossing one of these edges.
pub fn settled(notes: [Cell], edges: [Size]) -> Settled {
  claim every audience: Audience { variant(result.cells, audience) == variant(notes, audience) }
  claim without_breaks(result.cells) == without_breaks(notes), result.edges.size == edges.size

  var draft = Draft {}, new_edges = List<Size>()
  for edge in edges {
    // No step changes what any audience receives.
    invariant draft.is_copy_of(notes)

    draft.copy_entry(notes, edge)
    new_edges.push(draft.cells.size)
  }

  draft.copy_up_to(notes, notes.size)
  Settled { cells: draft.cells, edges: new_edges }
}
