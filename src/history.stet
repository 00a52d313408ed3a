// The changes that can be undone and redone.
import ./caret { Caret }
import ./document { Cell }
import ./lens { Lens }

// Replaces `removed` with `added`, at the position `at`.
pub data Change {
  at: Size,
  removed: List<Cell>,
  added: List<Cell>,
  lens: Lens,
  caret_before: Caret,
  caret_after: Caret,
}

pub fn Change.applied_to(self, cells: [Cell]) -> List<Cell> {
  require cells[@at..@at + @removed.size] == @removed

  var edited = copy cells
  edited.replace_range(@at, @at + @removed.size, @added)
  edited
}

fn Change.reversed(self) -> Change {
  Change {
    ..self,
    removed: @added,
    added: @removed,
    caret_before: @caret_after,
    caret_after: @caret_before,
  }
}

// A word is undone as a whole, with the space before it.
fn Change.continues_word(self, earlier: Change) -> Bool {
  @removed.is_empty()
    and @added is [typed]
    and not typed.char.is_space()
    and @lens == earlier.lens
    and @caret_before == earlier.caret_after
    and @at == earlier.at + earlier.added.size
}

pub type Travel = undo | redo

// Changes are shared, because the whole state is copied at each key.
pub type History {
  done: List<Frozen<Change>> = [],
  undone: List<Frozen<Change>> = [],
  // Whether the last thing that happened was that one character was typed.
  is_typing: Bool = false,
}

pub fn History.new() -> History { History {} }

pub fn History.record(edit self, take change: Change) {
  continues = @is_typing and @done.last() is some(last) and change.continues_word(last.value)
  @is_typing = change.added.size == 1
  @undone.clear()
  if continues {
    @done[@done.size - 1].edit_value(word => {
      word.added.extend(change.added)
      word.caret_after = change.caret_after
    })
  } else {
    @done.push(Frozen.of(change))
  }
}

// Returns the change that undoing or redoing would make, or none if there's nothing left.
pub fn History.next(self, travel: Travel) -> Change? {
  match travel {
    :undo => @done.last()?.reversed()
    :redo => @undone.last()?.value
  }
}

// Notes that the change from `next` has been made.
pub fn History.advance(edit self, travel: Travel) {
  @is_typing = false
  match travel {
    :undo => @undone.push(@done.pop() else panic("there's a change to undo"))
    :redo => @done.push(@undone.pop() else panic("there's a change to redo"))
  }
}
