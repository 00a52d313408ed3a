// The changes that can be undone and redone.
import ./caret { Caret }
import ./document { Cell }
import ./edits { spares_others }
import ./lens { Lens }

// Replaces `removed` with `added`, at the position `at`.
pub data Change {
  at: Size,
  removed: List<Cell>,
  added: List<Cell>,
  lens: Lens,
  caret_before: Caret,
  caret_after: Caret,
  // The whole of the notes, on each side of the change.
  before: ProofOnly<List<Cell>>,
  after: ProofOnly<List<Cell>>,
}

// It does turn `before` into `after`, it keeps to its lens's restriction, and its lens shows both
// of its carets.
pub spec fn Change.is_sound(self) -> Bool {
  end = @at + @removed.size
  end <= @before.size
    and @before[@at..end] == @removed
    and @after == @before[..@at] + @added + @before[end..]
    and spares_others(@before, @after, @lens)
    and @lens.shows(@caret_before.nesting)
    and @lens.shows(@caret_after.nesting)
}

pub fn Change.applied_to(self, cells: [Cell]) -> List<Cell> {
  require cells[@at..@at + @removed.size] == @removed
  proved require @is_sound(), cells == @before
  claim result == @after

  var edited = copy cells
  edited.replace_range(@at, @at + @removed.size, @added)
  edited
}

fn Change.reversed(self) -> Change {
  claim if @is_sound() { result.is_sound() }

  Change {
    ..self,
    removed: @added,
    added: @removed,
    caret_before: @caret_after,
    caret_after: @caret_before,
    before: @after,
    after: @before,
  }
}

// A word is undone as a whole, with the space before it or the selection that it replaced. What was
// kept of that selection comes after the word, so the next letter may go in the middle of `added`.
fn Change.continues_word(self, earlier: Change) -> Bool {
  @removed.is_empty()
    and @added is [typed]
    and not typed.char.is_space()
    and @lens == earlier.lens
    and @caret_before == earlier.caret_after
    and earlier.at < @at <= earlier.at + earlier.added.size
}

pub type Travel = undo | redo

// Changes are shared, because the whole state is copied at each key.
pub type History {
  done: List<Frozen<Change>> = [],
  undone: List<Frozen<Change>> = [],
  // Whether the last thing that happened was that one character was typed.
  pub readonly is_typing: Bool = false,
  // The notes as they are now.
  pub readonly notes: ProofOnly<List<Cell>>,
}
  claim every change in @done { change.is_sound() }
  claim every change in @undone { change.is_sound() }

  // On each list, the last change fits the notes, and each of the others fits the one after it.
  claim every i in 0..@done.size {
    @done[i].after == if i == @done.size - 1 { @notes } else { @done[i + 1].before }
  }

  claim every i in 0..@undone.size {
    @undone[i].before == if i == @undone.size - 1 { @notes } else { @undone[i + 1].after }
  }

// The versions of the notes that undoing or redoing leads to, with the nearest last.
pub spec fn History.versions(self, travel: Travel) -> [List<Cell>] {
  match travel {
    :undo => @done.map(change => change.before)
    :redo => @undone.map(change => change.after)
  }
}

// The lens of the edit that would be undone or redone, or none if there's none.
pub spec fn History.next_lens(self, travel: Travel) -> Lens? {
  (if travel is :undo { @done } else { @undone }).last()?.lens
}

spec fn adds_a_letter(before: [Cell], after: [Cell]) -> Bool {
  any at in 0..after.size {
    not after[at].char.is_space() and before == after[..at] + after[at + 1..]
  }
}

// Any edit since `earlier` can be undone, and no older version is lost. An edit that only adds a
// letter may be undone together with the one before it, if that was typing.
pub spec fn History.has_recorded(self, earlier: History, lens: Lens) -> Bool {
  if @notes == earlier.notes {
    return (earlier.is_typing or not @is_typing)
      and every travel: Travel { @versions(travel) == earlier.versions(travel) }
  }

  @next_lens(:undo) == lens
    and @versions(:redo).size == 0
    and (@versions(:undo) == earlier.versions(:undo) + [earlier.notes]
      or (@versions(:undo) == earlier.versions(:undo)
        and earlier.is_typing
        and adds_a_letter(earlier.notes, @notes)))
}

// Any edit since `earlier` is a step of undo by itself, and the next edit can't join it.
pub spec fn History.has_kept_apart(self, earlier: History) -> Bool {
  @notes == earlier.notes
    or (@versions(:undo) == earlier.versions(:undo) + [earlier.notes] and not @is_typing)
}

// The notes are now the nearest version that way, and going the other way would bring them back.
pub spec fn History.has_traveled(self, earlier: History, travel: Travel) -> Bool {
  back: Travel = if travel is :undo { :redo } else { :undo }
  @versions(travel) + [@notes] == earlier.versions(travel)
    and @versions(back) == earlier.versions(back) + [earlier.notes]
    and @next_lens(back) == earlier.next_lens(travel)
}

pub fn History.new(notes: ProofOnly<List<Cell>>) -> History { History { notes } }

pub fn History.record(edit self, take change: Change, types_a_character: Bool) {
  proved require change.is_sound(), change.before == @notes, change.after != @notes
  claim @notes == old change.after, @has_recorded(old self, old change.lens)
  claim if not types_a_character { @has_kept_apart(old self) }

  continues = types_a_character
    and @is_typing
    and @done.last() is some(last)
    and change.continues_word(last.value)
  @is_typing = types_a_character
  @undone.clear()
  @notes = change.after
  if continues {
    @done[@done.size - 1].edit_value(word => {
      word.added.insert(change.at - word.at, change.added[0])
      word.caret_after = change.caret_after
      word.after = change.after
    })
  } else {
    @done.push(Frozen.of(change))
  }
}

pub fn History.end_word(edit self) { @is_typing = false }

// Returns the change that undoing or redoing would make, or none if there's nothing left.
pub fn History.next(self, travel: Travel) -> Change? {
  claim result?.lens == @next_lens(travel), (result is none) == (@versions(travel).size == 0)
  claim if result is some(change) {
    change.is_sound() and change.before == @notes and @versions(travel).last() == change.after
  }

  match travel {
    :undo => @done.last()?.reversed()
    :redo => @undone.last()?.value
  }
}

// Notes that the change from `next` has been made.
pub fn History.advance(edit self, travel: Travel) {
  proved require @versions(travel).size > 0
  claim @has_traveled(old self, travel), not @is_typing

  @is_typing = false
  @notes = proof_only(@versions(travel)[@versions(travel).size - 1])
  match travel {
    :undo => @undone.push(@done.pop() else panic("there's a change to undo"))
    :redo => @done.push(@undone.pop() else panic("there's a change to redo"))
  }
}
