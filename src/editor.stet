// The notes that are being edited, and what the writer can do to them. This module knows nothing
// about keys or the screen.
import ./audience { Audience, Audiences, everyone }
import ./breaks { without_breaks }
import ./caret { Caret, caret_past_tick, nestings_at, shown_caret, usual_caret }
import ./carry { Carry }
import ./document {
  Cell, Span, appears, cells_of, changed_span, differs_only_within, is_passage, moved_into, variant,
}
import ./edits { is_hidden, is_splice, keeps_hidden, reworded, spares_others }
import ./entries { Taken, Way }
import ./entry_deleting { keeps_hidden_but_breaks }
import ./entry_moving
import ./entry_tagging { Readership, spelled }
import ./glyphs
import ./history { Change, History, Travel }
import ./lens { Lens }
import ./lines { hidden_end }
import ./nesting { Nesting }
import ./passages { HiddenReach, gains_hidden, is_retagging, is_tagging, loses_hidden }
import ./replacing { Tally }
import ./unseen { Unseen }

// The cells are shared, because the whole state is copied at each key.
pub type Editor {
  pub readonly cells: Frozen<List<Cell>>,
  // The audience whose variant is shown, or none if everything is.
  pub readonly viewer: Audience? = none,
  // This lasts while she looks at other views, so that it's still on when she comes back.
  pub readonly is_restricted: Bool = false,
  pub readonly caret: Caret,
  // The other end of the selection.
  anchor: Size? = none,
  history: History,
  saved_cells: Frozen<List<Cell>>,
  pub readonly is_modified: Bool = false,
  pub readonly unseen: Frozen<List<Unseen>>,
}
  // Neither of the answers that are kept is ever out of date.
  claim @unseen.value == unseen.find(@cells)
  claim @is_modified == (@cells != @saved_cells)
  claim @history.notes == @cells.value

  // The caret is never in a passage that's hidden.
  claim if @viewer is some(viewer) { @caret.nesting.reaches(viewer) }

  // These hold for every command, including any that's added later. Retagging reaches the passages
  // inside the one that's changed, and undo goes to another view, so those may change hidden text.
  // The commands on whole entries have claims of their own about it.
  claim every pub method { spares_others(old @cells, @cells, old @lens()) }
  claim every pub method except [retag, travel, delete_entries, move_entries, tag_entries] {
    keeps_hidden(old @cells, @cells, old @lens())
  }
  claim every pub method except [travel] { @history.has_recorded(old @history, old @lens()) }
  claim every pub method except [travel, type_text] { @history.has_kept_apart(old @history) }
  claim every pub method except [mark_saved] { @saved_cells == old @saved_cells }
  claim every pub method except [toggle_restriction] { @is_restricted == old @is_restricted }

pub table Refusal | message: Str {
  nothing_to_undo | "There's nothing to undo."
  nothing_to_redo | "There's nothing to redo."
  no_passage      | "The cursor isn't in a passage. Ctrl-T makes one."
  split_selection | "The selection has several passages. Ctrl-P changes one at a time."
  no_line         | "There's no line here."
  affects_others  | "That could change what other audiences receive. Ctrl-O lifts the restriction."
}

pub fn Editor.new(take cells: List<Cell>) -> Editor {
  claim result.cells.value == old cells, not result.is_modified
  claim every travel: Travel { result.history.versions(travel).size == 0 }

  caret = usual_caret(cells, 0, :everything)
  shared = Frozen.of(cells)
  Editor {
    cells: shared,
    caret,
    history: History.new(proof_only(shared.value)),
    saved_cells: shared,
    unseen: Frozen.of(unseen.find(shared)),
  }
}

// What follows from the cells is worked out here, since the screen is drawn far more often.
fn Editor.set_cells(edit self, take cells: List<Cell>, take history: History) {
  proved require history.notes == cells

  @cells = Frozen.of(cells)
  @history = history
  @is_modified = @cells != @saved_cells
  @unseen = Frozen.of(unseen.find(@cells))
}

pub fn Editor.mark_saved(edit self) {
  claim @cells == old @cells, not @is_modified

  (@saved_cells, @is_modified) = (@cells, false)
}

pub fn Editor.lens(self) -> Lens {
  // The rules above are all stated through the lens, so it has to say what the writer chose.
  claim result.viewer() == @viewer
  claim every audience: Audience {
    result.may_affect(audience) == (not @is_restricted or @viewer is none or @viewer == audience)
  }

  @lens_for(@viewer)
}

fn Editor.lens_for(self, view: Audience?) -> Lens {
  viewer = view else return :everything
  if @is_restricted { :restricted(viewer) } else { :shared(viewer) }
}

pub fn Editor.toggle_restriction(edit self) { @is_restricted = not @is_restricted }

pub fn Editor.selection(self) -> Span? {
  anchor = try @anchor
  if anchor == @caret.at { return none }
  Span { start: min(anchor, @caret.at), end: max(anchor, @caret.at) }
}

// allow(slow-guard): the check only goes through the passages around the caret.
pub fn Editor.move_to(edit self, take caret: Caret, selects: Bool = false) {
  require caret.at <= @cells.size, @lens().shows(caret.nesting)

  @anchor = if selects { @anchor else @caret.at } else { none }
  @caret = caret
}

pub fn Editor.select_all(edit self) {
  @anchor = 0
  @caret = usual_caret(@cells, @cells.size, @lens())
}

// Moves the caret out of its passage, or into the next one that it touches.
pub fn Editor.cycle_nesting(edit self) {
  choices = nestings_at(@cells, @caret.at, @lens())
  next = choices.find(@caret.nesting).map(current => (current + 1) % choices.size) else 0
  @move_to(Caret { at: @caret.at, nesting: choices[next] })
}

// The view and the caret change together, since the old caret may be hidden in the new view.
fn Editor.go_to(edit self, viewer: Audience?, take caret: Caret) {
  require caret.at <= @cells.size
  proved require @lens_for(viewer).shows(caret.nesting)

  (@viewer, @caret, @anchor) = (viewer, caret, none)
}

pub fn Editor.view_as(edit self, viewer: Audience?) {
  @go_to(viewer, shown_caret(@cells, @caret, @lens_for(viewer)))
}

// Steps through the views, which are everything and then each audience.
pub fn Editor.cycle_view(edit self, step: Int) {
  current = @viewer.map(viewer => Int(viewer) + 1) else 0
  next = (current + step).floor_mod(Audience.all.size + 1)
  @view_as(Audience.all.get(next - 1))
}

// The text that typing replaces, which is empty if nothing is selected.
fn Editor.typing_span(self) -> Span { @selection() else Span { start: @caret.at, end: @caret.at } }

// The passages around all of the text that's shown in `span`, or if there's none, the caret's.
fn Editor.nesting_around(self, span: Span) -> Nesting {
  edits.enclosing(@cells[span.start..span.end], @lens()) else @caret.nesting
}

// The passages that typing goes in.
pub fn Editor.typing_nesting(self) -> Nesting { @nesting_around(@typing_span()) }

// Returns who will receive the next words that are typed.
pub fn Editor.recipients(self) -> Audiences {
  // The writer never types words that she can't see.
  claim if @viewer is some(viewer) { result.has(viewer) }

  @lens().confine(@typing_nesting()).reach()
}

pub fn Editor.type_text(edit self, text: Str) {
  claim is_splice(old @cells, @cells, old @typing_span(), text.char_list().size, old @lens())

  // The words go to exactly the audiences that were promised them, and so will the next ones.
  claim if (old self).recipients() returns promised {
    @recipients() == promised and every audience: Audience {
      new_text = if promised.has(audience) { text.char_list() } else { [] }
      variant(@cells, audience)
        == reworded(old @cells, old @typing_span(), new_text, old @lens(), audience)
    }
  }

  nesting = @typing_nesting()
  typed = cells_of(text, nesting)
  @splice(@typing_span(), typed, nesting, types_a_character: typed.size == 1)
}

// Returns the selected text that's shown, with its conditions.
pub fn Editor.selected_cells(self) -> List<Cell> {
  claim match @selection() {
    some(span) =>
      result == @cells[span.start..span.end].filter(cell => not is_hidden(cell, @lens()))
    none => result.size == 0
  }

  span = @typing_span()
  @cells[span.start..span.end].filter(cell => @lens().shows(cell.nesting))
}

// Pasted text keeps its conditions, so that moving a passage never shows it to more audiences.
pub fn Editor.paste(edit self, copied: [Cell]) {
  claim is_splice(old @cells, @cells, old @typing_span(), copied.size, old @lens())
  claim not @history.is_typing

  // Each audience that was promised the next words gets what it received of the copied text, and
  // the promise still stands.
  claim if (old self).recipients() returns promised {
    @recipients() == promised and every audience: Audience {
      new_text = if promised.has(audience) { variant(copied, audience) } else { [] }
      variant(@cells, audience)
        == reworded(old @cells, old @typing_span(), new_text, old @lens(), audience)
    }
  }

  // Even a paste that changes nothing comes between the letters on either side of it.
  @history.end_word()
  nesting = @typing_nesting()
  @splice(@typing_span(), moved_into(copied, nesting), nesting)
}

// Typing, pasting and deleting all put some cells in place of the text that's shown in a span. This
// leaves the caret after them.
fn Editor.splice(
  edit self,
  span: Span,
  added: [Cell],
  take nesting: Nesting,
  types_a_character: Bool = false,
) {
  proved require @lens().shows(nesting)
  claim is_splice(old @cells, @cells, span, added.size, old @lens())
  claim keeps_hidden(old @cells, @cells, old @lens())
  claim spares_others(old @cells, @cells, old @lens())
  claim every audience: Audience {
    new_text = if (old @lens()).may_affect(audience) { variant(added, audience) } else { [] }
    variant(@cells, audience) == reworded(old @cells, span, new_text, old @lens(), audience)
  }

  claim @caret == Caret { at: span.start + added.size, nesting: old nesting }
  claim @anchor is none, @lens() == old @lens()
  claim @history.has_recorded(old @history, old @lens())
  claim if not types_a_character { @history.has_kept_apart(old @history) }

  lens = @lens()
  edited = edits.inserted(edits.deleted(@cells, span, lens), span.start, added, lens)
  proof edits.splice_keeps_hidden(@cells, edited, span, added.size, lens)
  caret = Caret { at: span.start + added.size, nesting }
  @commit(edited, span, caret, types_a_character)
}

// Replaces `find` throughout the view, and selects the first match that had to be skipped.
pub fn Editor.replace_all(edit self, find: Str, new_text: Str) -> Tally {
  require not find.is_empty()
  claim not @history.is_typing
  claim if result.skipped == 0 and replacing.view_text(old @cells, old @lens()) returns text {
    replacing.reads_as_replaced(old @cells, @cells, text, find, new_text, old @lens())
  }

  // Like a paste, it comes between the letters on either side of it even if it changes nothing.
  @history.end_word()
  done = replacing.replaced(@cells, find, new_text, @lens())
  caret = done.caret else return done.tally
  @commit(done.cells, changed_span(@cells, done.cells), caret)
  @anchor = done.anchor
  done.tally
}

// Every edit comes through here. `edited` is the new notes, which differ only within `span`.
fn Editor.commit(
  edit self,
  take edited: List<Cell>,
  span: Span,
  take caret: Caret,
  types_a_character: Bool = false,
) {
  proved require differs_only_within(@cells, edited, span), spares_others(@cells, edited, @lens())
  proved require @lens().shows(caret.nesting)
  claim @history.has_recorded(old @history, old @lens())
  claim if not types_a_character { @history.has_kept_apart(old @history) }
  claim @cells.value == old edited, @caret == old caret, @anchor is none, @lens() == old @lens()

  change = Change {
    at: span.start,
    removed: copy @cells[span.start..span.end],
    added: copy edited[span.start..edited.size - (@cells.size - span.end)],
    lens: @lens(),
    caret_before: @caret,
    caret_after: caret,
    before: proof_only(@cells.value),
    after: proof_only(edited),
  }

  var history = copy @history
  if change.added != change.removed { history.record(change, types_a_character) }

  @set_cells(edited, history)
  @move_to(caret)
}

// Undoes or redoes an edit, and goes to the view in which it was made, so that the writer sees what
// has changed.
pub fn Editor.travel(edit self, travel: Travel) {
  claim succeeds
    == ((old @history).next_lens(travel) is some(lens)
      and (old @lens() is not :restricted(_) or lens == old @lens()))
  claim if fails { identical(self, old self) } else { @history.has_traveled(old @history, travel) }
  claim if succeeds { not @history.is_typing }

  change = @history.next(travel)
    else fail if travel is :undo { Refusal.nothing_to_undo } else { Refusal.nothing_to_redo }
  if @lens() is :restricted(_) and change.lens != @lens() { fail Refusal.affects_others }

  var history = copy @history
  history.advance(travel)
  @set_cells(change.applied_to(@cells), history)
  @go_to(change.lens.viewer(), change.caret_after)
}

pub type Direction = backward | forward

// Returns what Backspace or Delete applies to: the selection, or else the nearest character that's
// shown, with any hidden text on the way to it.
pub fn Editor.deletion_span(self, direction: Direction) -> Span? {
  claim if @selection() is some(selected) {
    result == selected
  } else {
    side = if direction is :backward { @cells[..@caret.at] } else { @cells[@caret.at..] }
    match result {
      none => every cell in side { is_hidden(cell, @lens()) }
      some(span) => (if direction is :backward { span.end } else { span.start }) == @caret.at
        and any at in span.start..span.end {
          at < @cells.size and not is_hidden(@cells[at], @lens())
        }
    }
  }

  if @selection() is some(span) { return span }

  at = @caret.at
  match direction {
    :backward => Span { start: (try glyphs.character_before(@cells, at, @lens())).start, end: at }
    :forward => Span { start: at, end: (try glyphs.character_after(@cells, at, @lens())).end }
  }
}

pub fn Editor.delete(edit self, direction: Direction) {
  claim match (old self).deletion_span(direction) {
    some(span) => is_splice(old @cells, @cells, span, 0, old @lens())
    none => @cells == old @cells
  }

  // What's typed or pasted next goes to those who would have had it in place of the selection.
  claim if old @selection() is not none and (old self).recipients() returns promised {
    @recipients() == promised
  }

  span = @deletion_span(direction) else return

  // A correction goes to those who had the mistake, even if it was a whole passage. But Delete
  // reaches ahead of the caret, which stays in its own passage.
  stays = direction is :forward and @selection() is none
  @splice(span, [], if stays { @caret.nesting } else { @nesting_around(span) })
}

// Says why the writer can't tag a new passage now, if she can't. A tag is there to change what
// several audiences receive, so it has no place in a restricted edit.
pub fn Editor.tag_refusal(self) -> Refusal? {
  if @lens() is :restricted(_) { :affects_others } else { none }
}

pub fn Editor.retag_refusal(self) -> Refusal? {
  if @typing_nesting().depth() == 0 { return :no_passage }
  if @tag_refusal() is some(refusal) { return refusal }
  if @is_selection_split() { :split_selection } else { none }
}

// A tick can hide the end of the current passage and the start of another with the same conditions.
fn Editor.is_selection_split(self) -> Bool {
  claim result == not @is_selection_within(@current_passage())

  (selected, passage) = (@typing_span(), @current_passage())
  passage.end < selected.end
    and @cells[passage.end..selected.end].any(cell => @lens().shows(cell.nesting))
}

// The span has all of the selected text that's shown.
spec fn Editor.is_selection_within(self, span: Span) -> Bool {
  selected = @typing_span()
  every at in selected.start..min(selected.end, @cells.size) {
    is_hidden(@cells[at], @lens()) or span.start <= at < span.end
  }
}

// Makes the selection a passage. With no selection, it starts one for the next words.
pub fn Editor.tag(edit self, condition: Audiences) {
  claim fails == (old @lens() is :restricted(_))
  claim if fails {
    identical(self, old self)
  } else {
    is_tagging(old @cells, @cells, old @typing_span(), condition, old @lens())
  }

  claim if succeeds and old @selection() is none {
    every audience: Audience {
      @recipients().has(audience)
        == ((old self).recipients().has(audience) and condition.has(audience))
    }
  }

  if @tag_refusal() is some(refusal) { fail refusal }

  outer = @typing_nesting()
  caret = Caret { at: @typing_span().end, nesting: outer.with_inserted(outer.depth(), condition) }
  if @selection() is some(span) {
    edited = passages.tagged(@cells, span, outer.depth(), condition, @lens())
    proof edits.in_place_keeps_hidden(@cells, edited, @lens())
    @commit(edited, span, shown_caret(edited, caret, @lens()))
  } else {
    // She has to see what she's about to type.
    if not @lens().shows(caret.nesting) { @viewer = none }
    @move_to(caret)
  }
}

// Returns the position of the first selected character that's shown, or else the caret's.
fn Editor.retag_position(self) -> Size {
  selected = @typing_span()
  first_shown = hidden_end(@cells[..selected.end], selected.start, @lens())
  if first_shown < selected.end { first_shown } else { @caret.at }
}

// Returns the innermost passage that the caret or the selection is in.
fn Editor.current_passage(self) -> Span {
  claim is_passage(@cells, result, @typing_nesting())
  claim {
    selected = @typing_span()
    match @cells[selected.start..selected.end].find_where(cell => not is_hidden(cell, @lens())) {
      some(first) => result.start <= selected.start + first < result.end
      none => result.start <= @caret.at <= result.end
    }
  }

  passages.passage_at(@cells, @retag_position(), @typing_nesting())
}

// Returns whom the text that's hidden in the current passage reaches.
pub fn Editor.hidden_reach(self) -> HiddenReach {
  passages.hidden_reach(@cells, @current_passage(), @typing_nesting().depth() - 1, @lens())
}

// Changes the condition of the current passage.
pub fn Editor.retag(edit self, condition: Audiences) {
  // It never leaves some of the selected text with the old condition.
  claim succeeds
    == (old @lens() is not :restricted(_)
      and old @typing_nesting().depth() > 0
      and (old self).is_selection_within(old @current_passage()))
  claim if fails {
    identical(self, old self)
  } else {
    is_retagging(
      old @cells,
      @cells,
      old @current_passage(),
      old @typing_nesting().depth() - 1,
      condition,
    )
  }

  // The writer can be told beforehand exactly who gains text that she can't see, and who loses
  // some.
  claim if succeeds and (old self).hidden_reach() returns hidden {
    every audience: Audience {
      hidden.gaining(condition).has(audience)
          == gains_hidden(old @cells, @cells, old @lens(), audience)
        and hidden.losing(condition).has(audience)
          == loses_hidden(old @cells, @cells, old @lens(), audience)
    }
  }

  if @retag_refusal() is some(refusal) { fail refusal }

  nesting = @typing_nesting()
  depth = nesting.depth() - 1
  span = @current_passage()

  // The passage has one condition throughout, so nobody who has some of it now can gain more.
  prove every at in span.start..span.end {
    every audience: Audience {
      appears(@cells[at], audience)
        == (@cells[at].nesting.holds_apart_from(depth, audience)
          and nesting.conditions[depth].has(audience))
    }
  }

  edited = passages.retagged(@cells, span, depth, condition)
  caret = Caret { at: @retag_position(), nesting: nesting.with_replaced(depth, condition) }
  @commit(edited, span, shown_caret(edited, caret, @lens()))
}

fn Editor.taken_entries(self) -> Taken {
  entries.taken(@cells, @typing_span(), @caret.at, @lens()) else fail Refusal.no_line
}

// Returns who keeps an entry that this view has lost.
pub fn Editor.delete_entries(edit self) -> Audiences {
  claim if fails { identical(self, old self) }
  claim keeps_hidden_but_breaks(old @cells, @cells, old @lens())

  deletion = entry_deleting.deleted(@cells, @taken_entries(), @lens())
  caret = caret_past_tick(deletion.cells, deletion.end, @lens())
  @commit(deletion.cells, changed_span(@cells, deletion.cells), caret)
  deletion.kept_for
}

// `line_break` is for a last line that has none.
pub fn Editor.move_entries(edit self, way: Way, line_break: Str) {
  claim if fails { identical(self, old self) }

  // No text is lost or added, and all of it keeps its conditions. A restricted move makes a copy.
  claim old @lens() is :restricted(_)
    or is_permutation(without_breaks(@cells), without_breaks(old @cells))

  (taken, lens) = (@taken_entries(), @lens())
  moved = entry_moving.moved(@cells, taken, way, lens, line_break) else return
  carry = Carry { before: @cells, taken, after: moved, is_move: true, lens }
  (caret, anchor) = (carry.moved_caret(@caret), @anchor.map(at => carry.position(at)))
  @commit(moved.cells, changed_span(@cells, moved.cells), caret)
  @anchor = anchor
}

fn Editor.entries_to_tag(self) -> Taken {
  if @tag_refusal() is some(refusal) { fail refusal }
  @taken_entries()
}

// Returns whom tagging the entries could affect, or fails if that would be refused.
pub fn Editor.readership(self) -> Readership {
  entry_tagging.readership(@cells, @entries_to_tag(), @lens())
}

pub fn Editor.tag_entries(edit self, condition: Audiences) {
  claim if fails { identical(self, old self) } else { old @lens() is not :restricted(_) }

  // No text leaves the notes, and the chosen audiences receive just what they did.
  claim spelled(without_breaks(@cells)) == spelled(without_breaks(old @cells))
  claim every audience: Audience {
    if condition.has(audience) { variant(@cells, audience) == variant(old @cells, audience) }
  }

  (taken, lens) = (@entries_to_tag(), @lens())
  if condition == everyone { return }

  whole = entry_tagging.whole(@cells, taken)
  edited = entry_tagging.tagged(whole, condition)
  carry = Carry { before: @cells, taken, after: whole, is_move: false, lens }
  caret = carry.tagged_caret(@caret, edited, entry_tagging.outer(whole).narrowed(condition))
  @commit(edited, changed_span(@cells, edited), caret)
}

// Goes into the next passage that nobody would see, and returns its index, or none if there are
// none.
pub fn Editor.go_to_unseen(edit self) -> Size? {
  claim (result is none) == @unseen.is_empty()
  claim if result is some(index) {
    @caret == Caret { at: @unseen[index].span.start, nesting: @unseen[index].nesting }
      and @viewer is none
  }

  if @unseen.is_empty() { return none }

  carets = @unseen.map(passage => Caret { at: passage.span.start, nesting: passage.nesting })
  next = carets.find_where(caret => caret.at >= @caret.at and caret != @caret) else 0
  @go_to(none, carets[next])
  next
}
