# Notes

## Open questions about the spec
None.

## Rules that must always hold
1. Deleting across a tick never removes the text hidden there, or changes who receives it.
2. An edit restricted to one audience leaves every other audience's export identical.
3. A nested passage appears only where its own condition and all the enclosing ones hold.
4. The words that I type go to exactly the audiences that the strip shows, and the audience in view
   is always one of them.
5. What I see in an audience's view, apart from the ticks, is what that audience's export says.
6. Every passage that nobody would see is pointed out, and no other is.
7. I don't lose work: what I save opens as it was, and any edit can be undone.
8. No key that types, deletes or moves in the text ever agrees to quit, save or discard.
9. Before Ctrl-P or Ctrl-L changes who receives text that I can't see, the box names exactly the
   audiences that gain some of it and those that lose some.
10. One undo never takes back a paste together with another edit.
11. Alt-Up, Alt-Down, Ctrl-K and Ctrl-L never split, join or reword a line in any export. Lines only
    change places, or leave whole.
12. After a move, every audience has the same lines as before, and those that I didn't move are in
    the same order.
13. Ctrl-K never removes hidden text, or changes who receives it. The line break that ends an entry
    doesn't count as hidden text.
14. If Ctrl-F skips nothing, the view then reads just as a plain editor's "replace all" would leave
    it.
15. One undo takes back all of Ctrl-F's replacements, and no other edit. If the notes don't change,
    there's no step to undo.
16. An edit that I've seen on the screen survives a signal or a closed terminal, within README.md's
    limits.
17. In every export, Ctrl-F only ever puts the whole new text in place of a whole, unbroken mention
    of the old.
18. After Home, End, Ctrl-Home, Ctrl-End, a move by rows or a click, on a line that shows any text,
    no hidden line break parts what I type from all of that text.

## Other rules
- The spec's "edition" is the release channel. The systems are Windows, Mac and Linux, and the
  channels are stable and beta.
- An edit in one audience's view affects everyone who receives the text at that place, so a typo is
  fixed once. It's restricted to that audience only while Ctrl-O is on.
- Tagging a selection with Ctrl-T leaves the text that's hidden in it alone.
- Typing continues the passage before the cursor, or at the start of a line, the one after it. After
  Backspace it goes where the deleted character was. Over a selection, or after one is cut or
  deleted, it goes in the passages that enclose all of the selected text.
- Backspace and Delete step over a tick, and delete the nearest character that's shown.
- A tab is drawn as four spaces, another control character as `?`, and a character with no width of
  its own on a `◌`. That includes an accent whose letter is in another passage. At most 15 accents
  are drawn on one letter.
- Home, Ctrl-Home, Up, Down, Page Up, Page Down, the wheel and a click put the cursor after a tick
  that begins a row, even the first. Left goes before it, and Ctrl-A selects from before it.
- Where a tick hides a line break and follows the last shown character of a line, the cursor stops
  before it, even if it has wrapped onto a row of its own. That goes for Home, End, Ctrl-End, Up,
  Down, Page Up, Page Down, the wheel, a click and a drag, with or without Shift. Right goes after
  it. A tick that hides no line break, or is alone on its line, is passed.
- A restricted deletion of shared text tags it "not" that audience. Text that only that audience
  received is removed.
- An entry is a line of "All text". If some export has text from two such lines on one line, they
  and any between are one entry. An export's empty line belongs to the entry that holds its line
  break.
- The commands on entries take that of the cursor's line in this view. If shown text is selected,
  they take those from its first character's line to its last's, with any hidden ones between. Where
  there's no line, they change nothing and say so. Each is one step of undo, unless it changes
  nothing.
- Those commands may retag the line breaks in and around the entries, so that each line ends in its
  own entry. A line keeps its LF or CR LF. A line break that nobody needs any more is removed,
  unless it ends text that's for nobody.
- A move passes the nearest entry that has a line in this view, and any hidden ones on the way.
  Hidden text, the cursor and the selection go along. An export's last line that has no line break
  gets one, as Enter types it, when its entry is moved or passed.
- A restricted move tags the moved lines "not" that audience, and gives it a copy at the new place.
  If that would make two entries of one, the entry that's passed is copied instead.
- After Ctrl-K, an audience that receives hidden text in an entry keeps that entry whole, and an
  entry with no line in this view stays. Shown text that nobody keeps is removed. `Kept for:` names
  those who keep an entry that I lose, under Ctrl-O too. The cursor goes to the start of the next
  line, or the end.
- A hidden line break inside an entry is hidden text, so Ctrl-K keeps the entry for those who
  receive it. If it ends an earlier entry's line in some export, it may still be retagged.
- Ctrl-L's tag goes inside the passages that enclose all of the entries, and around any others. Its
  box names who loses hidden text as Ctrl-P's does, and "Reaches" names those who'll still have any
  of the entries. The cursor stays, on its side of any tick, or goes to the next line if its own is
  now hidden.
- Ctrl-F searches the whole view, whatever is selected, and neither field is read as markup. Matches
  are exact, go from left to right and never overlap, even if one is skipped. New text isn't
  searched again. A letter matches even if an accent follows it as a character of its own.
- Ctrl-F's new text has its match's conditions, and a match whose characters' conditions differ is
  skipped. Two nestings differ even if they reach the same audiences, as `{mac|{beta|…}}` and
  `{mac beta|…}` do. Under Ctrl-O only the audience in view gets the new text, and the others keep
  the old. Replacing words with themselves counts the matches and changes nothing, in any view.
- Ctrl-F also skips a match that has any tick between its first character and its last, except under
  Ctrl-O. A tick just before or after a match doesn't matter.
- Ctrl-F says `Replaced 3.` or `Replaced 3, skipped 1.`, and selects the first match that it
  skipped. If it skipped none, the cursor goes just after the last replacement, in its passage. With
  no match, the cursor and the selection stay. It ends the typed word even if it changes nothing.
- Ctrl-F's box opens with both fields empty, and they're edited at their ends. A paste, by Ctrl-V or
  from the terminal, loses its CRs, LFs and conditions. Enter does nothing while "Find" is empty. An
  LF does what Enter does, unless it follows a CR. Escape and Ctrl-C close the box.
- While edits are restricted, tagging is refused, and so is undoing or redoing an edit that wasn't
  restricted to the same audience.
- The restriction stays on from one audience's view to the next. In "All text", edits are shared.
- A typed word is undone as a whole, with the space before it or the selection that it replaced. Only
  letters typed one after another are undone together, and an undo or a redo ends the word.
- A paste, by Ctrl-V or bracketed from the terminal, is one step of undo, however short. One that
  changes nothing makes no step, but ends the word. One that's sent as plain keys is typing.
- Undo and redo go to the view in which the edit was made.
- Changing a passage's condition also affects the passages inside it, even those that are hidden.
  The box's two lines about hidden text spell the audiences as its "Reaches" line does, and can be
  read whole on a screen of 80 by 24. A line that would name nobody is left out.
- If a tick splits the selection between two passages, Ctrl-P is refused. If only a tick is
  selected, it changes the passage at the cursor.
- A cut or a copy takes only the text that's shown. When pasted, it keeps its conditions and gains
  those at the cursor. Text that's pasted from the terminal goes where typing would, and isn't read
  as markup.
- An LF (Ctrl-J) in the text does what Enter does, unless the key just before it was a CR, even one
  that closed a box. So CR LF is one line break. After a paste or a click, an LF counts again.
- Passages that touch and have the same conditions are one passage, and an empty one is dropped.
- Of nested passages that nobody would see, only the outermost is pointed out. They don't stop an
  export.
- An export includes unsaved edits, and replaces the files of the last one.
- Saving respells each condition in one standard way, doubles a lone backslash and drops a byte order
  mark, unless the text itself begins with that character. Enter types CR LF if the file's first
  line ended with that.
- A file with a mistake in its markup isn't opened. The message gives the line and the column.
- While quitting asks about unsaved changes, Escape and Ctrl-C go back. Whatever else is typed or
  pasted is dropped, apart from its two answers.
- If another program has changed the file, saving asks before it replaces those changes. Only Ctrl-W
  agrees, and what's typed while it asks is dropped.
- After a signal or a closed terminal, unsaved notes are written to NAME.rescued-N in the working
  folder, and their own file is left alone. Only the writer can read the rescue file. Keys that are
  still waiting are dropped, even Ctrl-S, so that the program ends within five seconds. A terminal
  that takes no output can add a second to that, but doesn't hold up the rescue.
- The limits in README.md are meant: a rescue tries no other folder and waits for the command that's
  under way, a link out of the working folder is refused, and exports are named by the file's name
  alone.
