# Notes

## Rules that must always hold
1. Deleting across a tick never removes the text hidden there, or changes who receives it. Nor does
   Ctrl-K, for which the line break that ends an entry doesn't count as hidden text.
2. An edit restricted to one audience leaves every other audience's export identical.
3. A nested passage appears only where its own condition and all the enclosing ones hold.
4. The words that I type go to exactly the audiences that the strip shows, and the audience in view
   is always one of them.
5. What I see in an audience's view, apart from the ticks, is what that audience's export says.
6. Every passage that nobody would see is pointed out, and no other is.
7. I don't lose work. What I save opens as it was, and any edit can be undone. An edit that I've
   seen on the screen survives a signal or a closed terminal, within README.md's limits.
8. No key that types, deletes or moves in the text ever agrees to quit, save or discard.
9. Before Ctrl-P or Ctrl-L changes who receives text that I can't see, the box names exactly the
   audiences that gain some of it and those that lose some.
10. One undo takes back all of a paste, however short, all of Ctrl-F's replacements or all of a
    command on entries, and no other edit. If the notes didn't change, there's no step to undo.
11. Alt-Up, Alt-Down, Ctrl-K and Ctrl-L never split, join or reword a line in any export. Lines only
    change places, or leave whole. After a move, every audience has the same lines as before, and
    those that I didn't move are in the same order.
12. In every export, Ctrl-F only ever puts the whole new text in place of a whole, unbroken mention
    of the old. If it skips nothing, the view then reads just as a plain editor's "replace all"
    would leave it.
13. After Home, End, Ctrl-Home, Ctrl-End, a move by rows or a click, on a line that shows any text,
    no hidden line break parts what I type from all of that text.

## Other rules

### The screen and the cursor
- A tab is drawn as four spaces, another control character as `?`, and a character with no width of
  its own on a `◌`. That includes an accent whose letter is in another passage. At most 15 accents
  are drawn on one letter.
- Home, End, Ctrl-Home, Ctrl-End, Up, Down, Page Up, Page Down, the wheel, a click and a drag, with
  or without Shift, choose a side of a tick. They stop before one that hides a line break and
  follows the last shown character of a line, even if it has wrapped onto a row of its own. They
  stop after any other that begins a row, even the first. Left, Right and Ctrl-A reach either side.

### Typing and pasting
- Typing continues the passage before the cursor, or at the start of a line, the one after it. After
  Backspace it goes where the deleted character was. Over a selection, or after one is cut or
  deleted, it goes in the passages that enclose all of the selected text.
- Text that's pasted from the terminal goes where typing would, and isn't read as markup. If it's
  sent as plain keys, and not as a bracketed paste, it counts as typing.
- Enter types CR LF if the file's first line ended with that. In the text and in Ctrl-F's box, an LF
  (Ctrl-J) does what Enter does, unless the key just before it was a CR, even one that closed a box.
  After a paste or a click, an LF counts again.
- A typed word is undone with the space before it or the selection that it replaced. Only letters
  typed one after another are undone together. A paste or Ctrl-F ends the word even if it changes
  nothing.
- Undo and redo go to the view in which the edit was made.

### Passages and restrictions
- Passages that touch and have the same conditions are one passage, and an empty one is dropped.
- Ctrl-P's change also affects the passages inside the one that it changes, even hidden ones. If
  only a tick is selected, it changes the passage at the cursor.
- A box's two lines about hidden text spell the audiences as its "Reaches" line does. A line that
  would name nobody is left out.
- A restriction stays on from one audience's view to the next, and tagging is refused under it.
- A restricted deletion tags shared text "not" that audience, and removes text that only it
  received. A restricted move does the same to its lines, and gives the audience a copy at the new
  place. If that would make two entries of one, the entry that's passed is copied instead.

### Entries
- The commands on entries take that of the cursor's line in this view. If shown text is selected,
  they take those from its first character's line to its last's, with any hidden ones between. An
  empty line belongs to the entry that holds its line break. Where there's no line, they change
  nothing and say so.
- When they retag the line breaks in and around the entries, each line comes to end in its own
  entry, and keeps its LF or CR LF. A line break that nobody needs any more is removed, unless it
  ends text that's for nobody.
- A move also passes any hidden entries on its way. Hidden text, the cursor and the selection go
  along. An export's last line that has no line break gets one, as Enter types it, when its entry is
  moved or passed.
- Ctrl-K leaves an entry that has no line in this view, and removes shown text that nobody keeps. A
  hidden line break inside an entry counts as hidden text, though it may still be retagged if it
  ends an earlier entry's line in some export. `Kept for:` names those who keep an entry that I
  lose, under Ctrl-O too. The cursor goes to the start of the next line, or the end.
- Ctrl-L's tag goes inside the passages that enclose all of the entries, and around any others.
  "Reaches" names those who'll still have any of the entries. The cursor stays, on its side of any
  tick, or goes to the next line if its own is now hidden.

### Ctrl-F
- It searches the whole view, whatever is selected, and neither field is read as markup. Matches go
  from left to right and never overlap, even if one is skipped. New text isn't searched again. A
  letter matches even if an accent follows it as a character of its own. Replacing words with
  themselves counts the matches and changes nothing, in any view.
- In deciding what to skip, two nestings differ even if they reach the same audiences, as
  `{mac|{beta|…}}` and `{mac beta|…}` do, and only a tick between a match's first character and its
  last counts.
- It says `Replaced 3.` or `Replaced 3, skipped 1.` If it skipped none, the cursor goes just after
  the last replacement, in its passage. With no match, the cursor and the selection stay.
- Its box opens with both fields empty, and they're edited at their ends. A paste, by Ctrl-V or from
  the terminal, loses its CRs, LFs and conditions. Enter does nothing while "Find" is empty.

### Files
- An export includes unsaved edits, and replaces the files of the last one. Passages that nobody
  would see don't stop it.
- Saving respells each condition in one standard way, doubles a lone backslash and drops a byte
  order mark, unless the text itself begins with that character.
- A file with a mistake in its markup isn't opened. The message gives the line and the column.
- If another program has changed the file, saving asks before it replaces those changes, and only
  Ctrl-W agrees. While that question or the one about quitting is open, whatever is typed or pasted
  is dropped, apart from its answers.
- Escape and Ctrl-C go back from either question, as they do from any other box.
- A rescue leaves the notes' own file alone, and only the writer can read the rescue file. Even a
  Ctrl-S that's still waiting is dropped, so that the program ends within five seconds. A terminal
  that takes no output can add a second to that, but doesn't hold up the rescue.
