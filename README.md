# Release notes in variants

This is a full-screen terminal editor for one set of release notes that goes to six audiences. They
are Windows, Mac and Linux, each in two editions, which are the stable and the beta channel. You tag
passages with conditions that say who receives them, edit the notes as any one audience sees them,
and export a variant for each audience.

## An example
This adds a line to the sample notes for Mac stable alone. Build the program, and open the sample in
a terminal that's at least 80 columns by 24 rows:

    stet build
    tmp/main sample.md

1. **View the notes as one audience.** They open in "All text", which shows every passage with its
   condition. Press Tab three times to see them as Mac stable does. Each `¦` is a tick, which marks
   text that's hidden from this audience.

2. **Type a line.** Press Down four times to reach the line about passkeys. Press End and Enter, and
   type `- Spotlight finds your tabs.` The line joins the Mac passage above it, so the strip below
   the text lights both Mac audiences as the ones who receive your words:

       ¦- Passkeys unlock with Touch ID¦.
       - Spotlight finds your tabs.
       …
       Typing for  Windows ○stable ○beta  Mac ●stable ●beta  Linux ○stable ○beta

3. **Tag the line.** Press Ctrl-L, and then `s` to choose the stable channel. The box says
   `Reaches:   mac stable (it's inside mac)`. Press Enter, and only Mac stable stays lit.

4. **Export the variants.** Press Ctrl-E, which writes six files in the folder exports. Its message
   also says that nobody gets one passage, since the sample has one for Windows inside one for Mac.
   Press Ctrl-Q and then Ctrl-D to quit without changing the sample.

5. **Read an export.** Only Mac stable's has the new line:

       $ grep -B 1 Spotlight exports/*
       exports/sample-mac-stable.md-- Passkeys unlock with Touch ID.
       exports/sample-mac-stable.md:- Spotlight finds your tabs.

## Keys
| Key | What it does |
|-|-|
| Tab, Shift-Tab | Views the next or the previous audience, or all of the text |
| Ctrl-O | Restricts edits to the audience in view, or shares them again |
| Ctrl-T | Tags the selection with a condition, or with no selection, the next words |
| Alt-Up, Alt-Down | Moves the cursor's entry, or the selected ones, past the next that has a line in this view |
| Ctrl-K | Deletes those entries. An audience that receives hidden text in one keeps it whole, and is named |
| Ctrl-L | Tags those entries whole, with their hidden text. The box says who would lose some of that |
| Ctrl-P | Changes the condition of the passage at the cursor. Choosing everyone removes it. The box says who would gain or lose text that's hidden in this view |
| Ctrl-F | Replaces some words throughout this view. Tab changes fields, and Enter in the second one replaces |
| Ctrl-R | Steps out of a passage, or into the one beside it |
| Ctrl-N | Goes to the next passage that nobody would see. The title bar counts them |
| Ctrl-E | Exports the variants, as exports/sample-mac-beta.md and so on. `--out FOLDER` chooses another folder |
| Ctrl-S, Ctrl-Q | Saves, and quits. If there are unsaved changes, Ctrl-Q asks: Ctrl-S saves and quits, and Ctrl-D discards them |
| F1 or Ctrl-G | Lists the keys, with those for selecting, cutting, pasting and undoing |

An edit in one audience's view reaches everyone who receives the text at that place, so you fix a
typo once. Turn on Ctrl-O to change that audience's text alone. Backspace and Delete step over a
tick, and delete the nearest character that's shown. A cut or a copy takes only the text that's
shown. When you paste it, it keeps its conditions and gains those at the cursor.

An entry is a line of "All text". If some export has text from two such lines on one line, they and
any between them are one entry. The commands on entries keep every audience's lines whole, which
cutting and pasting in one view may not. To do that, they may retag line breaks.

Ctrl-F matches exactly, and gives the new words the conditions of the old, so everyone who had those
gets the new ones. Under Ctrl-O, only the audience in view does. A match whose characters don't all
have the same conditions is skipped, and so is one with a tick in it, unless Ctrl-O is on. The first
that's skipped is selected for you to mend. Mentions that are hidden in this view stay, so use "All
text" to reach every passage. There, a mention with another passage in the middle isn't found:
`Heron 42` doesn't match `Heron {beta|Beta }42`.

## The markup
The notes are a UTF-8 text file, which is made at the first save if it's new. A passage is written
`{condition|text}`, and passages nest:

    Press {mac|Cmd}{not mac|Ctrl}+G.{windows, linux beta| It's new{beta|, and may change}.}

A condition is a list of groups, such as `mac`, `beta`, `linux stable`, `everyone` or `nobody`, or it
is `not` and one group. Write `\{`, `\}` and `\\` for those characters themselves.

## Limits
The working folder is the one that you start the program in.

- **Unsaved notes are rescued to the working folder only.** After a signal or a closed terminal they
  go to NAME.rescued-N there, and if that can't be written, they're lost. So start the program in a
  folder that you can write to, and don't remove it while you work.
- **A rescue waits for the command that's under way.** Keys that are waiting behind it are dropped.
  But if that command and the rescue together take more than five seconds after the signal, the
  program is ended and the unsaved changes are lost. That takes something huge, such as a Ctrl-F
  that puts 20 MB of new text in place of a million matches, so save first.
- **A link that leads out of the working folder is refused,** with "access is denied". Open such
  notes by their real path, and give such an exports folder to `--out` by its real path.
- **Exports are named by the file's name alone,** so those of 2/notes.md replace those of
  1/notes.md. Give each its own folder with `--out`, or give the files different names.

In a megabyte of notes, an edit takes about 50 ms, and moving, deleting or tagging all of the
entries takes up to about 400 ms. Replacing ten thousand matches takes about 130 ms, and a million
take about a second. The scripts in test/ measure those on the built program.

## What's proved, and what's only tested
The proofs are about the editor's commands, for any notes and any view. They stop short of the keys,
the screen and the files, and they say nothing about a command that panics. So it's only tested
which command a key runs, where the cursor and the selection go, and what's drawn or written.

### Each audience gets the text that's meant for it
It's proved that a variant has exactly the characters whose own and enclosing conditions all hold,
in order. The editor's list of passages for nobody is proved to be up to date, to cover exactly the
characters that are in no variant, and to name each whole outermost passage once.

It's only tested that the file's markup gives each character the right conditions, and that the
screen agrees with the export. After each of a run of random keys, a test compares an audience's
view with its export, and checks the ticks, the selection, the cursor and the count of passages for
nobody.

### Your words go where the strip says
It's proved that typed words go to exactly the audiences that the strip is told to light, and that
the audience in view is one of them. A paste goes to the same audiences, but each gets only the
parts that it received before. A copy takes just the selected text that's shown, and cutting or
deleting a selection doesn't change who gets the next words. It's proved that edits, undo, redo and
a change of view never put the cursor in a hidden passage, and that's checked on every other move.

It's only tested that the strip lights those audiences, which passages typing continues, and how a
paste nests among the others. So is the rule that after Home, End, a move by rows or a click, typing
joins the text that's shown on the line and not a hidden line beside it. Tests also check that CR,
LF and CR LF each make one line break, whether they come as keys or in a paste.

### An edit changes only what you meant it to
These rules are proved:

- No command removes or reorders text that's hidden in the current view, or changes its conditions,
  except undo, redo, Ctrl-P and the commands on entries.
- With Ctrl-O on in an audience's view, every command leaves the text of every other audience
  identical, even undo and redo. Edits in "All text" are never restricted, even if Ctrl-O was left
  on.
- Typing, pasting and deleting take the shown text in the selection out of the view. What's hidden
  in the selection stays there, after any new text, and the notes on either side are as they were.
- With nothing selected, Backspace and Delete take some shown text next to the cursor, and keep any
  hidden text on the way to it. They do nothing only if nothing is shown on that side.

It's only tested that Backspace and Delete take just one character. That they can find that
character is checked on every call.

### A tag changes only what you chose
It's proved that Ctrl-T adds its condition to the selected text that's shown, and changes nothing
else. Ctrl-P is proved to change one condition, throughout its passage and nowhere else, and to be
refused if some of the selected text that's shown is outside that passage. The audiences that the
editor works out for Ctrl-P's box are proved to be exactly those that then gain a character that's
hidden in the view, and those that lose one.

It's only tested how a new tag nests among the others, and that the box shows those audiences and
fits them on a screen of 80 by 24.

### The commands on entries keep lines whole
The proofs about entries leave line breaks aside. They show that Ctrl-K keeps all hidden text, in
order and with its conditions. A shared move neither loses nor adds any text, and changes the
conditions of none. Ctrl-L leaves all text in the notes, in order. It's also proved to leave the
chosen audiences' exports identical, and that proof does include their line breaks.

It's only tested that lines stay whole. The same goes for which entries a command takes, where a
move puts them, who keeps or loses their lines, and who is named after Ctrl-K and in Ctrl-L's box.
The tests compare every export with a slow model's, on generated notes whose conditions cut across
LF and CR LF.

### Ctrl-F only swaps whole mentions
For the whole command, it's proved that if it reports nothing skipped, the view then reads as a
plain "replace all" would leave it. For a single match, it's proved that it's skipped, and left as
it was, exactly when its characters' conditions differ, or it has a tick in it and Ctrl-O is off.
Otherwise the new words get the same audiences as the old, or under Ctrl-O, just the one in view. No
audience's text changes there, unless it said just the old words and now says just the new.

It's only tested that the whole command treats every match this way, counts them rightly, and leaves
the conditions of the text between them alone. The same goes for its box, its message and how the
new words nest. The tests compare every export, the counts, the cursor and the selection with a slow
model's, on generated notes.

### You don't lose work
It's proved that undo brings back the notes exactly as they were before the last edit, as far back
as the first, and that redo reverses it. Both are refused only when there's nothing left, or when
edits are restricted and that one wasn't restricted to the same audience. Any edit that isn't
typing, such as a paste or Ctrl-F, is a step by itself, or no step if the notes don't change. A
typed letter may be undone together with the typing before it, unless an undo, a redo, a paste or
Ctrl-F came between. It's also proved that the notes count as modified exactly when they differ from
those that were opened or last saved, and that a save only counts once the write has succeeded.

These rules are only tested:

- One undo takes back a whole word, and of what's typed, only the letters of a word are undone
  together. A paste from the terminal counts as a paste.
- The notes and the exports are written, and saved notes open as they were.
- Quitting asks about unsaved changes, saving asks before it replaces another program's, and typing
  can't answer either question.
- Unsaved notes are rescued, even while hundreds of slow keys are waiting or the terminal takes no
  output.
