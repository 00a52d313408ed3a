# Release notes in variants

A full-screen terminal editor for one set of release notes that goes to six audiences: Windows, Mac
and Linux, each on the stable and the beta channel. Tag passages with conditions, view and edit the
notes as any one audience sees them, and export all six variants.

    stet build
    tmp/main sample.md

Press Tab three times to see the sample as Mac stable does. Each `¦` is a tick where text is hidden,
and the strip at the bottom lights the audiences that will receive what you type at the cursor:

     ¦- Passkeys unlock with Touch ID¦.
    ────────────────────────────────────────────────────────────────────────────
     Typing for  Windows ○stable ○beta  Mac ●stable ●beta  Linux ○stable ○beta

| Key | What it does |
|-|-|
| Tab, Shift-Tab | Views the next or the previous audience, or all of the text |
| Ctrl-O | Restricts edits to the audience in view, or shares them again |
| Ctrl-T | Tags the selection with a condition, or with no selection, the next words |
| Alt-Up, Alt-Down | Moves the cursor's entry, or the selected ones, past the next that has a line in this view |
| Ctrl-K | Deletes those entries. An audience that receives hidden text in one keeps it whole, and is named |
| Ctrl-L | Tags those entries whole, with their hidden text. The box says who would lose some of that |
| Ctrl-P | Changes the condition of the passage at the cursor. Choosing everyone removes it. The box says who would gain or lose text that's hidden in this view |
| Ctrl-F | Replaces some words throughout this view. Tab changes fields, and Enter in the second one replaces |
| Ctrl-R | Steps out of a passage, or into the one beside it |
| Ctrl-N | Goes to the next passage that nobody would see. The title bar counts them |
| Ctrl-E | Exports the variants, as exports/sample-mac-beta.md and so on. `--out FOLDER` chooses another folder |
| Ctrl-S, Ctrl-Q | Saves, and quits. If there are unsaved changes, Ctrl-Q asks: Ctrl-S saves and quits, and Ctrl-D discards them |
| F1 or Ctrl-G | Lists the keys, with those for selecting, cutting, pasting and undoing |

An entry is a line of "All text", or several if some export has text from them on one line. The
commands on entries keep every audience's lines whole, which cutting and pasting in one view may not.
To do that, they may retag line breaks. Under Ctrl-O, a move or Ctrl-K changes only that export.

Ctrl-F matches exactly, and gives the new words the conditions of the old, so everyone who had those
gets the new ones. Under Ctrl-O, only the audience in view does. A match whose characters don't all
have the same conditions is skipped, and so is one with a tick in it, unless Ctrl-O is on. The first
that's skipped is selected for you to mend. Mentions that are hidden in this view stay, so use "All
text" to reach every passage. There, a mention with another passage in the middle isn't found:
`Heron 42` doesn't match `Heron {beta|Beta }42`.

The notes are a UTF-8 text file, which is made at the first save if it's new. A passage is written
`{condition|text}`, and passages nest:

    Press {mac|Cmd}{not mac|Ctrl}+G.{windows, linux beta| It's new{beta|, and may change}.}

A condition is a list of groups, such as `mac`, `beta`, `linux stable`, `everyone` or `nobody`, or it
is `not` and one group. Write `\{`, `\}` and `\\` for those characters themselves.

## Limits
The working folder is the one that you start the program in.

- **Unsaved notes are rescued to the working folder only.** After a signal or a closed terminal they
  go to NAME.rescued-N there, and if that can't be written, they're lost. So start the program in a
  folder that you can write to, and don't remove it while you work.
- **A rescue waits for the command that's under way.** Keys that are waiting behind it are dropped.
  But if that command and the rescue together take more than five seconds after the signal, the
  program is ended and the unsaved changes are lost. That takes something huge, such as a Ctrl-F
  that puts 20 MB of new text in place of a million matches, so save first.
- **A link that leads out of the working folder is refused,** with "access is denied". Open such
  notes by their real path, and give such an exports folder to `--out` by its real path.
- **Exports are named by the file's name alone,** so those of 2/notes.md replace those of
  1/notes.md. Give each its own folder with `--out`, or give the files different names.

## What's proved
The proofs are about the editor's commands, for any notes and any view. They stop short of the keys,
the screen and the files, and they say nothing about a command that panics.

- **Hidden text.** No command removes or reorders text that's hidden in the current view, or changes
  its conditions, except undo, redo, changing a passage's condition and the commands on entries.
- **The commands on entries,** leaving line breaks aside. Ctrl-K keeps all hidden text, in order and
  with its conditions. A shared move neither loses nor adds any text, and changes the conditions of
  none. Ctrl-L leaves all text in the notes, in order. It also leaves the chosen audiences' exports
  identical, line breaks included. That lines stay whole is only tested.
- **Typing, pasting and deleting** take the shown text in the selection out of the view. What's
  hidden in the selection stays there, after any new text, and the notes on either side are as they
  were.
- **Ctrl-F, as a whole.** If it reports nothing skipped, the view then reads as a plain "replace all"
  would leave it. It's one step of undo by itself, or none if the notes don't change.
- **Ctrl-F, for one match.** A match is skipped, and left as it was, exactly when its characters'
  conditions differ, or it has a tick in it and Ctrl-O is off. Otherwise the new words get the same
  audiences as the old, or under Ctrl-O, just the one in view. No audience's text changes there,
  unless it said just the old words and now says just the new. That the whole command treats every
  match this way, counts them rightly, and leaves the conditions of the text between them alone is
  only tested.
- **Backspace and Delete,** with nothing selected, delete some shown text next to the cursor, and
  keep any hidden text on the way to it. They do nothing only if nothing is shown on that side. That
  they can find the character to delete is checked on every call.
- **Typed words** go to exactly the audiences that the strip is told to light, with or without a
  selection. A copy takes just the selected text that's shown. A paste goes to those same audiences,
  but each gets only the parts that it received before. Cutting or deleting a selection doesn't
  change who gets the next words.
- **The audience in view** always receives what's typed. That the cursor isn't put in a hidden
  passage is proved for edits, undo, redo and a change of view, and is checked on every other move.
- **A restriction.** With Ctrl-O on in an audience's view, every command leaves the text of every
  other audience identical. That includes undo, redo, replacing, moving entries and deleting them.
  Edits in "All text" are never restricted, even if Ctrl-O was left on.
- **Tagging.** Ctrl-T adds its condition to the selected text that's shown, and changes nothing
  else. Ctrl-P changes one condition, throughout its passage and nowhere else. It's refused if some
  of the selected text that's shown is outside that passage.
- **Hidden text under Ctrl-P.** The audiences that the editor names beforehand are exactly those that
  then gain a character that's hidden in the view, and those that lose one.
- **Undo** brings back the notes exactly as they were before the last edit, as far back as the
  first, and redo reverses that. Both are refused only when there's nothing left, or when edits are
  restricted and that one wasn't restricted to the same audience. A typed letter may be undone
  together with the typing before it, unless an undo, a redo or a paste came between. A paste, like
  any other edit that isn't typing, is always a step by itself.
- **A variant's text** has exactly the characters whose own and enclosing conditions all hold, in
  order.
- **The passages for nobody** that the editor lists are those of its current notes. They cover
  exactly the characters that are in no variant, and each is a whole outermost passage, listed once.
- **Unsaved changes.** The notes count as modified exactly when they differ from those that were
  opened or last saved, and a save only counts once the write has succeeded.

## What's only tested
- Which command a key runs, and where the cursor and the selection go. That CR, LF and CR LF each
  make one line break, whether they come as keys or in a paste.
- That after Home, End, a move by rows or a click, typing joins the text that's shown on the line,
  and not a hidden line beside it. That's tried from every position of generated notes.
- That Backspace and Delete take just one character, that one undo takes back a whole word, and that
  of what's typed, it's only the letters of a word that are undone together. That a paste from the
  terminal counts as a paste.
- Which passages typing continues, how a new tag or a paste nests among the others, and which
  conditions the file's markup gives to each character.
- Which entries a command takes, where a move puts them, who keeps or loses their lines, and who is
  named in `Kept for:` and in Ctrl-L's box. Every export is compared with a slow model's, on generated
  notes whose conditions cut across LF and CR LF. Another test checks that after random keys, these
  commands only reorder whole lines or take them out.
- Ctrl-F's box and its message, and that the new words nest as the old ones did. Every export, the
  counts, the cursor and the selection are compared with a slow model's on generated notes. Another
  test checks that the whole command only swaps whole mentions, in every export.
- The screen. After each of a run of random keys, an audience's view is compared with its export,
  and the ticks, the selection, the cursor and the count of passages for nobody are checked too.
  Another such test checks that the strip lights those who receive the next word.
- That Ctrl-P's box shows who will gain or lose hidden text, and fits that on a screen of 80 by 24.
- That saved notes open as they were, and writing the notes, the exports and the rescue file. A
  script stops the built program while hundreds of slow keys are waiting, or while the terminal
  takes no output, and reads the rescue file.
- That quitting asks about unsaved changes, that saving asks before it replaces another program's,
  and that typing can't answer either question.

A script runs a megabyte of notes through the built program, where an edit takes about 50 ms.
Another moves, deletes and tags all of a megabyte's entries, which takes up to about 400 ms. A third
replaces ten thousand matches in a megabyte, in about 130 ms, and a million in about a second.
