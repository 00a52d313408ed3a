# Release notes in variants

A full-screen terminal editor for one set of release notes that goes to six audiences: Windows, Mac
and Linux, each on the stable and the beta channel. Tag passages with conditions, view and edit the
notes as any one audience sees them, and export all six variants.

    stet build
    tmp/main sample.md

Press Tab three times to see the sample as Mac stable does. Each `¦` is a tick where text is hidden,
and the strip at the bottom lights the audiences that will receive what you type at the cursor:

     ¦- Passkeys unlock with Touch ID¦.
    ────────────────────────────────────────────────────────────────────────────
     Typing for  Windows ○stable ○beta  Mac ●stable ●beta  Linux ○stable ○beta

| Key | What it does |
|-|-|
| Tab, Shift-Tab | Views the next or the previous audience, or all of the text |
| Ctrl-O | Restricts edits to the audience in view, or shares them again |
| Ctrl-T | Tags the selection with a condition, or with no selection, the next words |
| Ctrl-P | Changes the condition of the passage at the cursor. Choosing everyone removes it |
| Ctrl-R | Steps out of a passage, or into the one beside it |
| Ctrl-N | Goes to the next passage that nobody would see. The title bar counts them |
| Ctrl-E | Exports the variants, as exports/sample-mac-beta.md and so on. `--out FOLDER` chooses another folder |
| Ctrl-S, Ctrl-Q | Saves, and quits |
| F1 or Ctrl-G | Lists the keys, with those for selecting, cutting, pasting and undoing |

The notes are a UTF-8 text file, which is made at the first save if it's new. A passage is written
`{condition|text}`, and passages nest:

    Press {mac|Cmd}{not mac|Ctrl}+G.{windows, linux beta| It's new{beta|, and may change}.}

A condition is a list of groups, such as `mac`, `beta`, `linux stable`, `everyone` or `nobody`, or it
is `not` and one group. Write `\{`, `\}` and `\\` for those characters themselves.

## What's proved
- Typing, pasting and deleting never remove a character that's hidden in the current view, or change
  its conditions.
- While edits are restricted, typing, pasting, deleting and tagging leave the text of every other
  audience identical.
- A variant's text has exactly the characters whose own and enclosing conditions all hold, in order.
- With nothing selected, typed words are added at the cursor for exactly the audiences that the
  editor gives to the strip, and nothing else changes for anyone.
- The passages that are found for nobody cover exactly the characters that are in no variant.

## What's only tested
Which command a key runs, and that undo and redo respect a restriction; who receives words that are
typed over a selection; which conditions a tag or the file's markup gives to each character; that
the screen shows the variant, the strip and the unseen passages as the editor has them; and saving,
reopening and writing the exports. Random keys at the whole interface check the rules in NOTES.md
about editing, and a script runs a megabyte of notes through the built program, where an edit takes
about 50 ms.
