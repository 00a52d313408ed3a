# Reviews

## 2027-01-07, after Ctrl-F (6d173f3)
**No bug found.** The cases below follow the ticket or NOTES.md, but could hurt the writer.

### For the owner to decide, worst first
1. **Ctrl-F across a tick garbles another audience's sentence, with no warning.** This is the first
   open question in NOTES.md, and it comes up in sample.md. As Mac stable, replace `Touch ID.` with
   `Face ID.`, each ending in a full stop. It says `Replaced 1.`, and Mac beta gets
   `- Passkeys unlock with Face ID., and now with an Apple Watch too`. Likewise, in
   `Heron {beta|Beta }42 is out.`, replacing `Heron 42` with `Heron 43` as Mac stable gives the
   betas `Heron 43Beta  is out.` She can't see either result in her view, and the match may be off
   the screen. Should such a match be skipped, or the message mention it, as Backspace's does?
2. **"All text" misses a mention that has another audience's passage in it, and doesn't count it as
   skipped.** In `Heron {beta|Beta }42 is out. Get Heron 42 now.`, replace `Heron 42` with
   `Heron 43` in "All text". It says `Replaced 1.`, and the stable exports still begin
   `Heron 42 is out.` That's the search that the ticket describes, but its aim is to miss no
   mention, and the other way to reach this one is case 1.
3. **A match can end between a letter and its accent,** if the accent is a character of its own. In
   `café` written with U+0301, replacing `cafe` with `bar` gives `baŕ`. NOTES.md allows it.
4. **Text that looks and exports alike can be skipped.** `42` is skipped in
   `{mac|{beta|4}}{mac beta|2}` (the second open question) and in `{everyone|4}2`. These are counted
   in the message, so the harm is small.
5. **The three limits in README.md,** which the owner has already accepted, behave as written. With
   the working folder removed, a hangup lost the unsaved notes. Exporting 2/n replaced the exports
   of 1/n without asking. A link out of the working folder was refused.

### What I tried
All of it was on the built program, through a pseudo-terminal or tmux.

- 20,000 generated replacements, in "All text", shared views and under Ctrl-O, with undo and redo.
  The notes had nesting, escapes, accents, emoji and CR LF. All six exports and the saved file
  agreed with a model that I wrote separately.
- 20,000 generated uses of Alt-Up, Alt-Down, Ctrl-K and Ctrl-L. No export had a line split, joined
  or reworded, and no move lost one.
- 20,000 sessions of 30 random keys, clicks and pastes, on screens down to 3 by 3. None panicked,
  and the saved notes always gave the same exports.
- Ctrl-F's box: other commands' keys and clicks while it's open, Backspace over emoji, wide text,
  a megabyte in a field, resizing, and SIGTERM. The help fits 80 by 24.
- Files: links, notes that are cut short, replaced, emptied or removed while open, a missing folder,
  and an export whose name is a link to the notes. No notes were lost. A save leaves a hard link's
  other name with the old text. I ran as root, so I couldn't try files that can't be written.
- Size: ten thousand matches in a megabyte took under 0.2 s. If the view has the whole megabyte on
  one line, each key takes about 0.5 s. Pastes of up to 5 MB were one step of undo, but one undo
  took back only the last 3 MB of a 20 MB paste. I don't count either as real notes.
