# Reviews

## 2027-01-07, a second look after Ctrl-F (cc07b07)
**Three bugs.** The first loses work, and the other two are small.

### Bugs, worst first
1. **Unsaved notes aren't rescued if a signal or a closed terminal comes while the editor is more
   than five seconds behind the keys.**
   - Input: the notes are 14,000 copies (980 KB) of the line
     `- Fixed Heron 42 in {mac|the Dock{beta| badge}}{not mac|the taskbar}.` Type `Mine. `, and wait
     until it's drawn. Send 200 letters and spaces as plain keys, as `tmux paste-buffer` does. The
     screen freezes. A second later, close the terminal with `tmux kill-session`.
   - Right answer: n.md.rescued-1 holds the notes, with at least `Mine. ` in them. NOTES.md says
     that unsaved notes are written there after a signal or a closed terminal, and its rule 7 is "I
     don't lose work". None of README.md's limits applies, since the folder can be written.
   - What it did: it ended after five seconds and wrote no file, so every edit since the last save
     was lost. SIGTERM does the same, and prints only
     `stopped: the grace period after a signal ran out`.
   - Also seen with no paste, by closing the terminal after holding Alt-Down for six seconds, or
     Delete for fifteen, at 30 keys a second. With 700 of those lines (49 KB), a plain paste of
     3,000 characters was enough. A frozen screen is just when she'd close the window. With less
     than five seconds of keys waiting, the notes were always rescued.
2. **Up on the first row puts the cursor before a tick that begins it, so typing goes into another
   audience's line.**
   - Input: `{beta|This is a preview.⏎}Heron 42⏎Fixes⏎`, as Mac stable. Press Down, Up and Up, as
     when holding Up to reach the top, and type `# `.
   - Right answer: Mac beta gets `This is a preview.⏎# Heron 42⏎Fixes⏎`, as it does after just one
     Up. NOTES.md says "Home, Up, Down and a click put the cursor after a tick that begins a row."
   - What it did: Mac beta gets `# This is a preview.⏎Heron 42⏎Fixes⏎`. Page Up, the wheel and
     Ctrl-Home go to the same place, though NOTES.md doesn't name those.
3. **Ctrl-L moves a cursor that's just before a tick to the other side of it.**
   - Input: `Touch ID{beta|, and Watch}.⏎`, as Mac stable. Press Right eight times, to just after
     `ID`. Press Ctrl-L, `m` and Enter, and type ` only`.
   - Right answer: `{mac|Touch ID only{beta|, and Watch}.⏎}`. NOTES.md says "The cursor stays",
     unless its line is now hidden.
   - What it did: `{mac|Touch ID{beta|, and Watch} only.⏎}`.

### For the owner to decide, worst first
1. **Cutting and pasting straight back garbles the other audiences' line.** In
   `Press {mac|Cmd}{not mac|Ctrl}+G.` as Mac stable, Shift-End, Ctrl-X and Ctrl-V give Windows and
   Linux `Press +G.Ctrl`. It follows the rule that hidden text stays after any new text.
2. **End goes past a tick that ends the row, even if it hides whole lines.** In
   `- Shared{mac|⏎- Mac only}⏎` as Windows stable, End and ` fix` give Mac
   `- Shared⏎- Mac only fix⏎`. NOTES.md has a rule only for a tick that begins a row.
3. **Ctrl-T's "Reaches" line ignores the passages inside the selection.** With all of
   `{mac|Cmd}{linux|Ctrl}` selected, choosing Windows says `Reaches: windows`, but nobody then gets
   any of it. The title bar does count those passages afterward.
4. **Ctrl-Z suspends the program in the help and in the box of conditions,** though the other boxes
   drop it. Nothing is lost: `fg` goes on, and leaving the shell rescues the notes.

### What I tried
All of it was on the built program, through a pseudo-terminal or tmux.

- 1,500 generated sessions of 25 keys and clicks, in LF and CR LF notes with wide letters and
  accents. The screen agreed with the saved file. A paste went where the cursor was drawn, replaced
  just what was highlighted, reached the audiences that were lit, and was undone exactly. Clicks
  landed on their letters, and no CR was parted from its LF.
- Writes that fail: read-only notes, folders and exports, and a limit on a file's size in place of a
  full disk. Each was reported, the old notes were kept, and "save and quit" didn't quit. A rescue
  that fails for lack of room says so, and leaves an empty file.
- Closing the terminal with and without a shell, with a box open, and while suspended. All were
  rescued, apart from bug 1.
- Odd names for the notes and for `--out`, other encodings, control characters, the line and column
  of mistakes in markup, other terminals' keys, and a bracketed paste that stalls for 12 s.
- Moving, tagging, cutting, pasting and replacing in nine shapes of notes, up to a megabyte. No
  single command took more than about 2 s. Twenty replacements in a megabyte added 260 MB of memory.

## 2027-01-07, after Ctrl-F (6d173f3)
**No bug found.** The cases below follow the ticket or NOTES.md, but could hurt the writer.

### For the owner to decide, worst first
1. **Ctrl-F across a tick garbles another audience's sentence, with no warning.** This is the first
   open question in NOTES.md, and it comes up in sample.md. As Mac stable, replace `Touch ID.` with
   `Face ID.`, each ending in a full stop. It says `Replaced 1.`, and Mac beta gets
   `- Passkeys unlock with Face ID., and now with an Apple Watch too`. Likewise, in
   `Heron {beta|Beta }42 is out.`, replacing `Heron 42` with `Heron 43` as Mac stable gives the
   betas `Heron 43Beta  is out.` She can't see either result in her view, and the match may be off
   the screen. Should such a match be skipped, or the message mention it, as Backspace's does?
2. **"All text" misses a mention that has another audience's passage in it, and doesn't count it as
   skipped.** In `Heron {beta|Beta }42 is out. Get Heron 42 now.`, replace `Heron 42` with
   `Heron 43` in "All text". It says `Replaced 1.`, and the stable exports still begin
   `Heron 42 is out.` That's the search that the ticket describes, but its aim is to miss no
   mention, and the other way to reach this one is case 1.
3. **A match can end between a letter and its accent,** if the accent is a character of its own. In
   `café` written with U+0301, replacing `cafe` with `bar` gives `baŕ`. NOTES.md allows it.
4. **Text that looks and exports alike can be skipped.** `42` is skipped in
   `{mac|{beta|4}}{mac beta|2}` (the second open question) and in `{everyone|4}2`. These are counted
   in the message, so the harm is small.
5. **The three limits in README.md,** which the owner has already accepted, behave as written. With
   the working folder removed, a hangup lost the unsaved notes. Exporting 2/n replaced the exports
   of 1/n without asking. A link out of the working folder was refused.

### What I tried
All of it was on the built program, through a pseudo-terminal or tmux.

- 20,000 generated replacements, in "All text", shared views and under Ctrl-O, with undo and redo.
  The notes had nesting, escapes, accents, emoji and CR LF. All six exports and the saved file
  agreed with a model that I wrote separately.
- 20,000 generated uses of Alt-Up, Alt-Down, Ctrl-K and Ctrl-L. No export had a line split, joined
  or reworded, and no move lost one.
- 20,000 sessions of 30 random keys, clicks and pastes, on screens down to 3 by 3. None panicked,
  and the saved notes always gave the same exports.
- Ctrl-F's box: other commands' keys and clicks while it's open, Backspace over emoji, wide text,
  a megabyte in a field, resizing, and SIGTERM. The help fits 80 by 24.
- Files: links, notes that are cut short, replaced, emptied or removed while open, a missing folder,
  and an export whose name is a link to the notes. No notes were lost. A save leaves a hard link's
  other name with the old text. I ran as root, so I couldn't try files that can't be written.
- Size: ten thousand matches in a megabyte took under 0.2 s. If the view has the whole megabyte on
  one line, each key takes about 0.5 s. Pastes of up to 5 MB were one step of undo, but one undo
  took back only the last 3 MB of a 20 MB paste. I don't count either as real notes.
