// These tests run the real main on a fake terminal. Time is simulated, so waiting takes no time.
import sockets { FakeSignals }
import system { FakeDisk, FakeEnv, FakeLog, FakeStdin, FakeStdout }
import tasks
import unix { FakeTerminal }
import ./ui_tests/keyboard {
  as_windows_stable, ctrl_c, ctrl_end, discard, enter, escape, export_all, home, overwrite, quit,
  restrict, save, undo,
}

with Env = FakeEnv { vars: Map(), arguments: ["notes.md"] },
  Fs, Disk, FileInfo, FileControl = FakeDisk.new(),
  Log = FakeLog.new(),
  Signals = FakeSignals.new(),
  Stdin = FakeStdin { input: [], stays_open: true },
  Stdout, Console = FakeStdout.new(),
  Terminal = FakeTerminal.new()

fn write_notes(text: Str) { Fs.files["notes.md"] = copy text.bytes }

test "the notes are shown, and the terminal is put back after Ctrl-Q" {
  run_as_written()  // If the key were lost, the program would rightly keep running.
  write_notes("Faster")
  Stdin.after(1s, quit)
  expect main() == 0 and Terminal.mode is :normal
  expect Stdout.out.contains("Faster")
}

test "a mistake in the file is reported with its place" {
  run_as_written()
  write_notes("fine\n\{amiga|text}")
  expect main() == 1
  expect Log.lines.any(line => line.contains("notes.md:2:2: expected a condition"))
}

test "Ctrl-S saves, and makes the file if it's new" {
  run_as_written()
  Stdin.after(1s, as_windows_stable + restrict + "a\{" + save + quit)
  expect main() == 0 and Fs.files["notes.md"] == `{windows stable|a\{}`
}

test "saving keeps a tab and a control character as they were" {
  run_as_written()
  write_notes("a\tb\u{7}c")
  Stdin.after(1s, as_windows_stable + save)
  Stdin.after(2s, quit)
  expect main() == 0 and Stdout.out.contains("Saved.") and Fs.files["notes.md"] == "a\tb\u{7}c"
}

test "quitting asks about unsaved changes" {
  run_as_written()
  write_notes("old")
  (answer, saved) =
    each((save, "new old"), (discard, "old"), (ctrl_c + "!" + quit + save, "new !old"))
  Stdin.after(1s, "new " + quit + answer)
  expect main() == 0 and Fs.files["notes.md"] == saved and Fs.files.size == 1
}

test "typing on after a slip onto Ctrl-Q neither saves nor quits" {
  run_as_written()
  write_notes("Notes\n")
  started = Clock.monotonic()
  Stdin.after(1s, ctrl_end + "- New" + quit + each(" tabs and more", " and more") + enter)
  Stdin.after(3s, escape)
  Stdin.after(4s, save)
  Stdin.after(5s, quit)
  (status, _) = tasks.all(
    () => main(),
    () => {
      _ = tasks.sleep(2s)
      expect Fs.files["notes.md"] == "Notes\n"
    },
  )

  expect status == 0 and Clock.monotonic() - started >= 5s
  expect Fs.files["notes.md"] == "Notes\n- New"
}

// A session has no terminal to give up, so only the real event loop can show this.
test "Ctrl-Z doesn't suspend the program while quitting asks" {
  run_as_written()
  Stdin.after(1s, "new" + quit + undo)
  Stdin.after(2s, ctrl_c + save + quit)
  leave_full_screen = "\x1b[?1049l"
  expect main() == 0 and Stdout.out.utf8_lossy().count(leave_full_screen) == 1
}

test "save and quit still quits after the writer agrees to overwrite" {
  run_as_written()
  write_notes("a")
  Stdin.after(1s, "b")
  Stdin.after(3s, quit + save)
  Stdin.after(5s, overwrite)
  Signals.after(6s, :term)  // This only arrives if the program is still running.
  (status, _) = tasks.all(
    () => main(),
    () => {
      _ = tasks.sleep(2s)
      write_notes("other")
      _ = tasks.sleep(2s)
      expect Stdout.out.contains("elsewhere") and Fs.files["notes.md"] == "other"
    },
  )

  expect status == 0 and Fs.files["notes.md"] == "ba"
}

test "a save that fails says so, and doesn't quit" {
  run_as_written()
  write_notes("old")
  Fs.free_bytes = 0
  started = Clock.monotonic()
  Stdin.after(1s, "new" + quit + save)
  Stdin.after(2s, quit + discard)
  expect main() == 0 and Fs.files["notes.md"] == "old"
  expect Stdout.out.contains("saved:") and Clock.monotonic() - started >= 2s
}

test "after SIGTERM, the terminal is put back and unsaved changes are rescued" {
  run_as_written()
  write_notes("old")
  Fs.files["notes.md.rescued-1"] = copy "earlier".bytes
  Stdin.after(1s, "new ")
  Signals.after(2s, :term)
  _ = main()
  expect Terminal.mode is :normal and Signals.exit_signal == :term
  expect Fs.files["notes.md"] == "old" and Fs.files["notes.md.rescued-1"] == "earlier"
  expect Fs.files["notes.md.rescued-2"] == "new old"
}

test "a signal that comes together with more keys, or a save, loses no earlier edit" {
  run_as_written()
  write_notes("old")
  Stdin.after(1s, "new ")
  Stdin.after(2s, each("more ", "more " + save, save + "more ", quit + save))
  Signals.after(each(1999ms, 2s, 2001ms), :term)
  _ = main()
  kept = Fs.files.get("notes.md.rescued-1") else Fs.files["notes.md"]
  expect kept.starts_with("new ") and kept.ends_with("old") and Terminal.mode is :normal
}

test "a signal that comes as the program starts ends it at once" {
  run_as_written()
  started = Clock.monotonic()
  Signals.after(0s, :term)
  _ = main()
  expect Clock.monotonic() - started < 1s and Fs.files.is_empty() and Terminal.mode is :normal
}

test "it says so if there's no terminal" {
  run_as_written()
  Terminal.attached = false
  expect main() == 1 and Log.lines.any(line => line.contains("can't use the terminal"))
}

test "Ctrl-E exports every variant, with the edits that aren't saved" {
  run_as_written()
  write_notes(`{mac|M{beta|B}{linux|?}}{not mac|N}{stable|S}`)
  Stdin.after(1s, home + "!" + export_all)
  Stdin.after(2s, quit + discard)
  expect main() == 0
  for (label, text) in [
    ("windows-stable", "!NS"),
    ("windows-beta", "!N"),
    ("mac-stable", "!MS"),
    ("mac-beta", "!MB"),
    ("linux-stable", "!NS"),
    ("linux-beta", "!N"),
  ] {
    expect Fs.files["exports/notes-{label}.md"] == text.bytes
  }

  expect Stdout.out.contains("Nobody")
}

test "an export says where it went, and how many passages nobody gets" {
  run_as_written()
  var app = App.new("notes.md", `a{beta|b{mac|c}}{nobody|d}`)
  app.request = :export
  requests.serve(edit app, Places { notes: "notes.md", exports: "exports" })
  expect app.notice == "Exported all six variants to exports. Nobody gets 1 passage (^N)."
}

test "an export that fails says so" {
  run_as_written()
  Fs.files["exports"] = []
  Stdin.after(1s, export_all)
  Stdin.after(2s, quit)
  expect main() == 0 and Stdout.out.contains("incomplete:")
}
