import sim
import system { FakeDisk }
import tasks

fn disk_with_notes() -> FakeDisk {
  var disk = FakeDisk.new()
  disk.files["notes.md"] = copy "old".bytes
  disk
}

with Fs, Disk, FileInfo, FileControl = disk_with_notes()

test "a save that's cut short leaves the old notes or the new" {
  simulate(() => sim.with_crashes(() => {
    save("notes.md", "new", "old") catch io.Error(_) {}
  }))

  Disk.restart(Sim.below(9))
  expect Fs.files["notes.md"] == "old" or Fs.files["notes.md"] == "new"
}

test "if two editors save at once, one of them is told" {
  run_as_written()
  texts: List<Text> = ["first", "second"]
  saved = tasks.map(texts, text => {
    save("notes.md", text, "old") catch ChangedElsewhere(_) { return false }
    true
  })

  expect saved.count(is_saved => is_saved) == 1
  expect read("notes.md") == if saved[0] { "first" } else { "second" }
}

test "a byte order mark isn't mistaken for another program's change" {
  run_as_written()
  Fs.files["notes.md"] = copy "\u{feff}old".bytes
  save("notes.md", "new", read("notes.md"))
  expect read("notes.md") == "new"
}
