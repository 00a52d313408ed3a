// The file that holds the notes, and the files that they're exported to.
import io
import ./audience { Audience }
import ./document { Cell }
import ./markup

pub type ChangedElsewhere {}

// A file that doesn't exist yet is empty.
pub fn read(path: Path) -> Text {
  io.read_text(path) catch io.Error { reason: :missing, .. } { "" }
}

// Saves the text, unless another program has changed the file since it held `expected`.
pub fn save(path: Path, text: Str, expected: Str?) {
  io.update(path, found => {
    if found is some(bytes)
        and expected is some(known)
        and bytes != known.bytes
        and bytes != text.bytes {
      fail ChangedElsewhere {}
    }

    copy text.bytes
  })
}

// Saves notes that would otherwise be lost, under a new name in the working folder, and returns
// that name. Their own file is left alone, since the writer never chose to save them there.
// Nor did she choose to share them, so only she can read the new file.
pub fn rescue(file_name: Str, cells: [Cell]) -> Text {
  text = markup.format(cells)
  var number = 0
  loop {
    number += 1
    name = "{file_name}.rescued-{number}"

    // An empty file takes the name, since a private save would replace whatever had it.
    io.save_new("./{name}", "") catch io.Error { reason: :exists, .. } { continue }
    io.save_private("./{name}", text)
    return name
  }
}

// The variant of notes.md for Mac beta is called notes-mac-beta.md.
fn export_name(file_name: Str, audience: Audience) -> Text {
  label = "{audience.platform.name}-{audience.channel.name}"
  match file_name.cut_last('.') {
    (stem, some(extension)) => "{stem}-{label}.{extension}"
    (whole, none) => "{whole}-{label}"
  }
}

pub fn export_all(folder: Path, file_name: Str, cells: [Cell]) {
  io.make_folders(folder)
  for audience in Audience.all {
    io.save("{folder}/{export_name(file_name, audience)}", document.export(cells, audience))
  }
}

expect export_name("notes.1.2.md", :mac_beta) == "notes.1.2-mac-beta.md"
expect export_name("NEWS", :linux_stable) == "NEWS-linux-stable"
