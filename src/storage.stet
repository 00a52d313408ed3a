// The file that holds the notes.
import io
import ./document { Cell }
import ./markup

pub type ChangedElsewhere {}

// A file that doesn't exist yet is empty.
pub fn read(path: Path) -> Text {
  io.read_text(path) catch io.Error { reason: :missing, .. } { "" }
}

// Saves the text, unless another program has changed the file since it held `expected`.
pub fn save(path: Path, text: Str, expected: Str?) {
  io.update(path, found => {
    if found is some(bytes)
        and expected is some(known)
        and bytes != known.bytes
        and bytes != text.bytes {
      fail ChangedElsewhere {}
    }

    copy text.bytes
  })
}

// Saves notes that would otherwise be lost, under a new name in the working folder, and returns
// that name. Their own file is left alone, since the writer never chose to save them there.
pub fn rescue(file_name: Str, cells: [Cell]) -> Text {
  text = markup.format(cells)
  var number = 0
  loop {
    number += 1
    name = "{file_name}.rescued-{number}"
    io.save_new("./{name}", text) catch io.Error { reason: :exists, .. } { continue }
    return name
  }
}
